// A list of trades to make in one commit. Each line has `buy` or `sell`, an owner, a company and
// perhaps a size, with tabs between them, and ends in LF or CR LF.
import ./books { Books }
import ./ledger
import ./names { Name, is_name, is_plain }
import ./percent { Percent }
import ./register { Refusal }
import ./storage/pager { Pager }

pub data BadLine { number: Int, problem: Text }
pub data Summary { bought: Int = 0, sold: Int = 0, fusions: Int = 0, divisions: Int = 0 }
pub data Outcome { summary: Summary, skipped: List<BadLine> }

pub fn BadLine.message(self) -> Text { "line {@number}: {@problem}" }

type Verb = buy | sell

data Trade { verb: Verb, owner: Name, company: Name, size: Percent? }
  where verb is :sell or (is_plain(owner) and is_plain(company))

table Mistake | message: Str {
  no_line_end | "it has no line end, so the input may have been cut off"
  not_utf8    | "it isn't UTF-8"
  bad_shape   | "expected buy or sell, an owner and a company, with tabs between them"
  bad_name    | "a name {names.name_form}"
  look_alike  | "a name {names.plain_form}"
  bad_size    | "a size {percent.form}"
}

const byte_order_mark = "\u{feff}"

// The input's lines, with the empty ones, and without their line ends.
spec fn lines_of(input: [u8]) -> List<List<u8>> {
  (input.strip_prefix(byte_order_mark) else input).line_list()
}

// A size has many spellings, so a trade with one may be written in many ways.
spec fn Trade.is_written_as(self, line: [u8]) -> Bool {
  word = if @verb is :buy { "buy" } else { "sell" }
  start = word.bytes + ['\t'] + @owner.bytes + ['\t'] + @company.bytes
  if @size is none { return line == start }
  line.size > start.size
    and line[..start.size + 1] == start + ['\t']
    and percent.parse(line[start.size + 1..]) == @size
}

// The lines that should each hold a trade.
spec fn listed_on(lines: [List<u8>]) -> List<List<u8>> { lines.filter(line => line.size > 0) }

// Whether the summary has grown, since it was `was`, by just what the trades since then did.
spec fn Summary.has_counted(self, was: Summary) -> Bool {
  @bought == was.bought + register.buy.calls.count(call => call.result is not none)
    and @sold == was.sold + register.sell.calls.count(call => call.result is not none)
    and @fusions == was.fusions + register.buy.calls.count(call => call.result is some(:fused(_)))
    and @divisions
      == was.divisions + register.sell.calls.count(call => call.result is some(:divided(_)))
}

// The lines that have been tried and found bad, in order.
spec fn found_bad() -> List<BadLine> {
  Summary.try_line.calls.filter_map(call => call.result else none)
}

// Whether the list had to stop at that line, with that problem, and all before it were tried.
spec fn BadLine.has_stopped(self, input: [u8], skips_bad: Bool) -> Bool {
  lines = lines_of(input)
  1 <= @number <= lines.size and {
    earlier = listed_on(lines[..@number - 1]).size
    if @number == lines.size and input.last() != '\n' {
      @problem == Mistake.no_line_end.message
        and Summary.try_line.calls.size == earlier
        and (skips_bad or found_bad().size == 0)
    } else {
      not skips_bad and Summary.try_line.calls.size == earlier + 1 and found_bad() == [self]
    }
  }
}

fn parse(line: [u8]) -> Trade {
  claim if succeeds { result.is_written_as(line) }

  // A sale may use any name that a store could have.
  claim if fails Mistake.look_alike { line.starts_with("buy\t") }

  text = line.utf8() else fail Mistake.not_utf8
  fields = text.split('\t').list()
  if fields.size > 4 { fail Mistake.bad_shape }
  [word, owner, company, ..] = fields else fail Mistake.bad_shape
  verb = Verb.from_name(word) else fail Mistake.bad_shape

  // A name that fails both tests is malformed here, unlike in main's `explain_bad_name`.
  if not is_name(owner) or not is_name(company) { fail Mistake.bad_name }
  if verb is :buy and not (is_plain(owner) and is_plain(company)) { fail Mistake.look_alike }
  written = fields.get(3) else return Trade { verb, owner, company, size: none }
  size = percent.parse(written) else fail Mistake.bad_size
  Trade { verb, owner, company, size }
}

fn Summary.make_trade(edit self, edit books: Books, edit pager: Pager, trade: Trade) {
  proved require if books.agrees { books.ledger.is_right() and books.ledger.has_right_sizes() }
  claim if succeeds and books.agrees { books.ledger.is_right() and books.ledger.has_right_sizes() }

  // It makes and counts this trade once, and no other.
  claim before register.buy(_, _, owner, company, size) {
    trade == Trade { verb: :buy, owner, company, size }
  }

  claim before register.sell(_, _, owner, company, size) {
    trade == Trade { verb: :sell, owner, company, size }
  }

  claim if succeeds { register.buy.calls.size + register.sell.calls.size == 1 }
  claim if succeeds { register.buy returned _ or register.sell returned _ }
  claim if succeeds { @has_counted(old self) }

  // A refused trade changes nothing.
  claim if fails Refusal(_) {
    self == old self
      and books.has_only_read(old books)
      and Pager.set_word never called
      and @has_counted(old self)
  }

  // It has no refusals of its own.
  claim if fails Refusal(refusal) {
    (any register.buy failed Refusal(reason) { reason == refusal })
      or any register.sell failed Refusal(reason) { reason == refusal }
  }

  regrouping = match trade.verb {
    :buy => register.buy(edit books, edit pager, trade.owner, trade.company, trade.size)
    :sell => register.sell(edit books, edit pager, trade.owner, trade.company, trade.size)
  }

  if trade.verb is :buy { @bought += 1 } else { @sold += 1 }
  match regrouping {
    :unchanged => {}
    :fused(_) => @fusions += 1
    :divided(_) => @divisions += 1
  }
}

// Makes the trade on a line that isn't empty, or returns what's wrong with it.
fn Summary.try_line(
  edit self,
  edit books: Books,
  edit pager: Pager,
  number: Int,
  line: [u8],
) -> BadLine? {
  proved require if books.agrees { books.ledger.is_right() and books.ledger.has_right_sizes() }
  claim if succeeds and books.agrees { books.ledger.is_right() and books.ledger.has_right_sizes() }

  // It makes and counts the trade that's written there once, and no other.
  claim before Summary.make_trade(_, _, _, trade) { trade.is_written_as(line) }
  claim Summary.make_trade.calls.size <= 1
  claim if succeeds { @has_counted(old self) }
  claim if succeeds and result is none {
    Summary.make_trade returned _ and @bought + @sold == old @bought + old @sold + 1
  }

  // A bad line writes nothing and counts for nothing.
  claim if succeeds and result is not none { self == old self and Pager.set_word never called }

  // A line is bad only if it's malformed or its trade was refused, and the complaint says which.
  claim if succeeds and result is some(bad) {
    bad.number == number
      and if parse(line) fails mistake {
        bad.problem == mistake.message
      } else {
        any Summary.make_trade failed Refusal(refusal) { bad.problem == refusal.message() }
      }
  }

  trade = parse(line) catch mistake { return BadLine { number, problem: mistake.message } }
  @make_trade(edit books, edit pager, trade) catch Refusal(refusal) {
    return BadLine { number, problem: refusal.message() }
  }

  none
}

// Makes the trades in order. Unless it skips the bad lines, it fails at the first, which abandons
// the whole change.
pub fn apply(edit books: Books, edit pager: Pager, input: [u8], skips_bad: Bool) -> Outcome {
  proved require if books.agrees { books.ledger.is_right() and books.ledger.has_right_sizes() }
  claim if succeeds and books.agrees {
    books.ledger.is_right()
      and books.ledger.has_right_groups()
      and books.ledger.has_right_counts()
      and books.ledger.has_right_sizes()
  }

  // It tries every line that isn't empty, once and in order, whether or not it skips the bad ones.
  claim before Summary.try_line(_, _, _, number, line) {
    lines_of(input).get(number - 1) == line
      and line.size > 0
      and Summary.try_line.calls.size == listed_on(lines_of(input)[..number - 1]).size
  }

  claim if succeeds {
    Summary.try_line.calls.size == listed_on(lines_of(input)).size
      and Summary.try_line never failed _
  }

  claim never uses Summary.make_trade except [Summary.try_line]
  claim never uses register.buy except [Summary.make_trade]
  claim never uses register.sell except [Summary.make_trade]
  claim never uses Pager.set_word except [register.buy, register.sell]

  // The summary counts exactly what those trades did.
  claim if succeeds { result.summary.has_counted(Summary {}) }

  // The lines that it skipped are just the bad ones, in order, each with its own complaint.
  claim if succeeds {
    result.skipped == found_bad() and (skips_bad or result.skipped.size == 0)
  }

  // No line goes missing, or is counted twice.
  claim if succeeds {
    result.summary.bought + result.summary.sold + result.skipped.size == Summary.try_line.calls.size
  }

  // A refusal gives the number of the first line that can't be skipped, with empty lines counted.
  claim if fails BadLine(bad) { bad.has_stopped(input, skips_bad) }
  claim before Summary.try_line { skips_bad or found_bad().size == 0 }

  // Input that stops inside a line is never accepted.
  claim if succeeds {
    input.size == 0 or input == byte_order_mark.bytes or input.last() == '\n'
  }

  // Every trade writes through these books, and makes no others.
  claim never uses Books.new

  list = input.strip_prefix(byte_order_mark) else input
  lines = list.lines()
  var summary = Summary {}, skipped = List<BadLine>()
  for at, line in lines {
    invariant Summary.try_line.calls.size == listed_on(lines_of(input)[..at]).size
    invariant summary.bought + summary.sold + skipped.size == Summary.try_line.calls.size
    invariant skipped == found_bad() and (skips_bad or skipped.size == 0)
    invariant summary.has_counted(Summary {})
    invariant if 0 < at == lines.size { list.last() == '\n' }

    // This is never skipped, since the lines that were lost after it couldn't be reported.
    if at == lines.size - 1 and list.last() != '\n' {
      fail BadLine { number: at + 1, problem: Mistake.no_line_end.message }
    }

    if line.is_empty() { continue }
    bad = summary.try_line(edit books, edit pager, at + 1, line) else continue
    if not skips_bad { fail bad }
    skipped.push(bad)
  }

  proof if books.agrees { ledger.groups_are_right(books.ledger) }
  Outcome { summary, skipped }
}
