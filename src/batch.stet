// A list of trades to make in one commit. Each line has `buy` or `sell`, an owner, a company and
// perhaps a size, with tabs between them, and ends in LF or CR LF.
import ./books { Books }
import ./ledger
import ./names { Name, is_name }
import ./percent { Percent }
import ./register { Refusal }
import ./storage/pager { Pager }

pub data BadLine { number: Int, problem: Text }
pub data Summary { bought: Int = 0, sold: Int = 0, fusions: Int = 0, divisions: Int = 0 }
pub data Outcome { summary: Summary, skipped: List<BadLine> }

pub fn BadLine.message(self) -> Text { "line {@number}: {@problem}" }

type Verb = buy | sell
data Trade { verb: Verb, owner: Name, company: Name, size: Percent? }

table Mistake | message: Str {
  no_line_end | "it has no line end, so the input may have been cut off"
  not_utf8    | "it isn't UTF-8"
  bad_shape   | "expected buy or sell, an owner and a company, with tabs between them"
  bad_name    | "a name must not be empty, have control characters, or begin or end with a space"
  bad_size    | "a size must be above 0 and at most 100, in digits with up to four after a point"
}

const byte_order_mark = "\u{feff}"

// The input's lines, with the empty ones, and without their line ends.
spec fn lines_of(input: [u8]) -> List<List<u8>> {
  (input.strip_prefix(byte_order_mark) else input).line_list()
}

// A size has many spellings, so a trade with one may be written in many ways.
spec fn Trade.is_written_as(self, line: [u8]) -> Bool {
  word = if @verb is :buy { "buy" } else { "sell" }
  start = word.bytes + ['\t'] + @owner.bytes + ['\t'] + @company.bytes
  if @size is none { return line == start }
  line.size > start.size
    and line[..start.size + 1] == start + ['\t']
    and percent.parse(line[start.size + 1..]) == @size
}

// The lines that should each hold a trade.
spec fn listed_on(lines: [List<u8>]) -> List<List<u8>> { lines.filter(line => line.size > 0) }

// Whether the summary has grown, since it was `was`, by just what the trades since then did.
spec fn Summary.has_counted(self, was: Summary) -> Bool {
  @bought == was.bought + register.buy.calls.size
    and @sold == was.sold + register.sell.calls.size
    and @fusions == was.fusions + register.buy.calls.count(call => call.result is some(:fused(_)))
    and @divisions
      == was.divisions + register.sell.calls.count(call => call.result is some(:divided(_)))
}

// Whether that line of the input has that problem, and the trades before it were all made.
spec fn BadLine.is_first_in(self, input: [u8]) -> Bool {
  lines = lines_of(input)
  1 <= @number <= lines.size and {
    line = lines[@number - 1]
    earlier = listed_on(lines[..@number - 1]).size
    if @number == lines.size and input.last() != '\n' {
      @problem == Mistake.no_line_end.message and Summary.make_trade.calls.size == earlier
    } else if parse(line) fails mistake {
      line.size > 0 and @problem == mistake.message and Summary.make_trade.calls.size == earlier
    } else {
      Summary.make_trade.calls.size == earlier + 1
        and any Summary.make_trade failed Refusal(refusal) { @problem == refusal.message() }
    }
  }
}

fn parse(line: [u8]) -> Trade {
  claim if succeeds { result.is_written_as(line) }

  text = line.utf8() else fail Mistake.not_utf8
  fields = text.split('\t').list()
  if fields.size > 4 { fail Mistake.bad_shape }
  [word, owner, company, ..] = fields else fail Mistake.bad_shape
  verb = Verb.from_name(word) else fail Mistake.bad_shape
  if not is_name(owner) or not is_name(company) { fail Mistake.bad_name }
  written = fields.get(3) else return Trade { verb, owner, company, size: none }
  size = percent.parse(written) else fail Mistake.bad_size
  Trade { verb, owner, company, size }
}

fn Summary.make_trade(edit self, edit books: Books, edit pager: Pager, trade: Trade) {
  proved require if books.agrees { books.ledger.is_right() and books.ledger.has_right_sizes() }
  claim if succeeds and books.agrees { books.ledger.is_right() and books.ledger.has_right_sizes() }

  // It makes and counts this trade once, and no other.
  claim before register.buy(_, _, owner, company, size) {
    trade == Trade { verb: :buy, owner, company, size }
  }

  claim before register.sell(_, _, owner, company, size) {
    trade == Trade { verb: :sell, owner, company, size }
  }

  claim if succeeds { register.buy.calls.size + register.sell.calls.size == 1 }
  claim if succeeds { register.buy returned _ or register.sell returned _ }
  claim if succeeds { @has_counted(old self) }

  // It has no refusals of its own.
  claim if fails Refusal(refusal) {
    (any register.buy failed Refusal(reason) { reason == refusal })
      or any register.sell failed Refusal(reason) { reason == refusal }
  }

  regrouping = match trade.verb {
    :buy => register.buy(edit books, edit pager, trade.owner, trade.company, trade.size)
    :sell => register.sell(edit books, edit pager, trade.owner, trade.company, trade.size)
  }

  if trade.verb is :buy { @bought += 1 } else { @sold += 1 }
  match regrouping {
    :unchanged => {}
    :fused(_) => @fusions += 1
    :divided(_) => @divisions += 1
  }
}

// Makes the trade on a line that isn't empty. If the line is bad, it fails and changes nothing.
fn Summary.carry_out(edit self, edit books: Books, edit pager: Pager, number: Int, line: [u8]) {
  trade = parse(line) catch mistake { fail BadLine { number, problem: mistake.message } }
  @make_trade(edit books, edit pager, trade) catch Refusal(refusal) {
    fail BadLine { number, problem: refusal.message() }
  }
}

// Makes the trades in order. Unless it skips the bad lines, it fails at the first, which abandons
// the whole change.
pub fn apply(edit books: Books, edit pager: Pager, input: [u8], skips_bad: Bool) -> Outcome {
  proved require if books.agrees { books.ledger.is_right() and books.ledger.has_right_sizes() }
  claim if succeeds and books.agrees {
    books.ledger.is_right()
      and books.ledger.has_right_groups()
      and books.ledger.has_right_counts()
      and books.ledger.has_right_sizes()
  }

  // It makes every trade that's listed, in order, and no other.
  claim before Summary.make_trade(_, _, _, trade) {
    listed_on(lines_of(input)).get(Summary.make_trade.calls.size) is some(line)
      and trade.is_written_as(line)
  }

  claim if succeeds {
    Summary.make_trade.calls.size == listed_on(lines_of(input)).size
      and Summary.make_trade never failed _
  }

  claim never uses register.buy except [Summary.make_trade]
  claim never uses register.sell except [Summary.make_trade]
  claim never uses Pager.set_word except [register.buy, register.sell]

  // The summary counts exactly what those trades did.
  claim if succeeds { result.summary.has_counted(Summary {}) }

  // A refusal gives the number of the first bad line, with empty lines counted.
  claim if fails BadLine(bad) { bad.is_first_in(input) }
  claim before Summary.make_trade { Summary.make_trade never failed _ }

  // Input that stops inside a line is never accepted.
  claim if succeeds {
    input.size == 0 or input == byte_order_mark.bytes or input.last() == '\n'
  }

  // Every trade writes through these books, and makes no others.
  claim never uses Books.new

  list = input.strip_prefix(byte_order_mark) else input
  lines = list.lines()
  var summary = Summary {}, skipped = List<BadLine>()
  for at, line in lines {
    invariant Summary.make_trade.calls.size == listed_on(lines_of(input)[..at]).size
    invariant summary.has_counted(Summary {})
    invariant if 0 < at == lines.size { list.last() == '\n' }

    // This is never skipped, since the lines that were lost after it couldn't be reported.
    if at == lines.size - 1 and list.last() != '\n' {
      fail BadLine { number: at + 1, problem: Mistake.no_line_end.message }
    }

    if line.is_empty() { continue }
    summary.carry_out(edit books, edit pager, at + 1, line) catch BadLine(bad) {
      if not skips_bad { fail bad }
      skipped.push(bad)
    }
  }

  proof if books.agrees { ledger.groups_are_right(books.ledger) }
  Outcome { summary, skipped }
}
