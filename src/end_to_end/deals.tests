// Trades for tests to draw, and what the slow model says that they should do, alone or in a list.
import server/scenarios { CommandResult }
import ../model { Model, as_percent }
import ./complaints { bad_name, bad_shape, look_alike }
import ./harness { failure }

pub type OneOfThree = Int where 0 <= it < 3  // With so few, trades often fuse and divide groups.
pub type OneOfFive = Int where 0 <= it < 5

// In ten-thousandths of a percent. These often add up to a limit exactly, or miss it by one.
pub table Amount | units: Int {
  least          | 1
  nearly_25      | 249_999
  quarter        | 250_000
  half           | 500_000
  everything     | 1_000_000
}

pub data Deal<Company: Shown + Plain> {
  is_sale: Bool,
  owner: Company,
  company: Company,
  amount: Amount?,
}

fn Deal.names(self) -> (Text, Text) { ("c{@owner}", "c{@company}") }

// The deal between the same companies that sells the stake if it's held, and otherwise buys it. It
// has no size, and is never refused.
pub fn Deal.toggled(self, model: Model) -> Deal<Company> {
  Deal { ..self, is_sale: model.stakes.has(@names()), amount: none }
}

fn Deal.verb(self) -> Str {
  if @is_sale { "sell" } else { "buy" }
}

fn Deal.operands(self) -> List<Text> {
  (owner, company) = @names()
  if @amount is some(amount) {
    [owner, company, as_percent(amount.units)]
  } else {
    [owner, company]
  }
}

// Its command line, for the store s.
pub fn Deal.arguments(self) -> Text { "{@verb()} s {@operands().join(" ")}" }

pub type Effect = refused(Text) | unchanged | fused(Int) | divided(Int)

pub fn Deal.make(self, edit model: Model) -> Effect {
  (owner, company) = @names()
  newcomers = Set.of([owner, company]).count(name => not model.companies.has(name))
  was = model.groups().size + newcomers
  refusal = if @is_sale {
    model.try_to_sell(owner, company, @amount?.units)
  } else {
    model.try_to_buy(owner, company, @amount?.units)
  }

  if refusal is some(message) { return :refused(message) }
  now = model.groups().size
  if now < was {
    :fused(was - now + 1)
  } else if now > was {
    :divided(now - was + 1)
  } else {
    :unchanged
  }
}

// How `buy` or `sell` should end.
pub fn Effect.command_result(self) -> CommandResult {
  match self {
    :refused(message) => failure(1, message)
    :unchanged => CommandResult { stdout: "no regrouping\n" }
    :fused(count) => CommandResult { stdout: "fused {count} groups into one\n" }
    :divided(count) => CommandResult { stdout: "divided one group into {count}\n" }
  }
}

// Lines that are bad in a store where A holds a stake in B. No deal names those companies.
pub table Fault | line: Str           | problem: Str {
  held          | "buy\tA\tB"         | "A already holds a stake in B"
  not_held      | "sell\tB\tA"        | "B holds no stake in A"
  unknown       | "sell\tA\tZ"        | "no company is named Z"
  blank         | " "                 | bad_shape
  invisible     | "buy\tA\tB\u{200b}" | look_alike
  stray_cr      | "buy\tA\tC\r\r"     | bad_name
}

// A list for `apply`, with what it should do if its bad lines are skipped.
pub data Listing {
  text: Text = "",
  line_count: Int = 0,
  model: Model = Model {},  // the register that it should leave
  complaints: List<Text> = [],
  bought: Int = 0,
  sold: Int = 0,
  fusions: Int = 0,
  divisions: Int = 0,
}

fn Listing.add_line(edit self, line: Str, has_cr: Bool) {
  @text.add(line + if has_cr { "\r\n" } else { "\n" })
  @line_count += 1
}

fn Listing.complain(edit self, problem: Str) { @complaints.push("line {@line_count}: {problem}") }

pub fn Listing.add_empty_line(edit self, has_cr: Bool) { @add_line("", has_cr) }

pub fn Listing.add_fault(edit self, fault: Fault, has_cr: Bool) {
  @add_line(fault.line, has_cr)
  @complain(fault.problem)
}

pub fn Listing.add_deal<Company: Shown + Plain>(
  edit self,
  deal: Deal<Company>,
  has_cr: Bool = false,
) {
  @add_line("{deal.verb()}\t{deal.operands().join("\t")}", has_cr)
  match deal.make(edit @model) {
    :refused(message) => return @complain(message)
    :unchanged => {}
    :fused(_) => @fusions += 1
    :divided(_) => @divisions += 1
  }

  if deal.is_sale { @sold += 1 } else { @bought += 1 }
}

// The line that `apply` should print, without its end or the number skipped.
pub fn Listing.summary(self) -> Text {
  "{@bought.with_commas()} bought, {@sold.with_commas()} sold, "
    + "{@fusions.with_noun("fusion", "fusions")}, {@divisions.with_noun("division", "divisions")}"
}
