// Answers to questions about a register. Fields are separated by tabs. Everything is sorted by
// name, so an answer depends only on the companies and stakes, and not on how they came about.
import ./layout { stakes }
import ./names { all_companies, name_of }
import ./storage/pager { Pager }

fn sorted_lines(take lines: List<Text>) -> Text {
  lines.sort()
  var text = ""
  for line in lines { text.add("{line}\n") }
  text
}

// A line for each stake, with its owner and its company.
pub fn all_stakes(edit pager: Pager) -> Text {
  var lines = List<Text>()
  for owner in all_companies(edit pager) {
    owner_name = name_of(edit pager, owner)
    for company in stakes.forward.neighbors(edit pager, owner) {
      lines.push("{owner_name}\t{name_of(edit pager, company)}")
    }
  }

  sorted_lines(lines)
}
