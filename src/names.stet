// Companies' names, and finding a company by its name.
import unicode
import xxh
import ./layout {
  CompanyId, companies, companies_by_name, company_name_size, company_name_start, name_word,
}
import ./storage/damage { Damage }
import ./storage/page_file { Full }
import ./storage/pager { Pager }

// Tabs and line ends separate names in input and output, and a stray space at an end would quietly
// make a second company.
pub type Name = Text where is_name(it)

pub const name_form = "must not be empty, have control characters, or begin or end with a space"

pub fn is_name(text: Str) -> Bool {
  not text.is_empty()
    and unicode.trim(text).size == text.size
    and not text.chars.any(char => char.is_unsafe_to_print())
}

// A name that a purchase may use. Any other could look just like a different company's. Older
// stores may have such names, so sales and reports take any Name.
pub type PlainName = Name where is_plain(it)

pub const plain_form = "must be in Unicode form NFC, with no invisible character or no-break space"

pub fn is_plain(name: Str) -> Bool {
  unicode.nfc(name) == name
    and not name.chars.any(
      char => char is '\u{a0}' | '\u{ad}' | '\u{200b}' | '\u{2060}' | '\u{feff}'
    )
}

fn hash_of(name: Str) -> u32 { xxh.xxh32(name) }

pub fn find_company(edit pager: Pager, name: Name) -> CompanyId? {
  companies_by_name.find(edit pager, hash_of(name), (edit pages, company) => {
    name_of(edit pages, company) == name
  })
}

// Adds a record for a name that has none.
pub fn add_company(edit pager: Pager, name: PlainName) -> CompanyId {
  size = u32.of(name.size) else fail Full {}
  start = name_word.table.add_run(edit pager, name.size.ceil_div(4))
  for at in 0..name.size by 4 {
    piece = name.bytes[at..].first_items(4)
    name_word.set(edit pager, start + u32(at / 4), u32(piece.load_le64_padded()))
  }

  company = companies.add(edit pager)
  company_name_start.set(edit pager, company, start)
  company_name_size.set(edit pager, company, size)
  companies_by_name.add(edit pager, company, hash_of(name))
  company
}

pub fn name_of(edit pager: Pager, company: CompanyId) -> Text {
  start = company_name_start.get(edit pager, company)
  size = company_name_size.get(edit pager, company)
  var bytes = List<u8>()
  for word in 0..size.ceil_div(4) { bytes.put_le32(name_word.get(edit pager, start + word)) }
  bytes.truncate(size)
  bytes.into_text() else fail Damage { problem: "the name of company {company} isn't UTF-8" }
}

// Companies are never removed, so their ids have no gaps.
pub fn all_companies(edit pager: Pager) -> List<CompanyId> {
  List.filled_by(companies.count(edit pager), index => u32(index + 1))
}
