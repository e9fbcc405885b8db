import system { FakeDisk }
import ./storage/scratch { in_new_store }

with Fs, Disk, FileInfo, FileControl = FakeDisk.new()

test is_name {
  "Acme Holdings, Ltd." => true
  "Société 株式会社"    => true
  ""                    => false
  " Acme"               => false
  "Acme\u{a0}"          => false
  "Acme\tBolt"          => false
  "Acme\nBolt"          => false
}

test is_plain {
  "Soci\u{e9}t\u{e9} 株式会社" => true
  "Mi\u{200c}nu"               => true
  "\u{fb01}rm"                 => true  // NFC keeps a ligature.
  "x\u{323}\u{301}"            => true  // No one character has these accents.
  "x\u{301}\u{323}"            => false
  "Cafe\u{301}"                => false
  "\u{212b}ngstr\u{f6}m"       => false
  "\u{1112}\u{1161}\u{11ab}"   => false
  "P\u{a0}Q"                   => false
  "Ac\u{ad}me"                 => false
  "U\u{200b}"                  => false
  "Bo\u{2060}lt"               => false
  "\u{feff}Bolt"               => false
}

fn expect_round_trip(names: [Name]) {
  in_new_store((edit pager) => {
    for name in names {
      expect find_company(edit pager, name) is none
      _ = add_company(edit pager, name)
    }

    for at, company in all_companies(edit pager) {
      expect name_of(edit pager, company) == names[at]
      expect find_company(edit pager, names[at]) == company
    }
  })
}

test "names of any size read back, and find their companies" {
  expect_round_trip(["a", "ab", "abc", "abcd", "abcde", "A", "株式会社", "long".repeat(3000), "z"])
}

test "two names with the same hash are different companies" {
  expect hash_of("Firm 85533") == hash_of("Firm 162400")
  expect_round_trip(["Firm 85533", "Firm 162400"])
}
