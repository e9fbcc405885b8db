test "a size is printed without needless zeros or point" {
  for (written, expected) in [
    ("25", "25"),
    ("0.5", "0.5"),
    ("4.50", "4.5"),
    ("100", "100"),
    ("100.0000", "100"),
    ("0.0001", "0.0001"),
    ("10.0", "10"),
    ("007", "7"),
    ("24.9999", "24.9999"),
  ] {
    expect parse(written).map(size => "{size}") == expected
  }
}

test "anything else is refused" {
  for written in [
    "", "0", "0.0000", ".5", "5.", ".", "5%", "12,5", "+5", "-5", "1e1", "1.e1", "1.5e1", " 5",
    "5 ", "1.2.3", "1_0", "5.00000", "0.00001", "100.0001", "101", "٥", "18446744073709551621",
  ] {
    expect parse(written) is none
  }
}

expect parse([0xff]) is none
expect parse("0".repeat(500) + "5") == Percent { points: 5 }

test "every size is read exactly, and reads back from what's printed" {
  set_time_limit(120s)
  for units in 1..=1_000_000 {
    size = Percent { points: Points.units(units) }
    expect parse("{units / 10_000}.{(units % 10_000).zero_pad(4)}") == size
    expect parse("{size}") == size
  }
}
