test "each heading starts a record" {
  records = parse(
    "# March\nDAY 2026-03-02 SHOP 1 TILL 2\n5 TOYS # a marble\n\nTOTAL\r\n"
      + "day 2026-03-03 shop 65535 till 255"
  )
  expect records.map(record => "{record.day}")
    == ["2026-03-02 shop 1 till 2", "2026-03-03 shop 65535 till 255"]
  expect records[0].keys == [:digit(5), :department(:toys), :action(:total)]
  expect records[1].keys == []
}

test "keys may be in either case, with any ASCII spaces between" {
  expect parse("DAY 2026-03-02 SHOP 1 TILL 2\n 17 TAG\tbooks")[0].keys
    == [:digit(1), :digit(7), :action(:tag), :department(:books)]
}

test "a bad heading is refused" {
  heading = each(
    "DAY 2026-02-29 SHOP 1 TILL 1",
    "DAY 2026-03-02 SHOP 65536 TILL 1",
    "DAY 2026-03-02 SHOP 1 TILL 256",
    "DAY 2026-03-02 SHOP 1 TILL 1 TOTAL",
    "DAY",
  )
  expect parse("\n{heading}") fails BadLine { line_number: 2, problem: :bad_heading }
}

expect parse("5 TOYS") fails BadLine { line_number: 1, problem: :no_heading }
expect parse("# nothing") fails NoDays {}
