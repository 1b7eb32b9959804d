// The days on each side of a tax year's two ends.
const edges: List<Text> = ["2026-04-05", "2026-04-06", "2027-04-05", "2027-04-06"]

fn has_edges(period: Period) -> List<Bool> {
  edges.map(edge => period.has(time.Date.parse(edge) else panic("it's a date")))
}

test "a period includes both ends, and either may be open" {
  expect has_edges(parse("2026-04-06", "2027-04-05")) == [false, true, true, false]
  expect has_edges(parse("2026-04-06", none)) == [false, true, true, true]
  expect has_edges(parse(none, "2027-04-05")) == [true, true, true, false]
  expect has_edges(parse(none, none)) == [true, true, true, true]
}

test "a period may be one day, but can't run backward" {
  expect has_edges(parse("2026-04-06", "2026-04-06")) == [false, true, false, false]
  expect parse("2026-04-06", "2026-04-05") fails :backward(_, _)
}

fn mistake_in(from: Str?, to: Str?) -> Mistake? {
  _ = parse(from, to) catch mistake { return mistake }
  none
}

test "a date has to be a real one, in just that form" {
  written = each(
    "2027-02-29",
    "2026-04-31",
    "2026-13-01",
    "2026-04-00",
    "2026-4-6",
    "26-04-06",
    "+026-04-06",
    "2026-+4-06",
    "20260406",
    "2026/04/06",
    "06-04-2026",
    "2026-04-06 ",
    "2026-04-06T00:00:00Z",
    "",
  )
  expect mistake_in(written, none) == :not_a_date("--from", written)
  expect mistake_in("2028-02-29", written) == :not_a_date("--to", written)
}
