import time
import ./fixtures { journal_of }
import ./journal { Record }
import ./keys { Keystroke }

const day = TillDay { date: time.Date { year: 2026, month: 3, day: 2 }, shop: 1, till: 1 }

fn expect_agreement(pressed: [Keystroke]) {
  bytes = old_till.record([Record { day, keys: pressed + [:action(:total)] }])
  [trading] = read(bytes) else panic("one day was recorded")
  expect trading.takings() == trading.old_takings
}

test "both readers agree on any keystrokes at all" (pressed: List<Keystroke>) {
  expect_agreement(pressed)
}

// Random keys seldom make a bundle or a void that fits, so this tries whole entries.
const phrases: List<Text> = [
  "2 BOOKS", "7 TAG 3 TOYS", "VOID 2 BOOKS", "REFUND 5 BOOKS", "1 DISCOUNT", "CORRECT", "BUNDLE",
  "1 BUNDLE", "CANCEL", "TOTAL",
]

test "both readers agree on every five entries" {
  set_time_limit(120s)
  for choice in 0..phrases.size.pow(5) {
    words = List.filled_by(5, at => phrases[choice / phrases.size.pow(at) % phrases.size])
    expect_agreement(keys.parse(words.join(" ")))
  }
}

fn one_sale() -> List<u8> { journal_of("DAY 2026-03-02 SHOP 1 TILL 1\n450 BOOKS TOTAL") }

test "the old reader's objections aren't ignored" {
  OldTill.daily_totals.answer_next([])
  expect read(one_sale()) fails Objection.different_days

  other_till = TillDay { ..day, till: 2 }
  OldTill.daily_totals.answer_next([old_till.DailyTotal { day: other_till, takings: 4.50 }])
  expect read(one_sale()) fails Objection.different_days

  OldTill.daily_totals.answer_next([old_till.DailyTotal { day, takings: 4.49 }])
  expect check(read(one_sale())) fails Objection.different_takings(day, 4.50, 4.49)
}

fn two_days(second_heading: Str) -> List<u8> {
  one_sale() + journal_of("{second_heading}\n200 TOYS TOTAL")
}

test "two differences aren't excused for canceling out" {
  OldTill.daily_totals.answer_next([
    old_till.DailyTotal { day, takings: 2 },
    old_till.DailyTotal { day: TillDay { ..day, shop: 2 }, takings: 4.50 },
  ])
  expect check(read(two_days("DAY 2026-03-02 SHOP 2 TILL 1"))) fails Objection.different_takings(
    day,
    4.50,
    2,
  )
}

test "a day that's twice in one journal is refused, even with different keys" {
  expect in_order(read(two_days("DAY 2026-03-02 SHOP 1 TILL 1"))) fails Objection.repeated(day)
}
