import time
import ./journal { Record }
import ./keys { Keystroke }
import ./script

const day = TillDay { date: time.Date { year: 2026, month: 3, day: 2 }, shop: 1, till: 1 }

fn expect_agreement(pressed: [Keystroke]) {
  bytes = old_till.record([Record { day, keys: pressed + [:action(:total)] }])
  [trading] = read(bytes) else panic("one day was recorded")
  expect trading.takings() == trading.old_takings
}

test "both readers agree on any keystrokes at all" (pressed: List<Keystroke>) {
  expect_agreement(pressed)
}

// Random keys seldom make a bundle or a void that fits, so this tries whole entries.
const phrases: List<Text> = [
  "2 BOOKS", "7 TAG 3 TOYS", "VOID 2 BOOKS", "REFUND 5 BOOKS", "1 DISCOUNT", "CORRECT", "BUNDLE",
  "1 BUNDLE", "CANCEL", "TOTAL",
]

test "both readers agree on every five entries" {
  set_time_limit(120s)
  for choice in 0..phrases.size.pow(5) {
    words = List.filled_by(5, at => phrases[choice / phrases.size.pow(at) % phrases.size])
    expect_agreement(keys.parse(words.join(" ")))
  }
}

fn one_sale() -> List<u8> {
  old_till.record(script.parse("DAY 2026-03-02 SHOP 1 TILL 1\n450 BOOKS TOTAL"))
}

test "the old reader's objections aren't ignored" {
  OldTill.daily_totals.answer_next([])
  expect read(one_sale()) fails Objection.different_days

  OldTill.daily_totals.answer_next([old_till.DailyTotal { day, takings: 4.49 }])
  expect check(read(one_sale())) fails Objection.different_takings(day, 4.50, 4.49)
}
