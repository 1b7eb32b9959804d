// These tests call the real C module.
import codec
import time
import ./keys

const day = TillDay { date: time.Date { year: 2026, month: 3, day: 2 }, shop: 258, till: 7 }

test "a record is laid out as legacy/README.md says" {
  journal = record([Record { day, keys: [:digit(5), :department(:books), :action(:total)] }])

  // The keys are 00101 10101 10010, and the checksum was worked out by zlib.
  expect codec.hex(journal) == "544a3031" + "07ea0302" + "010207" + "00000003" + "2d64" + "6acf5594"
}

test "a day with no keystrokes is just a header and a checksum" {
  expect record([Record { day, keys: [] }]).size == 19
}

fn takings(words: Str) -> Money {
  OldTill.daily_totals(record([Record { day, keys: keys.parse(words) }]))[0].takings
}

test "the old reader adds up the baskets that were paid for" {
  expect takings("17 TAG 450 BOOKS 200 TOYS TOTAL 100 OTHER 500 TOTAL") == 7.50
  expect takings("450 BOOKS CANCEL 200 TOYS TOTAL 100 OTHER") == 2
  expect takings("450 BOOKS 100 DISCOUNT TOTAL REFUND 900 SHOES TOTAL") == -5.50
}

test "it follows the keypad" {
  expect takings("45 VOID CLEAR 12 BOOKS BOOKS TOTAL") == 0.12
  expect takings("123456789 FURNITURE TOTAL") == 12_345.67
  expect takings("450 BOOKS 450 VOID BOOKS VOID 3 TAG 100 TOYS TOTAL") == -1
}

test "CORRECT undoes one sale, refund or discount" {
  expect takings("100 TOYS 450 BOOKS CORRECT CORRECT TOTAL") == 1
  expect takings("100 TOYS REFUND 450 BOOKS CORRECT 50 DISCOUNT CORRECT TOTAL") == 1
  expect takings("100 TOYS VOID 100 TOYS CORRECT TOTAL 100 TOYS TOTAL CORRECT TOTAL") == 1
}

test "a bundle's price replaces its goods' prices, if it's lower" {
  expect takings("100 TOYS BUNDLE 200 BOOKS 200 BOOKS 200 BOOKS 500 BUNDLE TOTAL") == 6
  expect takings("BUNDLE 200 BOOKS 500 BUNDLE TOTAL") == 2
  expect takings("900 BOOKS 500 BUNDLE TOTAL") == 9
  expect takings("BUNDLE 400 BOOKS 400 BOOKS 300 BOOKS VOID 400 BOOKS 500 BUNDLE TOTAL") == 5
  expect takings("BUNDLE 400 BOOKS 300 BOOKS 500 BUNDLE VOID 400 BOOKS TOTAL") == 1
}

test "it reads each record of a journal, and says which one is damaged" {
  next_till = TillDay { ..day, till: 8 }
  var bytes =
    record([Record { day, keys: [] }, Record { day: next_till, keys: keys.parse("5 TOYS TOTAL") }])
  expect OldTill.daily_totals(bytes)
    == [DailyTotal { day, takings: 0 }, DailyTotal { day: next_till, takings: 0.05 }]

  bytes[34] ^= 8
  expect OldTill.daily_totals(bytes) fails Unreadable { offset: 19 }
  expect OldTill.daily_totals([]) fails Unreadable { offset: 0 }
}
