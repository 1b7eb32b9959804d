// These tests call the real C module.
import codec
import time

const day = TillDay { date: time.Date { year: 2026, month: 3, day: 2 }, shop: 258, till: 7 }

test "a record is laid out as legacy/README.md says" {
  journal = record([Record { day, keys: [:digit(5), :department(:books), :action(:total)] }])

  // The keys are 00101 10101 10010, and the checksum was worked out by zlib.
  expect codec.hex(journal) == "544a3031" + "07ea0302" + "010207" + "00000003" + "2d64" + "6acf5594"
}

test "a day with no keystrokes is just a header and a checksum" {
  expect record([Record { day, keys: [] }]).size == 19
}
