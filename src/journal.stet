// Keystroke journals, whose format is described in legacy/README.md.
import crc
import cursor
import time
import cursor/bits
import ./keys { Keystroke }

// One day on one till. These are ordered by date, then by shop and then by till.
pub data TillDay { date: time.Date, shop: u16, till: u8 }

pub TillDay is Ordered

pub TillDay is Shown {
  fn text(self) -> Text { "{@date} shop {@shop} till {@till}" }
}

pub fn TillDay.parse(date: Str, shop: Str, till: Str) -> TillDay? {
  TillDay {
    date: try time.Date.parse(date),
    shop: try u16.of(try shop.parse_digits(10)),
    till: try u8.of(try till.parse_digits(10)),
  }
}

// All that was pressed on one till on one day.
pub data Record { day: TillDay, keys: List<Keystroke> }

pub table Fault | message: Str {
  not_a_record  | "isn't a till's record"
  cut_short     | "is cut short"
  bad_checksum  | "doesn't match its checksum"
  bad_date      | "has a date that doesn't exist"
  bad_key       | "has a key that no till has"
}

// `offset` is where the damaged record starts.
pub data Damage { offset: Size, fault: Fault }

pub Damage is Shown {
  fn text(self) -> Text { "the data at byte {@offset} {@fault.message}" }
}

const magic = "TJ01"
const key_bits = 5

fn unpack(packed: [u8], key_count: u32) -> List<Keystroke> {
  var reader = bits.reader(packed), keys = List<Keystroke>()
  keys.reserve(key_count)
  for _ in 0..key_count {
    keys.push(Keystroke.from_code(reader.unsigned(key_bits)) else fail Fault.bad_key)
  }

  keys
}

fn read_record(edit input: cursor.Cursor) -> Record {
  start = input.rest
  if input.bytes(magic.size) != magic.bytes { fail Fault.not_a_record }
  (year, month, day) = (input.be16(), input.u8(), input.u8())
  (shop, till) = (input.be16(), input.u8())
  key_count = input.be32()
  packed = input.bytes((Int(key_count) * key_bits).ceil_div(8))

  checked = start[..start.size - input.remaining()]
  if input.be32() != crc.crc32(0, checked) { fail Fault.bad_checksum }

  date = time.Date.of(year, month, day) else fail Fault.bad_date
  Record { day: TillDay { date, shop, till }, keys: unpack(packed, key_count) }
}

// A journal has at least one record, so an empty file counts as cut short.
pub fn read(bytes: [u8]) -> List<Record> {
  var input = cursor.new(bytes), records = List<Record>()
  while records.is_empty() or not input.is_at_end() {
    offset = input.position()
    record = read_record(edit input) catch e {
      fail match e {
        Fault(fault) => Damage { offset, fault }
        cursor.Error(_) => Damage { offset, fault: :cut_short }
      }
    }

    records.push(record)
  }

  records
}
