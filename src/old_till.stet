// The way in to the C module in legacy/. old_till.c answers the port.
import ./journal { Record, TillDay }
import ./money { Money }

pub data DailyTotal { day: TillDay, takings: Money }

// The old reader gave up on the record that starts at this byte.
pub data Unreadable { offset: Size }

pub port OldTill {
  pack(day: TillDay, codes: [u8]) readonly -> List<u8>
  daily_totals(bytes: [u8]) readonly -> List<DailyTotal> fails Unreadable
}

// Returns the journal that the tills would have saved.
pub fn record(records: [Record]) -> List<u8> {
  records.flat_map(each_day => OldTill.pack(each_day.day, each_day.keys.map(key => key.code())))
}
