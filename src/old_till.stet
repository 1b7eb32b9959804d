// The way in to the C module in legacy/. old_till.c answers the port.
import ./journal { Record, TillDay }

pub port OldTill {
  pack(day: TillDay, codes: [u8]) readonly -> List<u8>
}

// Returns the journal that the tills would have saved.
pub fn record(records: [Record]) -> List<u8> {
  records.flat_map(each_day => OldTill.pack(each_day.day, each_day.keys.map(key => key.code())))
}
