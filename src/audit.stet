// Reads journals with both readers, and checks our takings against the old reader's.
import ./baskets { Basket }
import ./journal { TillDay }
import ./keypad
import ./money { Money }
import ./old_till { OldTill }

// A till's day as we rebuilt it, beside the old reader's total for it.
pub data Trading { day: TillDay, baskets: List<Basket>, old_takings: Money }

pub spec fn Trading.exact_takings(self) -> Int { @baskets.sum(basket => basket.exact_takings()) }

pub fn Trading.takings(self) -> Money {
  claim result.units == @exact_takings()

  @baskets.sum(basket => basket.takings())
}

pub type Objection =
  | old_reader_refuses(offset: Size)
  | different_days
  | different_takings(day: TillDay, ours: Money, theirs: Money)
  | repeated(TillDay)

pub Objection is Shown {
  fn text(self) -> Text {
    match self {
      :old_reader_refuses(offset) => "the old reader refuses the record at byte {offset}"
      :different_days => "the old reader finds different days"
      :different_takings(day, ours, theirs) => "{day} took {ours}, but the old reader says {theirs}"
      :repeated(day) => "{day} is in the journals twice"
    }
  }
}

pub fn read(bytes: [u8]) -> List<Trading> {
  // Each record is one day, whose baskets come from its own keys.
  claim if succeeds {
    journal.read(bytes) returns found and result.size == found.size and every at, record in found {
      result[at].day == record.day
        and result[at].baskets == baskets.rebuild(keypad.entries(record.keys))
    }
  }

  // What it's checked against is the old reader's total for that day, from the same bytes.
  claim if succeeds {
    any OldTill.daily_totals(given) returned theirs {
      given == bytes and theirs.size == result.size and every at, total in theirs {
        result[at].day == total.day and result[at].old_takings == total.takings
      }
    }
  }

  records = journal.read(bytes)
  totals = OldTill.daily_totals(bytes) catch e { fail Objection.old_reader_refuses(e.offset) }
  if totals.map(total => total.day) != records.map(record => record.day) {
    fail Objection.different_days
  }

  List.filled_by(records.size, at => Trading {
    day: records[at].day,
    baskets: baskets.rebuild(keypad.entries(records[at].keys)),
    old_takings: totals[at].takings,
  })
}

pub spec fn is_in_order(days: [Trading]) -> Bool {
  every at in 1..days.size { days[at - 1].day < days[at].day }
}

// Sorts the days, and refuses any that's there twice.
pub fn in_order(take days: List<Trading>) -> List<Trading> {
  claim if succeeds { is_in_order(result) and is_permutation(result, old days) }
  claim succeeds == (old days).all_distinct(trading => trading.day)

  days.sort_by(trading => trading.day)
  for at in 1..days.size {
    if days[at - 1].day >= days[at].day { fail Objection.repeated(days[at].day) }
  }

  days
}

// Days that can be reported to donors. Only `check` makes one.
pub type Checked { pub readonly days: List<Trading> }
  claim is_in_order(@days)
  claim every trading in @days { trading.exact_takings() == trading.old_takings.units }

pub fn check(take days: List<Trading>) -> Checked {
  proved require is_in_order(days)
  claim succeeds == (old days).all(trading => trading.exact_takings() == trading.old_takings.units)
  claim if succeeds { result.days == old days }

  for trading in days {
    if trading.takings() != trading.old_takings {
      fail Objection.different_takings(trading.day, trading.takings(), trading.old_takings)
    }
  }

  Checked { days }
}
