// The stretch of days that statements are for.
import time
import ./period_rules { is_in }

// It includes both of its ends, and either may be left open. So `Period {}` has every date.
pub data Period { from: time.Date? = none, to: time.Date? = none }

pub fn Period.has(self, date: time.Date) -> Bool {
  claim result == is_in(date, self)

  not (@from is some(first) and date < first) and not (@to is some(last) and date > last)
}

// What a title ends with, such as " from 2026-04-06". It's empty if both ends are open.
pub fn Period.suffix(self) -> Text {
  (if @from is some(first) { " from {first}" } else { "" })
    + (if @to is some(last) { " to {last}" } else { "" })
}

pub type Mistake = not_a_date(option: Text, written: Text) | backward(time.Date, time.Date)

pub Mistake is Shown {
  fn text(self) -> Text {
    match self {
      :not_a_date(option, written) => {
        "{option} has to be a real date, written as in 2026-04-06, and not \"{written}\""
      }
      :backward(first, last) => "--from {first} is later than --to {last}"
    }
  }
}

fn parse_end(option: Str, given: Str?) -> time.Date? {
  written = try given
  some(time.Date.parse(written) else fail Mistake.not_a_date(option, written))
}

// Reads the values of --from and --to.
pub fn parse(from: Str?, to: Str?) -> Period {
  period = Period { from: parse_end("--from", from), to: parse_end("--to", to) }
  if period.from is some(first) and period.to is some(last) and first > last {
    fail Mistake.backward(first, last)
  }

  period
}
