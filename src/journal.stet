// Keystroke journals, whose format is described in legacy/README.md.
import time
import ./keys { Keystroke }

// One day on one till. These are ordered by date, then by shop and then by till.
pub data TillDay { date: time.Date, shop: u16, till: u8 }

pub TillDay is Ordered

pub TillDay is Shown {
  fn text(self) -> Text { "{@date} shop {@shop} till {@till}" }
}

// All that was pressed on one till on one day.
pub data Record { day: TillDay, keys: List<Keystroke> }
