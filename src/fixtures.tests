// Values that several modules' tests start from.
import time
import ./audit { Checked }
import ./journal { TillDay }
import ./keypad { Donor, Goods }
import ./money { Amount, Money }
import ./old_till
import ./sales { Place, Sale }
import ./script

// Returns the journal that the C module records for a script.
pub fn journal_of(keyed: Str) -> List<u8> { old_till.record(script.parse(keyed)) }

pub fn checked_days(keyed: Str) -> Checked {
  audit.check(audit.in_order(audit.read(journal_of(keyed))))
}

// A basket on this day of March 2026.
pub fn place(day: Int, shop: u16 = 1, till: u8 = 1, basket: Size = 1) -> Place {
  date = time.Date.of(2026, 3, day) else panic("March has that day")
  Place { day: TillDay { date, shop, till }, basket }
}

pub fn book(donor: Donor?, price: Amount) -> Goods { Goods { donor, department: :books, price } }

pub fn sold(donor: Donor?, price: Amount, discount: Money = 0) -> Sale {
  Sale {
    place: place(1),
    number: 1,
    goods: book(donor, price),
    earned: price - discount,
    was_discounted: discount > 0,
  }
}

// Numbers the sales from 1, as the items of one basket.
pub fn numbered(sales: [Sale]) -> List<Sale> {
  List.filled_by(sales.size, at => Sale { ..sales[at], number: at + 1 })
}
