// Matcher and refunds, and where each was made. The rest of the program speaks in these terms.
import time
import ./baskets { Basket }
import ./journal { TillDay }
import ./keypad { Goods }
import ./money { Money }

// A till's baskets are numbered from 1 each day.
pub data Place { day: TillDay, basket: Size }

pub Place is Ordered

pub Place is Shown {
  fn text(self) -> Text { "{@day} basket {@basket}" }
}

// Journals have no times, so two tills' baskets on one day could have come in either order.
pub fn Place.is_surely_before(self, other: Place) -> Bool {
  @day.date < other.day.date or (@day == other.day and @basket < other.basket)
}

// `goods.price` is the amount that was paid back. A basket's refunds are numbered from 1, unless it
// has just one.
pub data Refund { place: Place, number: Size? = none, goods: Goods }

pub fn refund_at(place: Place, basket: Basket, at: Size) -> Refund {
  require at < basket.refunds.size

  number = if basket.refunds.size > 1 { some(at + 1) } else { none }
  Refund { place, number, goods: basket.refunds[at] }
}

// A basket's items are numbered from 1, voided ones included.
pub data ItemId { place: Place, number: Size }

pub ItemId is Ordered

pub ItemId is Shown {
  fn text(self) -> Text { "{@place} item {@number}" }
}

// The items of one basket that a receipt names, earliest first.
pub data NamedItems { place: Place, numbers: List<Size> }
  where not numbers.is_empty() and numbers.is_sorted()

pub NamedItems is Shown {
  fn text(self) -> Text {
    "{@place} item {@numbers.map(number => "{number}").join(" ")}"
  }
}

pub fn NamedItems.ids(self) -> List<ItemId> {
  @numbers.map(number => ItemId { place: @place, number })
}

pub spec fn NamedItems.has(self, id: ItemId) -> Bool {
  id.place == @place and @numbers.has(id.number)
}

// How well it's known that a refund was for the item that it was charged to.
pub type Evidence =
  | receipt   // A receipt names the item.
  | certain   // The refund could only have been for this item, or for one just like it.
  | doubtful  // It could have been for another of the owner's, so this one may yet come back.

// `charge` is how much of the refund came off the item, which may be nothing.
pub data Return { date: time.Date, charge: Money, evidence: Evidence }

// An item that was discounted may still have earned its whole price, once its share was rounded.
pub data Sale {
  place: Place,
  number: Size,
  goods: Goods,
  earned: Money,
  was_discounted: Bool,
  returned: Return? = none,
}
  where 0 <= earned <= goods.price
    and (was_discounted or earned == goods.price)
    and if returned is some(back) { 0 <= back.charge <= earned }

pub fn Sale.id(self) -> ItemId { ItemId { place: @place, number: @number } }

pub fn Sale.has_receipt(self) -> Bool { @returned is some(back) and back.evidence is :receipt }

pub fn Sale.may_come_back(self) -> Bool {
  if @returned is some(back) { back.evidence is :doubtful } else { true }
}

pub fn Sale.charge(self) -> Money { @returned?.charge else 0 }

pub fn Sale.raised(self) -> Money {
  claim 0 <= result <= @earned <= @goods.price
  claim @earned - result == if @returned is some(back) { back.charge } else { 0 }

  @earned - @charge()
}

pub spec fn are_sorted(sales: [Sale]) -> Bool {
  every later, sale in sales {
    every earlier in 0..later { sales[earlier].id() < sale.id() }
  }
}

// Whether the refund's department, tag and amount fit an item. The till never showed an item's
// share of a discount, so a cashier might pay back any part of a discounted item's price.
pub fn fits_goods(refund: Refund, sold: Goods, was_discounted: Bool) -> Bool {
  wanted = refund.goods
  sold.department == wanted.department
    and (wanted.donor is none or wanted.donor == sold.donor)
    and (wanted.price == sold.price or (wanted.price < sold.price and was_discounted))
}
