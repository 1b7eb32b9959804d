// Sales and refunds, and where each was made. The rest of the program speaks in these terms.
import time
import ./baskets { Basket }
import ./journal { TillDay }
import ./keypad { Goods }
import ./money { Money }

// A till's baskets are numbered from 1 each day.
pub data Place { day: TillDay, basket: Size }

pub Place is Ordered

pub Place is Shown {
  fn text(self) -> Text { "{@day} basket {@basket}" }
}

// Journals have no times, so two tills' baskets on one day could have come in either order.
pub fn Place.is_surely_before(self, other: Place) -> Bool {
  @day.date < other.day.date or (@day == other.day and @basket < other.basket)
}

// `goods.price` is the amount that was paid back. A basket's refunds are numbered from 1, unless it
// has just one.
pub data Refund { place: Place, number: Size? = none, goods: Goods }

pub fn refund_at(place: Place, basket: Basket, at: Size) -> Refund {
  require at < basket.refunds.size

  number = if basket.refunds.size > 1 { some(at + 1) } else { none }
  Refund { place, number, goods: basket.refunds[at] }
}

// A basket's items are numbered from 1, voided ones included.
pub data ItemId { place: Place, number: Size }

pub ItemId is Ordered

pub ItemId is Shown {
  fn text(self) -> Text { "{@place} item {@number}" }
}

// The items of one basket that a receipt names, earliest first.
pub data Items { place: Place, numbers: List<Size> }

pub spec fn Items.has(self, id: ItemId) -> Bool { id.place == @place and @numbers.has(id.number) }

// The refund that was charged to a sale, or with a receipt, the sale's share of it, which may be
// nothing. It isn't certain if it could have been for a different item of the same owner's, in
// which case this one may yet come back.
pub data Return { date: time.Date, amount: Money, is_certain: Bool, is_by_receipt: Bool = false }
  where amount >= 0 and (is_certain or not is_by_receipt)

// An item that was discounted may still have earned its whole price, once its share was rounded.
pub data Sale {
  place: Place,
  number: Size,
  goods: Goods,
  earned: Money,
  was_discounted: Bool,
  returned: Return? = none,
} where 0 <= earned <= goods.price and (was_discounted or earned == goods.price)

pub fn Sale.id(self) -> ItemId { ItemId { place: @place, number: @number } }

pub fn Sale.has_receipt(self) -> Bool { @returned is some(back) and back.is_by_receipt }

// A refund can't take back more than the item earned.
pub fn Sale.raised(self) -> Money {
  claim 0 <= result <= @earned <= @goods.price
  claim @earned - result == if @returned is some(back) { min(back.amount, @earned) } else { 0 }

  if @returned is some(back) { max(@earned - back.amount, 0) } else { @earned }
}

// Whether the refund's department, tag and amount fit an item. The till never showed an item's
// share of a discount, so a cashier might pay back any part of a discounted item's price.
pub fn fits_goods(refund: Refund, sold: Goods, was_discounted: Bool) -> Bool {
  wanted = refund.goods
  sold.department == wanted.department
    and (wanted.donor is none or wanted.donor == sold.donor)
    and (wanted.price == sold.price or (wanted.price < sold.price and was_discounted))
}
