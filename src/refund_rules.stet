// The rules for refunds, as the claims state them. Nothing here runs. It's written from NOTES.md,
// and calls none of the code that it checks.
import ./returns { Place, Refund, Sale }

pub spec fn is_earlier(one: Place, other: Place) -> Bool {
  if one.day == other.day { one.basket < other.basket } else { one.day.date < other.day.date }
}

// Whether the customer could have brought this item back, if it was still at home.
pub spec fn fits(refund: Refund, sale: Sale) -> Bool {
  if refund.goods.department != sale.goods.department { return false }
  if refund.goods.donor is some(tag) and sale.goods.donor != tag { return false }
  if refund.place == sale.place or is_earlier(refund.place, sale.place) { return false }

  was_discounted = sale.earned != sale.goods.price
  if was_discounted {
    refund.goods.price <= sale.goods.price
  } else {
    refund.goods.price == sale.goods.price
  }
}

pub spec fn is_surely_back(sale: Sale) -> Bool { sale.returned is some(back) and back.is_certain }

// Whether `twin` fits every refund that `sale` does, from this place onward.
pub spec fn is_twin(twin: Sale, sale: Sale, place: Place) -> Bool {
  twin.goods == sale.goods and twin.earned == sale.earned and is_earlier(twin.place, place)
}
