// The rules for refunds, as the claims state them. Nothing here runs. It's written from README.md
// and NOTES.md, and calls none of the code that it checks.
import time
import ./keypad { Goods }
import ./matching { Mismatch }
import ./sales { NamedItems, Place, Refund, Sale }
import ./shares { are_shares_of }

pub spec fn is_earlier(one: Place, other: Place) -> Bool {
  if one.day == other.day { one.basket < other.basket } else { one.day.date < other.day.date }
}

pub spec fn could_follow(refunded: Place, sold: Place) -> Bool {
  refunded != sold and not is_earlier(refunded, sold)
}

// This mustn't look at what the item earned, which is our own reckoning and was never shown at the
// till.
pub spec fn is_keyed_like(refund: Refund, sold: Goods, was_discounted: Bool) -> Bool {
  if refund.goods.department != sold.department { return false }
  if refund.goods.donor is some(tag) and sold.donor != tag { return false }
  if was_discounted { refund.goods.price <= sold.price } else { refund.goods.price == sold.price }
}

pub spec fn is_by_receipt(sale: Sale) -> Bool {
  sale.returned is some(back) and back.evidence is :receipt
}

pub spec fn is_by_receipt_on(sale: Sale, date: time.Date) -> Bool {
  sale.returned is some(back) and back.evidence is :receipt and back.date == date
}

// Whether no item has come back without a receipt.
pub spec fn only_have_receipts(sales: [Sale]) -> Bool {
  every sale in sales { sale.returned is none or is_by_receipt(sale) }
}

// Whether these are the named items, and the refund came off them as far as they earned it, with
// each share less than a penny from its exact proportion.
pub spec fn bear(found: [Sale], refund: Refund, named: NamedItems) -> Bool {
  found.size == named.numbers.size
    and (every at, sale in found {
      sale.place == named.place
        and sale.number == named.numbers[at]
        and is_by_receipt_on(sale, refund.place.day.date)
    })
    and are_shares_of(
      found.map(sale => sale.charge()),
      refund.goods.price.units,
      found.map(sale => sale.earned),
    )
}

pub spec fn is_shared(refund: Refund, named: NamedItems, sales: [Sale]) -> Bool {
  any found: List<Sale> {
    bear(found, refund, named) and every sale in found { sales.has(sale) }
  }
}

// Whether a customer with no receipt could have brought this item back, if it was still at home.
pub spec fn fits(refund: Refund, sale: Sale) -> Bool {
  is_keyed_like(refund, sale.goods, sale.was_discounted)
    and could_follow(refund.place, sale.place)
    and not is_by_receipt(sale)
}

pub spec fn is_surely_back(sale: Sale) -> Bool {
  sale.returned is some(back) and back.evidence is :receipt | :certain
}

// Whether `twin` fits every refund that `sale` does, from this place onward.
pub spec fn is_twin(twin: Sale, sale: Sale, place: Place) -> Bool {
  twin.goods == sale.goods
    and twin.earned == sale.earned
    and twin.was_discounted == sale.was_discounted
    and is_earlier(twin.place, place)
    and not is_by_receipt(twin)
}

// What became of a refund that has no receipt. `charged` is the position of the sale that it was
// charged to, or none if it's unmatched.
pub data Decision { refund: Refund, charged: Size? }

pub spec fn is_charged(decisions: [Decision], at: Int) -> Bool {
  any decision in decisions { decision.charged is some(sale) and sale == at }
}

pub spec fn unmatched_in(decisions: [Decision]) -> [Refund] {
  decisions.filter(each => each.charged is none).map(each => each.refund)
}

// The sale is charged the whole refund, or else all that it earned.
pub spec fn shows(sale: Sale, refund: Refund) -> Bool {
  sale.returned is some(back)
    and back.charge == min(refund.goods.price, sale.earned)
    and back.date == refund.place.day.date
}

// Each refund that was charged shows on a sale of its own, which it fits. No other sale shows one,
// except by receipt.
pub spec fn are_on_sales(decisions: [Decision], sales: [Sale]) -> Bool {
  opaque

  (every turn, decision in decisions {
    if decision.charged is some(at) {
      at < sales.size
        and fits(decision.refund, sales[at])
        and shows(sales[at], decision.refund)
        and every earlier in 0..turn { decisions[earlier].charged != at }
    }
  })
    and every at, sale in sales {
      sale.returned is none or is_by_receipt(sale) or is_charged(decisions, at)
    }
}

pub spec fn fits_two_owners(refund: Refund, sales: [Sale]) -> Bool {
  any one in sales {
    any other in sales {
      fits(refund, one) and fits(refund, other) and one.goods.donor != other.goods.donor
    }
  }
}

// A refund is only left unmatched if it fits two owners' goods, or if every item that it fits was
// charged an earlier refund.
pub spec fn match_all_they_can(decisions: [Decision], sales: [Sale]) -> Bool {
  opaque

  every turn, decision in decisions {
    if decision.charged is none and not fits_two_owners(decision.refund, sales) {
      every at, sale in sales {
        if fits(decision.refund, sale) { is_charged(decisions[..turn], at) }
      }
    }
  }
}

// By date, shop, till, basket and item.
spec fn is_listed_later(one: Sale, other: Sale) -> Bool {
  (ours, theirs) = (one.place.day, other.place.day)
  (ours.date, ours.shop, ours.till, one.place.basket, one.number)
    > (theirs.date, theirs.shop, theirs.till, other.place.basket, other.number)
}

// Whether the first sale earned closer to the refund, or as close and is the later one.
pub spec fn is_likelier(one: Sale, other: Sale, refund: Refund) -> Bool {
  gap = (one.earned.units - refund.goods.price.units).abs()
  other_gap = (other.earned.units - refund.goods.price.units).abs()
  gap < other_gap or (gap == other_gap and is_listed_later(one, other))
}

// A refund is charged to the likeliest of the items that it fits, and that weren't charged yet.
pub spec fn charge_the_likeliest(decisions: [Decision], sales: [Sale]) -> Bool {
  opaque

  every turn, decision in decisions {
    if decision.charged is some(chosen) {
      chosen < sales.size and every at, rival in sales {
        if at != chosen and fits(decision.refund, rival) and not is_charged(decisions[..turn], at) {
          is_likelier(sales[chosen], rival, decision.refund)
        }
      }
    }
  }
}

pub spec fn is_true_reason(mismatch: Mismatch, refund: Refund, sales: [Sale]) -> Bool {
  match mismatch {
    :no_sale => every sale in sales { not fits(refund, sale) or sale.returned is not none }
    :two_owners(one, other) => one != other
      and (any sale in sales { fits(refund, sale) and sale.goods.donor == one })
      and any sale in sales { fits(refund, sale) and sale.goods.donor == other }
    :sale_not_in_journals => false  // Only a receipt can say so.
  }
}

// No refund comes after one that it's surely earlier than.
pub spec fn are_in_order(refunds: [Refund]) -> Bool {
  every later, refund in refunds {
    every earlier in 0..later { not is_earlier(refund.place, refunds[earlier].place) }
  }
}

// Whether the first refunds could really have been for the sales at these positions: each fits its
// sale, and no item came back twice. An unmatched refund's position is ignored, since its item may
// not be in the journals at all.
pub spec fn could_be_true(truth: [Size], decisions: [Decision], sales: [Sale]) -> Bool {
  truth.size <= decisions.size and every turn, at in truth {
    if decisions[turn].charged is not none {
      at < sales.size
        and fits(decisions[turn].refund, sales[at])
        and every earlier in 0..turn { decisions[earlier].charged is none or truth[earlier] != at }
    }
  }
}

// Whichever items really came back, nobody is charged for another owner's. This says nothing of
// how refunds are matched, so it doesn't share a mistake in which returns are certain.
pub spec fn charge_only_true_owners(decisions: [Decision], sales: [Sale]) -> Bool {
  opaque

  every truth: List<Size> {
    if could_be_true(truth, decisions, sales) {
      every turn, at in truth {
        if decisions[turn].charged is some(charged) {
          charged < sales.size and sales[charged].goods.donor == sales[at].goods.donor
        }
      }
    }
  }
}
