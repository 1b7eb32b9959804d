// Matches refunds to earlier sales, without ever guessing between two owners.
import time
import ./journal { TillDay }
import ./keypad { Donor, Goods }
import ./keys { Department }
import ./money { Amount, Money }
import ./refund_proof { are_cautious }
import ./refund_rules { Decision, are_on_sales, fits, is_surely_back, is_twin, match_all_they_can }

// A till's baskets are numbered from 1 each day.
pub data Place { day: TillDay, basket: Size }

// Journals have no times, so two tills' baskets on one day could have come in either order.
fn Place.is_surely_before(self, other: Place) -> Bool {
  @day.date < other.day.date or (@day == other.day and @basket < other.basket)
}

// `goods.price` is the amount that was paid back.
pub data Refund { place: Place, goods: Goods }

// The refund that was charged to a sale. It isn't certain if it could have been for a different
// item of the same owner's, in which case this one may yet come back.
pub data Return { date: time.Date, amount: Amount, is_certain: Bool }

// An item that was discounted may still have earned its whole price, once its share was rounded.
pub data Sale {
  place: Place,
  goods: Goods,
  earned: Money,
  was_discounted: Bool,
  returned: Return? = none,
} where 0 <= earned <= goods.price and (was_discounted or earned == goods.price)

// A refund can't take back more than the item earned.
pub fn Sale.raised(self) -> Money {
  claim 0 <= result <= @earned <= @goods.price
  claim @earned - result == if @returned is some(back) { min(back.amount, @earned) } else { 0 }

  if @returned is some(back) { max(@earned - back.amount, 0) } else { @earned }
}

// Whether the refund could be for this sale. The till never showed an item's share of a discount,
// so a cashier might pay back any part of a discounted item's price.
pub fn could_be_for(refund: Refund, sale: Sale) -> Bool {
  claim result == (fits(refund, sale) and not is_surely_back(sale))

  (wanted, sold) = (refund.goods, sale.goods)
  sold.department == wanted.department
    and (wanted.donor is none or wanted.donor == sold.donor)
    and (wanted.price == sold.price or (wanted.price < sold.price and sale.was_discounted))
    and sale.place != refund.place
    and not refund.place.is_surely_before(sale.place)
    and not (sale.returned is some(back) and back.is_certain)
}

// The shop's untagged goods count as one more owner, which is written as none.
pub type Mismatch = no_sale | two_owners(Donor?, Donor?)

pub type Outcome = charged(Money) | unmatched(Mismatch)

// The positions of one department's sales, by owner.
type Shelf = Map<Donor?, List<Size>>

pub type Sales {
  pub readonly all: List<Sale> = [],
  pub readonly decisions: ProofOnly<List<Decision>> = proof_only([]),  // One for each refund.
  shelves: Map<Department, Shelf> = Map(),
}
  claim are_on_sales(@decisions, @all)
  claim match_all_they_can(@decisions, @all)
  claim are_cautious(@decisions, @all)

  // Every sale is filed where it belongs, and nowhere else.
  claim every at, sale in @all {
    @shelves.get(sale.goods.department) is some(shelf)
      and shelf.get(sale.goods.donor) is some(filed)
      and filed.has(at)
  }
  claim every _, shelf in @shelves {
    every owner, filed in shelf {
      every at in filed { at < @all.size and @all[at].goods.donor == owner }
    }
  }

pub fn Sales.new() -> Sales { Sales {} }

// Every sale has to be in before the first refund, since a late one could have made that doubtful.
pub fn Sales.add(edit self, sale: Sale) {
  proved require @decisions == [] and sale.returned is none
  claim @all == old @all + [sale] and @decisions == []

  edit shelf = @shelves.get_or_insert(sale.goods.department, Map())
  shelf.get_or_insert(sale.goods.donor, []).push(@all.size)
  @all.push(sale)
}

pub spec fn could_be_owners(refund: Refund, sales: [Sale], owner: Donor?) -> Bool {
  any sale in sales { could_be_for(refund, sale) and sale.goods.donor == owner }
}

pub spec fn has_two_owners(refund: Refund, sales: [Sale]) -> Bool {
  any one in sales {
    any other in sales {
      could_be_for(refund, one)
        and could_be_for(refund, other)
        and one.goods.donor != other.goods.donor
    }
  }
}

// Returns the only owner whose goods could fit the refund. It stops at each owner's first fit,
// since one owner may have a large part of all the sales.
fn Sales.sole_owner(self, refund: Refund) -> Donor? {
  claim if succeeds {
    every sale in @all {
      if could_be_for(refund, sale) { sale.goods.donor == result }
    }
  }

  claim if fails Mismatch.no_sale { not @all.any(sale => could_be_for(refund, sale)) }
  claim if fails Mismatch.two_owners(one, other) {
    one != other and could_be_owners(refund, @all, one) and could_be_owners(refund, @all, other)
  }

  if refund.goods.donor is not none { return refund.goods.donor }

  shelf = @shelves.get(refund.goods.department) else fail Mismatch.no_sale
  var found: Size? = none
  for owner, filed in shelf {
    invariant if found is some(first) {
      first < @all.size
        and could_be_for(refund, @all[first])
        and not _rest.has(@all[first].goods.donor)
    }

    invariant every sale in @all {
      if could_be_for(refund, sale) and not _rest.has(sale.goods.donor) {
        found is some(first) and @all[first].goods.donor == sale.goods.donor
      }
    }

    fit = filed.first_where(at => could_be_for(refund, @all[at])) else continue
    if found is some(first) { fail Mismatch.two_owners(@all[first].goods.donor, owner) }
    found = fit
  }

  @all[found else fail Mismatch.no_sale].goods.donor
}

pub spec fn can_be_charged(refund: Refund, sale: Sale) -> Bool {
  could_be_for(refund, sale) and sale.returned is none
}

// Of the filed sales that can be charged, returns the one that earned closest to the refund, and
// then the earliest.
fn closest(refund: Refund, sales: [Sale], filed: [Size]) -> Size? {
  proved require every at in filed { at < sales.size }
  claim if result is some(at) { filed.has(at) and can_be_charged(refund, sales[at]) }
  claim if result is none {
    every at in filed { not can_be_charged(refund, sales[at]) }
  }

  var best: (Size, Money)? = none
  for at in filed {
    if not could_be_for(refund, sales[at]) or sales[at].returned is not none { continue }
    gap = (sales[at].earned - refund.goods.price).abs()
    if gap == 0 { return at }
    if not (best is some((_, least)) and least <= gap) { best = (at, gap) }
  }

  (try best).0
}

// Whether every later refund that could be for `chosen` could just as well be for `other`.
fn can_stand_in(other: Sale, chosen: Sale, refund: Refund) -> Bool {
  claim result == is_twin(other, chosen, refund.place)
  claim if result {
    every later: Refund {
      if fits(later, chosen) and not later.place.is_surely_before(refund.place) {
        fits(later, other)
      }
    }
  }

  other.goods == chosen.goods
    and other.earned == chosen.earned
    and other.was_discounted == chosen.was_discounted
    and other.place.is_surely_before(refund.place)
}

// Returns the position of the sale to charge, and whether its return is certain.
fn Sales.choose(self, refund: Refund) -> (Size, Bool) {
  claim if succeeds {
    (at, is_certain) = result
    at < @all.size
      and can_be_charged(refund, @all[at])
      and (every sale in @all {
        if could_be_for(refund, sale) { sale.goods.donor == @all[at].goods.donor }
      })
      and is_certain == every other, sale in @all {
        if other != at and could_be_for(refund, sale) { is_twin(sale, @all[at], refund.place) }
      }
  }

  claim if fails Mismatch.no_sale { not @all.any(sale => can_be_charged(refund, sale)) }
  claim if fails Mismatch.two_owners(one, other) {
    one != other and could_be_owners(refund, @all, one) and could_be_owners(refund, @all, other)
  }

  owner = @sole_owner(refund)
  shelf = @shelves.get(refund.goods.department) else fail Mismatch.no_sale
  filed = shelf.get(owner) else fail Mismatch.no_sale
  at = closest(refund, @all, filed) else fail Mismatch.no_sale
  is_certain = filed.all(other => {
    other == at
      or not could_be_for(refund, @all[other])
      or can_stand_in(@all[other], @all[at], refund)
  })

  (at, is_certain)
}

// Charges a refund to a sale, if only one owner's goods fit it. Refunds have to come in the
// journals' order.
pub fn Sales.refund(edit self, refund: Refund) -> Outcome {
  // A refund is charged just when it has a single possible owner, with an item left to charge.
  claim (result is :charged(_))
    == (not has_two_owners(refund, old @all)
      and any sale in old @all { can_be_charged(refund, sale) })
  claim if result is :unmatched(_) { @all == old @all }

  // It changes nothing but the return of a sale that it could be for, and that had none.
  claim @all.size == old @all.size
  claim every at, sale in old @all {
    @all[at] == sale
      or (can_be_charged(refund, sale) and @all[at] == Sale { ..sale, returned: @all[at].returned })
  }

  claim if result is :charged(amount) {
    0 <= amount <= refund.goods.price
      and @all.sum(sale => sale.raised()) == (old @all).sum(sale => sale.raised()) - amount
  }

  // The charge is the whole refund, or else all that the item earned.
  claim if result is :charged(amount) {
    any at, sale in old @all {
      sale.returned is none
        and @all[at].returned is not none
        and amount == min(refund.goods.price, sale.earned)
    }
  }

  // The reason that's given for an unmatched refund is true.
  claim if result is :unmatched(:two_owners(one, other)) {
    one != other and could_be_owners(refund, @all, one) and could_be_owners(refund, @all, other)
  }

  claim if result is :unmatched(:no_sale) { not @all.any(sale => can_be_charged(refund, sale)) }

  // The refund is logged once, with its outcome.
  claim @decisions.size == old @decisions.size + 1
  claim @decisions.last() is some(last)
    and @decisions == old @decisions + [last]
    and last.refund == refund
    and (last.charged is none) == (result is :unmatched(_))

  (at, is_certain) = @choose(refund) catch mismatch {
    @decisions = proof_only(@decisions + [Decision { refund, charged: none }])
    return :unmatched(mismatch)
  }

  @all[at].returned = Return { date: refund.place.day.date, amount: refund.goods.price, is_certain }
  @decisions = proof_only(@decisions + [Decision { refund, charged: at }])
  :charged(min(refund.goods.price, @all[at].earned))
}
