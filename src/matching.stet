// Matches refunds that have no receipt to earlier sales, without ever guessing between two owners.
import ./keypad { Donor }
import ./money { Money }
import ./period_rules { if_in, taken_for }
import ./periods { Period }
import ./refund_proof { are_cautious }
import ./refund_rules {
  Decision, are_on_sales, charge_the_likeliest, fits, is_charged, is_likelier, is_surely_back,
  is_twin, match_all_they_can, only_have_receipts, shows,
}
import ./sales { Evidence, Refund, Return, Sale, are_sorted, fits_goods }
import ./shelves { Lot, Shelves }

pub fn could_be_for(refund: Refund, sale: Sale) -> Bool {
  claim result == (fits(refund, sale) and not is_surely_back(sale))

  fits_goods(refund, sale.goods, sale.was_discounted)
    and sale.place != refund.place
    and not refund.place.is_surely_before(sale.place)
    and sale.may_come_back()
}

// The shop's untagged goods count as one more owner, which is written as none.
pub type Mismatch = no_sale | two_owners(Donor?, Donor?) | sale_not_in_journals

pub type Outcome = charged(Money) | unmatched(Mismatch)

pub type Matcher {
  pub readonly sales: List<Sale>,
  // One for each refund that it's been given, so none for those with receipts.
  pub readonly decisions: ProofOnly<List<Decision>> = proof_only([]),
  shelves: Shelves = Shelves.new(),
}
  claim are_on_sales(@decisions, @sales)
  claim match_all_they_can(@decisions, @sales)
  claim charge_the_likeliest(@decisions, @sales)
  claim are_cautious(@decisions, @sales)
  claim are_sorted(@sales) and @shelves.hold(@sales)

// It needs every sale from the start, since a late one could have made a refund doubtful. Receipts
// have to be charged first, so that their items make no refund doubtful.
pub fn Matcher.new(take sales: List<Sale>) -> Matcher {
  proved require are_sorted(sales) and only_have_receipts(sales)
  claim result.sales == old sales and result.decisions == []

  Matcher { sales }
}

pub spec fn could_be_owners(refund: Refund, sales: [Sale], owner: Donor?) -> Bool {
  any sale in sales { could_be_for(refund, sale) and sale.goods.donor == owner }
}

pub spec fn has_two_owners(refund: Refund, sales: [Sale]) -> Bool {
  any one in sales {
    any other in sales {
      could_be_for(refund, one)
        and could_be_for(refund, other)
        and one.goods.donor != other.goods.donor
    }
  }
}

pub spec fn can_be_charged(refund: Refund, sale: Sale) -> Bool {
  could_be_for(refund, sale) and sale.returned is none
}

// Of the lots' sales that can be charged, returns the one that earned closest to the refund, and
// then the latest.
fn closest(refund: Refund, sales: [Sale], lots: [read Lot]) -> Size? {
  proved require are_sorted(sales), every lot in lots { lot.is_sound(sales) }
  claim if result is some(at) { at < sales.size and can_be_charged(refund, sales[at]) }
  claim every lot in lots {
    every other in lot.uncharged {
      if can_be_charged(refund, sales[other]) {
        result is some(at) and (at == other or is_likelier(sales[at], sales[other], refund))
      }
    }
  }

  var best: (Money, Size)? = none
  for done, lot in lots {
    invariant if best is some((least, at)) {
      at < sales.size
        and can_be_charged(refund, sales[at])
        and least.units == (sales[at].earned.units - refund.goods.price.units).abs()
    }

    invariant every each in lots[..done] {
      every other in each.uncharged {
        if can_be_charged(refund, sales[other]) {
          best is some((_, at)) and (at == other or is_likelier(sales[at], sales[other], refund))
        }
      }
    }

    gap = (lot.earned - refund.goods.price).abs()
    if best is some((least, _)) and least < gap { continue }
    at = lot.uncharged.last_where(each => {
      could_be_for(refund, sales[each]) and sales[each].returned is none
    }) else continue

    if not (best is some((least, later)) and least == gap and later > at) { best = (gap, at) }
  }

  (try best).1
}

// Whether every later refund that could be for `chosen` could just as well be for `other`.
fn can_stand_in(other: Sale, chosen: Sale, refund: Refund) -> Bool {
  proved require not other.has_receipt()
  claim result == is_twin(other, chosen, refund.place)
  claim if result {
    every later: Refund {
      if fits(later, chosen) and not later.place.is_surely_before(refund.place) {
        fits(later, other)
      }
    }
  }

  other.goods == chosen.goods
    and other.earned == chosen.earned
    and other.was_discounted == chosen.was_discounted
    and other.place.is_surely_before(refund.place)
}

// Whether each of the lot's other sales that the refund could be for can stand in for `chosen`.
fn has_only_twins(lot: Lot, chosen: Size, refund: Refund, sales: [Sale]) -> Bool {
  proved require lot.is_alike(sales) and are_sorted(sales) and chosen < sales.size
  claim result == every at in lot.positions {
    if at != chosen and could_be_for(refund, sales[at]) {
      is_twin(sales[at], sales[chosen], refund.place)
    }
  }

  for at in reverse lot.positions {
    if at == chosen or not could_be_for(refund, sales[at]) { continue }
    if not can_stand_in(sales[at], sales[chosen], refund) { return false }

    // The rest are just like this one, and no later.
    if sales[at].place.day.date < refund.place.day.date { return true }
  }

  true
}

// Returns the position of the sale to charge, and whether its return is certain.
fn Matcher.choose(self, refund: Refund) -> (Size, Bool) {
  proved require @shelves.are_ready_for(refund, @sales)
  claim if succeeds {
    (at, is_certain) = result
    at < @sales.size
      and can_be_charged(refund, @sales[at])
      and (every sale in @sales {
        if could_be_for(refund, sale) { sale.goods.donor == @sales[at].goods.donor }
      })
      and is_certain == every other, sale in @sales {
        if other != at and could_be_for(refund, sale) { is_twin(sale, @sales[at], refund.place) }
      }
  }

  claim if succeeds {
    every other, sale in @sales {
      if other != result.0 and can_be_charged(refund, sale) {
        is_likelier(@sales[result.0], sale, refund)
      }
    }
  }

  claim never fails Mismatch.sale_not_in_journals
  claim if fails Mismatch.no_sale { not @sales.any(sale => can_be_charged(refund, sale)) }
  claim if fails Mismatch.two_owners(one, other) {
    one != other and could_be_owners(refund, @sales, one) and could_be_owners(refund, @sales, other)
  }

  lots = @shelves.lots_for(refund, @shelves.sole_owner(refund, @sales), @sales)
  at = closest(refund, @sales, lots) else fail Mismatch.no_sale
  (at, lots.all(lot => has_only_twins(lot, at, refund, @sales)))
}

// Charges a refund to a sale, if only one owner's goods fit it. Refunds have to come in the
// journals' order.
pub fn Matcher.decide(edit self, refund: Refund) -> Outcome {
  // A refund is charged just when it has a single possible owner, with an item left to charge.
  claim (result is :charged(_))
    == (not has_two_owners(refund, old @sales)
      and any sale in old @sales { can_be_charged(refund, sale) })
  claim if result is :unmatched(_) { @sales == old @sales }

  // The charge falls on one sale that it could be for, and changes nothing but that sale's return.
  claim if result is :charged(amount) {
    any at, sale in old @sales {
      can_be_charged(refund, sale)
        and @sales == (old @sales).with_item_at(at, Sale { ..sale, returned: @sales[at].returned })
        and shows(@sales[at], refund)
        and not @sales[at].has_receipt()
        and amount == min(refund.goods.price, sale.earned)
    }
  }

  // It comes out of the takings of the refund's day, whenever the item was sold.
  claim if result is :charged(amount) {
    every period: Period {
      @sales.sum(sale => taken_for(sale, period))
        == (old @sales).sum(sale => taken_for(sale, period))
          - if_in(refund.place.day.date, period, amount.units)
    }
  }

  // The reason that's given for an unmatched refund is true.
  claim if result is :unmatched(:two_owners(one, other)) {
    one != other and could_be_owners(refund, @sales, one) and could_be_owners(refund, @sales, other)
  }

  claim result is not :unmatched(:sale_not_in_journals)
  claim if result is :unmatched(:no_sale) { not @sales.any(sale => can_be_charged(refund, sale)) }

  // The refund is logged once, with its outcome.
  claim @decisions.last() is some(last)
    and @decisions == old @decisions + [last]
    and last.refund == refund
    and (last.charged is none) == (result is :unmatched(_))

  @shelves.file_for(refund, @sales)
  (at, is_certain) = @choose(refund) catch mismatch {
    @decisions = proof_only(@decisions + [Decision { refund, charged: none }])
    return :unmatched(mismatch)
  }

  // A refund can't take back more than the item earned.
  charge = min(refund.goods.price, @sales[at].earned)
  evidence: Evidence = if is_certain { :certain } else { :doubtful }
  @sales[at].returned = Return { date: refund.place.day.date, charge, evidence }
  @decisions = proof_only(@decisions + [Decision { refund, charged: at }])

  // These two make the proof of the claims on Matcher quicker.
  prove are_cautious(@decisions, @sales)
  prove every other, rival in @sales {
    if other != at and fits(refund, rival) and not is_charged(old @decisions, other) {
      is_likelier(@sales[at], rival, refund)
    }
  }

  @shelves.note_charged(at, @sales)
  :charged(charge)
}
