// Settles all the journals: what each item earned, and what became of each refund.
import time
import ./account_rules {
  all_refunds, all_sold, as_sold, follow_receipts, from_outside, have_true_reasons, kept,
  listed_as_outside, listed_otherwise, refunds_from, refunds_in, sold_from, sold_in,
  without_receipts,
}
import ./audit { Checked, Trading }
import ./baskets { Basket, Item }
import ./discounts
import ./matching { Matcher, Mismatch, Outcome }
import ./money { Money }
import ./period_rules {
  if_in, is_balanced, old_takings_in, paid_for, posted_in, shortfalls_in, taken_for,
}
import ./periods { Period }
import ./receipt_charges { charge_items }
import ./receipts { Receipts }
import ./refund_proof
import ./refund_rules {
  Decision, are_on_sales, charge_only_true_owners, charge_the_likeliest, is_by_receipt,
  match_all_they_can, only_have_receipts, unmatched_in,
}
import ./sales { Place, Refund, Sale, are_sorted, refund_at }

pub data Unmatched { refund: Refund, mismatch: Mismatch }

// Money that went through a till on that date. It's below zero if it went out.
pub data Posting { date: time.Date, amount: Money }

fn post(edit postings: List<Posting>, place: Place, amount: Money) {
  if amount != 0 { postings.push(Posting { date: place.day.date, amount }) }
}

// What went out of the tills beyond what any item could bear.
pub data Shortfalls {
  excess_refunds: List<Posting> = [],
  stray_voids: List<Posting> = [],
  excess_discounts: List<Posting> = [],
}

// What became of every sale and refund in the journals. No period has a say in it.
pub data Settled {
  sales: List<Sale>,  // All of them, tagged or not.
  unmatched: List<Unmatched>,
  shortfalls: Shortfalls,
  takings: List<Posting>,
  // Which sale each refund with no receipt was charged to.
  decisions: ProofOnly<List<Decision>>,
}

// What the tills rang up. A refund leaves it once its receipt's items have been charged.
type Ledger {
  sales: List<Sale> = [],
  refunds: List<Refund> = [],
  shortfalls: Shortfalls = Shortfalls {},
}

// Whether the sales are in order, and nothing has been charged to them.
spec fn Ledger.is_fresh(self) -> Bool {
  are_sorted(@sales) and every sale in @sales { sale.returned is none }
}

// All the ledger's money that went through the tills in the period, in pence.
spec fn Ledger.balance(self, period: Period) -> Int {
  @sales.sum(sale => taken_for(sale, period))
    - @refunds.sum(refund => paid_for(refund, period))
    + shortfalls_in(@shortfalls, period)
}

// Whether the ledger has gained just these pence, on just that date.
spec fn Ledger.has_gained(self, before: Ledger, date: time.Date, pence: Int) -> Bool {
  every period: Period {
    @balance(period) == before.balance(period) + if_in(date, period, pence)
  }
}

// Voided items are left out, so they can't be on a statement or be charged a refund.
fn Ledger.add_items(edit self, place: Place, items: [Item], earned: [Money], covered: [Bool]) {
  proved require @is_fresh(), every sale in @sales { sale.place < place }
  proved require earned.size == items.size, covered.size == items.size
  proved require every at, item in items { 0 <= earned[at] <= item.due() }
  proved require every at, item in items { covered[at] or earned[at] == item.due() }
  claim @is_fresh() and every sale in @sales { sale.place <= place }
  claim @has_gained(old self, place.day.date, earned.sum().units)
  claim @sales.map(sale => sale.goods)
    == (old @sales).map(sale => sale.goods)
      + items.filter(item => not item.is_voided).map(item => item.goods)
  claim as_sold(@sales) == as_sold(old @sales) + kept(place, items, earned, covered)

  for at, item in items {
    if not item.is_voided {
      @sales.push(Sale {
        place,
        number: at + 1,
        goods: item.goods,
        earned: earned[at],
        was_discounted: covered[at],
      })
    }
  }
}

fn Ledger.add_basket(edit self, place: Place, basket: Basket) {
  proved require @is_fresh(), every sale in @sales { sale.place < place }
  claim @is_fresh() and every sale in @sales { sale.place <= place }
  claim @has_gained(old self, place.day.date, basket.exact_takings())
  claim as_sold(@sales) == as_sold(old @sales) + sold_from(place, basket)
  claim @refunds == old @refunds + refunds_from(place, basket)

  earnings = discounts.earnings(basket)
  @add_items(place, basket.items, earnings.by_item, discounts.coverage(basket))
  @refunds += List.filled_by(basket.refunds.size, at => refund_at(place, basket, at))
  post(edit @shortfalls.stray_voids, place, -basket.stray_voids.sum(goods => goods.price))
  post(edit @shortfalls.excess_discounts, place, -earnings.unspread)
}

fn Ledger.add_day(edit self, trading: Trading) {
  proved require @is_fresh(), every sale in @sales { sale.place.day < trading.day }
  claim @is_fresh() and every sale in @sales { sale.place.day <= trading.day }
  claim @has_gained(old self, trading.day.date, trading.exact_takings())
  claim as_sold(@sales) == as_sold(old @sales) + sold_in(trading, trading.baskets.size)
  claim @refunds == old @refunds + refunds_in(trading, trading.baskets.size)

  for at, basket in trading.baskets {
    invariant @has_gained(
      old self,
      trading.day.date,
      trading.baskets[..at].sum(each => each.exact_takings()),
    )

    @add_basket(Place { day: trading.day, basket: at + 1 }, basket)
  }
}

// Settles the refunds whose receipts name items in the journals, and leaves the rest.
fn Ledger.charge_receipts(edit self, receipts: Receipts) {
  proved require @is_fresh()
  claim are_sorted(@sales) and only_have_receipts(@sales)
  claim as_sold(@sales) == as_sold(old @sales)
  claim follow_receipts(@sales, old @refunds, receipts)
  claim without_receipts(@refunds, receipts) == without_receipts(old @refunds, receipts)
  claim from_outside(@refunds, receipts) == from_outside(old @refunds, receipts)
  claim every refund in @refunds { receipts.origin_of(refund) is not some(:items(_)) }
  claim every period: Period { @balance(period) == (old self).balance(period) }

  refunds = replace(edit @refunds, [])
  for at, refund in refunds {
    invariant without_receipts(@refunds, receipts) == without_receipts(refunds[..at], receipts)
    invariant from_outside(@refunds, receipts) == from_outside(refunds[..at], receipts)
    invariant every period: Period {
      @balance(period) - refunds[at..].sum(each => paid_for(each, period))
        == (old self).balance(period)
    }

    if receipts.origin_of(refund) is some(:items(named)) {
      amount = charge_items(edit @sales, refund, named)
      post(edit @shortfalls.excess_refunds, refund.place, amount - refund.goods.price)
    } else {
      @refunds.push(refund)
    }
  }
}

spec fn keeps_receipts(before: [Sale], after: [Sale]) -> Bool {
  after.size == before.size and every at, sale in before {
    if is_by_receipt(sale) or is_by_receipt(after[at]) { after[at] == sale }
  }
}

// What the sales brought in during the period, less the whole of each refund that they were
// charged.
spec fn net_of_refunds(sales: [Sale], excess_refunds: [Posting], period: Period) -> Int {
  sales.sum(sale => taken_for(sale, period)) + posted_in(excess_refunds, period)
}

// Settles the refunds that no receipt ties to a sale, and returns those that none was charged for.
fn match_refunds(
  edit matcher: Matcher,
  edit excess_refunds: List<Posting>,
  refunds: [Refund],
  receipts: Receipts,
) -> List<Unmatched> {
  proved require matcher.decisions == []
  proved require every refund in refunds { receipts.origin_of(refund) is not some(:items(_)) }
  claim as_sold(matcher.sales) == as_sold(old matcher.sales)
  claim keeps_receipts(old matcher.sales, matcher.sales)
  claim matcher.decisions.map(each => each.refund) == without_receipts(refunds, receipts)
  claim listed_as_outside(result) == from_outside(refunds, receipts)
  claim listed_otherwise(result) == unmatched_in(matcher.decisions)
  claim have_true_reasons(result, matcher.sales)
  claim every period: Period {
    net_of_refunds(matcher.sales, excess_refunds, period)
        - result.sum(each => paid_for(each.refund, period))
      == net_of_refunds(old matcher.sales, old excess_refunds, period)
        - refunds.sum(each => paid_for(each, period))
  }

  var unmatched = List<Unmatched>()
  for at, refund in refunds {
    invariant keeps_receipts(old matcher.sales, matcher.sales)
    invariant matcher.decisions.map(each => each.refund)
      == without_receipts(refunds[..at], receipts)
    invariant listed_as_outside(unmatched) == from_outside(refunds[..at], receipts)
    invariant listed_otherwise(unmatched) == unmatched_in(matcher.decisions)
    invariant have_true_reasons(unmatched, matcher.sales)
    invariant every period: Period {
      net_of_refunds(matcher.sales, excess_refunds, period)
          - unmatched.sum(each => paid_for(each.refund, period))
        == net_of_refunds(old matcher.sales, old excess_refunds, period)
          - refunds[..at].sum(each => paid_for(each, period))
    }

    outcome: Outcome = if receipts.origin_of(refund) is some(:not_in_journals(_)) {
      :unmatched(:sale_not_in_journals)
    } else {
      matcher.decide(refund)
    }

    match outcome {
      :charged(amount) => post(edit excess_refunds, refund.place, amount - refund.goods.price)
      :unmatched(mismatch) => unmatched.push(Unmatched { refund, mismatch })
    }
  }

  unmatched
}

pub fn settle(checked: Checked, receipts: Receipts) -> Settled {
  claim every period: Period { is_balanced(result, period) }
  claim every period: Period {
    posted_in(result.takings, period) == old_takings_in(checked.days, period)
  }

  // The sales are just the items that weren't voided, each with what it earned in its basket.
  claim as_sold(result.sales) == all_sold(checked.days)

  // A refund with a receipt is shared among its items, or listed once if they aren't in the
  // journals.
  claim follow_receipts(result.sales, all_refunds(checked.days), receipts)
  claim listed_as_outside(result.unmatched) == from_outside(all_refunds(checked.days), receipts)

  // Each other refund is either charged to one sale that it fits, or listed once as unmatched.
  claim result.decisions.map(each => each.refund)
    == without_receipts(all_refunds(checked.days), receipts)
  claim are_on_sales(result.decisions, result.sales)
  claim listed_otherwise(result.unmatched) == unmatched_in(result.decisions)
  claim have_true_reasons(result.unmatched, result.sales)

  // One that could be either of two owners' is charged to neither, and the rest are matched.
  claim charge_only_true_owners(result.decisions, result.sales)
  claim match_all_they_can(result.decisions, result.sales)

  // Of one owner's items, it takes the one that earned closest to it, and then the latest.
  claim charge_the_likeliest(result.decisions, result.sales)

  // Every sale goes in first, since a refund could be for one on a till that's listed later.
  var ledger = Ledger {}
  for at, trading in checked.days {
    invariant every period: Period {
      ledger.balance(period) == old_takings_in(checked.days[..at], period)
    }

    invariant ledger.refunds == all_refunds(checked.days[..at])

    ledger.add_day(trading)
  }

  ledger.charge_receipts(receipts)
  var matcher = Matcher.new(take ledger.sales)
  unmatched =
    match_refunds(edit matcher, edit ledger.shortfalls.excess_refunds, ledger.refunds, receipts)

  // Caution is only enough if the refunds without receipts were decided in order.
  proof account_rules.refunds_are_in_order(checked.days)
  proof account_rules.rest_are_in_order(all_refunds(checked.days), receipts)
  proof refund_proof.caution_is_enough(matcher.decisions, matcher.sales)

  Settled {
    sales: matcher.sales,
    unmatched,
    shortfalls: ledger.shortfalls,
    takings: checked.days.map(each => Posting { date: each.day.date, amount: each.takings() }),
    decisions: matcher.decisions,
  }
}
