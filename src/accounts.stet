// Divides the net takings among the donors, and says where the rest went.
import time
import ./account_rules {
  all_refunds, all_sold, are_statements_of, as_sold, follow_receipts, from_outside,
  have_true_reasons, listed_as_outside, listed_otherwise, without_receipts, kept, refunds_from,
  refunds_in, sold_from, sold_in,
}
import ./audit { Checked, Trading }
import ./baskets { Basket, Item }
import ./discounts
import ./keypad { Donor }
import ./money { Money }
import ./period_rules {
  raised_by, charged_not_paid, paid_not_charged, if_in, is_balanced, is_in, old_takings_in,
  paid_for, posted_in, sales_in, shortfalls_in, taken_for,
}
import ./periods { Period }
import ./receipt_charges { charge_items }
import ./receipts { Receipts }
import ./refund_proof
import ./refund_rules {
  Decision, are_on_sales, charge_only_true_owners, charge_the_likeliest, is_by_receipt,
  match_all_they_can, only_have_receipts, unmatched_in,
}
import ./matching { Mismatch, Outcome, Matcher }
import ./sales { Place, Refund, Sale, are_sorted, refund_at }

pub data Statement { donor: Donor, sales: List<Sale>, raised: Money }

pub data Unmatched { refund: Refund, mismatch: Mismatch }

// Each of these is added up from its own entries, and none is a balancing figure.
pub data Unattributed {
  untagged_goods: Money = 0,
  unmatched_refunds: Money = 0,
  excess_refunds: Money = 0,  // What matched refunds paid back beyond what their items earned.
  stray_voids: Money = 0,
  excess_discounts: Money = 0,
  // A donor is charged in the period of the sale, but the till pays in the period of the refund.
  refunds_paid_later: Money = 0,
  refunds_for_earlier_sales: Money = 0,
}

spec fn Unattributed.pence(self) -> Int {
  @untagged_goods.units
    + @unmatched_refunds.units
    + @excess_refunds.units
    + @stray_voids.units
    + @excess_discounts.units
    + @refunds_paid_later.units
    + @refunds_for_earlier_sales.units
}

pub fn Unattributed.total(self) -> Money {
  @untagged_goods
    + @unmatched_refunds
    + @excess_refunds
    + @stray_voids
    + @excess_discounts
    + @refunds_paid_later
    + @refunds_for_earlier_sales
}

// What's printed for a period.
pub data Accounts {
  period: Period,
  statements: List<Statement>,
  unmatched: List<Unmatched>,
  unattributed: Unattributed,
  net_takings: Money,
}

pub fn Accounts.donors_total(self) -> Money { @statements.sum(statement => statement.raised) }

// Money that went through a till on that date. It's below zero if it went out.
pub data Posting { date: time.Date, amount: Money }

fn post(edit postings: List<Posting>, place: Place, amount: Money) {
  if amount != 0 { postings.push(Posting { date: place.day.date, amount }) }
}

fn total_in(postings: [Posting], period: Period) -> Money {
  claim result.units == posted_in(postings, period)

  postings.sum(posting => if period.has(posting.date) { posting.amount } else { 0 })
}

// What went out of the tills beyond what any item could bear.
pub data Shortfalls {
  excess_refunds: List<Posting> = [],
  stray_voids: List<Posting> = [],
  excess_discounts: List<Posting> = [],
}

// What became of every sale and refund in the journals. No period has a say in it.
pub data Settled {
  sales: List<Sale>,  // All of them, tagged or not.
  unmatched: List<Unmatched>,
  shortfalls: Shortfalls,
  takings: List<Posting>,
  // Which sale each refund with no receipt was charged to.
  decisions: ProofOnly<List<Decision>>,
}

// What the tills rang up. A refund leaves it once its receipt's items have been charged.
type Ledger {
  sales: List<Sale> = [],
  refunds: List<Refund> = [],
  shortfalls: Shortfalls = Shortfalls {},
}

// Whether the sales are in order, and nothing has been charged to them.
spec fn Ledger.is_fresh(self) -> Bool {
  are_sorted(@sales) and every sale in @sales { sale.returned is none }
}

// All the ledger's money that went through the tills in the period, in pence.
spec fn Ledger.balance(self, period: Period) -> Int {
  @sales.sum(sale => taken_for(sale, period))
    - @refunds.sum(refund => paid_for(refund, period))
    + shortfalls_in(@shortfalls, period)
}

// Whether the ledger has gained just these pence, on just that date.
spec fn Ledger.has_gained(self, before: Ledger, date: time.Date, pence: Int) -> Bool {
  every period: Period {
    @balance(period) == before.balance(period) + if_in(date, period, pence)
  }
}

// Voided items are left out, so they can't be on a statement or be charged a refund.
fn Ledger.add_items(edit self, place: Place, items: [Item], earned: [Money], covered: [Bool]) {
  proved require @is_fresh(), every sale in @sales { sale.place < place }
  proved require earned.size == items.size, covered.size == items.size
  proved require every at, item in items { 0 <= earned[at] <= item.due() }
  proved require every at, item in items { covered[at] or earned[at] == item.due() }
  claim @is_fresh() and every sale in @sales { sale.place <= place }
  claim @has_gained(old self, place.day.date, earned.sum().units)
  claim @sales.map(sale => sale.goods)
    == (old @sales).map(sale => sale.goods)
      + items.filter(item => not item.is_voided).map(item => item.goods)
  claim as_sold(@sales) == as_sold(old @sales) + kept(place, items, earned, covered)

  for at, item in items {
    invariant @has_gained(old self, place.day.date, earned[..at].sum().units)

    if not item.is_voided {
      @sales.push(Sale {
        place,
        number: at + 1,
        goods: item.goods,
        earned: earned[at],
        was_discounted: covered[at],
      })
    }
  }
}

fn Ledger.add_basket(edit self, place: Place, basket: Basket) {
  proved require @is_fresh(), every sale in @sales { sale.place < place }
  claim @is_fresh() and every sale in @sales { sale.place <= place }
  claim @has_gained(old self, place.day.date, basket.exact_takings())
  claim as_sold(@sales) == as_sold(old @sales) + sold_from(place, basket)
  claim @refunds == old @refunds + refunds_from(place, basket)

  earnings = discounts.earnings(basket)
  @add_items(place, basket.items, earnings.by_item, discounts.coverage(basket))
  @refunds += List.filled_by(basket.refunds.size, at => refund_at(place, basket, at))
  post(edit @shortfalls.stray_voids, place, -basket.stray_voids.sum(goods => goods.price))
  post(edit @shortfalls.excess_discounts, place, -earnings.unspread)
}

fn Ledger.add_day(edit self, trading: Trading) {
  proved require @is_fresh(), every sale in @sales { sale.place.day < trading.day }
  claim @is_fresh() and every sale in @sales { sale.place.day <= trading.day }
  claim @has_gained(old self, trading.day.date, trading.exact_takings())
  claim as_sold(@sales) == as_sold(old @sales) + sold_in(trading, trading.baskets.size)
  claim @refunds == old @refunds + refunds_in(trading, trading.baskets.size)

  for at, basket in trading.baskets {
    invariant @has_gained(
      old self,
      trading.day.date,
      trading.baskets[..at].sum(each => each.exact_takings()),
    )

    @add_basket(Place { day: trading.day, basket: at + 1 }, basket)
  }
}

// Settles the refunds whose receipts name items in the journals, and leaves the rest.
fn Ledger.charge_receipts(edit self, shown: Receipts) {
  proved require @is_fresh()
  claim are_sorted(@sales) and only_have_receipts(@sales)
  claim as_sold(@sales) == as_sold(old @sales)
  claim follow_receipts(@sales, old @refunds, shown)
  claim without_receipts(@refunds, shown) == without_receipts(old @refunds, shown)
  claim from_outside(@refunds, shown) == from_outside(old @refunds, shown)
  claim every refund in @refunds { shown.origin_of(refund) is not some(:items(_)) }
  claim every period: Period { @balance(period) == (old self).balance(period) }

  refunds = replace(edit @refunds, [])
  for at, refund in refunds {
    invariant without_receipts(@refunds, shown) == without_receipts(refunds[..at], shown)
    invariant from_outside(@refunds, shown) == from_outside(refunds[..at], shown)
    invariant every period: Period {
      @balance(period) - refunds[at..].sum(each => paid_for(each, period))
        == (old self).balance(period)
    }

    if shown.origin_of(refund) is some(:items(named)) {
      amount = charge_items(edit @sales, refund, named)
      post(edit @shortfalls.excess_refunds, refund.place, amount - refund.goods.price)
    } else {
      @refunds.push(refund)
    }
  }
}

spec fn keeps_receipts(before: [Sale], after: [Sale]) -> Bool {
  after.size == before.size and every at, sale in before {
    if is_by_receipt(sale) or is_by_receipt(after[at]) { after[at] == sale }
  }
}

// What the sales brought in during the period, less the whole of each refund that they were
// charged.
spec fn net_of_refunds(sales: [Sale], excess_refunds: [Posting], period: Period) -> Int {
  sales.sum(sale => taken_for(sale, period)) + posted_in(excess_refunds, period)
}

// Settles the refunds that no receipt ties to a sale, and returns those that none was charged for.
fn match_refunds(
  edit matcher: Matcher,
  edit excess_refunds: List<Posting>,
  refunds: [Refund],
  shown: Receipts,
) -> List<Unmatched> {
  proved require matcher.decisions == []
  proved require every refund in refunds { shown.origin_of(refund) is not some(:items(_)) }
  claim as_sold(matcher.sales) == as_sold(old matcher.sales)
  claim keeps_receipts(old matcher.sales, matcher.sales)
  claim matcher.decisions.map(each => each.refund) == without_receipts(refunds, shown)
  claim listed_as_outside(result) == from_outside(refunds, shown)
  claim listed_otherwise(result) == unmatched_in(matcher.decisions)
  claim have_true_reasons(result, matcher.sales)
  claim every period: Period {
    net_of_refunds(matcher.sales, excess_refunds, period)
        - result.sum(each => paid_for(each.refund, period))
      == net_of_refunds(old matcher.sales, old excess_refunds, period)
        - refunds.sum(each => paid_for(each, period))
  }

  var unmatched = List<Unmatched>()
  for at, refund in refunds {
    invariant keeps_receipts(old matcher.sales, matcher.sales)
    invariant matcher.decisions.map(each => each.refund) == without_receipts(refunds[..at], shown)
    invariant listed_as_outside(unmatched) == from_outside(refunds[..at], shown)
    invariant listed_otherwise(unmatched) == unmatched_in(matcher.decisions)
    invariant have_true_reasons(unmatched, matcher.sales)
    invariant every period: Period {
      net_of_refunds(matcher.sales, excess_refunds, period)
          - unmatched.sum(each => paid_for(each.refund, period))
        == net_of_refunds(old matcher.sales, old excess_refunds, period)
          - refunds[..at].sum(each => paid_for(each, period))
    }

    outcome: Outcome = if shown.origin_of(refund) is some(:not_in_journals(_)) {
      :unmatched(:sale_not_in_journals)
    } else {
      matcher.decide(refund)
    }

    match outcome {
      :charged(amount) => post(edit excess_refunds, refund.place, amount - refund.goods.price)
      :unmatched(mismatch) => unmatched.push(Unmatched { refund, mismatch })
    }
  }

  unmatched
}

// Returns a statement for each donor, in order of their numbers, and what untagged goods raised.
fn by_donor(sales: [Sale]) -> (List<Statement>, Money) {
  claim result.0.sum(statement => statement.raised) + result.1 == sales.sum(sale => sale.raised())
  claim are_statements_of(result.0, sales)

  var statements = List<Statement>(), untagged: Money = 0
  groups = sales.group_by(sale => sale.goods.donor)
  proof sum_by_groups(sales, sale => sale.goods.donor, groups, sale => sale.raised().units)
  entries = groups.entry_list()
  for at, entry in entries {
    invariant (statements.sum(statement => statement.raised) + untagged).units
      == entries[..at].sum(each => each.value.sum(sale => sale.raised().units))
    invariant every each in entries[..at] {
      each.key is none or any statement in statements { each.key == statement.donor }
    }

    invariant every statement in statements {
      any each in entries[..at] { each.key == statement.donor }
    }

    invariant every one in 0..statements.size {
      every other in 0..one { statements[one].donor != statements[other].donor }
    }

    raised = entry.value.sum(sale => sale.raised())
    match entry.key {
      some(donor) => statements.push(Statement { donor, sales: entry.value, raised })
      none => untagged += raised
    }
  }

  statements.sort_by(statement => statement.donor)
  (statements, untagged)
}

pub fn settle(checked: Checked, shown: Receipts) -> Settled {
  claim every period: Period { is_balanced(result, period) }
  claim every period: Period {
    posted_in(result.takings, period) == old_takings_in(checked.days, period)
  }

  // The sales are just the items that weren't voided, each with what it earned in its basket.
  claim as_sold(result.sales) == all_sold(checked.days)

  // A refund with a receipt is shared among its items, or listed once if they aren't in the
  // journals.
  claim follow_receipts(result.sales, all_refunds(checked.days), shown)
  claim listed_as_outside(result.unmatched) == from_outside(all_refunds(checked.days), shown)

  // Each other refund is either charged to one sale that it fits, or listed once as unmatched.
  claim result.decisions.map(each => each.refund)
    == without_receipts(all_refunds(checked.days), shown)
  claim are_on_sales(result.decisions, result.sales)
  claim listed_otherwise(result.unmatched) == unmatched_in(result.decisions)
  claim have_true_reasons(result.unmatched, result.sales)

  // One that could be either of two owners' is charged to neither, and the rest are matched.
  claim charge_only_true_owners(result.decisions, result.sales)
  claim match_all_they_can(result.decisions, result.sales)

  // Of one owner's items, it takes the one that earned closest to it, and then the latest.
  claim charge_the_likeliest(result.decisions, result.sales)

  // Every sale goes in first, since a refund could be for one on a till that's listed later.
  var ledger = Ledger {}
  for at, trading in checked.days {
    invariant every period: Period {
      ledger.balance(period) == old_takings_in(checked.days[..at], period)
    }

    invariant ledger.refunds == all_refunds(checked.days[..at])
    invariant every sale in ledger.sales { at > 0 and sale.place.day <= checked.days[at - 1].day }

    ledger.add_day(trading)
  }

  ledger.charge_receipts(shown)
  var matcher = Matcher.new(take ledger.sales)
  unmatched =
    match_refunds(edit matcher, edit ledger.shortfalls.excess_refunds, ledger.refunds, shown)

  // Caution is only enough if the refunds without receipts were decided in order.
  proof account_rules.refunds_are_in_order(checked.days)
  proof account_rules.rest_are_in_order(all_refunds(checked.days), shown)
  proof refund_proof.caution_is_enough(matcher.decisions, matcher.sales)

  Settled {
    sales: matcher.sales,
    unmatched,
    shortfalls: ledger.shortfalls,
    takings: checked.days.map(each => Posting { date: each.day.date, amount: each.takings() }),
    decisions: matcher.decisions,
  }
}

// Enters the charges for refunds that were paid in the period when their sales weren't, or the
// other way around. Nobody has a statement of untagged goods, so theirs just fall on the day
// they're paid.
fn Unattributed.carry_over(edit self, sales: [Sale], period: Period) {
  claim @pence() - (old self).pence()
    == sales.sum(sale => taken_for(sale, period)) - sales.sum(sale => raised_by(sale, period))
  claim @refunds_paid_later.units
    == old @refunds_paid_later.units + sales.sum(sale => charged_not_paid(sale, period))
  claim @refunds_for_earlier_sales.units
    == old @refunds_for_earlier_sales.units - sales.sum(sale => paid_not_charged(sale, period))

  for at, sale in sales {
    invariant @pence() - (old self).pence()
      == sales[..at].sum(each => taken_for(each, period))
        - sales[..at].sum(each => raised_by(each, period))

    back = sale.returned else continue
    match (period.has(sale.place.day.date), period.has(back.date), sale.goods.donor) {
      (true, false, some(_)) => @refunds_paid_later += back.charge
      (false, true, some(_)) => @refunds_for_earlier_sales -= back.charge
      (true, false, none) => @untagged_goods += back.charge
      (false, true, none) => @untagged_goods -= back.charge
      else => {}
    }
  }
}

pub fn for_period(settled: Settled, period: Period) -> Accounts {
  proved require is_balanced(settled, period)
  claim result.donors_total() + result.unattributed.total() == result.net_takings
  claim result.net_takings.units == posted_in(settled.takings, period)

  // The period's sales and unmatched refunds are listed just as they were settled, and no others.
  claim result.period == period
  claim are_statements_of(result.statements, sales_in(settled.sales, period))
  claim result.unmatched
    == settled.unmatched.filter(each => is_in(each.refund.place.day.date, period))
  claim result.unattributed.unmatched_refunds
    == -result.unmatched.sum(each => each.refund.goods.price)

  // With both ends open, nothing is left out or carried over.
  claim if period == Period {} {
    are_statements_of(result.statements, settled.sales)
      and result.unmatched == settled.unmatched
      and result.unattributed.refunds_paid_later == 0
      and result.unattributed.refunds_for_earlier_sales == 0
  }

  // Neither of these is a balancing figure.
  claim result.unattributed.refunds_paid_later.units
    == settled.sales.sum(sale => charged_not_paid(sale, period))
  claim result.unattributed.refunds_for_earlier_sales.units
    == -settled.sales.sum(sale => paid_not_charged(sale, period))

  (statements, untagged_goods) =
    by_donor(settled.sales.filter(sale => period.has(sale.place.day.date)))
  unmatched = settled.unmatched.filter(each => period.has(each.refund.place.day.date))
  var unattributed = Unattributed {
    untagged_goods,
    unmatched_refunds: -unmatched.sum(each => each.refund.goods.price),
    excess_refunds: total_in(settled.shortfalls.excess_refunds, period),
    stray_voids: total_in(settled.shortfalls.stray_voids, period),
    excess_discounts: total_in(settled.shortfalls.excess_discounts, period),
  }

  unattributed.carry_over(settled.sales, period)
  prove sales_in(settled.sales, period).sum(sale => sale.raised().units)
    == settled.sales.sum(sale => raised_by(sale, period))
  prove unmatched.sum(each => each.refund.goods.price.units)
    == settled.unmatched.sum(each => paid_for(each.refund, period))

  Accounts {
    period,
    statements,
    unmatched,
    unattributed,
    net_takings: total_in(settled.takings, period),
  }
}
