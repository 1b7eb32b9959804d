// Divides the net takings among the donors, and says where the rest went.
import ./account_rules {
  all_refunds, all_sold, are_statements_of, as_sold, follow_receipts, from_outside,
  have_true_reasons, listed_as_outside, listed_otherwise, without_receipts, kept, refunds_from,
  refunds_in, sold_from, sold_in,
}
import ./audit { Checked, Trading }
import ./baskets { Basket, Item }
import ./discounts
import ./keypad { Donor }
import ./money { Money }
import ./receipts { Receipts }
import ./refund_proof
import ./refund_rules {
  Decision, are_on_sales, charge_only_true_owners, is_by_receipt, match_all_they_can, unmatched_in,
}
import ./returns { Mismatch, Outcome, Place, Refund, Sale, Sales }

pub data Statement { donor: Donor, sales: List<Sale>, raised: Money }

pub data Unmatched { refund: Refund, mismatch: Mismatch }

// Each of these is added up from its own entries, and none is a balancing figure. All but the
// first are money going out, so they're below zero.
pub data Unattributed {
  untagged_goods: Money = 0,
  unmatched_refunds: Money = 0,
  excess_refunds: Money = 0,  // What matched refunds paid back beyond what their items earned.
  stray_voids: Money = 0,
  excess_discounts: Money = 0,
}

pub fn Unattributed.total(self) -> Money {
  @untagged_goods + @unmatched_refunds + @excess_refunds + @stray_voids + @excess_discounts
}

pub data Accounts {
  statements: List<Statement>,
  unmatched: List<Unmatched>,
  unattributed: Unattributed,
  net_takings: Money,
  sales: ProofOnly<List<Sale>>,  // All of them, tagged or not.
  // Which of those each refund with no receipt was charged to.
  decisions: ProofOnly<List<Decision>>,
}

pub fn Accounts.donors_total(self) -> Money { @statements.sum(statement => statement.raised) }

// The accounts before any refund is matched.
type Ledger {
  sales: Sales = Sales.new(),
  refunds: List<Refund> = [],
  unattributed: Unattributed = Unattributed {},
}

// All the money in the ledger, in pence.
spec fn Ledger.balance(self) -> Int {
  @sales.all.sum(sale => sale.raised().units)
    - @refunds.sum(refund => refund.goods.price.units)
    + @unattributed.untagged_goods.units
    + @unattributed.unmatched_refunds.units
    + @unattributed.excess_refunds.units
    + @unattributed.stray_voids.units
    + @unattributed.excess_discounts.units
}

// Voided items are left out, so they can't be on a statement or be charged a refund.
fn Ledger.add_items(edit self, place: Place, items: [Item], earned: [Money], covered: [Bool]) {
  proved require @sales.have_no_refunds() and @sales.end_by(place.day.date)
  proved require earned.size == items.size, covered.size == items.size
  proved require every at, item in items { 0 <= earned[at] <= item.due() }
  proved require every at, item in items { covered[at] or earned[at] == item.due() }
  claim @sales.have_no_refunds() and @sales.end_by(place.day.date)
  claim @balance() == old @balance() + earned.sum().units
  claim @sales.all.map(sale => sale.goods)
    == (old @sales.all).map(sale => sale.goods)
      + items.filter(item => not item.is_voided).map(item => item.goods)
  claim as_sold(@sales.all) == as_sold(old @sales.all) + kept(place, items, earned, covered)

  for at, item in items {
    invariant @balance() == old @balance() + earned[..at].sum().units

    if not item.is_voided {
      @sales.add(Sale {
        place,
        number: at + 1,
        goods: item.goods,
        earned: earned[at],
        was_discounted: covered[at],
      })
    }
  }
}

fn Ledger.add_basket(edit self, place: Place, basket: Basket) {
  proved require @sales.have_no_refunds() and @sales.end_by(place.day.date)
  claim @sales.have_no_refunds() and @sales.end_by(place.day.date)
  claim @balance() == old @balance() + basket.exact_takings()
  claim as_sold(@sales.all) == as_sold(old @sales.all) + sold_from(place, basket)
  claim @refunds == old @refunds + refunds_from(place, basket)

  earnings = discounts.earnings(basket)
  @add_items(place, basket.items, earnings.by_item, discounts.coverage(basket))
  @refunds += List.filled_by(basket.refunds.size, at => returns.refund_at(place, basket, at))
  @unattributed.stray_voids -= basket.stray_voids.sum(goods => goods.price)
  @unattributed.excess_discounts -= earnings.unspread
}

fn Ledger.add_day(edit self, trading: Trading) {
  proved require @sales.have_no_refunds() and @sales.end_by(trading.day.date)
  claim @sales.have_no_refunds() and @sales.end_by(trading.day.date)
  claim @balance() == old @balance() + trading.exact_takings()
  claim as_sold(@sales.all) == as_sold(old @sales.all) + sold_in(trading, trading.baskets.size)
  claim @refunds == old @refunds + refunds_in(trading, trading.baskets.size)

  for at, basket in trading.baskets {
    invariant @balance() == old @balance() + trading.baskets[..at].sum(each => each.exact_takings())
    invariant as_sold(@sales.all) == as_sold(old @sales.all) + sold_in(trading, at)
    invariant @refunds == old @refunds + refunds_in(trading, at)

    @add_basket(Place { day: trading.day, basket: at + 1 }, basket)
  }
}

// Settles the refunds whose receipts name an item in the journals, and leaves the rest.
fn Ledger.charge_receipts(edit self, shown: Receipts) {
  proved require @sales.have_no_refunds()
  claim @sales.decisions == []
  claim as_sold(@sales.all) == as_sold(old @sales.all)
  claim follow_receipts(@sales.all, old @refunds, shown)
  claim without_receipts(@refunds, shown) == without_receipts(old @refunds, shown)
  claim from_outside(@refunds, shown) == from_outside(old @refunds, shown)
  claim every refund in @refunds { shown.origin_of(refund) is not some(:item(_)) }
  claim @balance() == old @balance()
  claim @unattributed.unmatched_refunds == old @unattributed.unmatched_refunds

  refunds = replace(edit @refunds, [])
  for at, refund in refunds {
    invariant @sales.decisions == [] and as_sold(@sales.all) == as_sold(old @sales.all)
    invariant follow_receipts(@sales.all, refunds[..at], shown)
    invariant without_receipts(@refunds, shown) == without_receipts(refunds[..at], shown)
    invariant from_outside(@refunds, shown) == from_outside(refunds[..at], shown)
    invariant @balance() - refunds[at..].sum(each => each.goods.price.units) == old @balance()

    if shown.origin_of(refund) is some(:item(id)) {
      amount = @sales.refund_by_receipt(refund, id)
      @unattributed.excess_refunds -= refund.goods.price - amount
    } else {
      @refunds.push(refund)
    }
  }
}

spec fn keeps_receipts(before: [Sale], after: [Sale]) -> Bool {
  after.size == before.size and every at, sale in before {
    if is_by_receipt(sale) or is_by_receipt(after[at]) { after[at] == sale }
  }
}

// Settles every refund that's left, and returns those that no sale was charged for.
fn Ledger.match_refunds(edit self, shown: Receipts) -> List<Unmatched> {
  proved require @sales.decisions == []
  proved require every refund in @refunds { shown.origin_of(refund) is not some(:item(_)) }
  claim as_sold(@sales.all) == as_sold(old @sales.all)
  claim keeps_receipts(old @sales.all, @sales.all)
  claim @sales.decisions.map(each => each.refund) == without_receipts(old @refunds, shown)
  claim listed_as_outside(result) == from_outside(old @refunds, shown)
  claim listed_otherwise(result) == unmatched_in(@sales.decisions)
  claim have_true_reasons(result, @sales.all)
  claim @balance() == old @balance() and @refunds == []
  claim @unattributed.unmatched_refunds
    == old @unattributed.unmatched_refunds - result.sum(each => each.refund.goods.price)

  var unmatched = List<Unmatched>()
  refunds = replace(edit @refunds, [])
  for at, refund in refunds {
    invariant keeps_receipts(old @sales.all, @sales.all)
    invariant @sales.decisions.map(each => each.refund) == without_receipts(refunds[..at], shown)
    invariant listed_as_outside(unmatched) == from_outside(refunds[..at], shown)
    invariant listed_otherwise(unmatched) == unmatched_in(@sales.decisions)
    invariant have_true_reasons(unmatched, @sales.all)

    outcome: Outcome = if shown.origin_of(refund) is some(:not_in_journals(_)) {
      :unmatched(:sale_not_in_journals)
    } else {
      @sales.refund(refund)
    }

    match outcome {
      :charged(amount) => @unattributed.excess_refunds -= refund.goods.price - amount
      :unmatched(mismatch) => {
        @unattributed.unmatched_refunds -= refund.goods.price
        unmatched.push(Unmatched { refund, mismatch })
      }
    }
  }

  unmatched
}

// Returns a statement for each donor, in order of their numbers, and what untagged goods raised.
fn by_donor(sales: [Sale]) -> (List<Statement>, Money) {
  claim result.0.sum(statement => statement.raised) + result.1 == sales.sum(sale => sale.raised())
  claim are_statements_of(result.0, sales)

  var statements = List<Statement>(), untagged: Money = 0
  groups = sales.group_by(sale => sale.goods.donor)
  proof sum_by_groups(sales, sale => sale.goods.donor, groups, sale => sale.raised().units)
  entries = groups.entry_list()
  for at, entry in entries {
    invariant (statements.sum(statement => statement.raised) + untagged).units
      == entries[..at].sum(each => each.value.sum(sale => sale.raised().units))
    invariant every each in entries[..at] {
      each.key is none or any statement in statements { each.key == statement.donor }
    }

    invariant every statement in statements {
      any each in entries[..at] { each.key == statement.donor }
    }

    invariant every one in 0..statements.size {
      every other in 0..one { statements[one].donor != statements[other].donor }
    }

    raised = entry.value.sum(sale => sale.raised())
    match entry.key {
      some(donor) => statements.push(Statement { donor, sales: entry.value, raised })
      none => untagged += raised
    }
  }

  statements.sort_by(statement => statement.donor)
  (statements, untagged)
}

pub fn settle(checked: Checked, shown: Receipts) -> Accounts {
  claim result.donors_total() + result.unattributed.total() == result.net_takings
  claim result.net_takings == checked.days.sum(trading => trading.old_takings)

  // The statements list just the items that weren't voided, each with what it earned in its basket.
  claim as_sold(result.sales) == all_sold(checked.days)
  claim are_statements_of(result.statements, result.sales)

  // A refund with a receipt is charged to that item, or listed once if it isn't in the journals.
  claim follow_receipts(result.sales, all_refunds(checked.days), shown)
  claim listed_as_outside(result.unmatched) == from_outside(all_refunds(checked.days), shown)

  // Each other refund is either charged to one sale that it fits, or listed once as unmatched.
  claim result.decisions.map(each => each.refund)
    == without_receipts(all_refunds(checked.days), shown)
  claim are_on_sales(result.decisions, result.sales)
  claim listed_otherwise(result.unmatched) == unmatched_in(result.decisions)
  claim have_true_reasons(result.unmatched, result.sales)
  claim result.unattributed.unmatched_refunds
    == -result.unmatched.sum(each => each.refund.goods.price)

  // One that could be either of two owners' is charged to neither, and the rest are matched.
  claim charge_only_true_owners(result.decisions, result.sales)
  claim match_all_they_can(result.decisions, result.sales)

  // Every sale goes in first, since a refund could be for one on a till that's listed later.
  var ledger = Ledger {}
  for at, trading in checked.days {
    invariant ledger.balance() == checked.days[..at].sum(each => each.exact_takings())
    invariant as_sold(ledger.sales.all) == all_sold(checked.days[..at])
    invariant ledger.refunds == all_refunds(checked.days[..at])

    ledger.add_day(trading)
  }

  ledger.charge_receipts(shown)
  unmatched = ledger.match_refunds(shown)
  proof account_rules.refunds_are_in_order(checked.days)
  proof account_rules.rest_are_in_order(all_refunds(checked.days), shown)
  proof refund_proof.caution_is_enough(ledger.sales.decisions, ledger.sales.all)

  (statements, untagged) = by_donor(ledger.sales.all)
  ledger.unattributed.untagged_goods += untagged
  Accounts {
    statements,
    unmatched,
    unattributed: ledger.unattributed,
    net_takings: checked.days.sum(trading => trading.takings()),
    sales: proof_only(ledger.sales.all),
    decisions: ledger.sales.decisions,
  }
}
