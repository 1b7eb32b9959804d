// Draws up a period's accounts: divides its net takings among the donors, and says where the rest
// went.
import ./account_rules { are_statements_of }
import ./keypad { Donor }
import ./money { Money }
import ./period_rules {
  charged_not_paid, is_balanced, is_in, paid_for, paid_not_charged, posted_in, raised_by, sales_in,
  taken_for,
}
import ./periods { Period }
import ./sales { Sale }
import ./settlement { Posting, Settled, Unmatched }

pub data Statement { donor: Donor, sales: List<Sale>, raised: Money }

// Each of these is added up from its own entries, and none is a balancing figure.
pub data Unattributed {
  untagged_goods: Money = 0,
  unmatched_refunds: Money = 0,
  excess_refunds: Money = 0,  // What matched refunds paid back beyond what their items earned.
  stray_voids: Money = 0,
  excess_discounts: Money = 0,
  // A donor is charged in the period of the sale, but the till pays in the period of the refund.
  refunds_paid_later: Money = 0,
  refunds_for_earlier_sales: Money = 0,
}

spec fn Unattributed.pence(self) -> Int {
  @untagged_goods.units
    + @unmatched_refunds.units
    + @excess_refunds.units
    + @stray_voids.units
    + @excess_discounts.units
    + @refunds_paid_later.units
    + @refunds_for_earlier_sales.units
}

pub fn Unattributed.total(self) -> Money {
  @untagged_goods
    + @unmatched_refunds
    + @excess_refunds
    + @stray_voids
    + @excess_discounts
    + @refunds_paid_later
    + @refunds_for_earlier_sales
}

// What's printed for a period.
pub data Accounts {
  period: Period,
  statements: List<Statement>,
  unmatched: List<Unmatched>,
  unattributed: Unattributed,
  net_takings: Money,
}

pub fn Accounts.donors_total(self) -> Money { @statements.sum(statement => statement.raised) }

fn total_in(postings: [Posting], period: Period) -> Money {
  claim result.units == posted_in(postings, period)

  postings.sum(posting => if period.has(posting.date) { posting.amount } else { 0 })
}

// Returns a statement for each donor, in order of their numbers, and what untagged goods raised.
fn by_donor(sales: [Sale]) -> (List<Statement>, Money) {
  claim result.0.sum(statement => statement.raised) + result.1 == sales.sum(sale => sale.raised())
  claim are_statements_of(result.0, sales)

  var statements = List<Statement>(), untagged: Money = 0
  groups = sales.group_by(sale => sale.goods.donor)
  proof sum_by_groups(sales, sale => sale.goods.donor, groups, sale => sale.raised().units)
  entries = groups.entry_list()
  for at, entry in entries {
    invariant (statements.sum(statement => statement.raised) + untagged).units
      == entries[..at].sum(each => each.value.sum(sale => sale.raised().units))
    invariant every each in entries[..at] {
      each.key is none or any statement in statements { each.key == statement.donor }
    }

    invariant every statement in statements {
      any each in entries[..at] { each.key == statement.donor }
    }

    invariant every one in 0..statements.size {
      every other in 0..one { statements[one].donor != statements[other].donor }
    }

    raised = entry.value.sum(sale => sale.raised())
    match entry.key {
      some(donor) => statements.push(Statement { donor, sales: entry.value, raised })
      none => untagged += raised
    }
  }

  statements.sort_by(statement => statement.donor)
  (statements, untagged)
}

// Enters the charges for refunds that were paid in the period when their sales weren't, or the
// other way around. Nobody has a statement of untagged goods, so theirs just fall on the day
// they're paid.
fn Unattributed.carry_over(edit self, sales: [Sale], period: Period) {
  claim @pence() - (old self).pence()
    == sales.sum(sale => taken_for(sale, period)) - sales.sum(sale => raised_by(sale, period))
  claim @refunds_paid_later.units
    == old @refunds_paid_later.units + sales.sum(sale => charged_not_paid(sale, period))
  claim @refunds_for_earlier_sales.units
    == old @refunds_for_earlier_sales.units - sales.sum(sale => paid_not_charged(sale, period))

  for at, sale in sales {
    invariant @pence() - (old self).pence()
      == sales[..at].sum(each => taken_for(each, period))
        - sales[..at].sum(each => raised_by(each, period))

    back = sale.returned else continue
    match (period.has(sale.place.day.date), period.has(back.date), sale.goods.donor) {
      (true, false, some(_)) => @refunds_paid_later += back.charge
      (false, true, some(_)) => @refunds_for_earlier_sales -= back.charge
      (true, false, none) => @untagged_goods += back.charge
      (false, true, none) => @untagged_goods -= back.charge
      else => {}
    }
  }
}

pub fn for_period(settled: Settled, period: Period) -> Accounts {
  proved require is_balanced(settled, period)
  claim result.donors_total() + result.unattributed.total() == result.net_takings
  claim result.net_takings.units == posted_in(settled.takings, period)

  // The period's sales and unmatched refunds are listed just as they were settled, and no others.
  claim result.period == period
  claim are_statements_of(result.statements, sales_in(settled.sales, period))
  claim result.unmatched
    == settled.unmatched.filter(each => is_in(each.refund.place.day.date, period))
  claim result.unattributed.unmatched_refunds
    == -result.unmatched.sum(each => each.refund.goods.price)

  // With both ends open, nothing is left out or carried over.
  claim if period == Period {} {
    are_statements_of(result.statements, settled.sales)
      and result.unmatched == settled.unmatched
      and result.unattributed.refunds_paid_later == 0
      and result.unattributed.refunds_for_earlier_sales == 0
  }

  // Neither of these is a balancing figure.
  claim result.unattributed.refunds_paid_later.units
    == settled.sales.sum(sale => charged_not_paid(sale, period))
  claim result.unattributed.refunds_for_earlier_sales.units
    == -settled.sales.sum(sale => paid_not_charged(sale, period))

  (statements, untagged_goods) =
    by_donor(settled.sales.filter(sale => period.has(sale.place.day.date)))
  unmatched = settled.unmatched.filter(each => period.has(each.refund.place.day.date))
  var unattributed = Unattributed {
    untagged_goods,
    unmatched_refunds: -unmatched.sum(each => each.refund.goods.price),
    excess_refunds: total_in(settled.shortfalls.excess_refunds, period),
    stray_voids: total_in(settled.shortfalls.stray_voids, period),
    excess_discounts: total_in(settled.shortfalls.excess_discounts, period),
  }

  unattributed.carry_over(settled.sales, period)
  prove sales_in(settled.sales, period).sum(sale => sale.raised().units)
    == settled.sales.sum(sale => raised_by(sale, period))
  prove unmatched.sum(each => each.refund.goods.price.units)
    == settled.unmatched.sum(each => paid_for(each.refund, period))

  Accounts {
    period,
    statements,
    unmatched,
    unattributed,
    net_takings: total_in(settled.takings, period),
  }
}
