// What follows for donors from the rules for periods, whatever the journals hold.
import time
import ./account_rules { are_statements_of }
import ./accounts { Accounts, Statement }
import ./keypad { Donor }
import ./period_rules { is_in, raised_by, sales_in }
import ./periods { Period }
import ./sales { Sale }

// The total on the donor's statement, in pence, or 0 if they get none.
spec fn total_for(statements: [Statement], donor: Donor) -> Int {
  at = statements.find_where(each => each.donor == donor) else return 0
  statements[at].raised.units
}

spec fn raised_for(sales: [Sale], donor: Donor, period: Period) -> Int {
  sales.sum(sale => if sale.goods.donor == donor { raised_by(sale, period) } else { 0 })
}

// What `accounts.for_period` claims of its statements.
spec fn is_drawn_from(printed: Accounts, sales: [Sale]) -> Bool {
  are_statements_of(printed.statements, sales_in(sales, printed.period))
}

proof fn rows_add_up(sales: [Sale], donor: Donor, period: Period) {
  claim sales_in(sales, period)
      .filter(sale => sale.goods.donor == donor)
      .sum(sale => sale.raised().units)
    == raised_for(sales, donor, period)

  if sales.size > 0 { rows_add_up(sales[..sales.size - 1], donor, period) }
}

proof fn total_is_raised(printed: Accounts, sales: [Sale], donor: Donor) {
  require is_drawn_from(printed, sales)
  claim total_for(printed.statements, donor) == raised_for(sales, donor, printed.period)

  rows_add_up(sales, donor, printed.period)
}

// The last sale counts once for each period that has its date.
proof fn last_is_counted(parts: [Accounts], sales: [Sale], donor: Donor) {
  require sales.size > 0

  spec last = sales[sales.size - 1]
  claim parts.sum(part => raised_for(sales, donor, part.period))
    == parts.sum(part => raised_for(sales[..sales.size - 1], donor, part.period))
      + if last.goods.donor == donor {
        last.raised().units * parts.count(part => is_in(last.place.day.date, part.period))
      } else {
        0
      }

  if parts.size > 0 { last_is_counted(parts[..parts.size - 1], sales, donor) }
}

spec fn split_the_calendar(parts: [Accounts]) -> Bool {
  every date: time.Date { parts.count(part => is_in(date, part.period)) == 1 }
}

proof fn raised_adds_up(parts: [Accounts], sales: [Sale], donor: Donor) {
  require split_the_calendar(parts)
  claim parts.sum(part => raised_for(sales, donor, part.period))
    == raised_for(sales, donor, Period {})

  if sales.size == 0 { return }
  raised_adds_up(parts, sales[..sales.size - 1], donor)
  last_is_counted(parts, sales, donor)
}

// However the calendar is split, no donor is told of a penny twice, or not at all.
pub proof fn totals_add_up(parts: [Accounts], whole: Accounts, sales: [Sale], donor: Donor) {
  require split_the_calendar(parts), whole.period == Period {}
  require is_drawn_from(whole, sales), every part in parts { is_drawn_from(part, sales) }
  claim parts.sum(part => total_for(part.statements, donor)) == total_for(whole.statements, donor)

  total_is_raised(whole, sales, donor)

  // Each part's total is a sum over all the sales too, and each sale counts in just one of them.
  prove every part in parts {
    total_for(part.statements, donor) == raised_for(sales, donor, part.period)
  } by {
    // This is the same step as for the whole, taken for each part.
    total_is_raised(part, sales, donor)
  }

  raised_adds_up(parts, sales, donor)
}
