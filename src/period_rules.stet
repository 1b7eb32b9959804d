// What belongs to a period, as the claims state it. Nothing here runs. It's written from README.md
// and NOTES.md, and calls none of the code for periods. Amounts are in pence.
import time
import ./audit { Trading }
import ./periods { Period }
import ./sales { Refund, Sale }
import ./settlement { Posting, Settled, Shortfalls }

pub spec fn is_in(date: time.Date, period: Period) -> Bool {
  (period.from else date) <= date and date <= (period.to else date)
}

pub spec fn if_in(date: time.Date, period: Period, pence: Int) -> Int {
  if is_in(date, period) { pence } else { 0 }
}

pub spec fn sales_in(sales: [Sale], period: Period) -> [Sale] {
  sales.filter(sale => is_in(sale.place.day.date, period))
}

// What an item brought into the period's takings: what it earned, on the day that it was sold, less
// its charge, on the day that it came back.
pub spec fn taken_for(sale: Sale, period: Period) -> Int {
  earned = if_in(sale.place.day.date, period, sale.earned.units)
  back = sale.returned else return earned
  earned - if_in(back.date, period, back.charge.units)
}

pub spec fn raised_by(sale: Sale, period: Period) -> Int {
  if_in(sale.place.day.date, period, sale.raised().units)
}

// What a donor is charged for an item that was sold in the period, and came back outside it.
pub spec fn charged_not_paid(sale: Sale, period: Period) -> Int {
  back = sale.returned else return 0
  if sale.goods.donor is none or is_in(back.date, period) { return 0 }
  if_in(sale.place.day.date, period, back.charge.units)
}

// What a donor is charged for an item that came back in the period, and was sold outside it.
pub spec fn paid_not_charged(sale: Sale, period: Period) -> Int {
  back = sale.returned else return 0
  if sale.goods.donor is none or is_in(sale.place.day.date, period) { return 0 }
  if_in(back.date, period, back.charge.units)
}

pub spec fn paid_for(refund: Refund, period: Period) -> Int {
  if_in(refund.place.day.date, period, refund.goods.price.units)
}

pub spec fn posted_in(postings: [Posting], period: Period) -> Int {
  postings.sum(posting => if_in(posting.date, period, posting.amount.units))
}

pub spec fn shortfalls_in(shortfalls: Shortfalls, period: Period) -> Int {
  posted_in(shortfalls.excess_refunds, period)
    + posted_in(shortfalls.stray_voids, period)
    + posted_in(shortfalls.excess_discounts, period)
}

pub spec fn old_takings_in(days: [Trading], period: Period) -> Int {
  days.sum(trading => if_in(trading.day.date, period, trading.old_takings.units))
}

// Whether every penny that was taken in the period is accounted for.
pub spec fn is_balanced(settled: Settled, period: Period) -> Bool {
  settled.sales.sum(sale => taken_for(sale, period))
      - settled.unmatched.sum(each => paid_for(each.refund, period))
      + shortfalls_in(settled.shortfalls, period)
    == posted_in(settled.takings, period)
}
