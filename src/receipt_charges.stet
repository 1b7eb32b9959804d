// Charges a refund to the items that its receipt names.
import time
import ./money { Money }
import ./period_rules { if_in, taken_for }
import ./periods { Period }
import ./refund_rules { bear, is_by_receipt_on, is_shared }
import ./sales { ItemId, NamedItems, Refund, Return, Sale }
import ./shares { share_out }

fn position_of(sales: [Sale], item: ItemId) -> Size {
  claim result < sales.size and sales[result].id() == item

  at = sales.partition_point(sale => sale.id() < item)
  if at == sales.size or sales[at].id() != item { panic("a receipt's item was sold") }
  at
}

fn charge_share(edit sales: List<Sale>, at: Size, date: time.Date, charge: Money) {
  proved require at < sales.size and 0 <= charge <= sales[at].earned
  claim (old sales)[at].returned is none

  spec back = Return { date, charge, evidence: :receipt }
  claim sales == (old sales).with_item_at(at, Sale { ..(old sales)[at], returned: back })
  claim every period: Period {
    sales.sum(sale => taken_for(sale, period))
      == (old sales).sum(sale => taken_for(sale, period)) - if_in(date, period, charge.units)
  }

  if sales[at].returned is not none { panic("no other receipt has this item") }
  sales[at].returned = Return { date, charge, evidence: :receipt }
}

// Whether just these items have changed, and only by coming back with a receipt on this date.
pub spec fn only_returns(
  before: [Sale],
  after: [Sale],
  named: NamedItems,
  date: time.Date,
) -> Bool {
  after.size == before.size and every at, sale in before {
    after[at] == sale
      or (named.has(sale.id())
        and sale.returned is none
        and after[at] == Sale { ..sale, returned: after[at].returned }
        and is_by_receipt_on(after[at], date))
  }
}

// Shares a refund among the named items, by what each earned, and returns what they were charged.
// The sales have to be in order of place and number.
pub fn charge_items(edit sales: List<Sale>, refund: Refund, named: NamedItems) -> Money {
  claim only_returns(old sales, sales, named, refund.place.day.date)
  claim is_shared(refund, named, sales)

  // It comes out of the takings of the refund's day, whenever the items were sold.
  claim every period: Period {
    sales.sum(sale => taken_for(sale, period))
      == (old sales).sum(sale => taken_for(sale, period))
        - if_in(refund.place.day.date, period, result.units)
  }

  date = refund.place.day.date
  positions = named.ids().map(id => position_of(sales, id))
  earned = positions.map(at => sales[at].earned)
  shares = share_out(refund.goods.price, earned)
  for done, at in positions {
    invariant only_returns(old sales, sales, named, date)
    invariant every each in 0..done {
      is_by_receipt_on(sales[positions[each]], date)
        and sales[positions[each]].charge() == shares[each]
    }

    invariant every period: Period {
      sales.sum(sale => taken_for(sale, period))
        == (old sales).sum(sale => taken_for(sale, period))
          - if_in(date, period, shares[..done].sum().units)
    }

    charge_share(edit sales, at, date, shares[done])
  }

  spec found = positions.map(at => sales[at])
  prove found.map(sale => sale.earned) == earned
  prove found.map(sale => sale.charge()) == shares
  prove bear(found, refund, named)
  prove every sale in found { sales.has(sale) }
  shares.sum()
}
