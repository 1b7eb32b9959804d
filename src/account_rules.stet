// What the accounts have to say about the days, as the claims state it. Nothing here runs.
import ./accounts { Statement }
import ./audit { Trading }
import ./baskets { Basket, Item }
import ./discounts
import ./keypad { Goods }
import ./money { Money }
import ./receipts { Receipts }
import ./refund_rules { are_in_order, is_by_receipt, is_shared, is_true_reason }
import ./sales { Place, Refund, Sale }
import ./settlement { Unmatched }

// A sale, apart from any refund.
pub data Sold { place: Place, number: Size, goods: Goods, earned: Money, was_discounted: Bool }

pub spec fn as_sold(sales: [Sale]) -> [Sold] {
  sales.map(sale => Sold {
    place: sale.place,
    number: sale.number,
    goods: sale.goods,
    earned: sale.earned,
    was_discounted: sale.was_discounted,
  })
}

// The items that weren't voided, with what each earned.
pub spec fn kept(place: Place, items: [Item], earned: [Money], covered: [Bool]) -> [Sold] {
  last = items.last() else return []
  at = items.size - 1
  before = kept(place, items[..at], earned, covered)
  if last.is_voided { return before }
  before + [
    Sold {
      place,
      number: items.size,
      goods: last.goods,
      earned: earned.get(at) else 0,
      was_discounted: covered.get(at) else false,
    },
  ]
}

pub spec fn sold_from(place: Place, basket: Basket) -> [Sold] {
  kept(place, basket.items, discounts.earnings(basket).by_item, discounts.coverage(basket))
}

// What was sold in a day's first baskets.
pub spec fn sold_in(trading: Trading, count: Size) -> [Sold] {
  if count == 0 or count > trading.baskets.size { return [] }
  sold_in(trading, count - 1)
    + sold_from(Place { day: trading.day, basket: count }, trading.baskets[count - 1])
}

pub spec fn all_sold(days: [Trading]) -> [Sold] {
  days.flat_map(trading => sold_in(trading, trading.baskets.size))
}

// Each donor who sold anything has one statement, with all of their sales and nobody else's.
pub spec fn are_statements_of(statements: [Statement], sales: [Sale]) -> Bool {
  (every statement in statements {
    statement.sales == sales.filter(sale => sale.goods.donor == statement.donor)
      and statement.sales.size > 0
      and statement.raised == statement.sales.sum(sale => sale.raised())
  })
    and (every at in 1..statements.size { statements[at - 1].donor < statements[at].donor })
    and every sale in sales {
      sale.goods.donor is none
        or any statement in statements { sale.goods.donor == statement.donor }
    }
}

pub spec fn refunds_from(place: Place, basket: Basket) -> [Refund] {
  range_list(0, basket.refunds.size).map(at => Refund {
    place,
    number: if basket.refunds.size == 1 { none } else { some(at + 1) },
    goods: basket.refunds[at],
  })
}

// The refunds in a day's first baskets.
pub spec fn refunds_in(trading: Trading, count: Size) -> [Refund] {
  claim every refund in result {
    refund.place.day == trading.day and refund.place.basket <= count
  }

  claim are_in_order(result)

  if count == 0 or count > trading.baskets.size { return [] }
  place = Place { day: trading.day, basket: count }
  refunds_in(trading, count - 1) + refunds_from(place, trading.baskets[count - 1])
}

pub spec fn all_refunds(days: [Trading]) -> [Refund] {
  days.flat_map(trading => refunds_in(trading, trading.baskets.size))
}

pub proof fn refunds_are_in_order(days: [Trading]) {
  require audit.is_in_order(days)
  claim are_in_order(all_refunds(days))
  claim every refund in all_refunds(days) {
    days.size > 0 and refund.place.day <= days[days.size - 1].day
  }

  if days.size > 0 { refunds_are_in_order(days[..days.size - 1]) }
}

pub spec fn without_receipts(refunds: [Refund], receipts: Receipts) -> [Refund] {
  refunds.filter(refund => receipts.origin_of(refund) is none)
}

pub spec fn from_outside(refunds: [Refund], receipts: Receipts) -> [Refund] {
  refunds.filter(refund => receipts.origin_of(refund) is some(:not_in_journals(_)))
}

// Each refund whose receipt names items is shared among them. No other says that it had a receipt.
pub spec fn follow_receipts(sales: [Sale], refunds: [Refund], receipts: Receipts) -> Bool {
  (every refund in refunds {
    if receipts.origin_of(refund) is some(:items(named)) { is_shared(refund, named, sales) }
  })
    and every sale in sales {
      if is_by_receipt(sale) {
        any refund in refunds {
          receipts.origin_of(refund) is some(:items(named)) and named.has(sale.id())
        }
      }
    }
}

pub spec fn listed_as_outside(unmatched: [Unmatched]) -> [Refund] {
  unmatched.filter(each => each.mismatch is :sale_not_in_journals).map(each => each.refund)
}

pub spec fn listed_otherwise(unmatched: [Unmatched]) -> [Refund] {
  unmatched.filter(each => each.mismatch is not :sale_not_in_journals).map(each => each.refund)
}

pub spec fn have_true_reasons(unmatched: [Unmatched], sales: [Sale]) -> Bool {
  every each in unmatched {
    each.mismatch is :sale_not_in_journals or is_true_reason(each.mismatch, each.refund, sales)
  }
}

pub proof fn rest_are_in_order(refunds: [Refund], receipts: Receipts) {
  require are_in_order(refunds)
  claim are_in_order(without_receipts(refunds, receipts))

  if refunds.size > 0 { rest_are_in_order(refunds[..refunds.size - 1], receipts) }
}
