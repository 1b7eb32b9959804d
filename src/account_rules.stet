// What the accounts have to say about the days, as the claims state it. Nothing here runs.
import ./audit { Trading }
import ./refund_rules { are_in_order }
import ./returns { Place, Refund }

// The refunds in a day's first baskets.
pub spec fn refunds_in(trading: Trading, count: Size) -> [Refund] {
  claim every refund in result {
    refund.place.day == trading.day and refund.place.basket <= count
  }

  claim are_in_order(result)

  if count == 0 or count > trading.baskets.size { return [] }
  place = Place { day: trading.day, basket: count }
  refunds_in(trading, count - 1)
    + trading.baskets[count - 1].refunds.map(goods => Refund { place, goods })
}

pub spec fn all_refunds(days: [Trading]) -> [Refund] {
  days.flat_map(trading => refunds_in(trading, trading.baskets.size))
}

pub proof fn refunds_are_in_order(days: [Trading]) {
  require audit.is_in_order(days)
  claim are_in_order(all_refunds(days))
  claim every refund in all_refunds(days) {
    days.size > 0 and refund.place.day <= days[days.size - 1].day
  }

  if days.size > 0 { refunds_are_in_order(days[..days.size - 1]) }
}
