// What follows from the rules for a receipts file, whatever its lines are.
import ./account_rules { all_refunds, all_sold, kept, refunds_from, refunds_in, sold_from, sold_in }
import ./audit { Checked, Trading }
import ./baskets { Item }
import ./discounts
import ./money { Money }
import ./receipt_lines { Line, Written }
import ./receipt_rules { bad_line_numbers, good_ties, price_of, tie_of }
import ./receipts
import ./refund_rules { could_follow }
import ./sales { Place, Refund }

proof fn item_is_kept(place: Place, items: [Item], earned: [Money], covered: [Bool], at: Size) {
  require at < items.size, not items[at].is_voided
  claim any sold in kept(place, items, earned, covered) {
    sold.place == place and sold.number == at + 1 and sold.goods == items[at].goods
  }

  if at < items.size - 1 {
    item_is_kept(place, items[..items.size - 1], earned, covered, at)
  }
}

proof fn basket_is_in_day(trading: Trading, place: Place, count: Size) {
  require place.day == trading.day, 1 <= place.basket <= count <= trading.baskets.size
  claim every sold in sold_from(place, trading.baskets[place.basket - 1]) {
    sold_in(trading, count).has(sold)
  }

  claim every refund in refunds_from(place, trading.baskets[place.basket - 1]) {
    refunds_in(trading, count).has(refund)
  }

  if place.basket < count { basket_is_in_day(trading, place, count - 1) }
}

proof fn basket_is_in_days(days: [Trading], place: Place) {
  claim if receipt_rules.basket_in(days, place) is some(basket) {
    (every sold in sold_from(place, basket) { all_sold(days).has(sold) })
      and every refund in refunds_from(place, basket) { all_refunds(days).has(refund) }
  }

  if receipt_rules.basket_in(days, place) is none { return }
  at = days.find_where(trading => trading.day == place.day) else return
  basket_is_in_day(days[at], place, days[at].baskets.size)
}

// A good line is never ignored, since its refund is one that's settled. Nor can it have donors pay
// for a voided item, a later sale or more than the prices, or for another's tag unless it has
// `item`.
pub proof fn no_line_does_harm(days: [Trading], line: Line) {
  claim if tie_of(days, line) is some(tie) { all_refunds(days).has(tie.refund) }
  claim if tie_of(days, line) is some(tie) and tie.origin is :items(named) {
    could_follow(tie.refund.place, named.place)
      and named.numbers.all_distinct(number => number)
      and receipt_rules.basket_in(days, named.place) is some(basket)
      and tie.refund.goods.price.units <= named.numbers.sum(each => price_of(basket, each) else 0)
      and every number in named.numbers {
        any sold in all_sold(days) {
          sold.place == named.place
            and sold.number == number
            and price_of(basket, number) == sold.goods.price.units
            and (line.source is :items(_)
              or tie.refund.goods.donor is none
              or tie.refund.goods.donor == sold.goods.donor)
        }
      }
  }

  // Both of the line's baskets are among those that are settled.
  sold_at = line.source.place()
  basket_is_in_days(days, line.refunded)
  basket_is_in_days(days, sold_at)
  basket = receipt_rules.basket_in(days, sold_at) else return
  prove every at, item in basket.items {
    if not item.is_voided {
      any sold in sold_from(sold_at, basket) {
        sold.place == sold_at and sold.number == at + 1 and sold.goods == item.goods
      }
    }
  } by {
    item_is_kept(
      sold_at,
      basket.items,
      discounts.earnings(basket).by_item,
      discounts.coverage(basket),
      at,
    )
  }
}

proof fn good_file_keeps_every_line(days: [Trading], lines: [Written]) {
  require bad_line_numbers(days, lines) == []
  claim good_ties(days, lines).size == lines.size
  claim every at, written in lines { tie_of(days, written.line) == good_ties(days, lines)[at] }

  if lines.size > 0 { good_file_keeps_every_line(days, lines[..lines.size - 1]) }
}

// Two good files with the same lines, in any order, tie each refund to the same sale.
pub proof fn order_is_ignored(checked: Checked, one: [Written], other: [Written]) {
  require is_permutation(one.map(each => each.line), other.map(each => each.line))
  claim if receipts.check(checked, one) returns first
      and receipts.check(checked, other) returns second {
    every refund: Refund { first.origin_of(refund) == second.origin_of(refund) }
  }

  if bad_line_numbers(checked.days, one) != [] or bad_line_numbers(checked.days, other) != [] {
    return
  }

  good_file_keeps_every_line(checked.days, one)
  good_file_keeps_every_line(checked.days, other)
}
