// The rules for a receipts file, as the claims state them. Nothing here runs. It's written from
// README.md and NOTES.md, and calls none of the code that it checks.
import ./account_rules { refunds_from }
import ./audit { Trading }
import ./baskets { Basket }
import ./discounts
import ./receipt_lines { Line, Written }
import ./refund_rules { could_follow, is_keyed_like }
import ./sales { ItemId, NamedItems, Place, Refund }
import ./ties { Origin, Tie }

pub spec fn basket_in(days: [Trading], place: Place) -> Basket? {
  at = try days.find_where(trading => trading.day == place.day)
  days[at].baskets.get(place.basket - 1)
}

pub spec fn named_refund(days: [Trading], line: Line) -> Refund? {
  listed = refunds_from(line.refunded, try basket_in(days, line.refunded))
  if line.refund is some(number) { return listed.get(number - 1) }
  if listed.size == 1 { listed[0] } else { none }
}

pub spec fn fits_item(refund: Refund, basket: Basket, at: Int) -> Bool {
  item = basket.items.get(at) else return false
  not item.is_voided
    and is_keyed_like(refund, item.goods, discounts.coverage(basket).get(at) else false)
}

// In pence, or none if the item is missing or voided.
pub spec fn price_of(basket: Basket, number: Int) -> Int? {
  item = try basket.items.get(number - 1)
  if item.is_voided { none } else { item.goods.price.units }
}

pub spec fn may_be_named(refund: Refund, basket: Basket, numbers: [Size]) -> Bool {
  (every number in numbers { price_of(basket, number) is not none })
    and refund.goods.price.units <= numbers.sum(number => price_of(basket, number) else 0)
}

pub spec fn sole_fit_in(basket: Basket, refund: Refund) -> Size? {
  at = try range_list(0, basket.items.size).find_where(each => fits_item(refund, basket, each))
  if any other in 0..basket.items.size { other != at and fits_item(refund, basket, other) } {
    return none
  }

  at + 1
}

pub spec fn basket_origin(days: [Trading], place: Place, refund: Refund) -> Origin? {
  if not days.any(trading => trading.day == place.day) { return :not_in_journals(none) }
  number = try sole_fit_in(try basket_in(days, place), refund)
  :items(NamedItems { place, numbers: [number] })
}

pub spec fn items_origin(days: [Trading], named: NamedItems, refund: Refund) -> Origin? {
  if not named.numbers.all_distinct(number => number) { return none }
  if not days.any(trading => trading.day == named.place.day) { return :not_in_journals(named) }
  basket = try basket_in(days, named.place)
  if may_be_named(refund, basket, named.numbers) { :items(named) } else { none }
}

pub spec fn named_origin(days: [Trading], line: Line, refund: Refund) -> Origin? {
  match line.source {
    :basket(place) if could_follow(line.refunded, place) => basket_origin(days, place, refund)
    :items(named) if could_follow(line.refunded, named.place) => items_origin(days, named, refund)
    else => none
  }
}

// What a line says, or none if it's bad whatever the other lines say.
pub spec fn tie_of(days: [Trading], given: Line?) -> Tie? {
  line = try given
  refund = try named_refund(days, line)
  Tie { refund, origin: try named_origin(days, line, refund) }
}

pub spec fn names(origin: Origin, id: ItemId) -> Bool {
  match origin {
    :items(named) | :not_in_journals(some(named)) => named.has(id)
    :not_in_journals(none) => false
  }
}

pub spec fn overlap(one: Origin, other: Origin) -> Bool {
  any id: ItemId { names(one, id) and names(other, id) }
}

pub spec fn clash(one: Tie, other: Tie) -> Bool {
  one.refund == other.refund or overlap(one.origin, other.origin)
}

// What a line says, if it's good after those that said these.
pub spec fn next_tie(days: [Trading], before: [Tie], written: Written) -> Tie? {
  tie = try tie_of(days, written.line)
  if before.any(earlier => clash(tie, earlier)) { none } else { tie }
}

pub spec fn good_ties(days: [Trading], lines: [Written]) -> [Tie] {
  last = lines.last() else return []
  before = good_ties(days, lines[..lines.size - 1])
  if next_tie(days, before, last) is some(tie) { before + [tie] } else { before }
}

pub spec fn bad_line_numbers(days: [Trading], lines: [Written]) -> [Size] {
  last = lines.last() else return []
  earlier = lines[..lines.size - 1]
  before = bad_line_numbers(days, earlier)
  if next_tie(days, good_ties(days, earlier), last) is none {
    before + [last.line_number]
  } else {
    before
  }
}
