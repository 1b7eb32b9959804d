// Finds the refund and the items that one line of a receipts file names, or says why it can't.
import ./audit { Checked, Trading }
import ./baskets { Basket }
import ./discounts
import ./journal { TillDay }
import ./money { Amount, Money }
import ./receipt_lines { Line, Number }
import ./receipt_rules { fits_item, may_be_named, named_origin, names, sole_fit_in, tie_of }
import ./sales { ItemId, NamedItems, Place, Refund, fits_goods, refund_at }

// Where a refund's goods were sold. If that day isn't in the journals, the items are only known if
// the line gives their numbers.
pub type Origin = items(NamedItems) | not_in_journals(NamedItems?)

// The items that are known to have come back.
pub fn Origin.item_ids(self) -> List<ItemId> {
  claim every id: ItemId { result.has(id) == names(self, id) }

  match self {
    :items(named) | :not_in_journals(some(named)) => named.ids()
    :not_in_journals(none) => []
  }
}

pub data Tie { refund: Refund, origin: Origin }

pub type Problem =
  | no_refund_day(TillDay)
  | no_basket(Place, count: Size)
  | no_refunds(Place)
  | several_refunds(Place, count: Size)
  | no_such_refund(Place, Number, count: Size)
  | sale_not_earlier
  | repeated(ItemId)
  | nothing_fits(Place, Refund)
  | several_fit(Place, numbers: List<Size>)
  | no_such_item(ItemId, count: Size)
  | voided(ItemId)
  | above_price(NamedItems, price: Money, refunded: Amount)

pub Problem is Shown {
  fn text(self) -> Text {
    match self {
      :no_refund_day(day) => "the refund's day, {day}, isn't in the journals"
      :no_basket(place, count) => {
        "{place.day} has {count.with_noun("basket", "baskets")}, so there's no basket {place.basket}"
      }
      :no_refunds(place) => "{place} has no refund"
      :several_refunds(place, count) =>
        "{place} has {count} refunds, so add `refund N` to say which"
      :no_such_refund(place, number, count) => {
        "{place} has {count.with_noun("refund", "refunds")}, so there's no refund {number}"
      }
      :sale_not_earlier => "the sale, which goes after `from`, has to be earlier than the refund"
      :repeated(id) => "{id} is on the line twice, and can only come back once"
      :nothing_fits(place, refund) => {
        keyed = "{refund.goods.tag()}, {refund.goods.department.name}, {refund.goods.price}"
        "no unvoided item in {place} fits the refund ({keyed}), so check the basket or add `item N`"
      }
      :several_fit(place, numbers) => {
        listed = numbers.map(number => "{number}").join(" or ")
        "the refund could be for item {listed} in {place}, so add `item N` to say which"
      }
      :no_such_item(id, count) => {
        "{id.place} has {count.with_noun("item", "items")}, so there's no item {id.number}"
      }
      :voided(id) => "{id} was voided, and voided items count when items are numbered"
      :above_price(named, price, refunded) => {
        "the refund of {refunded} is more than the price of {named}, which was {price}"
      }
    }
  }
}

fn find_day(checked: Checked, day: TillDay) -> read Trading? {
  claim if checked.days.find_where(trading => trading.day == day) is some(at) {
    result == checked.days[at]
  } else {
    result is none
  }

  at = checked.days.partition_point(trading => trading.day < day)
  if at < checked.days.size and checked.days[at].day == day { checked.days[at] } else { none }
}

fn find_basket(trading: Trading, place: Place) -> read Basket {
  trading.baskets.get(place.basket - 1) else fail Problem.no_basket(place, trading.baskets.size)
}

fn find_refund(basket: Basket, place: Place, given: Number?) -> Refund {
  count = basket.refunds.size
  if count == 0 { fail Problem.no_refunds(place) }
  if given is none and count > 1 { fail Problem.several_refunds(place, count) }

  number = given else 1
  if number > count { fail Problem.no_such_refund(place, number, count) }
  refund_at(place, basket, number - 1)
}

// Returns the basket's only item that the refund fits.
fn sole_fit(basket: Basket, place: Place, refund: Refund) -> NamedItems {
  claim succeeds == (sole_fit_in(basket, refund) is not none)
  claim if succeeds {
    result.place == place
      and sole_fit_in(basket, refund) is some(number)
      and result.numbers == [number]
  }

  covered = discounts.coverage(basket)
  var numbers = List<Size>()
  for at, item in basket.items {
    invariant every each in 0..at {
      if fits_item(refund, basket, each) { numbers.has(each + 1) }
    }

    if not item.is_voided and fits_goods(refund, item.goods, covered[at]) { numbers.push(at + 1) }
  }

  match numbers {
    [] => fail Problem.nothing_fits(place, refund)
    [_] => NamedItems { place, numbers }
    else => fail Problem.several_fit(place, numbers)
  }
}

fn check_distinct(named: NamedItems) {
  claim succeeds == named.numbers.all_distinct(number => number)

  ids = named.ids()
  for at in 1..ids.size {
    if ids[at - 1] == ids[at] { fail Problem.repeated(ids[at]) }
  }
}

// Cashiers press wrong keys and give part refunds, so the named items needn't fit the refund.
fn check_named(basket: Basket, named: NamedItems, refund: Refund) {
  claim succeeds == may_be_named(refund, basket, named.numbers)

  var price: Money = 0
  for id in named.ids() {
    item = basket.items.get(id.number - 1) else fail Problem.no_such_item(id, basket.items.size)
    if item.is_voided { fail Problem.voided(id) }
    price += item.goods.price
  }

  if refund.goods.price > price { fail Problem.above_price(named, price, refund.goods.price) }
}

fn find_origin(checked: Checked, line: Line, refund: Refund) -> Origin {
  claim if named_origin(checked.days, line, refund) is some(origin) {
    succeeds and result == origin
  } else {
    fails
  }

  sold = line.source.place()
  if sold == line.refunded or line.refunded.is_surely_before(sold) { fail Problem.sale_not_earlier }

  match line.source {
    :items(named) => {
      check_distinct(named)
      trading = find_day(checked, sold.day) else return :not_in_journals(named)
      check_named(find_basket(trading, sold), named, refund)
      :items(named)
    }
    :basket(_) => {
      trading = find_day(checked, sold.day) else return :not_in_journals(none)
      :items(sole_fit(find_basket(trading, sold), sold, refund))
    }
  }
}

pub fn find(checked: Checked, line: Line) -> Tie {
  claim if tie_of(checked.days, line) is some(tie) { succeeds and result == tie } else { fails }

  trading = find_day(checked, line.refunded.day) else fail Problem.no_refund_day(line.refunded.day)
  refund = find_refund(find_basket(trading, line.refunded), line.refunded, line.refund)
  Tie { refund, origin: find_origin(checked, line, refund) }
}
