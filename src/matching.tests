import ./fixtures { book, numbered, place, sold }
import ./keypad { Goods }
import ./money { Amount }
import ./receipt_charges { show_receipt }

fn matcher_of(list: [Sale]) -> Matcher { Matcher.new(numbered(list)) }

fn Matcher.pay_back(edit self, donor: Donor?, amount: Amount) -> Outcome {
  @decide(Refund { place: place(9), goods: book(donor, amount) })
}

fn Matcher.raised(self) -> List<Money> { @sales.map(sale => sale.raised()) }

test "a refund that fits one donor is charged once for each of their items" {
  var matcher = matcher_of([
    sold(1, 5),
    sold(1, 5),
    sold(2, 6),
    Sale { ..sold(3, 5), goods: Goods { donor: 3, department: :toys, price: 5 } },
  ])
  expect matcher.pay_back(none, 5) == :charged(5) and matcher.raised() == [5, 0, 6, 5]
  expect matcher.pay_back(none, 5) == :charged(5)
  expect matcher.pay_back(none, 5) == :unmatched(:no_sale) and matcher.raised() == [0, 0, 6, 5]
}

test "a refund that fits two owners is charged to neither, unless it has a tag" {
  other: Donor? = each(some(2), none)
  var matcher = matcher_of([sold(1, 5), sold(other, 5)])
  expect matcher.pay_back(none, 5) == :unmatched(:two_owners(1, other))
  expect matcher.pay_back(3, 5) == :unmatched(:no_sale) and matcher.raised() == [5, 5]
  expect matcher.pay_back(1, 5) == :charged(5) and matcher.raised() == [0, 5]
}

test "an item that has come back is out of the running" {
  var matcher = matcher_of([sold(1, 5), sold(1, 5), sold(2, 5)])
  expect matcher.pay_back(1, 5) == :charged(5) and matcher.pay_back(1, 5) == :charged(5)
  expect matcher.pay_back(none, 5) == :charged(5) and matcher.raised() == [0, 0, 0]
}

test "an item that may not have been the one that came back is still in the running" {
  // The first refund may have been for the 5.00 book, and then the second could be for either.
  var matcher = matcher_of([sold(1, 5), sold(1, 6, discount: 1), sold(2, 6)])
  expect matcher.pay_back(1, 5) == :charged(5) and matcher.raised() == [5, 0, 6]
  expect matcher.pay_back(none, 6) == :unmatched(:two_owners(1, 2))
}

test "a charged item is still in the running if its lookalike wasn't discounted" {
  // If the first refund was for the book at full price, the second could be for the other.
  var matcher = matcher_of([sold(1, 5, discount: 1), sold(1, 5), sold(2, 4)])
  expect matcher.pay_back(1, 5) == :charged(5) and matcher.raised() == [4, 0, 4]
  expect matcher.pay_back(1, 5) == :charged(4) and matcher.raised() == [0, 0, 4]
  expect matcher.pay_back(none, 4) == :unmatched(:two_owners(1, 2))
}

test "a lookalike that earned the same is no twin, if it was in no discounted basket" {
  var matcher = matcher_of([sold(1, 5), Sale { ..sold(1, 5), was_discounted: true }, sold(2, 4)])
  expect matcher.pay_back(1, 5) == :charged(5) and matcher.raised() == [5, 0, 4]
  expect matcher.pay_back(none, 4) == :unmatched(:two_owners(1, 2))
}

test "a discounted item may come back for any part of its price" {
  var matcher = matcher_of([sold(1, 5, discount: 1), sold(2, 5, discount: 1), sold(3, 3)])
  expect matcher.pay_back(none, 3) == :unmatched(:two_owners(1, 2))
  expect matcher.pay_back(3, 2) == :unmatched(:no_sale)
  expect matcher.pay_back(1, 5.01) == :unmatched(:no_sale)
  expect matcher.pay_back(1, 5) == :charged(4)
  expect matcher.pay_back(2, 3) == :charged(3) and matcher.raised() == [0, 1, 3]
}

test "a refund is for an earlier basket, or one on another till that day" {
  for (sold_at, could_be) in [
    (place(4, basket: 9), true),
    (place(5, basket: 1), true),
    (place(5, basket: 2), false),
    (place(5, basket: 3), false),
    (place(5, till: 2, basket: 3), true),
    (place(6, till: 2), false),
  ] {
    refund = Refund { place: place(5, basket: 2), goods: book(none, 5) }
    expect could_be_for(refund, Sale { ..sold(1, 5), place: sold_at }) == could_be
  }
}

test "of one donor's items, a refund takes the one that earned closest, and then the latest" {
  var matcher =
    matcher_of([sold(1, 9, discount: 3), sold(1, 9, discount: 5), sold(1, 9, discount: 1)])
  expect matcher.pay_back(1, 5) == :charged(4) and matcher.raised() == [6, 0, 8]
}

test "a receipt's item is charged no other refund, and makes none doubtful, even an earlier one" {
  var items = numbered([sold(1, 5), sold(2, 5)])
  expect show_receipt(edit items, [1], 2) == 2

  var matcher = matcher_of(items)
  expect matcher.pay_back(1, 5) == :unmatched(:no_sale)
  expect matcher.pay_back(none, 5) == :charged(5) and matcher.raised() == [3, 0]
}

test "a receipt's item doesn't change which owners a doubtful refund names" {
  others = [sold(2, 5), sold(3, 5), sold(1, 5)]
  var items = numbered([sold(1, 5)] + others)
  expect show_receipt(edit items, [1], 5) == 5

  var matcher = matcher_of(items), without = matcher_of(others)
  expect matcher.pay_back(none, 5) == without.pay_back(none, 5)
}
