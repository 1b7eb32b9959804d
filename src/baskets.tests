import ./keypad
import ./keys

fn rung(words: Str) -> List<Basket> { rebuild(keypad.entries(keys.parse(words))) }

// Returns the positions of the voided items.
fn voided(words: Str) -> List<Int> {
  items = rung("{words} TOTAL")[0].items
  List.filled_by(items.size, at => at).filter(at => items[at].is_voided)
}

test "a void cancels the item with its tag" {
  expect voided("1 TAG 200 BOOKS 2 TAG 200 BOOKS VOID 1 TAG 200 BOOKS") == [0]
  expect voided("200 BOOKS 2 TAG 200 BOOKS VOID 200 BOOKS") == [0]
}

test "of items that fit equally, a void cancels the latest that's left" {
  expect voided("1 TAG 200 BOOKS 2 TAG 200 BOOKS 300 BOOKS VOID 200 BOOKS") == [1]
  expect voided("200 BOOKS 200 BOOKS 200 BOOKS VOID 200 BOOKS VOID 200 BOOKS") == [1, 2]
}

test "the department counts for more than the tag, but only the price has to be right" {
  expect voided("1 TAG 200 BOOKS 200 TOYS VOID 200 BOOKS") == [0]
  expect voided("1 TAG 200 TOYS 2 TAG 200 TOYS VOID 1 TAG 200 BOOKS") == [0]
}

test "a void that fits nothing earlier in its basket is a stray" {
  [_, basket] =
    rung("200 BOOKS TOTAL 300 BOOKS VOID 200 BOOKS 200 BOOKS TOTAL") else panic("there are two")
  expect not basket.items.any(item => item.is_voided)
  expect basket.stray_voids.size == 1 and basket.takings() == 3
}

test "CORRECT undoes just the entry before it" {
  expect voided("200 BOOKS 200 BOOKS CORRECT CORRECT") == [1]
  expect voided("200 BOOKS 50 DISCOUNT CORRECT") == []
  expect rung("10 DISCOUNT 50 DISCOUNT CORRECT REFUND 9 TOYS CORRECT TOTAL")
    == [Basket { discounts: [0.10] }]
}

test "a basket that's canceled or left open isn't counted" {
  expect rung("200 BOOKS CANCEL TOTAL REFUND 300 BOOKS") == [Basket {}]
}

test "a bundle covers the items between its two keys" {
  basket = rung("100 TOYS BUNDLE 400 BOOKS 900 BOOKS CORRECT 300 BOOKS 500 BUNDLE 50 TOYS TOTAL")[0]
  expect basket.bundles == [Bundle { first: 1, end: 4, saving: 2 }]
  expect basket.takings() == 6.50
}
