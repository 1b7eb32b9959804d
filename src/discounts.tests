import ./keypad
import ./keys

fn rung(words: Str) -> Earnings {
  earnings(baskets.rebuild(keypad.entries(keys.parse("{words} TOTAL")))[0])
}

test "a discount is shared in proportion, wherever it's keyed" {
  expect rung("1 TAG 1200 CLOTHES 300 TOYS 150 DISCOUNT").by_item == [10.80, 2.70]
  expect rung("100 DISCOUNT 1 TAG 1200 CLOTHES 50 DISCOUNT 300 TOYS").by_item == [10.80, 2.70]
}

test "an odd penny comes off the largest remainder, and then the earliest item" {
  expect rung("100 TOYS 200 TOYS 1 DISCOUNT").by_item == [1, 1.99]
  expect rung("BUNDLE 200 BOOKS 200 BOOKS 200 BOOKS 500 BUNDLE").by_item == [1.66, 1.67, 1.67]
}

test "a bundle's saving stays in the bundle, and a discount comes after it" {
  bundle = "400 TOYS BUNDLE 400 BOOKS 400 BOOKS 400 BUNDLE"
  expect rung(bundle).by_item == [4, 2, 2]
  expect rung("{bundle} 200 DISCOUNT").by_item == [3, 1.50, 1.50]
}

test "a voided item takes no share, even if it's voided after the discount" {
  expect rung("900 SHOES 300 TOYS 100 DISCOUNT VOID 900 SHOES").by_item == [0, 2]
  expect rung("BUNDLE 300 BOOKS 200 BOOKS 200 BOOKS 600 BUNDLE VOID 300 BOOKS").by_item
    == [0, 1.50, 1.50]
}

test "a discount covers its whole basket, and a saving its bundle, whatever the shares" {
  entries = keypad.entries(keys.parse("""
    5 TOYS 900 SHOES 1 DISCOUNT TOTAL
    5 TOYS BUNDLE 5 TOYS 900 SHOES 904 BUNDLE 5 TOYS TOTAL
    BUNDLE 5 TOYS 500 BUNDLE 1 DISCOUNT CORRECT TOTAL
    """))
  expect baskets.rebuild(entries).map(coverage)
    == [[true, true], [false, true, true, false], [false]]
}

test "what the goods can't cover isn't spread" {
  expect rung("100 TOYS 150 DISCOUNT") == Earnings { by_item: [0], unspread: 0.50 }
  expect rung("150 DISCOUNT") == Earnings { by_item: [], unspread: 1.50 }
  expect rung("900 SHOES BUNDLE 300 BOOKS 100 BUNDLE VOID 300 BOOKS")
    == Earnings { by_item: [9, 0], unspread: 2 }
}
