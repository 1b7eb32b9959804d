import ./fixtures { checked_days }

const keyed = """
  DAY 2026-03-02 SHOP 1 TILL 1
  1 TAG 300 TOYS CORRECT 1 TAG 300 TOYS 2 TAG 300 TOYS 700 SHOES TOTAL
  BUNDLE 1 TAG 400 TOYS 399 BUNDLE 2 TAG 500 TOYS TOTAL
  DAY 2026-03-05 SHOP 1 TILL 1
  300 TOYS TOTAL
  REFUND 300 TOYS REFUND 1 TAG 300 TOYS REFUND 301 BOOKS 300 TOYS TOTAL
  REFUND 700 SHOES TOTAL
  300 TOYS TOTAL
  DAY 2026-03-05 SHOP 1 TILL 2
  TOTAL TOTAL 300 TOYS TOTAL
  """

// Returns the items' place and numbers, or else what's wrong with the line.
fn outcome(refunded: Str, sold: Str) -> Text {
  checked = checked_days(keyed)
  line = receipt_lines.parse("{refunded} from {sold}")[0].line else panic("it's in the right form")
  tie = find(checked, line) catch problem { return "{problem}" }
  match tie.origin {
    :items(named) => "{named}"
    :not_in_journals(_) => "outside"
  }
}

const monday = "2026-03-02 shop 1 till 1"
const thursday = "2026-03-05 shop 1 till 1"
const untagged_toy = "2026-03-05 shop 1 till 1 basket 2 refund 1"
const tagged_toy = "2026-03-05 shop 1 till 1 basket 2 refund 2"
const book = "2026-03-05 shop 1 till 1 basket 2 refund 3"

test "the refund has to be in the journals, and numbered if its basket has several" {
  (refunded, expected) = each(
    ("{thursday} basket 3", "{monday} basket 1 item 4"),
    ("{thursday} basket 3 refund 1", "{monday} basket 1 item 4"),
    ("{thursday} basket 3 refund 2", "{thursday} basket 3 has 1 refund, so there's no refund 2"),
    ("{thursday} basket 2", "{thursday} basket 2 has 3 refunds, so add `refund N` to say which"),
    ("{thursday} basket 1", "{thursday} basket 1 has no refund"),
    ("{thursday} basket 5", "{thursday} has 4 baskets, so there's no basket 5"),
    (
      "2026-03-05 shop 2 till 1 basket 3",
      "the refund's day, 2026-03-05 shop 2 till 1, isn't in the journals",
    ),
  )
  expect outcome(refunded, "{monday} basket 1") == expected
}

test "without a number, exactly one unvoided item has to fit" {
  expect outcome(tagged_toy, "{monday} basket 1") == "{monday} basket 1 item 2"
  expect outcome(untagged_toy, "{monday} basket 1")
    == "the refund could be for item 2 or 3 in {monday} basket 1, so add `item N` to say which"
  expect outcome(book, "{monday} basket 2")
    == "no unvoided item in {monday} basket 2 fits the refund (no tag, books, 3.01), "
      + "so check the basket or add `item N`"

  // Only the item in the bundle may come back for less than its price.
  expect outcome(untagged_toy, "{monday} basket 2") == "{monday} basket 2 item 1"
}

test "a numbered item may be in any department, and come back for any part of its price" {
  item = each("{monday} basket 1 item 4", "{monday} basket 2 item 2")
  expect outcome(book, item) == item
}

test "a numbered item may have any tag or none, whatever the refund was keyed with" {
  item = "{monday} basket 1 item {each(2, 3, 4)}"
  expect outcome(tagged_toy, item) == item
}

test "a numbered item has to be there, unvoided, and to have cost at least the refund" {
  sold = "{monday} basket 1"
  expect outcome(book, "{monday} basket 3") == "{monday} has 2 baskets, so there's no basket 3"
  expect outcome(book, "{sold} item 5") == "{sold} has 4 items, so there's no item 5"
  expect outcome(tagged_toy, "{sold} item 1")
    == "{sold} item 1 was voided, and voided items count when items are numbered"
  expect outcome(book, "{sold} item 2")
    == "the refund of 3.01 is more than the price of {sold} item 2, which was 3.00"
}

test "several items may come back for anything up to the sum of their prices" {
  (sold, shoes) = ("{monday} basket 1", "{thursday} basket 3")
  expect outcome(book, "{sold} item 3 2") == "{sold} item 2 3"
  expect outcome(shoes, "{monday} basket 2 item 1 2") == "{monday} basket 2 item 1 2"
  expect outcome(shoes, "{sold} item 2 3")
    == "the refund of 7.00 is more than the price of {sold} item 2 3, which was 6.00"
}

test "each of several items has to be there and unvoided" {
  sold = "{monday} basket 1"
  expect outcome(book, "{sold} item 4 5") == "{sold} has 4 items, so there's no item 5"
  expect outcome(book, "{sold} item 4 1")
    == "{sold} item 1 was voided, and voided items count when items are numbered"
}

test "a line can't repeat a number, even if its sale isn't in the journals" {
  sold = each("{monday} basket 1", "2026-02-27 shop 1 till 1 basket 1")
  expect outcome(book, "{sold} item {each("2 2", "2 4 02")}")
    == "{sold} item 2 is on the line twice, and can only come back once"
}

test "the sale has to be earlier, or on another till that day" {
  for sold in ["{thursday} basket 1", "2026-03-05 shop 1 till 2 basket 3"] {
    expect outcome(untagged_toy, sold) == "{sold} item 1"
  }

  for sold in ["{thursday} basket 2", "{thursday} basket 4", "2026-03-06 shop 1 till 1 basket 1"] {
    expect outcome(untagged_toy, sold)
      == "the sale, which goes after `from`, has to be earlier than the refund"
  }
}

test "a sale whose till's day isn't in the journals is taken on trust" {
  day = each("0001-01-01 shop 1 till 1", "2026-03-02 shop 1 till 2", "2026-03-05 shop 9 till 1")
  expect outcome(book, "{day} basket 99 {each("", "item 99")}") == "outside"
}
