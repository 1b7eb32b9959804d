import ./accounts { Unattributed, one_day, totals }

test "a voided item doesn't make a refund doubtful" {
  accounts = one_day("1 TAG 500 TOYS 2 TAG 500 TOYS CORRECT TOTAL REFUND 500 TOYS TOTAL")
  expect totals(accounts) == [(1, 0)] and accounts.unmatched == []
}

test "a refund of untagged goods is matched, and comes off what they raised" {
  accounts = one_day("500 TOYS 1 TAG 400 TOYS TOTAL REFUND 500 TOYS TOTAL")
  expect totals(accounts) == [(1, 4)] and accounts.unmatched == []
  expect accounts.unattributed == Unattributed {}
}

test "a sale in another shop that day makes a refund doubtful" {
  accounts = one_day("""
    1 TAG 500 TOYS TOTAL REFUND 500 TOYS TOTAL
    DAY 2026-03-02 SHOP 2 TILL 1
    2 TAG 500 TOYS TOTAL
    """)
  expect totals(accounts) == [(1, 5), (2, 5)]
  expect accounts.unmatched.map(each => each.mismatch) == [:two_owners(1, 2)]
}

test "a refund isn't settled by an item that may have been sold after the next refund" {
  // The tagged refund may have been for donor 1's second toy, which leaves the first at home.
  accounts = one_day("""
    1 TAG 500 TOYS 2 TAG 500 TOYS TOTAL
    DAY 2026-03-03 SHOP 1 TILL 1
    REFUND 1 TAG 500 TOYS TOTAL
    DAY 2026-03-03 SHOP 1 TILL 2
    REFUND 500 TOYS TOTAL 1 TAG 500 TOYS TOTAL
    """)
  expect totals(accounts) == [(1, 5), (2, 5)]
  expect accounts.unmatched.map(each => each.mismatch) == [:two_owners(1, 2)]
}

test "who got a discount's odd penny doesn't decide whose refund it is" {
  accounts = one_day(
    each(
      "BUNDLE 1 TAG 167 BOOKS 2 TAG 167 BOOKS 333 BUNDLE TOTAL REFUND 166 BOOKS TOTAL",
      "1 TAG 167 BOOKS 2 TAG 167 BOOKS 1 DISCOUNT TOTAL REFUND 166 BOOKS TOTAL",
    )
  )
  expect totals(accounts) == [(1, 1.66), (2, 1.67)]
  expect accounts.unmatched.map(each => each.mismatch) == [:two_owners(1, 2)]
}

test "an item can come back and be sold again" {
  accounts = one_day("1 TAG 500 TOYS TOTAL REFUND 500 TOYS TOTAL 1 TAG 300 TOYS TOTAL")
  expect totals(accounts) == [(1, 3)]
}

const basket = "2026-03-02 shop 1 till 1 basket"

test "a receipt settles a doubtful refund, and so an earlier one too" {
  accounts = one_day(
    "1 TAG 500 TOYS 2 TAG 500 TOYS TOTAL REFUND 500 TOYS TOTAL REFUND 200 BOOKS TOTAL",
    "{basket} 3 from {basket} 1 item 1",
  )
  expect totals(accounts) == [(1, 3), (2, 0)] and accounts.unmatched == []
}

test "a mistyped tag costs its donor nothing, once the receipt names the item" {
  accounts = one_day(
    "23 TAG 900 SHOES TOTAL 32 TAG 900 SHOES TOTAL REFUND 32 TAG 900 SHOES TOTAL",
    "{basket} 3 from {basket} 1 item 1",
  )
  expect totals(accounts) == [(23, 0), (32, 9)] and accounts.unmatched == []
}

test "a returned bundle is charged to its own donor" {
  accounts = one_day(
    """
      BUNDLE 1 TAG 200 BOOKS 1 TAG 200 BOOKS 1 TAG 200 BOOKS 500 BUNDLE TOTAL
      2 TAG 500 BOOKS TOTAL REFUND 500 BOOKS TOTAL
      """,
    "{basket} 3 from {basket} 1 item 1 2 3",
  )
  expect totals(accounts) == [(1, 0), (2, 5)] and accounts.unattributed == Unattributed {}
}

test "an odd penny falls on the largest remainder, and then on the basket's earliest item" {
  accounts = one_day(
    "1 TAG 100 TOYS 2 TAG 100 TOYS 3 TAG 150 TOYS TOTAL REFUND 2 TOYS TOTAL",
    "{basket} 2 from {basket} 1 item {each("1 2 3", "3 2 1", "2 3 1")}",
  )
  expect totals(accounts) == [(1, 0.99), (2, 1), (3, 1.49)]
}

test "an item whose share is nothing has still come back" {
  accounts = one_day(
    "1 TAG 500 TOYS 2 TAG 500 TOYS 3 TAG 500 TOYS TOTAL REFUND 1 TOYS TOTAL REFUND 500 TOYS TOTAL",
    "{basket} 2 from {basket} 1 item 1 2",
  )
  expect totals(accounts) == [(1, 4.99), (2, 5), (3, 0)]
  expect accounts.statements[1].sales[0].has_receipt()
}

test "a refund for several items that aren't in the journals is listed once" {
  accounts =
    one_day("REFUND 500 TOYS TOTAL", "{basket} 1 from 2026-03-01 shop 1 till 1 basket 1 item 1 2")
  expect accounts.unmatched.map(each => each.mismatch) == [:sale_not_in_journals]
  expect accounts.unattributed == Unattributed { unmatched_refunds: -5 }
}

test "two like refunds in one basket are told apart" {
  accounts = one_day(
    "1 TAG 500 TOYS 2 TAG 500 TOYS 3 TAG 500 TOYS TOTAL REFUND 500 TOYS REFUND 500 TOYS TOTAL",
    "{basket} 2 refund 1 from {basket} 1 item 3",
  )
  expect totals(accounts) == [(1, 5), (2, 5), (3, 0)]
  expect accounts.unmatched.map(each => each.refund.number) == [some(2)]
}

test "a receipt for an untagged item comes off untagged goods, as far as it earned" {
  accounts = one_day(
    "500 TOYS 1 TAG 500 TOYS 100 DISCOUNT TOTAL REFUND 500 TOYS TOTAL",
    "{basket} 2 from {basket} 1 item 1",
  )
  expect totals(accounts) == [(1, 4.50)] and accounts.unmatched == []
  expect accounts.unattributed == Unattributed { excess_refunds: -0.50 }
}

test "a refund whose sale isn't in the journals leaves the item that it fits to another" {
  accounts = one_day(
    "1 TAG 500 TOYS 1 DISCOUNT TOTAL REFUND 1 TAG 400 TOYS TOTAL REFUND 100 TOYS TOTAL",
    "{basket} 2 from 2026-03-01 shop 1 till 1 basket 1",
  )
  expect totals(accounts) == [(1, 3.99)]
  expect accounts.unmatched.map(each => each.mismatch) == [:sale_not_in_journals]
  expect accounts.unattributed == Unattributed { unmatched_refunds: -4 }
}
