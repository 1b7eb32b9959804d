import ./old_till
import ./script

fn settled(words: Str) -> Accounts {
  days = audit.read(old_till.record(script.parse("DAY 2026-03-02 SHOP 1 TILL 1\n{words}")))
  settle(audit.check(audit.in_order(days)))
}

fn Accounts.raised(self) -> List<(Donor, Money)> {
  @statements.map(statement => (statement.donor, statement.raised))
}

test "each penny that isn't a donor's is under its own heading" {
  accounts = settled("""
    9 TAG 1000 SHOES 2 TAG 600 TOYS 400 BOOKS 200 DISCOUNT VOID 7 MUSIC TOTAL
    REFUND 1000 SHOES REFUND 50 OTHER 30 DISCOUNT TOTAL
    """)
  expect accounts.raised() == [(2, 5.40), (9, 0)]
  expect accounts.net_takings == 7.13
  expect accounts.unattributed == Unattributed {
    untagged_goods: 3.60,
    unmatched_refunds: -0.50,
    excess_refunds: -1,
    stray_voids: -0.07,
    excess_discounts: -0.30,
  }
}

test "a voided item doesn't make a refund doubtful" {
  accounts = settled("1 TAG 500 TOYS 2 TAG 500 TOYS CORRECT TOTAL REFUND 500 TOYS TOTAL")
  expect accounts.raised() == [(1, 0)] and accounts.unmatched == []
}

test "a refund of untagged goods is matched, and comes off what they raised" {
  accounts = settled("500 TOYS 1 TAG 400 TOYS TOTAL REFUND 500 TOYS TOTAL")
  expect accounts.raised() == [(1, 4)] and accounts.unmatched == []
  expect accounts.unattributed == Unattributed {}
}

test "a sale in another shop that day makes a refund doubtful" {
  accounts = settled("""
    1 TAG 500 TOYS TOTAL REFUND 500 TOYS TOTAL
    DAY 2026-03-02 SHOP 2 TILL 1
    2 TAG 500 TOYS TOTAL
    """)
  expect accounts.raised() == [(1, 5), (2, 5)]
  expect accounts.unmatched.map(each => each.mismatch) == [:two_owners(1, 2)]
}

test "an item can come back and be sold again" {
  accounts = settled("1 TAG 500 TOYS TOTAL REFUND 500 TOYS TOTAL 1 TAG 300 TOYS TOTAL")
  expect accounts.raised() == [(1, 3)]
}
