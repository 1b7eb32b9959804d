import ./chain { Event, trade }
import ./fixtures { checked_days }
import ./receipt_lines
import ./receipts
import ./settlement

fn accounts_of(keyed: Str, lines: Str, period: Period = Period {}) -> Accounts {
  checked = checked_days(keyed)
  for_period(
    settlement.settle(checked, receipts.check(checked, receipt_lines.parse(lines))),
    period,
  )
}

fn one_day(words: Str, lines: Str = "") -> Accounts {
  accounts_of("DAY 2026-03-02 SHOP 1 TILL 1\n{words}", lines)
}

fn Accounts.raised(self) -> List<(Donor, Money)> {
  @statements.map(statement => (statement.donor, statement.raised))
}

test "each penny that isn't a donor's is under its own heading" {
  accounts = one_day("""
    9 TAG 1000 SHOES 2 TAG 600 TOYS 400 BOOKS 200 DISCOUNT VOID 7 MUSIC TOTAL
    REFUND 1000 SHOES REFUND 50 OTHER 30 DISCOUNT TOTAL
    """)
  expect accounts.raised() == [(2, 5.40), (9, 0)]
  expect accounts.net_takings == 7.13
  expect accounts.unattributed == Unattributed {
    untagged_goods: 3.60,
    unmatched_refunds: -0.50,
    excess_refunds: -1,
    stray_voids: -0.07,
    excess_discounts: -0.30,
  }
}

test "a voided item doesn't make a refund doubtful" {
  accounts = one_day("1 TAG 500 TOYS 2 TAG 500 TOYS CORRECT TOTAL REFUND 500 TOYS TOTAL")
  expect accounts.raised() == [(1, 0)] and accounts.unmatched == []
}

test "a refund of untagged goods is matched, and comes off what they raised" {
  accounts = one_day("500 TOYS 1 TAG 400 TOYS TOTAL REFUND 500 TOYS TOTAL")
  expect accounts.raised() == [(1, 4)] and accounts.unmatched == []
  expect accounts.unattributed == Unattributed {}
}

test "a sale in another shop that day makes a refund doubtful" {
  accounts = one_day("""
    1 TAG 500 TOYS TOTAL REFUND 500 TOYS TOTAL
    DAY 2026-03-02 SHOP 2 TILL 1
    2 TAG 500 TOYS TOTAL
    """)
  expect accounts.raised() == [(1, 5), (2, 5)]
  expect accounts.unmatched.map(each => each.mismatch) == [:two_owners(1, 2)]
}

test "a refund isn't settled by an item that may have been sold after the next refund" {
  // The tagged refund may have been for donor 1's second toy, which leaves the first at home.
  accounts = one_day("""
    1 TAG 500 TOYS 2 TAG 500 TOYS TOTAL
    DAY 2026-03-03 SHOP 1 TILL 1
    REFUND 1 TAG 500 TOYS TOTAL
    DAY 2026-03-03 SHOP 1 TILL 2
    REFUND 500 TOYS TOTAL 1 TAG 500 TOYS TOTAL
    """)
  expect accounts.raised() == [(1, 5), (2, 5)]
  expect accounts.unmatched.map(each => each.mismatch) == [:two_owners(1, 2)]
}

test "who got a discount's odd penny doesn't decide whose refund it is" {
  accounts = one_day(
    each(
      "BUNDLE 1 TAG 167 BOOKS 2 TAG 167 BOOKS 333 BUNDLE TOTAL REFUND 166 BOOKS TOTAL",
      "1 TAG 167 BOOKS 2 TAG 167 BOOKS 1 DISCOUNT TOTAL REFUND 166 BOOKS TOTAL",
    )
  )
  expect accounts.raised() == [(1, 1.66), (2, 1.67)]
  expect accounts.unmatched.map(each => each.mismatch) == [:two_owners(1, 2)]
}

test "an item can come back and be sold again" {
  accounts = one_day("1 TAG 500 TOYS TOTAL REFUND 500 TOYS TOTAL 1 TAG 300 TOYS TOTAL")
  expect accounts.raised() == [(1, 3)]
}

const basket = "2026-03-02 shop 1 till 1 basket"

test "a receipt settles a doubtful refund, and so an earlier one too" {
  accounts = one_day(
    "1 TAG 500 TOYS 2 TAG 500 TOYS TOTAL REFUND 500 TOYS TOTAL REFUND 200 BOOKS TOTAL",
    "{basket} 3 from {basket} 1 item 1",
  )
  expect accounts.raised() == [(1, 3), (2, 0)] and accounts.unmatched == []
}

test "a mistyped tag costs its donor nothing, once the receipt names the item" {
  accounts = one_day(
    "23 TAG 900 SHOES TOTAL 32 TAG 900 SHOES TOTAL REFUND 32 TAG 900 SHOES TOTAL",
    "{basket} 3 from {basket} 1 item 1",
  )
  expect accounts.raised() == [(23, 0), (32, 9)] and accounts.unmatched == []
}

test "a returned bundle is charged to its own donor" {
  accounts = one_day(
    """
      BUNDLE 1 TAG 200 BOOKS 1 TAG 200 BOOKS 1 TAG 200 BOOKS 500 BUNDLE TOTAL
      2 TAG 500 BOOKS TOTAL REFUND 500 BOOKS TOTAL
      """,
    "{basket} 3 from {basket} 1 item 1 2 3",
  )
  expect accounts.raised() == [(1, 0), (2, 5)] and accounts.unattributed == Unattributed {}
}

test "an odd penny falls on the largest remainder, and then on the basket's earliest item" {
  accounts = one_day(
    "1 TAG 100 TOYS 2 TAG 100 TOYS 3 TAG 150 TOYS TOTAL REFUND 2 TOYS TOTAL",
    "{basket} 2 from {basket} 1 item {each("1 2 3", "3 2 1", "2 3 1")}",
  )
  expect accounts.raised() == [(1, 0.99), (2, 1), (3, 1.49)]
}

test "an item whose share is nothing has still come back" {
  accounts = one_day(
    "1 TAG 500 TOYS 2 TAG 500 TOYS 3 TAG 500 TOYS TOTAL REFUND 1 TOYS TOTAL REFUND 500 TOYS TOTAL",
    "{basket} 2 from {basket} 1 item 1 2",
  )
  expect accounts.raised() == [(1, 4.99), (2, 5), (3, 0)]
  expect accounts.statements[1].sales[0].has_receipt()
}

test "a refund for several items that aren't in the journals is listed once" {
  accounts =
    one_day("REFUND 500 TOYS TOTAL", "{basket} 1 from 2026-03-01 shop 1 till 1 basket 1 item 1 2")
  expect accounts.unmatched.map(each => each.mismatch) == [:sale_not_in_journals]
  expect accounts.unattributed == Unattributed { unmatched_refunds: -5 }
}

test "two like refunds in one basket are told apart" {
  accounts = one_day(
    "1 TAG 500 TOYS 2 TAG 500 TOYS 3 TAG 500 TOYS TOTAL REFUND 500 TOYS REFUND 500 TOYS TOTAL",
    "{basket} 2 refund 1 from {basket} 1 item 3",
  )
  expect accounts.raised() == [(1, 5), (2, 5), (3, 0)]
  expect accounts.unmatched.map(each => each.refund.number) == [some(2)]
}

test "a receipt for an untagged item comes off untagged goods, as far as it earned" {
  accounts = one_day(
    "500 TOYS 1 TAG 500 TOYS 100 DISCOUNT TOTAL REFUND 500 TOYS TOTAL",
    "{basket} 2 from {basket} 1 item 1",
  )
  expect accounts.raised() == [(1, 4.50)] and accounts.unmatched == []
  expect accounts.unattributed == Unattributed { excess_refunds: -0.50 }
}

test "a refund whose sale isn't in the journals leaves the item that it fits to another" {
  accounts = one_day(
    "1 TAG 500 TOYS 1 DISCOUNT TOTAL REFUND 1 TAG 400 TOYS TOTAL REFUND 100 TOYS TOTAL",
    "{basket} 2 from 2026-03-01 shop 1 till 1 basket 1",
  )
  expect accounts.raised() == [(1, 3.99)]
  expect accounts.unmatched.map(each => each.mismatch) == [:sale_not_in_journals]
  expect accounts.unattributed == Unattributed { unmatched_refunds: -4 }
}

// Settles what was keyed on three days in a row, and returns each day's own accounts.
fn day_by_day(first: Str, second: Str, third: Str, lines: Str = "") -> List<Accounts> {
  keyed = """
    DAY 2026-03-02 SHOP 1 TILL 1
    {first}
    DAY 2026-03-03 SHOP 1 TILL 1
    {second}
    DAY 2026-03-04 SHOP 1 TILL 1
    {third}
    """
  dates = ["2026-03-02", "2026-03-03", "2026-03-04"]
  dates.map(date => accounts_of(keyed, lines, periods.parse(date, date)))
}

test "a donor is charged in the sale's period, and each period still adds up" {
  days = day_by_day(
    "1 TAG 1200 TOYS 120 DISCOUNT TOTAL",
    "",
    "REFUND 1200 TOYS TOTAL",
    each("", "2026-03-04 shop 1 till 1 basket 1 from {basket} 1"),
  )
  expect days.map(day => day.raised()) == [[(1, 0)], [], []]
  expect days.map(day => day.net_takings) == [10.80, 0, -12]
  expect days.map(day => day.unattributed) == [
    Unattributed { refunds_paid_later: 10.80 },
    Unattributed {},
    Unattributed { refunds_for_earlier_sales: -10.80, excess_refunds: -1.20 },
  ]
}

test "an untagged item's refund falls on untagged goods in the period that paid it" {
  days = day_by_day("1200 TOYS 120 DISCOUNT TOTAL", "", "REFUND 1200 TOYS TOTAL")
  expect days.map(day => day.unattributed) == [
    Unattributed { untagged_goods: 10.80 },
    Unattributed {},
    Unattributed { untagged_goods: -10.80, excess_refunds: -1.20 },
  ]
}

test "a sale before the period still makes a refund doubtful" {
  days = day_by_day("1 TAG 500 TOYS TOTAL", "2 TAG 500 TOYS TOTAL REFUND 500 TOYS TOTAL", "")
  expect days.map(day => day.raised()) == [[(1, 5)], [(2, 5)], []]
  expect days.map(day => day.unmatched.map(each => each.mismatch)) == [[], [:two_owners(1, 2)], []]
}

test "stray voids and excess discounts stay in their own periods" {
  days = day_by_day("VOID 5 TOYS TOTAL", "100 DISCOUNT TOTAL", "")
  expect days.map(day => day.unattributed)
    == [Unattributed { stray_voids: -0.05 }, Unattributed { excess_discounts: -1 }, Unattributed {}]
}

data Coat { is_first_donors: Bool, is_cheap: Bool }

fn Coat.keys(self, with_tag: Bool = true) -> Text {
  tag = if not with_tag { 0 } else if @is_first_donors { 1 } else { 2 }
  "{tag} TAG {if @is_cheap { 500 } else { 800 }} CLOTHES TOTAL "
}

type Visit = buy(Coat) | bring_back(which: u8, with_tag: Bool)

// Only what was bought in these visits comes back.
fn visit_keys(visits: [Visit]) -> Text {
  var keyed = "", at_home = List<Coat>()
  for visit in visits {
    match visit {
      :buy(coat) => {
        keyed.add(coat.keys())
        at_home.push(coat)
      }
      :bring_back(which, with_tag) => if not at_home.is_empty() {
        keyed.add("REFUND {at_home.remove(Int(which) % at_home.size).keys(with_tag)}")
      }
    }
  }

  keyed
}

test "a year's letters stay true, if just the next year's goods come back in it" (
  first: List<Visit>,
  second: List<Visit>,
) {
  year = periods.parse(none, "2027-04-05")
  keyed = "DAY 2026-05-01 SHOP 1 TILL 1\n{visit_keys(first)}\n"
  later = "DAY 2027-11-01 SHOP 1 TILL 1\n{visit_keys(second)}\n"
  expect accounts_of(keyed + later, "", year) == accounts_of(keyed, "", year)
}

fn sale_text(sale: Sale) -> Text {
  (place, goods) = (sale.place, sale.goods)
  back = if sale.returned is some(made) { "{made.date} {made.charge.units}" } else { "kept" }
  amounts = "{goods.price.units} {sale.earned.units} {sale.raised().units}"
  "{place.day} basket {place.basket} {goods.department.name.upper_ascii()} {amounts} {back}"
}

// Returns how many refunds were charged to donors.
fn expect_truth(seed: u64, keeps_receipts: Bool) -> Int {
  truth = trade(seed, keeps_receipts)
  accounts = accounts_of(truth.script, truth.receipts.join("\n"))
  expect accounts.net_takings.units == truth.days.sum(day => day.takings)

  (lines, matched, unmatched) = (truth.lines, truth.matched, truth.unmatched)
  expect accounts.unmatched.map(each => {
    (place, goods) = (each.refund.place, each.refund.goods)
    ("{place.day} basket {place.basket}", goods.price.units)
  }) == unmatched.map(payback => (payback.spot.text(), payback.amount))

  for donor in 1..=2 {
    statements = accounts.statements.filter(each => each.donor == donor)
    sales = statements.flat_map(each => each.sales)
    theirs = lines.filter(line => line.piece.owner == donor)
    expect sales.map(sale_text) == theirs.map(line => line.text())
    expect statements.sum(each => each.raised).units == truth.raised(donor)

    // Whatever the rules say, the refunds on a statement are ones that were really that donor's.
    real = matched.filter(payback => not payback.has_receipt and payback.piece.owner == donor)
    guessed = sales.filter(sale => not sale.has_receipt()).filter_map(sale => sale.returned)
    expect guessed.map(back => "{back.date}").sorted()
      == real.map(payback => payback.spot.date).sorted()

    // A sale keeps only its charge, so the whole refunds come from the lines that matched above.
    charged = theirs.filter_map(line => line.charged).filter(payback => not payback.has_receipt)
    expect charged.map(payback => (payback.text(), payback.amount)).sorted()
      == real.map(payback => (payback.text(), payback.amount)).sorted()

    // And the items returned by receipt are just those that a customer handed over with one.
    handed_over = theirs.map(line => matched.any(payback => {
      payback.has_receipt
        and payback.sale is some((spot, numbers))
        and spot == line.spot
        and numbers.has(line.number)
    }))

    expect sales.map(sale => sale.has_receipt()) == handed_over
  }

  expect accounts.unattributed == Unattributed {
    untagged_goods: Money.units(truth.raised(0)),
    unmatched_refunds: Money.units(-truth.unmatched_refunds()),
    excess_refunds: Money.units(-truth.excess_refunds()),
    stray_voids: Money.units(-truth.days.sum(day => day.stray)),
    excess_discounts: Money.units(-truth.days.sum(day => day.uncovered)),
  }

  matched.count(payback => payback.piece.owner != 0)
}

test "donors earn what the model says, and are only charged for their own goods" (seed: u64) {
  _ = expect_truth(seed, keeps_receipts: each(false, true))
}

test "the accounts match the model for many chains, in which plenty of refunds are charged" {
  set_time_limit(120s)
  keeps_receipts = each(false, true)
  var charged = 0
  for seed in 0..5000 { charged += expect_truth(u64(seed), keeps_receipts) }
  expect charged > 5000
}

test "plenty of the chains have refunds that cross both ends of their middle day" {
  middle = chain.Span { from: "2026-03-03", to: "2026-03-03" }
  chains = List.filled_by(200, seed => trade(u64(seed), keeps_receipts: false))
  expect chains.count(truth => truth.paid_later(middle) > 0 and truth.sold_earlier(middle) > 0) > 10
}

test "the chains have every kind of event" {
  events = List
    .filled_by(1000, seed => trade(u64(seed), keeps_receipts: true).events)
    .flat_map(each => each)
  expect Event.all.filter(kind => events.count(event => event == kind) < 20) == []
}
