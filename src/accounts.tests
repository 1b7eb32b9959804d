import ./fixtures { checked_days }
import ./periods
import ./receipt_lines
import ./receipts
import ./settlement

pub fn accounts_of(keyed: Str, lines: Str, period: Period = Period {}) -> Accounts {
  checked = checked_days(keyed)
  settled = settlement.settle(checked, receipts.check(checked, receipt_lines.parse(lines)))
  for_period(settled, period)
}

pub fn one_day(words: Str, lines: Str = "") -> Accounts {
  accounts_of("DAY 2026-03-02 SHOP 1 TILL 1\n{words}", lines)
}

pub fn totals(accounts: Accounts) -> List<(Donor, Money)> {
  accounts.statements.map(statement => (statement.donor, statement.raised))
}

test "each penny that isn't a donor's is under its own heading" {
  accounts = one_day("""
    9 TAG 1000 SHOES 2 TAG 600 TOYS 400 BOOKS 200 DISCOUNT VOID 7 MUSIC TOTAL
    REFUND 1000 SHOES REFUND 50 OTHER 30 DISCOUNT TOTAL
    """)
  expect totals(accounts) == [(2, 5.40), (9, 0)]
  expect accounts.net_takings == 7.13
  expect accounts.unattributed == Unattributed {
    untagged_goods: 3.60,
    unmatched_refunds: -0.50,
    excess_refunds: -1,
    stray_voids: -0.07,
    excess_discounts: -0.30,
  }
}

// Settles what was keyed on three days in a row, and returns each day's own accounts.
fn day_by_day(first: Str, second: Str, third: Str, lines: Str = "") -> List<Accounts> {
  keyed = """
    DAY 2026-03-02 SHOP 1 TILL 1
    {first}
    DAY 2026-03-03 SHOP 1 TILL 1
    {second}
    DAY 2026-03-04 SHOP 1 TILL 1
    {third}
    """
  dates = ["2026-03-02", "2026-03-03", "2026-03-04"]
  dates.map(date => accounts_of(keyed, lines, periods.parse(date, date)))
}

test "a donor is charged in the sale's period, and each period still adds up" {
  days = day_by_day(
    "1 TAG 1200 TOYS 120 DISCOUNT TOTAL",
    "",
    "REFUND 1200 TOYS TOTAL",
    each("", "2026-03-04 shop 1 till 1 basket 1 from 2026-03-02 shop 1 till 1 basket 1"),
  )
  expect days.map(totals) == [[(1, 0)], [], []]
  expect days.map(day => day.net_takings) == [10.80, 0, -12]
  expect days.map(day => day.unattributed) == [
    Unattributed { refunds_paid_later: 10.80 },
    Unattributed {},
    Unattributed { refunds_for_earlier_sales: -10.80, excess_refunds: -1.20 },
  ]
}

test "an untagged item's refund falls on untagged goods in the period that paid it" {
  days = day_by_day("1200 TOYS 120 DISCOUNT TOTAL", "", "REFUND 1200 TOYS TOTAL")
  expect days.map(day => day.unattributed) == [
    Unattributed { untagged_goods: 10.80 },
    Unattributed {},
    Unattributed { untagged_goods: -10.80, excess_refunds: -1.20 },
  ]
}

test "a sale before the period still makes a refund doubtful" {
  days = day_by_day("1 TAG 500 TOYS TOTAL", "2 TAG 500 TOYS TOTAL REFUND 500 TOYS TOTAL", "")
  expect days.map(totals) == [[(1, 5)], [(2, 5)], []]
  expect days.map(day => day.unmatched.map(each => each.mismatch)) == [[], [:two_owners(1, 2)], []]
}

test "stray voids and excess discounts stay in their own periods" {
  days = day_by_day("VOID 5 TOYS TOTAL", "100 DISCOUNT TOTAL", "")
  expect days.map(day => day.unattributed)
    == [Unattributed { stray_voids: -0.05 }, Unattributed { excess_discounts: -1 }, Unattributed {}]
}

data Coat { is_first_donors: Bool, is_cheap: Bool }

fn Coat.keys(self, with_tag: Bool = true) -> Text {
  tag = if not with_tag { 0 } else if @is_first_donors { 1 } else { 2 }
  "{tag} TAG {if @is_cheap { 500 } else { 800 }} CLOTHES TOTAL "
}

type Visit = buy(Coat) | bring_back(which: u8, with_tag: Bool)

// Only what was bought in these visits comes back.
fn visit_keys(visits: [Visit]) -> Text {
  var keyed = "", at_home = List<Coat>()
  for visit in visits {
    match visit {
      :buy(coat) => {
        keyed.add(coat.keys())
        at_home.push(coat)
      }
      :bring_back(which, with_tag) => if not at_home.is_empty() {
        keyed.add("REFUND {at_home.remove(Int(which) % at_home.size).keys(with_tag)}")
      }
    }
  }

  keyed
}

test "a year's letters stay true, if just the next year's goods come back in it" (
  first: List<Visit>,
  second: List<Visit>,
) {
  year = periods.parse(none, "2027-04-05")
  keyed = "DAY 2026-05-01 SHOP 1 TILL 1\n{visit_keys(first)}\n"
  later = "DAY 2027-11-01 SHOP 1 TILL 1\n{visit_keys(second)}\n"
  expect accounts_of(keyed + later, "", year) == accounts_of(keyed, "", year)
}
