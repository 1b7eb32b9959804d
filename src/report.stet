// The text that the commands print.
import unicode
import ./accounts { Accounts, Statement }
import ./audit { Trading }
import ./baskets { Basket }
import ./discounts
import ./keypad { Donor, Goods }
import ./matching { Mismatch }
import ./periods { Period }
import ./settlement { Unmatched }

pub fn takings(days: [Trading]) -> Text {
  var rows: List<List<Text>> = [["Day", "Baskets", "Takings", "Old reader"]]
  for trading in days {
    var row: List<Text> = [
      "{trading.day}",
      "{trading.baskets.size}",
      "{trading.takings()}",
      "{trading.old_takings}",
    ]
    if trading.takings() != trading.old_takings { row.push("DIFFERENT") }
    rows.push(row)
  }

  rows.push([
    "Total",
    "{days.sum(trading => trading.baskets.size)}",
    "{days.sum(trading => trading.takings())}",
    "{days.sum(trading => trading.old_takings)}",
  ])
  unicode.format_table(rows, [:left, :right, :right, :right])
}

fn basket_row(kind: Str, goods: Goods, amount: Str) -> List<Text> {
  ["  {kind}", goods.tag(), goods.department.name, "{goods.price}", amount]
}

// The last column adds up to the basket's takings.
fn basket_table(basket: Basket) -> Text {
  earnings = discounts.earnings(basket)
  var rows = List<List<Text>>()
  for at, item in basket.items {
    kind = if item.is_voided { "Voided" } else { "Sold" }
    rows.push(basket_row(kind, item.goods, "{earnings.by_item[at]}"))
  }

  for goods in basket.refunds { rows.push(basket_row("Refund", goods, "{-goods.price}")) }
  for goods in basket.stray_voids { rows.push(basket_row("Stray void", goods, "{-goods.price}")) }
  if earnings.unspread != 0 {
    rows.push(["  Excess discount", "", "", "", "{-earnings.unspread}"])
  }

  rows.push(["  Takings", "", "", "", "{basket.takings()}"])
  unicode.format_table(rows, [:left, :left, :left, :right, :right])
}

pub fn day_of_baskets(trading: Trading) -> Text {
  var text = ""
  for at, basket in trading.baskets {
    text.add("{trading.day} basket {at + 1}\n{basket_table(basket)}\n")
  }

  text
}

pub fn statement(account: Statement, period: Period) -> Text {
  var rows: List<List<Text>> = [
    ["  Sold", "Shop", "Department", "Price", "Discount", "Refund", "Raised"],
  ]
  for sale in account.sales {
    rows.push([
      "  {sale.place.day.date}",
      "{sale.place.day.shop}",
      sale.goods.department.name,
      "{sale.goods.price}",
      "{sale.earned - sale.goods.price}",
      "{-sale.charge()}",
      "{sale.raised()}",
    ])
    if sale.returned is some(back) {
      how = if sale.has_receipt() { ", by receipt" } else { "" }
      rows[rows.size - 1].push("returned {back.date}{how}")
    }
  }

  rows.push(["  Total", "", "", "", "", "", "{account.raised}"])
  "Statement for donor {account.donor}{period.suffix()}\n"
    + unicode.format_table(rows, [:left, :right, :left, :right, :right, :right, :right])
}

fn owner(donor: Donor?) -> Text {
  if donor is some(number) { "donor {number}'s" } else { "untagged" }
}

fn reason(mismatch: Mismatch) -> Text {
  match mismatch {
    :no_sale => "no sale is left that fits"
    :two_owners(one, other) => "could be {owner(one)} or {owner(other)}"
    :sale_not_in_journals => "its sale isn't in the journals"
  }
}

pub fn unmatched_refunds(unmatched: [Unmatched], period: Period) -> Text {
  title = "Unmatched refunds{period.suffix()}\n"
  if unmatched.is_empty() { return "{title}  None\n" }

  var rows: List<List<Text>> = [["  Refunded", "Tag", "Department", "Amount", "Reason"]]
  for entry in unmatched {
    (place, goods) = (entry.refund.place, entry.refund.goods)
    which = if entry.refund.number is some(number) { " refund {number}" } else { "" }
    rows.push([
      "  {place}{which}",
      goods.tag(),
      goods.department.name,
      "{goods.price}",
      reason(entry.mismatch),
    ])
  }

  title + unicode.format_table(rows, [:left, :left, :left, :right])
}

pub fn summary(accounts: Accounts) -> Text {
  rest = accounts.unattributed
  var rows: List<List<Text>> = [
    ["  Donors", "", "{accounts.donors_total()}"],
    ["  Unattributed", "", "{rest.total()}"],
    ["    Untagged goods", "{rest.untagged_goods}"],
    ["    Unmatched refunds", "{rest.unmatched_refunds}"],
    ["    Refunds beyond what an item earned", "{rest.excess_refunds}"],
    ["    Voids that canceled no item", "{rest.stray_voids}"],
    ["    Discounts beyond their goods' price", "{rest.excess_discounts}"],
  ]
  if rest.refunds_paid_later != 0 {
    rows.push(["    Refunds paid after the period", "{rest.refunds_paid_later}"])
  }

  if rest.refunds_for_earlier_sales != 0 {
    rows.push(["    Refunds for sales before the period", "{rest.refunds_for_earlier_sales}"])
  }

  rows.push(["  Net takings, as the old reader agrees", "", "{accounts.net_takings}"])
  "Summary{accounts.period.suffix()}\n" + unicode.format_table(rows, [:left, :right, :right])
}
