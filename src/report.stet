// The text that the commands print.
import unicode
import ./audit { Trading }
import ./baskets { Basket }
import ./discounts
import ./keypad { Goods }

pub fn takings(days: [Trading]) -> Text {
  var rows: List<List<Text>> = [["Day", "Baskets", "Takings", "Old reader"]]
  for trading in days {
    var row: List<Text> = [
      "{trading.day}",
      "{trading.baskets.size}",
      "{trading.takings()}",
      "{trading.old_takings}",
    ]
    if trading.takings() != trading.old_takings { row.push("DIFFERENT") }
    rows.push(row)
  }

  rows.push([
    "Total",
    "{days.sum(trading => trading.baskets.size)}",
    "{days.sum(trading => trading.takings())}",
    "{days.sum(trading => trading.old_takings)}",
  ])
  unicode.format_table(rows, [:left, :right, :right, :right])
}

fn tag(goods: Goods) -> Text {
  if goods.donor is some(donor) { "donor {donor}" } else { "no tag" }
}

fn basket_row(kind: Str, goods: Goods, amount: Str) -> List<Text> {
  ["  {kind}", tag(goods), goods.department.name, "{goods.price}", amount]
}

// The last column adds up to the basket's takings.
fn basket_table(basket: Basket) -> Text {
  earnings = discounts.earnings(basket)
  var rows = List<List<Text>>()
  for at, item in basket.items {
    kind = if item.is_voided { "Voided" } else { "Sold" }
    rows.push(basket_row(kind, item.goods, "{earnings.by_item[at]}"))
  }

  for goods in basket.refunds { rows.push(basket_row("Refund", goods, "{-goods.price}")) }
  for goods in basket.stray_voids { rows.push(basket_row("Stray void", goods, "{-goods.price}")) }
  if earnings.unspread != 0 {
    rows.push(["  Excess discount", "", "", "", "{-earnings.unspread}"])
  }

  rows.push(["  Takings", "", "", "", "{basket.takings()}"])
  unicode.format_table(rows, [:left, :left, :left, :right, :right])
}

pub fn day_of_baskets(trading: Trading) -> Text {
  var text = ""
  for at, basket in trading.baskets {
    text.add("{trading.day} basket {at + 1}\n{basket_table(basket)}\n")
  }

  text
}
