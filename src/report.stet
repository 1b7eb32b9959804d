// The text that the commands print.
import unicode
import ./audit { Trading }

pub fn takings(days: [Trading]) -> Text {
  var rows: List<List<Text>> = [["Day", "Baskets", "Takings", "Old reader"]]
  for trading in days {
    var row: List<Text> = [
      "{trading.day}",
      "{trading.baskets.size}",
      "{trading.takings()}",
      "{trading.old_takings}",
    ]
    if trading.takings() != trading.old_takings { row.push("DIFFERENT") }
    rows.push(row)
  }

  rows.push([
    "Total",
    "{days.sum(trading => trading.baskets.size)}",
    "{days.sum(trading => trading.takings())}",
    "{days.sum(trading => trading.old_takings)}",
  ])
  unicode.format_table(rows, [:left, :right, :right, :right])
}
