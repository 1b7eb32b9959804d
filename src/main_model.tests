// Compares what `statements` prints with the model of a chain, ignoring the spaces between columns.
import server/scenarios { CommandResult, run_command, write_file }
import ./chain { Line, Payback, Span, Truth }
import ./main { with_tool }
import ./old_till
import ./script

fn pounds(pence: Int) -> Text {
  "{if pence < 0 { "-" } else { "" }}{pence.abs() / 100}.{(pence.abs() % 100).zero_pad(2)}"
}

fn statement_row(line: Line) -> Text {
  piece = line.piece
  amounts = [piece.price, piece.paid - piece.price, line.raised() - piece.paid, line.raised()]
  figures = amounts.map(pounds).join(" ")
  note = match line.charged {
    some(payback) if payback.has_receipt => " returned {payback.spot.date}, by receipt"
    some(payback) => " returned {payback.spot.date}"
    none => ""
  }

  "{line.spot.date} {line.spot.shop()} {piece.department.lower_ascii()} {figures}{note}"
}

// If more than two owners fit, any two may be named, and in either order.
fn unmatched_rows(payback: Payback) -> List<Text> {
  tag = if payback.tag == 0 { "no tag" } else { "donor {payback.tag}" }
  department = payback.department.lower_ascii()
  start = "{payback.text()} {tag} {department} {pounds(payback.amount)}"
  if payback.has_receipt { return ["{start} its sale isn't in the journals"] }
  if payback.owners.size < 2 { return ["{start} no sale is left that fits"] }

  names = payback.owners.map(owner => if owner == 0 { "untagged" } else { "donor {owner}'s" })
  names.flat_map(one => {
    names.filter(other => other != one).map(other => "{start} could be {one} or {other}")
  })
}

// Returns what each line may say.
fn expected_lines(truth: Truth, span: Span) -> List<List<Text>> {
  dates = span.words("from", "to")
  var lines = List<List<Text>>()
  for donor in 1..=2 {
    theirs = truth.sold(donor, span)
    if theirs.is_empty() { continue }
    lines.push(["Statement for donor {donor}{dates}"])
    lines.push(["Sold Shop Department Price Discount Refund Raised"])
    for line in theirs { lines.push([statement_row(line)]) }
    lines.push(["Total {pounds(truth.raised(donor, span))}"])
  }

  lines.push(["Unmatched refunds{dates}"])
  unmatched = truth.unmatched_in(span)
  heading = if unmatched.is_empty() { "None" } else { "Refunded Tag Department Amount Reason" }

  lines.push([heading])
  lines += unmatched.map(unmatched_rows)

  days = truth.days_in(span)
  (donors, takings) = (truth.raised(1, span) + truth.raised(2, span), days.sum(day => day.takings))
  lines.push(["Summary{dates}"])
  for (label, pence) in [
    ("Donors", donors),
    ("Unattributed", takings - donors),
    ("Untagged goods", truth.untagged(span)),
    ("Unmatched refunds", -truth.unmatched_refunds(span)),
    ("Refunds beyond what an item earned", -truth.excess_refunds(span)),
    ("Voids that canceled no item", -days.sum(day => day.stray)),
    ("Discounts beyond their goods' price", -days.sum(day => day.uncovered)),
  ] {
    lines.push(["{label} {pounds(pence)}"])
  }

  (later, earlier) = (truth.paid_later(span), truth.sold_earlier(span))
  if later > 0 {
    lines.push(["Refunds paid after the period {pounds(later)}"])
  }

  if earlier > 0 {
    lines.push(["Refunds for sales before the period {pounds(-earlier)}"])
  }

  lines.push(["Net takings, as the old reader agrees {pounds(takings)}"])
  lines
}

test "statements prints just what the model says, however the days are filed" with scenarios {
  set_time_limit(120s)
  keeps_receipts = each(false, true)
  span = each(
    Span {},
    Span { to: "2026-03-02" },
    Span { from: "2026-03-03", to: "2026-03-03" },
    Span { from: "2026-03-03" },
  )
  options = span.words("--from", "--to") + if keeps_receipts { " --receipts r.txt" } else { "" }
  with_tool(
    () => for seed in 0..200 {
      truth = chain.trade(u64(seed), keeps_receipts)
      records = script.parse(truth.script).reversed()
      split = 1 + seed % (records.size - 1)
      write_file("a.tj", old_till.record(records[..split]))
      write_file("b.tj", old_till.record(records[split..]))
      write_file("r.txt", truth.receipts.join("\n"))

      outcome = run_command("statements a.tj b.tj{options}")
      expect outcome == CommandResult { stdout: outcome.stdout }
      printed = outcome.stdout.lines().filter(line => not line.is_empty())
      expected = expected_lines(truth, span)
      expect printed.size == expected.size
      for at, line in printed { expect expected[at].has(line.words().list().join(" ")) }
    }
  )
}
