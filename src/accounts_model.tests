// Compares the accounts with the model of a chain, sale by sale.
import ./accounts { Unattributed, accounts_of }
import ./chain { Event, trade }
import ./money { Money }
import ./sales { Sale }

fn sale_text(sale: Sale) -> Text {
  (place, goods) = (sale.place, sale.goods)
  back = if sale.returned is some(made) { "{made.date} {made.charge.units}" } else { "kept" }
  amounts = "{goods.price.units} {sale.earned.units} {sale.raised().units}"
  "{place.day} basket {place.basket} {goods.department.name.upper_ascii()} {amounts} {back}"
}

// Returns how many refunds were charged to donors.
fn expect_truth(seed: u64, keeps_receipts: Bool) -> Int {
  truth = trade(seed, keeps_receipts)
  accounts = accounts_of(truth.script, truth.receipts.join("\n"))
  expect accounts.net_takings.units == truth.days.sum(day => day.takings)

  (lines, matched, unmatched) = (truth.lines, truth.matched, truth.unmatched)
  expect accounts.unmatched.map(each => {
    (place, goods) = (each.refund.place, each.refund.goods)
    ("{place.day} basket {place.basket}", goods.price.units)
  }) == unmatched.map(payback => (payback.spot.text(), payback.amount))

  for donor in 1..=2 {
    statements = accounts.statements.filter(each => each.donor == donor)
    sales = statements.flat_map(each => each.sales)
    theirs = lines.filter(line => line.piece.owner == donor)
    expect sales.map(sale_text) == theirs.map(line => line.text())
    expect statements.sum(each => each.raised).units == truth.raised(donor)

    // Whatever the rules say, the refunds on a statement are ones that were really that donor's.
    real = matched.filter(payback => not payback.has_receipt and payback.piece.owner == donor)
    guessed = sales.filter(sale => not sale.has_receipt()).filter_map(sale => sale.returned)
    expect guessed.map(back => "{back.date}").sorted()
      == real.map(payback => payback.spot.date).sorted()

    // A sale keeps only its charge, so the whole refunds come from the lines that matched above.
    charged = theirs.filter_map(line => line.charged).filter(payback => not payback.has_receipt)
    expect charged.map(payback => (payback.text(), payback.amount)).sorted()
      == real.map(payback => (payback.text(), payback.amount)).sorted()

    // And the items returned by receipt are just those that a customer handed over with one.
    handed_over = theirs.map(line => matched.any(payback => {
      payback.has_receipt
        and payback.sale is some((spot, numbers))
        and spot == line.spot
        and numbers.has(line.number)
    }))

    expect sales.map(sale => sale.has_receipt()) == handed_over
  }

  expect accounts.unattributed == Unattributed {
    untagged_goods: Money.units(truth.raised(0)),
    unmatched_refunds: Money.units(-truth.unmatched_refunds()),
    excess_refunds: Money.units(-truth.excess_refunds()),
    stray_voids: Money.units(-truth.days.sum(day => day.stray)),
    excess_discounts: Money.units(-truth.days.sum(day => day.uncovered)),
  }

  matched.count(payback => payback.piece.owner != 0)
}

test "donors earn what the model says, and are only charged for their own goods" (seed: u64) {
  _ = expect_truth(seed, keeps_receipts: each(false, true))
}

test "the accounts match the model for many chains, in which plenty of refunds are charged" {
  set_time_limit(120s)
  keeps_receipts = each(false, true)
  var charged = 0
  for seed in 0..5000 { charged += expect_truth(u64(seed), keeps_receipts) }
  expect charged > 5000
}

test "plenty of the chains have refunds that cross both ends of their middle day" {
  middle = chain.Span { from: "2026-03-03", to: "2026-03-03" }
  chains = List.filled_by(200, seed => trade(u64(seed), keeps_receipts: false))
  expect chains.count(truth => truth.paid_later(middle) > 0 and truth.sold_earlier(middle) > 0) > 10
}

test "the chains have every kind of event" {
  events = List
    .filled_by(1000, seed => trade(u64(seed), keeps_receipts: true).events)
    .flat_map(each => each)
  expect Event.all.filter(kind => events.count(event => event == kind) < 20) == []
}
