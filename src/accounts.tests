import random
import ./old_till
import ./script

fn settled(words: Str) -> Accounts {
  days = audit.read(old_till.record(script.parse("DAY 2026-03-02 SHOP 1 TILL 1\n{words}")))
  settle(audit.check(audit.in_order(days)))
}

fn Accounts.raised(self) -> List<(Donor, Money)> {
  @statements.map(statement => (statement.donor, statement.raised))
}

test "each penny that isn't a donor's is under its own heading" {
  accounts = settled("""
    9 TAG 1000 SHOES 2 TAG 600 TOYS 400 BOOKS 200 DISCOUNT VOID 7 MUSIC TOTAL
    REFUND 1000 SHOES REFUND 50 OTHER 30 DISCOUNT TOTAL
    """)
  expect accounts.raised() == [(2, 5.40), (9, 0)]
  expect accounts.net_takings == 7.13
  expect accounts.unattributed == Unattributed {
    untagged_goods: 3.60,
    unmatched_refunds: -0.50,
    excess_refunds: -1,
    stray_voids: -0.07,
    excess_discounts: -0.30,
  }
}

test "a voided item doesn't make a refund doubtful" {
  accounts = settled("1 TAG 500 TOYS 2 TAG 500 TOYS CORRECT TOTAL REFUND 500 TOYS TOTAL")
  expect accounts.raised() == [(1, 0)] and accounts.unmatched == []
}

test "a refund of untagged goods is matched, and comes off what they raised" {
  accounts = settled("500 TOYS 1 TAG 400 TOYS TOTAL REFUND 500 TOYS TOTAL")
  expect accounts.raised() == [(1, 4)] and accounts.unmatched == []
  expect accounts.unattributed == Unattributed {}
}

test "a sale in another shop that day makes a refund doubtful" {
  accounts = settled("""
    1 TAG 500 TOYS TOTAL REFUND 500 TOYS TOTAL
    DAY 2026-03-02 SHOP 2 TILL 1
    2 TAG 500 TOYS TOTAL
    """)
  expect accounts.raised() == [(1, 5), (2, 5)]
  expect accounts.unmatched.map(each => each.mismatch) == [:two_owners(1, 2)]
}

test "a refund isn't settled by an item that may have been sold after the next refund" {
  // The tagged refund may have been for donor 1's second toy, which leaves the first at home.
  accounts = settled("""
    1 TAG 500 TOYS 2 TAG 500 TOYS TOTAL
    DAY 2026-03-03 SHOP 1 TILL 1
    REFUND 1 TAG 500 TOYS TOTAL
    DAY 2026-03-03 SHOP 1 TILL 2
    REFUND 500 TOYS TOTAL 1 TAG 500 TOYS TOTAL
    """)
  expect accounts.raised() == [(1, 5), (2, 5)]
  expect accounts.unmatched.map(each => each.mismatch) == [:two_owners(1, 2)]
}

test "an item can come back and be sold again" {
  accounts = settled("1 TAG 500 TOYS TOTAL REFUND 500 TOYS TOTAL 1 TAG 300 TOYS TOTAL")
  expect accounts.raised() == [(1, 3)]
}

// A model of a chain that knows what really happened: which item each customer changed their mind
// about, and whose goods came back. It writes out what the cashiers key, and works out the money
// without calling the program.

// Owner 0 is the shop.
data Piece { owner: Int, department: Text, price: Int, paid: Int, is_voided: Bool = false }

fn Piece.keys(self, has_tag: Bool, amount: Int) -> Text {
  "{if has_tag { @owner } else { 0 }} TAG {amount} {@department} "
}

// Rounds each share down, and then takes a penny at a time from whichever lost the most by that.
// Returns the part of the discount that the pieces can't cover.
fn take_off(edit pieces: [Piece], discount: Int) -> Int {
  whole = pieces.sum(piece => piece.paid)
  covered = min(discount, whole)
  if covered == 0 { return discount }
  var lost = pieces.map(piece => piece.paid * covered % whole)
  for edit piece in pieces { piece.paid -= piece.paid * covered / whole }
  while pieces.sum(piece => piece.paid) > whole - covered {
    at = lost.find(lost.max() else panic("there are pieces")) else panic("it's in the list")
    pieces[at].paid -= 1
    lost[at] = -1
  }

  discount - covered
}

// There are few kinds of piece, so that many look alike.
fn any_piece(edit rng: random.Rng) -> Piece {
  price = 100 * (1 + rng.below(4))
  department = if rng.below(2) == 0 { "BOOKS" } else { "TOYS" }
  Piece { owner: rng.below(3), department, price, paid: price }
}

// What the chains have to include, or the model would be checking less than it seems to.
type Event =
  | void_without_tag
  | void_with_wrong_tag
  | void_in_wrong_department
  | void_after_bundle
  | stray_void
  | saving_beyond_goods
  | discount_beyond_goods

data Offer { first: Int, end: Int, saving: Int }

// One customer's basket.
data Counter {
  keyed: Text = "",
  pieces: List<Piece> = [],
  offers: List<Offer> = [],
  shown: Int = 0,  // The till's sum of sales less voids.
  stray: Int = 0,
  uncovered: Int = 0,
  events: List<Event> = [],
}

fn Counter.cross_out(edit self, at: Int) {
  @pieces[at].is_voided = true
  @pieces[at].paid = 0
}

// Keeps those that pass, unless none does.
fn prefer(positions: [Int], passes: fn(Int) -> Bool) -> List<Int> {
  if positions.any(passes) { positions.filter(passes) } else { copy positions }
}

// The cashier may get the tag or the department wrong, or void something that was never rung up.
fn Counter.void(edit self, edit rng: random.Rng) {
  left = List.filled_by(@pieces.size, at => at).filter(at => not @pieces[at].is_voided)
  var asked = any_piece(edit rng)
  if not left.is_empty() and rng.below(6) > 0 {
    unwanted = @pieces[left[rng.below(left.size)]]
    asked.price = unwanted.price
    if rng.below(3) > 0 { asked.owner = unwanted.owner }
    if rng.below(3) > 0 { asked.department = unwanted.department }
  }

  @keyed.add("VOID {asked.keys(true, asked.price)}")
  @shown -= asked.price

  same_price = left.filter(at => @pieces[at].price == asked.price)
  same_department = prefer(same_price, at => @pieces[at].department == asked.department)
  chosen = prefer(same_department, at => @pieces[at].owner == asked.owner).last() else {
    @stray += asked.price
    @events.push(:stray_void)
    return
  }

  @cross_out(chosen)
  if @pieces[chosen].owner != asked.owner {
    @events.push(if asked.owner == 0 { :void_without_tag } else { :void_with_wrong_tag })
  }

  if @pieces[chosen].department != asked.department { @events.push(:void_in_wrong_department) }
  if @offers.any(offer => offer.first <= chosen < offer.end) { @events.push(:void_after_bundle) }
}

// Rings up a few pieces and some mistakes.
fn Counter.ring_up(edit self, edit rng: random.Rng) {
  for _ in 0..rng.below(4) {
    piece = any_piece(edit rng)
    @keyed.add(piece.keys(true, piece.price))
    @pieces.push(piece)
    if rng.below(6) == 0 {
      @keyed.add("CORRECT ")
      @cross_out(@pieces.size - 1)
    } else {
      @shown += piece.price
    }
  }

  while rng.below(4) == 0 { @void(edit rng) }
}

fn Counter.ring_up_bundle(edit self, edit rng: random.Rng) {
  (first, shown_before) = (@pieces.size, @shown)
  @keyed.add("BUNDLE ")
  @ring_up(edit rng)
  price = if rng.below(2) == 0 { 500 } else { 150 }
  @keyed.add("{price} BUNDLE ")
  @offers.push(Offer { first, end: @pieces.size, saving: max(@shown - shown_before - price, 0) })
}

// Sometimes keys a discount, and returns how much of it stands.
fn Counter.discount(edit self, edit rng: random.Rng) -> Int {
  if rng.below(8) > 0 { return 0 }
  amount = 1 + rng.below(if rng.below(4) == 0 { 1000 } else { 100 })
  @keyed.add("{amount} DISCOUNT ")
  if rng.below(6) > 0 { return amount }
  @keyed.add("CORRECT ")
  0
}

fn sell(edit rng: random.Rng) -> Counter {
  var counter = Counter {}
  counter.ring_up(edit rng)
  var discount = counter.discount(edit rng)
  while rng.below(4) == 0 { counter.ring_up_bundle(edit rng) }
  discount += counter.discount(edit rng)
  if rng.below(3) == 0 { counter.ring_up(edit rng) }

  for offer in counter.offers {
    counter.uncovered += take_off(edit counter.pieces[offer.first..offer.end], offer.saving)
  }

  if counter.uncovered > 0 { counter.events.push(:saving_beyond_goods) }
  beyond = take_off(edit counter.pieces, discount)
  if beyond > 0 { counter.events.push(:discount_beyond_goods) }
  counter.uncovered += beyond
  counter
}

// The chain's tills, in the order that their refunds are decided.
const tills: List<Text> = ["shop 1 till 1", "shop 1 till 2", "shop 2 till 1"]

data Spot { date: Text, till: Int, basket: Int }

Spot is Ordered

fn Spot.text(self) -> Text { "{@date} {tills[@till]} {@basket}" }

fn Spot.precedes(self, other: Spot) -> Bool {
  @date < other.date or (@date == other.date and @till == other.till and @basket < other.basket)
}

// `piece` is what really came back. `tag` is 0 if none was keyed.
data Payback { spot: Spot, piece: Piece, tag: Int, amount: Int }

data Line { spot: Spot, piece: Piece, charged: Payback? = none, is_ruled_out: Bool = false }

data Truth {
  script: Text = "",
  lines: List<Line> = [],
  paybacks: List<Payback> = [],
  takings: Int = 0,
  stray: Int = 0,
  uncovered: Int = 0,
  events: List<Event> = [],
}

// Now and then the piece is one that was sold before the journals began.
fn bring_back(edit rng: random.Rng, edit at_home: List<Piece>, spot: Spot) -> Payback {
  piece = if rng.below(20) == 0 {
    Piece { ..any_piece(edit rng), department: "MUSIC" }
  } else {
    at_home.remove(rng.below(at_home.size))
  }

  guess = if piece.paid < piece.price { 1 + rng.below(piece.price) } else { piece.price }
  amount = [piece.price, max(piece.paid, 1), guess][rng.below(3)]
  Payback { spot, piece, tag: if rng.below(2) == 0 { piece.owner } else { 0 }, amount }
}

fn trade(seed: u64) -> Truth {
  var rng = random.new(seed), truth = Truth {}, at_home = List<Piece>()
  for date in ["2026-03-02", "2026-03-03", "2026-03-04"] {
    var baskets = List.filled(tills.size, List<Text>())
    for _ in 0..rng.below(8) {
      till = rng.below(tills.size)
      spot = Spot { date, till, basket: baskets[till].size + 1 }
      var keyed = ""
      while not at_home.is_empty() and rng.below(5) < 2 {
        payback = bring_back(edit rng, edit at_home, spot)
        keyed.add("REFUND {payback.piece.keys(payback.tag != 0, payback.amount)}")
        truth.takings -= payback.amount
        truth.paybacks.push(payback)
      }

      if keyed.is_empty() or rng.below(3) == 0 {
        counter = sell(edit rng)
        keyed.add(counter.keyed)
        truth.stray += counter.stray
        truth.uncovered += counter.uncovered
        truth.takings -= counter.stray + counter.uncovered
        truth.events += counter.events
        for piece in counter.pieces.filter(each => not each.is_voided) {
          truth.takings += piece.paid
          truth.lines.push(Line { spot, piece })
          at_home.push(piece)
        }
      }

      baskets[till].push("{keyed}TOTAL\n")
    }

    for till, rung in baskets {
      truth.script.add("DAY {date} {tills[till]}\n{rung.join("")}")
    }
  }

  truth.lines.sort_by(line => line.spot)
  truth.paybacks.sort_by(payback => payback.spot)
  truth
}

fn Payback.suits(self, line: Line) -> Bool {
  lowest = if line.piece.paid < line.piece.price { 1 } else { line.piece.price }
  line.piece.department == @piece.department
    and (@tag == 0 or @tag == line.piece.owner)
    and lowest <= @amount <= line.piece.price
    and line.spot != @spot
    and not @spot.precedes(line.spot)
    and not line.is_ruled_out
}

// Charges a refund as NOTES.md says, by looking at every line. Returns false if it can't.
fn charge(edit lines: [Line], payback: Payback) -> Bool {
  rivals = List.filled_by(lines.size, at => at).filter(at => payback.suits(lines[at]))
  if Set.of(rivals.map(at => lines[at].piece.owner)).size != 1 { return false }

  free = rivals.filter(at => lines[at].charged is none)
  chosen = free.min_by(at => ((lines[at].piece.paid - payback.amount).abs(), at)) else return false
  lines[chosen].charged = payback
  lines[chosen].is_ruled_out = rivals.all(at => {
    at == chosen
      or (lines[at].piece == lines[chosen].piece and lines[at].spot.precedes(payback.spot))
  })

  true
}

fn Line.raised(self) -> Int { max(@piece.paid - (@charged?.amount else 0), 0) }

fn Line.text(self) -> Text {
  back = if @charged is some(payback) { "{payback.spot.date} {payback.amount}" } else { "kept" }
  "{@spot.text()} {@piece.department} {@piece.price} {@piece.paid} {@raised()} {back}"
}

fn sale_text(sale: Sale) -> Text {
  (place, goods) = (sale.place, sale.goods)
  back = if sale.returned is some(made) { "{made.date} {made.amount.units}" } else { "kept" }
  amounts = "{goods.price.units} {sale.earned.units} {sale.raised().units}"
  "{place.day} {place.basket} {goods.department.name.upper_ascii()} {amounts} {back}"
}

// Returns how many refunds were charged to donors.
fn expect_truth(seed: u64) -> Int {
  truth = trade(seed)
  days = audit.read(old_till.record(script.parse(truth.script)))
  accounts = settle(audit.check(audit.in_order(days)))
  expect accounts.net_takings.units == truth.takings

  var lines = copy truth.lines, matched = List<Payback>(), unmatched = List<Payback>()
  for payback in truth.paybacks {
    if charge(edit lines, payback) { matched.push(payback) } else { unmatched.push(payback) }
  }

  expect accounts.unmatched.map(each => {
    (place, goods) = (each.refund.place, each.refund.goods)
    ("{place.day} {place.basket}", goods.price.units)
  }) == unmatched.map(payback => (payback.spot.text(), payback.amount))

  for donor in 1..=2 {
    statements = accounts.statements.filter(each => each.donor == donor)
    sales = statements.flat_map(each => each.sales)
    theirs = lines.filter(line => line.piece.owner == donor)
    expect sales.map(sale_text) == theirs.map(line => line.text())
    expect statements.sum(each => each.raised).units == theirs.sum(line => line.raised())

    // Whatever the rules say, the refunds on a statement are ones that were really that donor's.
    real = matched.filter(payback => payback.piece.owner == donor)
    expect sales.filter_map(sale => sale.returned).map(back => back.amount.units).sorted()
      == real.map(payback => payback.amount).sorted()
  }

  excess = lines.sum(line => max((line.charged?.amount else 0) - line.piece.paid, 0))
  untagged = lines.filter(line => line.piece.owner == 0).sum(line => line.raised())
  expect accounts.unattributed == Unattributed {
    untagged_goods: Money.units(untagged),
    unmatched_refunds: Money.units(-unmatched.sum(payback => payback.amount)),
    excess_refunds: Money.units(-excess),
    stray_voids: Money.units(-truth.stray),
    excess_discounts: Money.units(-truth.uncovered),
  }

  matched.count(payback => payback.piece.owner != 0)
}

test "donors earn what the model says, and are only charged for their own goods" (seed: u64) {
  _ = expect_truth(seed)
}

test "that holds for many chains, in which plenty of refunds are charged" {
  var charged = 0
  for seed in 0..5000 { charged += expect_truth(u64(seed)) }
  expect charged > 5000
}

test "the chains have every kind of event" {
  events = List.filled_by(1000, seed => trade(u64(seed))).flat_map(truth => truth.events)
  expect Event.all.filter(kind => events.count(event => event == kind) < 20) == []
}
