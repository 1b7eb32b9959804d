// A model of a chain that knows what really happened: which item each customer changed their mind
// about, and whose goods came back. It writes out what the cashiers key, and works out the money
// without calling the program.
import random

// Owner 0 is the shop.
pub data Piece {
  owner: Int,
  department: Text,
  price: Int,
  paid: Int,
  is_voided: Bool = false,
  is_on_offer: Bool = false,
}

fn Piece.keys(self) -> Text { "{@owner} TAG {@price} {@department} " }

// Rounds each share down, and then takes a penny at a time from whichever lost the most by that.
// Returns the part of the discount that the pieces can't cover.
fn take_off(edit pieces: [Piece], discount: Int) -> Int {
  if discount > 0 {
    for edit piece in pieces { piece.is_on_offer = true }
  }

  whole = pieces.sum(piece => piece.paid)
  covered = min(discount, whole)
  if covered == 0 { return discount }
  var lost = pieces.map(piece => piece.paid * covered % whole)
  for edit piece in pieces { piece.paid -= piece.paid * covered / whole }
  while pieces.sum(piece => piece.paid) > whole - covered {
    at = lost.find(lost.max() else panic("there are pieces")) else panic("it's in the list")
    pieces[at].paid -= 1
    lost[at] = -1
  }

  discount - covered
}

// There are few kinds of piece, so that many look alike.
fn any_piece(edit rng: random.Rng) -> Piece {
  price = 100 * (1 + rng.below(4))
  department = if rng.below(2) == 0 { "BOOKS" } else { "TOYS" }
  Piece { owner: rng.below(3), department, price, paid: price }
}

// What the chains have to include, or the model would be checking less than it seems to.
pub type Event =
  | void_without_tag
  | void_with_wrong_tag
  | void_in_wrong_department
  | void_after_bundle
  | stray_void
  | saving_beyond_goods
  | discount_beyond_goods
  | share_rounded_to_nothing
  | receipt_with_item
  | receipt_without_item
  | receipt_with_wrong_keys
  | receipt_with_wrong_tag
  | receipt_from_outside
  | receipt_for_several
  | refund_shared_by_owners
  | share_of_nothing
  | refund_beyond_several

data Offer { first: Int, end: Int, saving: Int }

// One customer's basket.
data Counter {
  keyed: Text = "",
  pieces: List<Piece> = [],
  offers: List<Offer> = [],
  shown: Int = 0,  // The till's sum of sales less voids.
  stray: Int = 0,
  uncovered: Int = 0,
  events: List<Event> = [],
}

fn Counter.cross_out(edit self, at: Int) {
  @pieces[at].is_voided = true
  @pieces[at].paid = 0
}

// Keeps those that pass, unless none does.
fn prefer(positions: [Int], passes: fn(Int) -> Bool) -> List<Int> {
  if positions.any(passes) { positions.filter(passes) } else { copy positions }
}

// The cashier may get the tag or the department wrong, or void something that was never rung up.
fn Counter.void(edit self, edit rng: random.Rng) {
  left = List.filled_by(@pieces.size, at => at).filter(at => not @pieces[at].is_voided)
  var asked = any_piece(edit rng)
  if not left.is_empty() and rng.below(6) > 0 {
    unwanted = @pieces[left[rng.below(left.size)]]
    asked.price = unwanted.price
    if rng.below(3) > 0 { asked.owner = unwanted.owner }
    if rng.below(3) > 0 { asked.department = unwanted.department }
  }

  @keyed.add("VOID {asked.keys()}")
  @shown -= asked.price

  same_price = left.filter(at => @pieces[at].price == asked.price)
  same_department = prefer(same_price, at => @pieces[at].department == asked.department)
  chosen = prefer(same_department, at => @pieces[at].owner == asked.owner).last() else {
    @stray += asked.price
    @events.push(:stray_void)
    return
  }

  @cross_out(chosen)
  if @pieces[chosen].owner != asked.owner {
    @events.push(if asked.owner == 0 { :void_without_tag } else { :void_with_wrong_tag })
  }

  if @pieces[chosen].department != asked.department { @events.push(:void_in_wrong_department) }
  if @offers.any(offer => offer.first <= chosen < offer.end) { @events.push(:void_after_bundle) }
}

// Rings up a few pieces and some mistakes.
fn Counter.ring_up(edit self, edit rng: random.Rng) {
  for _ in 0..rng.below(4) {
    piece = any_piece(edit rng)
    @keyed.add(piece.keys())
    @pieces.push(piece)
    if rng.below(6) == 0 {
      @keyed.add("CORRECT ")
      @cross_out(@pieces.size - 1)
    } else {
      @shown += piece.price
    }
  }

  while rng.below(4) == 0 { @void(edit rng) }
}

fn Counter.ring_up_bundle(edit self, edit rng: random.Rng) {
  (first, shown_before) = (@pieces.size, @shown)
  @keyed.add("BUNDLE ")
  @ring_up(edit rng)
  price = [500, 150, 499][rng.below(3)]
  @keyed.add("{price} BUNDLE ")
  @offers.push(Offer { first, end: @pieces.size, saving: max(@shown - shown_before - price, 0) })
}

// Sometimes keys a discount, and returns how much of it stands.
fn Counter.discount(edit self, edit rng: random.Rng) -> Int {
  if rng.below(8) > 0 { return 0 }
  amount = 1 + rng.below([1000, 100, 100, 100, 2][rng.below(5)])
  @keyed.add("{amount} DISCOUNT ")
  if rng.below(6) > 0 { return amount }
  @keyed.add("CORRECT ")
  0
}

fn sell(edit rng: random.Rng) -> Counter {
  var counter = Counter {}
  counter.ring_up(edit rng)
  var discount = counter.discount(edit rng)
  while rng.below(4) == 0 { counter.ring_up_bundle(edit rng) }
  discount += counter.discount(edit rng)
  if rng.below(3) == 0 { counter.ring_up(edit rng) }

  for offer in counter.offers {
    counter.uncovered += take_off(edit counter.pieces[offer.first..offer.end], offer.saving)
  }

  if counter.uncovered > 0 { counter.events.push(:saving_beyond_goods) }
  beyond = take_off(edit counter.pieces, discount)
  if beyond > 0 { counter.events.push(:discount_beyond_goods) }
  counter.uncovered += beyond
  if counter.pieces.any(piece => piece.is_on_offer and piece.paid == piece.price) {
    counter.events.push(:share_rounded_to_nothing)
  }

  counter
}

// The chain's tills, in the order that their refunds are decided.
const tills: List<Text> = ["shop 1 till 1", "shop 1 till 2", "shop 2 till 1"]

pub data Spot { date: Text, till: Int, basket: Int }

pub Spot is Ordered

pub fn Spot.text(self) -> Text { "{@date} {tills[@till]} basket {@basket}" }

pub fn Spot.shop(self) -> Int {
  if @till == 2 { 2 } else { 1 }
}

fn Spot.precedes(self, other: Spot) -> Bool {
  @date < other.date or (@date == other.date and @till == other.till and @basket < other.basket)
}

pub data Payback {
  spot: Spot,
  piece: Piece,              // What really came back, or the first piece if several did.
  sale: (Spot, List<Int>)?,  // Its basket and their numbers there, if it's in the journals.
  tag: Int,                  // This is 0 if none was keyed.
  department: Text,
  amount: Int,
  has_receipt: Bool = false,
  number: Int = 1,  // Its place among its basket's refunds.
  is_alone: Bool = true,
  owners: List<Int> = [],  // Whose goods it suited, when its turn came.
  excess: Int = 0,  // What it paid back beyond what the pieces that it was charged to had earned.
}

pub fn Payback.text(self) -> Text {
  if @is_alone { @spot.text() } else { "{@spot.text()} refund {@number}" }
}

pub data Line {
  spot: Spot,
  number: Int,
  piece: Piece,
  charged: Payback? = none,
  refunded: Int = 0,  // That refund, or this piece's share of it if there was a receipt.
  is_ruled_out: Bool = false,
}

pub data Day { date: Text, takings: Int = 0, stray: Int = 0, uncovered: Int = 0 }

pub data Truth {
  script: Text = "",
  receipts: List<Text> = [],
  lines: List<Line> = [],
  matched: List<Payback> = [],
  unmatched: List<Payback> = [],
  days: List<Day> = [],
  events: List<Event> = [],
}

// Now and then the piece is one that was sold before the journals began.
fn bring_back(edit rng: random.Rng, edit at_home: List<Line>, spot: Spot) -> Payback {
  line = if rng.below(20) == 0 { none } else { some(at_home.remove(rng.below(at_home.size))) }
  piece = line?.piece else Piece { ..any_piece(edit rng), department: "MUSIC" }
  sale: (Spot, List<Int>)? = if line is some(each) { (each.spot, [each.number]) } else { none }

  guess = if piece.is_on_offer { 1 + rng.below(piece.price) } else { piece.price }
  amount = [piece.price, max(piece.paid, 1), guess][rng.below(3)]
  tag = if rng.below(2) == 0 { piece.owner } else { 0 }
  Payback { spot, piece, sale, tag, department: piece.department, amount }
}

// With a receipt, the right owner is charged even if the refund is keyed like another's goods.
fn Payback.show_receipt(edit self, edit rng: random.Rng) {
  @has_receipt = true
  if rng.below(3) == 0 { @tag = any_piece(edit rng).owner }
  if rng.below(3) == 0 { @department = any_piece(edit rng).department }
  if rng.below(3) == 0 { @amount = min(any_piece(edit rng).price, @piece.price) }
}

// The customer brings back more of the same basket, and gets one refund for it all.
fn Payback.add_more(edit self, edit rng: random.Rng, edit at_home: List<Line>) {
  (spot, first) = @sale else return
  var more = at_home.filter(line => line.spot == spot).filter(_ => rng.below(3) > 0)
  rng.shuffle(edit more)
  at_home.retain(line => not more.has(line))
  @sale = (spot, first + more.map(line => line.number))

  price = @piece.price + more.sum(line => line.piece.price)
  paid = @piece.paid + more.sum(line => line.piece.paid)
  @amount = [price, max(paid, 1), 1 + rng.below(price), 1 + rng.below(3)][rng.below(4)]
}

// A refund comes off its receipt's pieces just as a discount would.
fn Truth.share(edit self, edit payback: Payback) {
  (spot, numbers) = payback.sale else return
  named = List
    .filled_by(@lines.size, at => at)
    .filter(at => @lines[at].spot == spot and numbers.has(@lines[at].number))
  var pieces = named.map(at => @lines[at].piece)
  payback.excess = take_off(edit pieces, payback.amount)
  for index, at in named {
    @lines[at].charged = payback
    @lines[at].refunded = @lines[at].piece.paid - pieces[index].paid
    @lines[at].is_ruled_out = true
  }

  if named.size == 1 { return }
  if pieces.any(piece => piece.owner != pieces[0].owner) { @events.push(:refund_shared_by_owners) }
  if named.any(at => @lines[at].refunded == 0) { @events.push(:share_of_nothing) }
  if payback.excess > 0 { @events.push(:refund_beyond_several) }
}

// Staff may leave out whichever numbers aren't needed.
fn Truth.write_receipt(edit self, edit rng: random.Rng, payback: Payback) {
  refund = if rng.below(2) == 0 {
    payback.text()
  } else {
    "{payback.spot.text()} refund {payback.number}"
  }

  (spot, numbers) = payback.sale else {
    @receipts.push("{refund} from 2026-03-01 shop 1 till 1 basket 1")
    @events.push(:receipt_from_outside)
    return
  }

  [number] = numbers else {
    @receipts.push("{refund} from {spot.text()} item {numbers.map(each => "{each}").join(" ")}")
    @events.push(:receipt_for_several)
    return
  }

  fitting =
    @lines.filter(line => line.spot == spot and payback.suits(line)).map(line => line.number)
  if not fitting.has(number) { @events.push(:receipt_with_wrong_keys) }
  if payback.tag != 0 and payback.tag != payback.piece.owner {
    @events.push(:receipt_with_wrong_tag)
  }

  if fitting == [number] and rng.below(2) == 0 {
    @receipts.push("{refund} from {spot.text()}")
    @events.push(:receipt_without_item)
  } else {
    @receipts.push("{refund} from {spot.text()} item {number}")
    @events.push(:receipt_with_item)
  }
}

// If the chain keeps receipts, it has them for about half of its refunds.
pub fn trade(seed: u64, keeps_receipts: Bool) -> Truth {
  var rng = random.new(seed), truth = Truth {}, at_home = List<Line>()
  var paybacks = List<Payback>()
  for date in ["2026-03-02", "2026-03-03", "2026-03-04"] {
    var baskets = List.filled(tills.size, List<Text>()), day = Day { date }
    for _ in 0..rng.below(8) {
      till = rng.below(tills.size)
      spot = Spot { date, till, basket: baskets[till].size + 1 }
      var keyed = ""
      while not at_home.is_empty() and rng.below(5) < 2 {
        var payback = bring_back(edit rng, edit at_home, spot)
        if keeps_receipts and rng.below(2) == 0 { payback.show_receipt(edit rng) }
        if payback.has_receipt and rng.below(3) == 0 { payback.add_more(edit rng, edit at_home) }
        keyed.add("REFUND {payback.tag} TAG {payback.amount} {payback.department} ")
        day.takings -= payback.amount
        paybacks.push(payback)
      }

      if keyed.is_empty() or rng.below(3) == 0 {
        counter = sell(edit rng)
        keyed.add(counter.keyed)
        day.stray += counter.stray
        day.uncovered += counter.uncovered
        day.takings -= counter.stray + counter.uncovered
        truth.events += counter.events
        for at, piece in counter.pieces {
          if piece.is_voided { continue }
          line = Line { spot, number: at + 1, piece }
          day.takings += piece.paid
          truth.lines.push(line)
          at_home.push(line)
        }
      }

      baskets[till].push("{keyed}TOTAL\n")
    }

    truth.days.push(day)
    for till, rung in baskets {
      truth.script.add("DAY {date} {tills[till]}\n{rung.join("")}")
    }
  }

  truth.lines.sort_by(line => line.spot)
  paybacks.sort_by(payback => payback.spot)
  spots = paybacks.map(payback => payback.spot)
  for at, edit payback in paybacks {
    payback.number = spots[..=at].count(spot => spot == payback.spot)
    payback.is_alone = spots.count(spot => spot == payback.spot) == 1
    if payback.has_receipt { truth.write_receipt(edit rng, payback) }
  }

  rng.shuffle(edit truth.receipts)
  for edit payback in paybacks {
    if payback.has_receipt { truth.share(edit payback) }
  }

  for edit payback in paybacks {
    is_charged = if payback.has_receipt {
      payback.sale is not none
    } else {
      charge(edit truth.lines, edit payback)
    }

    if is_charged { truth.matched.push(payback) } else { truth.unmatched.push(payback) }
  }

  truth
}

fn Payback.suits(self, line: Line) -> Bool {
  lowest = if line.piece.is_on_offer { 1 } else { line.piece.price }
  line.piece.department == @department
    and (@tag == 0 or @tag == line.piece.owner)
    and lowest <= @amount <= line.piece.price
    and line.spot != @spot
    and not @spot.precedes(line.spot)
    and not line.is_ruled_out
}

// Charges a refund as the rules say, by looking at every line. Returns false if it can't.
fn charge(edit lines: [Line], edit payback: Payback) -> Bool {
  rivals = List.filled_by(lines.size, at => at).filter(at => payback.suits(lines[at]))
  payback.owners = Set.of(rivals.map(at => lines[at].piece.owner)).keys()
  if payback.owners.size != 1 { return false }

  free = rivals.filter(at => lines[at].charged is none)
  chosen = free.min_by(at => ((lines[at].piece.paid - payback.amount).abs(), -at)) else return false
  payback.excess = max(payback.amount - lines[chosen].piece.paid, 0)
  lines[chosen].charged = payback
  lines[chosen].refunded = payback.amount
  lines[chosen].is_ruled_out = rivals.all(at => {
    at == chosen
      or (lines[at].piece == lines[chosen].piece and lines[at].spot.precedes(payback.spot))
  })

  true
}

pub fn Line.raised(self) -> Int { max(@piece.paid - @refunded, 0) }

pub fn Line.text(self) -> Text {
  back = if @charged is some(payback) { "{payback.spot.date} {@charge()}" } else { "kept" }
  "{@spot.text()} {@piece.department} {@piece.price} {@piece.paid} {@raised()} {back}"
}

// The dates that were given for --from and --to.
pub data Span { from: Text? = none, to: Text? = none }

pub fn Span.has(self, date: Str) -> Bool {
  (@from else "0000-01-01") <= date <= (@to else "9999-12-31")
}

// Each word is followed by its date, if that was given.
pub fn Span.words(self, from: Str, to: Str) -> Text {
  var text = ""
  if @from is some(date) { text.add(" {from} {date}") }
  if @to is some(date) { text.add(" {to} {date}") }
  text
}

pub fn Truth.days_in(self, span: Span) -> List<Day> { @days.filter(day => span.has(day.date)) }

pub fn Truth.sold(self, owner: Int, span: Span = Span {}) -> List<Line> {
  @lines.filter(line => line.piece.owner == owner and span.has(line.spot.date))
}

pub fn Truth.raised(self, owner: Int, span: Span = Span {}) -> Int {
  @sold(owner, span).sum(line => line.raised())
}

fn Line.came_back_in(self, span: Span) -> Bool {
  @charged is some(payback) and span.has(payback.spot.date)
}

fn Line.charge(self) -> Int { @piece.paid - @raised() }

pub fn Truth.untagged(self, span: Span) -> Int {
  @sold(0, span).sum(line => line.piece.paid)
    - @sold(0).filter(line => line.came_back_in(span)).sum(line => line.charge())
}

// What the span's statements are charged for refunds that were paid after it.
pub fn Truth.paid_later(self, span: Span) -> Int {
  last = span.to else return 0
  (@sold(1, span) + @sold(2, span))
    .filter(line => line.charged is some(payback) and payback.spot.date > last)
    .sum(line => line.charge())
}

// What earlier statements were charged for refunds that were paid in the span.
pub fn Truth.sold_earlier(self, span: Span) -> Int {
  first = span.from else return 0
  (@sold(1) + @sold(2))
    .filter(line => line.spot.date < first and line.came_back_in(span))
    .sum(line => line.charge())
}

pub fn Truth.excess_refunds(self, span: Span = Span {}) -> Int {
  @matched.filter(payback => span.has(payback.spot.date)).sum(payback => payback.excess)
}

pub fn Truth.unmatched_in(self, span: Span) -> List<Payback> {
  @unmatched.filter(payback => span.has(payback.spot.date))
}

pub fn Truth.unmatched_refunds(self, span: Span = Span {}) -> Int {
  @unmatched_in(span).sum(payback => payback.amount)
}
