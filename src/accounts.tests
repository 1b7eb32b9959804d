import random
import ./old_till
import ./script

fn settled(words: Str) -> Accounts {
  days = audit.read(old_till.record(script.parse("DAY 2026-03-02 SHOP 1 TILL 1\n{words}")))
  settle(audit.check(audit.in_order(days)))
}

fn Accounts.raised(self) -> List<(Donor, Money)> {
  @statements.map(statement => (statement.donor, statement.raised))
}

test "each penny that isn't a donor's is under its own heading" {
  accounts = settled("""
    9 TAG 1000 SHOES 2 TAG 600 TOYS 400 BOOKS 200 DISCOUNT VOID 7 MUSIC TOTAL
    REFUND 1000 SHOES REFUND 50 OTHER 30 DISCOUNT TOTAL
    """)
  expect accounts.raised() == [(2, 5.40), (9, 0)]
  expect accounts.net_takings == 7.13
  expect accounts.unattributed == Unattributed {
    untagged_goods: 3.60,
    unmatched_refunds: -0.50,
    excess_refunds: -1,
    stray_voids: -0.07,
    excess_discounts: -0.30,
  }
}

test "a voided item doesn't make a refund doubtful" {
  accounts = settled("1 TAG 500 TOYS 2 TAG 500 TOYS CORRECT TOTAL REFUND 500 TOYS TOTAL")
  expect accounts.raised() == [(1, 0)] and accounts.unmatched == []
}

test "a refund of untagged goods is matched, and comes off what they raised" {
  accounts = settled("500 TOYS 1 TAG 400 TOYS TOTAL REFUND 500 TOYS TOTAL")
  expect accounts.raised() == [(1, 4)] and accounts.unmatched == []
  expect accounts.unattributed == Unattributed {}
}

test "a sale in another shop that day makes a refund doubtful" {
  accounts = settled("""
    1 TAG 500 TOYS TOTAL REFUND 500 TOYS TOTAL
    DAY 2026-03-02 SHOP 2 TILL 1
    2 TAG 500 TOYS TOTAL
    """)
  expect accounts.raised() == [(1, 5), (2, 5)]
  expect accounts.unmatched.map(each => each.mismatch) == [:two_owners(1, 2)]
}

test "a refund isn't settled by an item that may have been sold after the next refund" {
  // The tagged refund may have been for donor 1's second toy, which leaves the first at home.
  accounts = settled("""
    1 TAG 500 TOYS 2 TAG 500 TOYS TOTAL
    DAY 2026-03-03 SHOP 1 TILL 1
    REFUND 1 TAG 500 TOYS TOTAL
    DAY 2026-03-03 SHOP 1 TILL 2
    REFUND 500 TOYS TOTAL 1 TAG 500 TOYS TOTAL
    """)
  expect accounts.raised() == [(1, 5), (2, 5)]
  expect accounts.unmatched.map(each => each.mismatch) == [:two_owners(1, 2)]
}

test "an item can come back and be sold again" {
  accounts = settled("1 TAG 500 TOYS TOTAL REFUND 500 TOYS TOTAL 1 TAG 300 TOYS TOTAL")
  expect accounts.raised() == [(1, 3)]
}

// A model of a chain that knows what really happened: which item each customer changed their mind
// about, and whose goods came back. It writes out what the cashiers key, and works out the money
// without calling the program.

data Piece { owner: Int, department: Str, price: Int, paid: Int }  // Owner 0 is the shop.

fn Piece.keys(self, has_tag: Bool, amount: Int) -> Text {
  "{if has_tag { @owner } else { 0 }} TAG {amount} {@department} "
}

// Rounds each share down, and then takes a penny at a time from whichever lost the most by that.
fn take_off(edit pieces: [Piece], discount: Int) {
  whole = pieces.sum(piece => piece.paid)
  if discount == 0 { return }
  var lost = pieces.map(piece => piece.paid * discount % whole)
  for edit piece in pieces { piece.paid -= piece.paid * discount / whole }
  while pieces.sum(piece => piece.paid) > whole - discount {
    at = lost.find(lost.max() else panic("there are pieces")) else panic("it's in the list")
    pieces[at].paid -= 1
    lost[at] = -1
  }
}

// There are few kinds of piece, so that many look alike.
fn any_piece(edit rng: random.Rng) -> Piece {
  price = 100 * (1 + rng.below(4))
  department = if rng.below(2) == 0 { "BOOKS" } else { "TOYS" }
  Piece { owner: rng.below(3), department, price, paid: price }
}

// Rings up a few pieces and some mistakes. Returns the pieces that are kept.
fn ring_up(edit rng: random.Rng, edit keyed: Text) -> List<Piece> {
  var kept = List<Piece>()
  for _ in 0..rng.below(4) {
    piece = any_piece(edit rng)
    keyed.add(piece.keys(true, piece.price))
    if rng.below(6) == 0 { keyed.add("CORRECT ") } else { kept.push(piece) }
  }

  if not kept.is_empty() and rng.below(3) == 0 {
    // Of pieces that are just alike, the customer leaves the last.
    unwanted = kept[rng.below(kept.size)]
    _ = kept.remove(kept.find_last_where(piece => piece == unwanted) else panic("it's there"))
    keyed.add("VOID {unwanted.keys(true, unwanted.price)}")
  }

  kept
}

fn sell(edit rng: random.Rng, edit keyed: Text) -> List<Piece> {
  var pieces = ring_up(edit rng, edit keyed)
  if rng.below(4) == 0 {
    // A void could be taken for a piece's twin outside the bundle, but the later one wins.
    keyed.add("BUNDLE ")
    var bundle = ring_up(edit rng, edit keyed)
    keyed.add("500 BUNDLE ")
    take_off(edit bundle, max(bundle.sum(piece => piece.price) - 500, 0))
    pieces += bundle
  }

  if not pieces.is_empty() and rng.below(4) == 0 {
    discount = 1 + rng.below(100)
    keyed.add("{discount} DISCOUNT ")
    take_off(edit pieces, discount)
  }

  pieces
}

data Truth {
  script: Text = "",
  earned: [Int; 3] = [0; 3],  // For each owner, before refunds.
  takings: Int = 0,
  refunds: Map<Text, Int> = Map(),  // The real owner, by the refund's place.
}

fn trade(seed: u64) -> Truth {
  var rng = random.new(seed), truth = Truth {}, at_home = List<Piece>()
  for date in ["2026-03-02", "2026-03-03", "2026-03-04"] {
    var baskets: [List<Text>; 2] = [[], []]
    for _ in 0..rng.below(8) {
      shop = rng.below(2)
      var keyed = ""
      if at_home.is_empty() or rng.below(2) == 0 {
        for piece in sell(edit rng, edit keyed) {
          truth.earned[piece.owner] += piece.paid
          truth.takings += piece.paid
          at_home.push(piece)
        }
      } else {
        piece = at_home.remove(rng.below(at_home.size))
        guess = if piece.paid < piece.price { 1 + rng.below(piece.price) } else { piece.price }
        amount = [piece.price, max(piece.paid, 1), guess][rng.below(3)]
        keyed.add("REFUND {piece.keys(rng.below(2) == 0, amount)}")
        truth.takings -= amount
        truth.refunds["{date} shop {shop} till 1 {baskets[shop].size + 1}"] = piece.owner
      }

      baskets[shop].push("{keyed}TOTAL\n")
    }

    for shop, rung in baskets {
      truth.script.add("DAY {date} SHOP {shop} TILL 1\n{rung.join("")}")
    }
  }

  truth
}

// Returns how many refunds were charged to donors.
fn expect_truth(seed: u64) -> Int {
  truth = trade(seed)
  days = audit.read(old_till.record(script.parse(truth.script)))
  accounts = settle(audit.check(audit.in_order(days)))
  expect accounts.net_takings.units == truth.takings

  var matched = copy truth.refunds
  for entry in accounts.unmatched {
    place = entry.refund.place
    expect matched.swap_remove("{place.day} {place.basket}") is not none
  }

  for donor in 1..=2 {
    sales = accounts.statements.filter(each => each.donor == donor).flat_map(each => each.sales)
    expect sales.sum(sale => sale.earned).units == truth.earned[donor]
    expect sales.count(sale => sale.returned is not none)
      == matched.count((_, owner) => owner == donor)
  }

  matched.count((_, owner) => owner != 0)
}

test "donors earn what the model says, and are only charged for their own goods" (seed: u64) {
  _ = expect_truth(seed)
}

test "that holds for many chains, in which plenty of refunds are charged" {
  var charged = 0
  for seed in 0..5000 { charged += expect_truth(u64(seed)) }
  expect charged > 5000
}
