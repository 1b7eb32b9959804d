// Checks a whole receipts file against the journals.
import ./audit { Checked }
import ./receipt_lines { Written }
import ./receipt_rules { bad_line_numbers, good_ties, names, next_tie, overlap }
import ./sales { ItemId, Refund }
import ./ties { Origin, Tie }

// These can only be looked up, so nothing that uses them can depend on the order of their lines.
pub type Receipts { origins: Map<Refund, Origin> = Map() }
  // No item is named for two refunds.
  claim every one, origin in @origins {
    every other, again in @origins { one == other or not overlap(origin, again) }
  }

pub fn Receipts.empty() -> Receipts {
  claim every refund: Refund { result.origin_of(refund) is none }

  Receipts {}
}

// Returns none if the refund has no line.
pub fn Receipts.origin_of(self, refund: Refund) -> Origin? { @origins.get(refund) }

pub spec fn Receipts.are_just(self, said: [Tie]) -> Bool {
  (every tie in said { @origin_of(tie.refund) == tie.origin }) and every refund: Refund {
    @origin_of(refund) is none or any tie in said { tie.refund == refund }
  }
}

pub type Fault =
  | wrong_form
  | no_tie(ties.Problem)
  | same_refund(line_number: Size)
  | same_item(ItemId, line_number: Size)

pub data BadLine { line_number: Size, fault: Fault }
pub data BadLines { all: List<BadLine> }

const example =
  "2026-03-05 shop 1 till 1 basket 3 refund 2 from 2026-03-02 shop 1 till 1 basket 6 item 1"

pub BadLine is Shown {
  fn text(self) -> Text {
    reason = match @fault {
      :wrong_form => "expected `{example}` or the like, where the refund and item are optional"
      :no_tie(problem) => "{problem}"
      :same_refund(earlier) => "line {earlier} already has this refund, so mend or remove one"
      :same_item(id, earlier) => "line {earlier} already has {id}, which can only come back once"
    }

    "line {@line_number}: {reason}"
  }
}

// The good lines so far, and which of them has each refund and each item.
type Book {
  receipts: Receipts = Receipts {},
  refund_lines: Map<Refund, Size> = Map(),
  item_lines: Map<ItemId, Size> = Map(),
}

spec fn Book.holds(self, said: [Tie]) -> Bool {
  @receipts.are_just(said)
    and (every refund: Refund { @refund_lines.has(refund) == @receipts.origins.has(refund) })
    and every id: ItemId {
      @item_lines.has(id) == any tie in said { names(tie.origin, id) }
    }
}

fn Book.add(edit self, checked: Checked, written: Written, said: ProofOnly<List<Tie>>) {
  proved require @holds(said)
  claim if next_tie(checked.days, said, written) is some(tie) {
    succeeds and @holds(said + [tie])
  } else {
    fails and @holds(said)
  }

  line = written.line else fail Fault.wrong_form
  tie = ties.find(checked, line) catch problem { fail Fault.no_tie(problem) }
  if @refund_lines.get(tie.refund) is some(earlier) { fail Fault.same_refund(earlier) }

  // A bad line takes none of its items, so they're all checked first.
  ids = tie.origin.item_ids()
  for id in ids {
    if @item_lines.get(id) is some(earlier) { fail Fault.same_item(id, earlier) }
  }

  for done, id in ids {
    invariant every each: ItemId {
      @item_lines.has(each) == ((old @item_lines).has(each) or ids[..done].has(each))
    }

    @item_lines[id] = written.line_number
  }

  prove every earlier in said { not overlap(tie.origin, earlier.origin) }
  @refund_lines[tie.refund] = written.line_number
  @receipts.origins[tie.refund] = tie.origin
}

// Fails with every line that's bad.
pub fn check(checked: Checked, lines: [Written]) -> Receipts {
  claim succeeds == (bad_line_numbers(checked.days, lines) == [])
  claim if succeeds { result.are_just(good_ties(checked.days, lines)) }
  claim if fails BadLines(found) {
    found.all.map(each => each.line_number) == bad_line_numbers(checked.days, lines)
  }

  var book = Book {}, bad = List<BadLine>()
  for at, written in lines {
    // The book has just the good lines so far, so a bad one never makes a later one bad.
    invariant book.holds(good_ties(checked.days, lines[..at]))
    invariant bad.map(each => each.line_number) == bad_line_numbers(checked.days, lines[..at])

    book.add(checked, written, proof_only(good_ties(checked.days, lines[..at]))) catch fault {
      bad.push(BadLine { line_number: written.line_number, fault })
    }
  }

  if not bad.is_empty() { fail BadLines { all: bad } }
  book.receipts
}
