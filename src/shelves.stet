// Files the sales in lots, so that a refund looks at each lot that it fits, and not at each sale.
import ./keypad { Donor }
import ./keys { Department }
import ./money { Amount, Money }
import ./refund_rules { is_surely_back }
import ./matching { Mismatch, could_be_for, could_be_owners }
import ./sales { Refund, Sale, are_sorted }

// Sales that differ only in when and where they were made. Each list has their positions, earliest
// first, and loses those that a refund would otherwise have to pass over.
pub data Lot {
  earned: Money,
  positions: List<Size> = [],  // Those that haven't surely come back.
  uncharged: List<Size> = [],  // Those of them that no refund has been charged to.
}

// What decides which amounts an item may come back for.
data Ticket { price: Amount, was_discounted: Bool }

fn Ticket.allows(self, amount: Amount) -> Bool {
  amount == @price or (amount < @price and @was_discounted)
}

// What the sales in one lot have in common.
data Label { department: Department, ticket: Ticket, owner: Donor?, earned: Money }

fn label_of(sale: Sale) -> Label {
  ticket = Ticket { price: sale.goods.price, was_discounted: sale.was_discounted }
  Label { department: sale.goods.department, ticket, owner: sale.goods.donor, earned: sale.earned }
}

// One department's lots, by ticket, then by owner and then by what they earned.
type Shelf = Map<Ticket, Map<Donor?, Map<Money, Lot>>>

// Only the first sales are filed, up to the date of the latest refund.
pub type Shelves { departments: Map<Department, Shelf> = Map(), pub readonly filed: Size = 0 }

pub fn Shelves.new() -> Shelves { Shelves {} }

spec fn is_rising(positions: [Size]) -> Bool {
  every later, at in positions {
    every earlier in 0..later { positions[earlier] < at }
  }
}

pub spec fn Lot.is_sound(self, sales: [Sale]) -> Bool {
  is_rising(@positions)
    and is_rising(@uncharged)
    and (every at in @uncharged { at < sales.size and sales[at].earned == @earned })
    and every at in @positions {
      at < sales.size
        and sales[at].earned == @earned
        and (sales[at].returned is not none or @uncharged.has(at))
    }
}

spec fn Shelves.lot(self, label: Label) -> Lot {
  if @departments.get(label.department) is some(shelf)
      and shelf.get(label.ticket) is some(owners)
      and owners.get(label.owner) is some(lots)
      and lots.get(label.earned) is some(lot) {
    lot
  } else {
    Lot { earned: label.earned }
  }
}

// Each sale that's been filed is where it belongs, unless it has surely come back, and nowhere
// else.
pub spec fn Shelves.hold(self, sales: [Sale]) -> Bool {
  @filed <= sales.size
    and (every at in 0..@filed {
      is_surely_back(sales[at]) or @lot(label_of(sales[at])).positions.has(at)
    })
    and every label: Label {
      lot = @lot(label)
      lot.earned == label.earned
        and lot.is_sound(sales)
        and (every at in lot.positions { at < @filed and label_of(sales[at]) == label })
        and every at in lot.uncharged { at < @filed and label_of(sales[at]) == label }
    }
}

pub spec fn Shelves.are_ready_for(self, refund: Refund, sales: [Sale]) -> Bool {
  @hold(sales)
    and every at, sale in sales { at < @filed or refund.place.day.date < sale.place.day.date }
}

fn Shelves.edit_lot(edit self, label: Label) -> edit Lot {
  edit shelf = @departments.get_or_insert(label.department, Map())
  edit owners = shelf.get_or_insert(label.ticket, Map())
  edit lots = owners.get_or_insert(label.owner, Map())
  lots.get_or_insert(label.earned, Lot { earned: label.earned })
}

fn Shelves.file_next(edit self, sales: [Sale]) {
  proved require @hold(sales) and @filed < sales.size
  claim @hold(sales) and @filed == old @filed + 1

  (at, label) = (@filed, label_of(sales[@filed]))
  @filed += 1

  // No other refund can be for an item with a receipt, so none should have to pass over it.
  if sales[at].has_receipt() { return }

  edit lot = @edit_lot(label)
  lot.positions.push(at)
  lot.uncharged.push(at)
  prove every other: Label { other == label or @lot(other) == (old self).lot(other) }
  prove @lot(label).earned == label.earned
  prove @lot(label).positions == (old self).lot(label).positions + [at]
  prove @lot(label).uncharged == (old self).lot(label).uncharged + [at]
}

// Later sales are left out, or an early refund would have to pass over them all.
pub fn Shelves.file_for(edit self, refund: Refund, sales: [Sale]) {
  proved require @hold(sales) and are_sorted(sales)
  claim @are_ready_for(refund, sales)

  while @filed < sales.size and sales[@filed].place.day.date <= refund.place.day.date {
    @file_next(sales)
  }
}

fn take_out(edit positions: List<Size>, at: Size) {
  proved require is_rising(positions)
  claim is_rising(positions)
  claim every each in positions { (old positions).has(each) }
  claim every each in old positions { each == at or positions.has(each) }

  index = positions.partition_point(each => each < at)
  if positions.get(index) != at { panic("a sale stays in its lot until it's charged") }
  positions.remove(index)
}

// Call this once a sale has been charged, so that the next refund needn't pass over it.
pub fn Shelves.note_charged(edit self, at: Size, sales: [Sale]) {
  proved require @hold(sales) and at < sales.size and sales[at].returned is not none
  claim @hold(sales)

  label = label_of(sales[at])
  edit lot = @edit_lot(label)
  take_out(edit lot.uncharged, at)
  if not sales[at].may_come_back() { take_out(edit lot.positions, at) }
  prove every other: Label { other == label or @lot(other) == (old self).lot(other) }
  spec before = (old self).lot(label)
  spec after = @lot(label)
  prove after.earned == before.earned and is_rising(after.positions) and is_rising(after.uncharged)
  prove every each in after.positions { before.positions.has(each) }
  prove every each in after.uncharged { before.uncharged.has(each) }
  prove every each in before.uncharged { each == at or after.uncharged.has(each) }
  prove every each in before.positions { is_surely_back(sales[each]) or after.positions.has(each) }
  prove after.is_sound(sales)
}

// Returns the only owner whose goods could fit the refund.
pub fn Shelves.sole_owner(self, refund: Refund, sales: [Sale]) -> Donor? {
  proved require @are_ready_for(refund, sales)
  claim if succeeds {
    every sale in sales {
      if could_be_for(refund, sale) { sale.goods.donor == result }
    }
  }

  claim never fails Mismatch.sale_not_in_journals
  claim if fails Mismatch.no_sale { not sales.any(sale => could_be_for(refund, sale)) }
  claim if fails Mismatch.two_owners(one, other) {
    one != other and could_be_owners(refund, sales, one) and could_be_owners(refund, sales, other)
  }

  if refund.goods.donor is not none { return refund.goods.donor }

  shelf = @departments.get(refund.goods.department) else fail Mismatch.no_sale
  var found: Size? = none
  for ticket, owners in shelf {
    invariant if found is some(first) { first < sales.size and could_be_for(refund, sales[first]) }
    invariant every sale in sales {
      if could_be_for(refund, sale) and not _rest.has(label_of(sale).ticket) {
        found is some(first) and sales[first].goods.donor == sale.goods.donor
      }
    }

    if not ticket.allows(refund.goods.price) { continue }
    spec before = found
    for owner, lots in owners {
      invariant if found is some(first) {
        first < sales.size and could_be_for(refund, sales[first])
      }

      invariant before is none or found == before
      invariant every sale in sales {
        if could_be_for(refund, sale)
            and label_of(sale).ticket == ticket
            and not _rest.has(sale.goods.donor) {
          found is some(first) and sales[first].goods.donor == sale.goods.donor
        }
      }

      prove every earned, lot in lots {
        lot == @lot(Label { department: refund.goods.department, ticket, owner, earned })
      }

      if found is some(first) and sales[first].goods.donor == owner { continue }
      fit = find_fit(refund, sales, lots) else continue
      if found is some(first) { fail Mismatch.two_owners(sales[first].goods.donor, owner) }
      found = fit
    }
  }

  sales[found else fail Mismatch.no_sale].goods.donor
}

fn find_fit(refund: Refund, sales: [Sale], lots: Map<Money, Lot>) -> Size? {
  proved require every _, lot in lots { lot.is_sound(sales) }
  claim if result is some(at) {
    at < sales.size
      and could_be_for(refund, sales[at])
      and any _, lot in lots { lot.positions.has(at) }
  }

  claim if result is none {
    every _, lot in lots {
      every at in lot.positions { not could_be_for(refund, sales[at]) }
    }
  }

  for _, lot in lots {
    if lot.positions.first_where(at => could_be_for(refund, sales[at])) is some(at) { return at }
  }

  none
}

pub spec fn Lot.is_alike(self, sales: [Sale]) -> Bool {
  @is_sound(sales) and every one in @positions {
    every other in @positions {
      sales[one].goods == sales[other].goods
        and sales[one].was_discounted == sales[other].was_discounted
    }
  }
}

// Returns the owner's lots that the refund could be for.
pub fn Shelves.lots_for(self, refund: Refund, owner: Donor?, sales: [Sale]) -> List<read Lot> {
  proved require @are_ready_for(refund, sales)
  claim every lot in result {
    lot.is_alike(sales) and every at in lot.positions { sales[at].goods.donor == owner }
  }

  claim every at, sale in sales {
    if could_be_for(refund, sale) and sale.goods.donor == owner {
      any lot in result { lot.positions.has(at) }
    }
  }

  var found = List<read Lot>()
  shelf = @departments.get(refund.goods.department) else return found
  for ticket, owners in shelf {
    invariant every lot in found {
      lot.is_alike(sales) and every at in lot.positions { sales[at].goods.donor == owner }
    }

    invariant every at, sale in sales {
      if could_be_for(refund, sale)
          and sale.goods.donor == owner
          and not _rest.has(label_of(sale).ticket) {
        any lot in found { lot.positions.has(at) }
      }
    }

    if ticket.allows(refund.goods.price) and owners.get(owner) is some(lots) {
      prove every earned, lot in lots {
        lot == @lot(Label { department: refund.goods.department, ticket, owner, earned })
      }

      spec before = found
      for _, lot in lots {
        invariant every each in before { found.has(each) }
        invariant every earned, each in lots { _rest.has(earned) or found.has(each) }
        invariant every each in found {
          before.has(each) or any _, other in lots { other == each }
        }

        found.push(lot)
      }
    }
  }

  found
}
