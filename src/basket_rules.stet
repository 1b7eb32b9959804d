// What a basket has to hold, as the claims state it. Nothing here runs. It's written from NOTES.md
// and legacy/README.md, and calls none of the code that it checks.
//
// A "run" is the entries of one basket, without the TOTAL or CANCEL that ends it.
import ./baskets { Basket, Bundle, Item }
import ./keypad { Entry, Goods }
import ./money { Amount }

// The run that hasn't ended yet.
pub spec fn open_run(entries: [Entry]) -> [Entry] {
  last = entries.last() else return []
  if last is :total | :cancel { [] } else { open_run(entries[..entries.size - 1]) + [last] }
}

pub spec fn paid_runs(entries: [Entry]) -> [[Entry]] {
  last = entries.last() else return []
  before = entries[..entries.size - 1]
  if last is :total { paid_runs(before) + [open_run(before)] } else { paid_runs(before) }
}

pub spec fn is_cancelable(item: Item, void: Goods) -> Bool {
  not item.is_voided and item.goods.price == void.price
}

// The right department counts most, then the right tag, and then being latest.
pub spec fn is_preferred(items: [Item], void: Goods, one: Int, other: Int) -> Bool {
  if not (0 <= one < items.size and 0 <= other < items.size) { return false }
  (first, second) = (items[one].goods, items[other].goods)
  if (first.department == void.department) != (second.department == void.department) {
    first.department == void.department
  } else if (first.donor == void.donor) != (second.donor == void.donor) {
    first.donor == void.donor
  } else {
    one >= other
  }
}

pub spec fn is_canceled_by(items: [Item], void: Goods, at: Int) -> Bool {
  0 <= at < items.size and is_cancelable(items[at], void) and every other, item in items {
    if is_cancelable(item, void) { is_preferred(items, void, at, other) }
  }
}

pub spec fn after_void(items: [Item], void: Goods) -> [Item] {
  range_list(0, items.size).map(at => Item {
    goods: items[at].goods,
    is_voided: items[at].is_voided or is_canceled_by(items, void, at),
  })
}

pub spec fn items_of(run: [Entry]) -> [Item] {
  last = run.last() else return []
  before = run[..run.size - 1]
  match last {
    :sale(goods) => items_of(before) + [Item { goods, is_voided: false }]
    :void(goods) => after_void(items_of(before), goods)
    :correct if before.last() is some(:sale(goods)) => {
      items_of(before[..before.size - 1]) + [Item { goods, is_voided: true }]
    }
    else => items_of(before)
  }
}

pub spec fn stray_voids_of(run: [Entry]) -> [Goods] {
  last = run.last() else return []
  before = run[..run.size - 1]
  if last is :void(goods) and not items_of(before).any(item => is_cancelable(item, goods)) {
    stray_voids_of(before) + [goods]
  } else {
    stray_voids_of(before)
  }
}

pub spec fn refunds_of(run: [Entry]) -> [Goods] {
  last = run.last() else return []
  before = run[..run.size - 1]
  match last {
    :refund(goods) => refunds_of(before) + [goods]
    :correct if before.last() is some(:refund(_)) => refunds_of(before[..before.size - 1])
    else => refunds_of(before)
  }
}

pub spec fn discounts_of(run: [Entry]) -> [Amount] {
  last = run.last() else return []
  before = run[..run.size - 1]
  match last {
    :discount(amount) => discounts_of(before) + [amount]
    :correct if before.last() is some(:discount(_)) => discounts_of(before[..before.size - 1])
    else => discounts_of(before)
  }
}

// The pence that a run's VOIDs took off, and its CORRECTs that followed a sale.
pub spec fn taken_back(run: [Entry]) -> Int {
  last = run.last() else return 0
  before = run[..run.size - 1]
  taken_back(before) + match last {
    :void(goods) => goods.price.units
    :correct if before.last() is some(:sale(goods)) => goods.price.units
    else => 0
  }
}

// The run's sales less its voids, in pence.
pub spec fn goods_pence(run: [Entry]) -> Int {
  run.sum(entry => if entry is :sale(goods) { goods.price.units } else { 0 }) - taken_back(run)
}

// The entries before the BUNDLE that started a bundle, if it has no price yet.
pub spec fn before_bundle(run: [Entry]) -> [Entry]? {
  last = try run.last()
  before = run[..run.size - 1]
  match last {
    :start_bundle => before
    :end_bundle(_) => none
    else => before_bundle(before)
  }
}

// A Bundle whose numbers have no limit.
pub spec data Saving { first: Int, end: Int, pence: Int }

pub spec fn as_saving(bundle: Bundle) -> Saving {
  Saving { first: bundle.first, end: bundle.end, pence: bundle.saving.units }
}

// A bundle has just the items that were rung up between its two keys.
pub spec fn savings_of(run: [Entry]) -> [Saving] {
  last = run.last() else return []
  before = run[..run.size - 1]
  :end_bundle(price) = last else return savings_of(before)
  outside = before_bundle(before) else return savings_of(before)
  pence = goods_pence(before) - goods_pence(outside) - price.units
  if pence <= 0 { return savings_of(before) }
  savings_of(before) + [Saving { first: items_of(outside).size, end: items_of(before).size, pence }]
}

// Each bundle is among this many items, and no item is in two.
pub spec fn are_apart(bundles: [Bundle], item_count: Int) -> Bool {
  every at, bundle in bundles {
    bundle.end <= item_count and every earlier in 0..at { bundles[earlier].end <= bundle.first }
  }
}

pub spec fn is_basket_of(basket: Basket, run: [Entry]) -> Bool {
  basket.items == items_of(run)
    and basket.stray_voids == stray_voids_of(run)
    and basket.refunds == refunds_of(run)
    and basket.discounts == discounts_of(run)
    and basket.bundles.map(bundle => as_saving(bundle)) == savings_of(run)
}

pub spec fn voided_pence(items: [Item]) -> Int {
  items.sum(item => if item.is_voided { item.goods.price.units } else { 0 })
}

// Returns the position of the item that the void cancels, of the first few, or else -1.
spec fn best_of(items: [Item], void: Goods, count: Int) -> Int {
  claim -1 <= result < items.size
  claim if result >= 0 { is_cancelable(items[result], void) }
  claim if count <= items.size {
    every at in 0..count {
      if is_cancelable(items[at], void) { is_preferred(items, void, result, at) }
    }
  }

  if count <= 0 or count > items.size { return -1 }
  best = best_of(items, void, count - 1)
  if is_cancelable(items[count - 1], void) and not is_preferred(items, void, best, count - 1) {
    count - 1
  } else {
    best
  }
}

// A void cancels exactly one item of its price, if there's one left.
proof fn void_cancels_one(items: [Item], void: Goods) {
  claim voided_pence(after_void(items, void)) - voided_pence(items)
    == if items.any(item => is_cancelable(item, void)) { void.price.units } else { 0 }

  best = best_of(items, void, items.size)
  if best >= 0 {
    prove after_void(items, void)
      == items.with_item_at(best, Item { ..items[best], is_voided: true })
  }
}

// The voided items and stray voids come to just what the till took back, so no correction is lost
// or costs donors twice.
pub proof fn voids_add_up(run: [Entry]) {
  claim voided_pence(items_of(run)) + stray_voids_of(run).sum(goods => goods.price.units)
    == taken_back(run)

  last = run.last() else return
  before = run[..run.size - 1]
  voids_add_up(before)
  if last is :void(goods) { void_cancels_one(items_of(before), goods) }
}
