// Rebuilds a day's baskets from its entries, and decides what each correction canceled.
import ./basket_rules {
  after_void, are_apart, before_bundle, goods_pence, is_basket_of, is_canceled_by, items_of,
  open_run, paid_runs,
}
import ./keypad { Entry, Goods }
import ./money { Amount, Money }

pub data Item { goods: Goods, is_voided: Bool = false }

pub fn Item.due(self) -> Money {
  if @is_voided { 0 } else { @goods.price }
}

// What the till took off the items from `first` up to `end`, for the sake of a bundle price.
pub data Bundle { first: Size, end: Size, saving: Money } where first <= end and saving > 0

pub type Basket {
  pub readonly items: List<Item> = [],
  pub readonly bundles: List<Bundle> = [],
  pub readonly discounts: List<Amount> = [],
  pub readonly stray_voids: List<Goods> = [],  // The till took these off, but they fit no item.
  pub readonly refunds: List<Goods> = [],
}
  claim are_apart(@bundles, @items.size)

// The takings in pence, for proofs, whose sums can't overflow.
pub spec fn Basket.exact_takings(self) -> Int {
  @items.sum(item => item.due().units)
    - @bundles.sum(bundle => bundle.saving.units)
    - @discounts.sum(amount => amount.units)
    - @stray_voids.sum(goods => goods.price.units)
    - @refunds.sum(goods => goods.price.units)
}

// What the customer paid, which is below zero if they got money back.
pub fn Basket.takings(self) -> Money {
  claim result.units == @exact_takings()

  @items.sum(item => item.due())
    - @bundles.sum(bundle => bundle.saving)
    - @discounts.sum(amount => amount)
    - @stray_voids.sum(goods => goods.price)
    - @refunds.sum(goods => goods.price)
}

// How well an item of the right price fits what was keyed for a void. A wrong department or tag
// may be the very mistake that's being corrected, so neither rules an item out.
fn fit(item: Item, void: Goods) -> Int {
  (if item.goods.department == void.department { 2 } else { 0 })
    + (if item.goods.donor == void.donor { 1 } else { 0 })
}

// Returns the position of the item that a void cancels: the latest of those that fit it best.
fn find_voided(items: [Item], void: Goods) -> Size? {
  claim (result is none) == items.all(item => item.is_voided or item.goods.price != void.price)
  claim if result is some(at) {
    at < items.size and not items[at].is_voided and items[at].goods.price == void.price
  }

  claim if result is some(at) { is_canceled_by(items, void, at) }

  // An item that was keyed just as the void was is never passed over for one that wasn't.
  claim if result is some(at) and items.has(Item { goods: void }) { items[at].goods == void }

  var best: Size? = none
  for at, item in items {
    if item.is_voided or item.goods.price != void.price { continue }
    if best is some(earlier) and fit(items[earlier], void) > fit(item, void) { continue }
    best = at
  }

  best
}

// `sum` is the till's own: the sales since the bundle started, less the voids.
data OpenBundle { first: Size, sum: Money = 0 }

// A basket that's being rung up. `last` is the entry that CORRECT would undo, if it can.
type Checkout { basket: Basket = Basket {}, bundle: OpenBundle? = none, last: Entry? = none }
  claim if @bundle is some(open) {
    open.first <= @basket.items.size and are_apart(@basket.bundles, open.first)
  }

fn Checkout.add_to_bundle(edit self, amount: Money) {
  if edit @bundle is some(bundle) { bundle.sum += amount }
}

fn Checkout.void(edit self, goods: Goods) {
  claim @basket.items == after_void(old @basket.items, goods)

  match find_voided(@basket.items, goods) {
    some(at) => @basket.items[at].is_voided = true
    none => @basket.stray_voids.push(goods)
  }

  @add_to_bundle(-goods.price)
}

fn Checkout.correct(edit self) {
  match @last {
    // The item that was just rung up is the latest perfect fit.
    some(:sale(goods)) => @void(goods)
    some(:refund(_)) => _ = @basket.refunds.pop()
    some(:discount(_)) => _ = @basket.discounts.pop()
    else => {}
  }
}

fn Checkout.end_bundle(edit self, price: Amount) {
  if @bundle.take() is some(bundle) and bundle.sum > price {
    end = @basket.items.size
    @basket.bundles.push(Bundle { first: bundle.first, end, saving: bundle.sum - price })
  }
}

// Whether this is what the run has rung up.
spec fn Checkout.follows(self, run: [Entry]) -> Bool {
  is_basket_of(@basket, run)
    and if run.is_empty() { @last is none | some(:total | :cancel) } else { @last == run.last() }
    and if before_bundle(run) is some(outside) {
      @bundle is some(open)
        and open.first == items_of(outside).size
        and open.sum.units == goods_pence(run) - goods_pence(outside)
    } else {
      @bundle is none
    }
}

// Returns the baskets that were paid for, in order.
pub fn rebuild(entries: [Entry]) -> List<Basket> {
  claim result.size == paid_runs(entries).size
  claim every at, basket in result { is_basket_of(basket, paid_runs(entries)[at]) }

  var paid = List<Basket>(), checkout = Checkout {}
  for done, entry in entries {
    invariant checkout.follows(open_run(entries[..done]))
    invariant paid.size == paid_runs(entries[..done]).size
    invariant every at, basket in paid { is_basket_of(basket, paid_runs(entries[..done])[at]) }

    match entry {
      :sale(goods) => {
        checkout.basket.items.push(Item { goods })
        checkout.add_to_bundle(goods.price)
      }
      :void(goods) => checkout.void(goods)
      :refund(goods) => checkout.basket.refunds.push(goods)
      :discount(amount) => checkout.basket.discounts.push(amount)
      :correct => checkout.correct()
      :start_bundle => checkout.bundle = OpenBundle { first: checkout.basket.items.size }
      :end_bundle(price) => checkout.end_bundle(price)
      :cancel => checkout = Checkout {}
      :total => paid.push(replace(edit checkout, Checkout {}).basket)
    }

    checkout.last = entry
  }

  paid
}
