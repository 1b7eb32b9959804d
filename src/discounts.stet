// Spreads a basket's bundle savings and discounts over its items.
import ./baskets { Basket, Bundle }
import ./money { Money }

// Takes a discount off the amounts in proportion to them, and returns what they couldn't cover.
fn spread(edit amounts: [Money], discount: Money) -> Money {
  proved require discount >= 0, every amount in amounts { amount >= 0 }
  claim result == max(discount - (old amounts).sum(), 0)
  claim amounts.sum() - result == (old amounts).sum() - discount
  claim every at in 0..amounts.size { 0 <= amounts[at] <= (old amounts)[at] }

  // Each share is less than a penny from its exact proportion.
  spec before = (old amounts).sum()
  claim if discount < before {
    every at in 0..amounts.size {
      share = (old amounts)[at] - amounts[at]
      (share.units * before.units - discount.units * (old amounts)[at].units).abs() < before.units
    }
  }

  whole = amounts.sum()
  if discount >= whole {
    for edit amount in amounts { amount = 0 }
    return discount - whole
  }

  shares = discount.split_by_weights(amounts.map(amount => amount.units))
    else panic("the amounts add up to more than the discount, so one is positive")
  for at, share in shares { amounts[at] -= share }
  0
}

// `unspread` is what the till took off beyond the whole price of the goods that it was for.
pub data Earnings { by_item: List<Money>, unspread: Money }

// Each bundle's saving falls on its own items. The discount then falls on the whole basket, in
// proportion to what's left.
fn reduce(dues: [Money], bundles: [Bundle], discount: Money) -> Earnings {
  proved require discount >= 0, every due in dues { due >= 0 }
  claim result.by_item.size == dues.size
  claim every at, due in dues { 0 <= result.by_item[at] <= due }
  claim result.by_item.sum() - result.unspread
    == dues.sum() - bundles.sum(bundle => bundle.saving) - discount

  var by_item = copy dues, unspread: Money = 0
  for done, bundle in bundles {
    invariant every at, due in dues { 0 <= by_item[at] <= due }
    invariant by_item.sum() - unspread == dues.sum() - bundles[..done].sum(each => each.saving)

    unspread += spread(edit by_item[bundle.first..bundle.end], bundle.saving)
  }

  unspread += spread(edit by_item, discount)
  Earnings { by_item, unspread }
}

// Untagged goods take their share, like any others.
pub fn earnings(basket: Basket) -> Earnings {
  claim result.by_item.size == basket.items.size
  claim every at, item in basket.items {
    if item.is_voided { result.by_item[at] == 0 }
  }

  claim every at, item in basket.items { 0 <= result.by_item[at] <= item.goods.price }
  claim result.by_item.sum() - result.unspread
    == basket.items.sum(item => item.due())
      - basket.bundles.sum(bundle => bundle.saving)
      - basket.discounts.sum(amount => amount)

  // A voided item takes no share: the others earn just what they would if it had cost nothing.
  spec prices = basket.items.map(item => if item.is_voided { Money(0) } else { item.goods.price })
  claim result == reduce(prices, basket.bundles, basket.discounts.sum(amount => amount))

  dues = basket.items.map(item => item.due())
  reduce(dues, basket.bundles, basket.discounts.sum(amount => amount))
}
