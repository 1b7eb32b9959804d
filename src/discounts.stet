// Spreads a basket's bundle savings and discounts over its items.
import ./basket_rules { are_apart }
import ./baskets { Basket, Bundle }
import ./money { Money }
import ./shares { is_fair_share, share_out }

// Whether a discount came off these amounts as far as they cover it, with each share less than a
// penny from its exact proportion.
pub spec fn is_spread(before: [Money], after: [Money], discount: Int) -> Bool {
  whole = before.sum().units
  after.size == before.size
    and after.sum().units == max(whole - discount, 0)
    and every at, amount in before {
      is_fair_share(amount.units - after[at].units, discount, amount.units, whole)
    }
}

// Each bundle's saving is spread over its own items, and the others keep their prices.
pub spec fn is_bundled(prices: [Money], bundles: [Bundle], after: [Money]) -> Bool {
  after.size == prices.size
    and (every bundle in bundles {
      (first, end) = (bundle.first, bundle.end)
      end <= prices.size and is_spread(prices[first..end], after[first..end], bundle.saving.units)
    })
    and every at, price in prices {
      after[at] == price or any bundle in bundles { bundle.first <= at < bundle.end }
    }
}

// Takes a discount off the amounts in proportion to them, and returns what they couldn't cover.
fn spread(edit amounts: [Money], discount: Money) -> Money {
  proved require discount >= 0, every amount in amounts { amount >= 0 }
  claim result == max(discount - (old amounts).sum(), 0)
  claim amounts.sum() - result == (old amounts).sum() - discount
  claim every at in 0..amounts.size { 0 <= amounts[at] <= (old amounts)[at] }
  claim is_spread(old amounts, amounts, discount.units)

  shares = share_out(discount, amounts)
  for at, share in shares { amounts[at] -= share }
  discount - shares.sum()
}

// `unspread` is what the till took off beyond the whole price of the goods that it was for.
pub data Earnings { by_item: List<Money>, unspread: Money }

// Each bundle's saving falls on its own items. The discount then falls on the whole basket, in
// proportion to what's left.
fn reduce(dues: [Money], bundles: [Bundle], discount: Money) -> Earnings {
  proved require discount >= 0, every due in dues { due >= 0 }
  proved require are_apart(bundles, dues.size)
  claim any bundled: List<Money> {
    is_bundled(dues, bundles, bundled) and is_spread(bundled, result.by_item, discount.units)
  }

  claim result.by_item.size == dues.size
  claim every at, due in dues { 0 <= result.by_item[at] <= due }
  claim result.by_item.sum() - result.unspread
    == dues.sum() - bundles.sum(bundle => bundle.saving) - discount

  var by_item = copy dues, unspread: Money = 0
  for done, bundle in bundles {
    invariant every at, due in dues { 0 <= by_item[at] <= due }
    invariant by_item.sum() - unspread == dues.sum() - bundles[..done].sum(each => each.saving)
    invariant is_bundled(dues, bundles[..done], by_item)

    unspread += spread(edit by_item[bundle.first..bundle.end], bundle.saving)
  }

  unspread += spread(edit by_item, discount)
  Earnings { by_item, unspread }
}

// Untagged goods take their share, like any others.
pub fn earnings(basket: Basket) -> Earnings {
  claim result.by_item.size == basket.items.size
  claim every at, item in basket.items {
    if item.is_voided { result.by_item[at] == 0 }
  }

  claim every at, item in basket.items { 0 <= result.by_item[at] <= item.goods.price }
  claim result.by_item.sum() - result.unspread
    == basket.items.sum(item => item.due())
      - basket.bundles.sum(bundle => bundle.saving)
      - basket.discounts.sum(amount => amount)

  // A voided item takes no share: the others earn just what they would if it had cost nothing.
  spec prices = basket.items.map(item => if item.is_voided { Money(0) } else { item.goods.price })
  claim result == reduce(prices, basket.bundles, basket.discounts.sum(amount => amount))

  // The bundles' savings come off first, and the discounts are spread over all that's left.
  claim any bundled: List<Money> {
    is_bundled(prices, basket.bundles, bundled)
      and is_spread(bundled, result.by_item, basket.discounts.sum(amount => amount.units))
  }

  dues = basket.items.map(item => item.due())
  reduce(dues, basket.bundles, basket.discounts.sum(amount => amount))
}

// Returns whether each item was sold under a bundle's saving or a discount. That doesn't depend on
// its share, which may have been rounded down to nothing.
pub fn coverage(basket: Basket) -> List<Bool> {
  claim result.size == basket.items.size
  claim every at, is_covered in result {
    is_covered
      == (basket.discounts.size > 0
        or any bundle in basket.bundles { bundle.first <= at < bundle.end })
  }

  var covered = List.filled(basket.items.size, not basket.discounts.is_empty())
  for bundle in basket.bundles { covered[bundle.first..bundle.end].fill(true) }
  covered
}
