// Shares a sum among items in proportion, as is done with savings, discounts and refunds.
import ./money { Money }

// Whether a share of the total is within its item's amount, and less than a penny from its exact
// proportion. `whole` is all the items' amounts together, and everything is in pence.
pub spec fn is_fair_share(share: Int, total: Int, amount: Int, whole: Int) -> Bool {
  0 <= share <= amount and (total >= whole or (share * whole - total * amount).abs() < whole)
}

// Whether these are fair shares of the total, and make up as much of it as the amounts can bear.
pub spec fn are_shares_of(shares: [Money], total: Int, amounts: [Money]) -> Bool {
  whole = amounts.sum().units
  shares.size == amounts.size
    and shares.sum().units == min(total, whole)
    and every at, amount in amounts { is_fair_share(shares[at].units, total, amount.units, whole) }
}

// Returns each amount's share of the total. No share is more than its amount, so they may come to
// less than the total. Odd pennies fall on the largest remainders, and then on the earliest.
pub fn share_out(total: Money, amounts: [Money]) -> List<Money> {
  proved require total >= 0, every amount in amounts { amount >= 0 }
  claim are_shares_of(result, total.units, amounts)

  if total >= amounts.sum() { return copy amounts }
  total.split_by_weights(amounts.map(amount => amount.units))
    else panic("the amounts add up to more than the total, so one is positive")
}

expect share_out(0.03, [2, 0, 1]) == [0.02, 0, 0.01]
expect share_out(0.02, [1, 1, 1.50]) == [0.01, 0, 0.01]
expect share_out(5, [2, 1]) == [2, 1]
expect share_out(5, []) == []
