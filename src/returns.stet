// Matches refunds to earlier sales, without ever guessing between two owners.
import time
import ./journal { TillDay }
import ./keypad { Donor, Goods }
import ./keys { Department }
import ./money { Amount, Money }

// A till's baskets are numbered from 1 each day.
pub data Place { day: TillDay, basket: Size }

// Journals have no times, so two tills' baskets on one day could have come in either order.
fn Place.is_surely_before(self, other: Place) -> Bool {
  @day.date < other.day.date or (@day == other.day and @basket < other.basket)
}

// `goods.price` is the amount that was paid back.
pub data Refund { place: Place, goods: Goods }

// The refund that was charged to a sale. It isn't certain if it could have been for a different
// item of the same owner's, in which case this one may yet come back.
pub data Return { date: time.Date, amount: Amount, is_certain: Bool }

pub data Sale { place: Place, goods: Goods, earned: Money, returned: Return? = none }
  where 0 <= earned <= goods.price

// A refund can't take back more than the item earned.
pub fn Sale.raised(self) -> Money {
  claim 0 <= result <= @earned <= @goods.price

  if @returned is some(back) { max(@earned - back.amount, 0) } else { @earned }
}

// Whether the refund could be for this sale. The till never showed an item's share of a discount,
// so a cashier might pay back any part of a discounted item's price.
pub fn could_be_for(refund: Refund, sale: Sale) -> Bool {
  (wanted, sold) = (refund.goods, sale.goods)
  sold.department == wanted.department
    and (wanted.donor is none or wanted.donor == sold.donor)
    and (wanted.price == sold.price or (wanted.price < sold.price and sale.earned < sold.price))
    and sale.place != refund.place
    and not refund.place.is_surely_before(sale.place)
    and not (sale.returned is some(back) and back.is_certain)
}

// The shop's untagged goods count as one more owner, which is written as none.
pub type Mismatch = no_sale | two_owners(Donor?, Donor?)

pub type Outcome = charged(Money) | unmatched(Mismatch)

// What a refund has keyed. Each sale is filed with its tag and also without.
data Label { department: Department, donor: Donor? }

spec fn is_filed(index: Map<Label, List<Size>>, label: Label, at: Int) -> Bool {
  index.has(label) and index[label].has(at)
}

pub type Sales { pub readonly all: List<Sale> = [], index: Map<Label, List<Size>> = Map() }
  claim every at, sale in @all {
    is_filed(@index, Label { department: sale.goods.department, donor: none }, at)
      and is_filed(@index, Label { department: sale.goods.department, donor: sale.goods.donor }, at)
  }

pub fn Sales.new() -> Sales { Sales {} }

pub fn Sales.add(edit self, sale: Sale) {
  claim @all == old @all + [sale]

  label = Label { department: sale.goods.department, donor: sale.goods.donor }
  @index.get_or_insert(label, []).push(@all.size)
  if label.donor is not none {
    @index.get_or_insert(Label { ..label, donor: none }, []).push(@all.size)
  }

  @all.push(sale)
}

pub spec fn has_two_owners(refund: Refund, sales: [Sale]) -> Bool {
  any one in sales {
    any other in sales {
      could_be_for(refund, one)
        and could_be_for(refund, other)
        and one.goods.donor != other.goods.donor
    }
  }
}

// Returns the positions of all the sales that the refund could be for, if they have one owner.
fn Sales.candidates(self, refund: Refund) -> List<Size> {
  claim fails == has_two_owners(refund, @all)
  claim if succeeds {
    (every at in result { at < @all.size and could_be_for(refund, @all[at]) })
      and every at, sale in @all {
        if could_be_for(refund, sale) { result.has(at) }
      }
  }

  var found = List<Size>()
  label = Label { department: refund.goods.department, donor: refund.goods.donor }
  filed = @index.get(label) else return found
  prove every at, sale in @all {
    if could_be_for(refund, sale) { filed.has(at) }
  }

  for done, at in filed {
    invariant every each in found {
      each < @all.size
        and could_be_for(refund, @all[each])
        and @all[each].goods.donor == @all[found[0]].goods.donor
    }

    invariant every each in filed[..done] {
      each < @all.size and if could_be_for(refund, @all[each]) { found.has(each) }
    }

    if not could_be_for(refund, @all[at]) { continue }
    if found.first() is some(first) and @all[first].goods.donor != @all[at].goods.donor {
      fail Mismatch.two_owners(@all[first].goods.donor, @all[at].goods.donor)
    }

    found.push(at)
  }

  found
}

// Whether every later refund that could be for `chosen` could just as well be for `other`.
fn can_stand_in(other: Sale, chosen: Sale, refund: Refund) -> Bool {
  other.goods == chosen.goods
    and other.earned == chosen.earned
    and other.place.is_surely_before(refund.place)
}

// Charges a refund to a sale, if only one owner's goods fit it. Of theirs, it takes the one that
// earned closest to the refund, and then the earliest. Refunds have to come in the journals' order.
pub fn Sales.refund(edit self, refund: Refund) -> Outcome {
  // A refund is charged just when it has a single possible owner, with an item left to charge.
  claim (result is :charged(_))
    == (not has_two_owners(refund, old @all)
      and any sale in old @all { could_be_for(refund, sale) and sale.returned is none })
  claim if result is :unmatched(_) { @all == old @all }

  // It changes nothing but the return of a sale that it could be for, and that had none.
  claim @all.size == old @all.size
  claim every at, sale in old @all {
    @all[at] == sale
      or (could_be_for(refund, sale)
        and sale.returned is none
        and @all[at] == Sale { ..sale, returned: @all[at].returned })
  }

  claim if result is :charged(amount) {
    0 <= amount <= refund.goods.price
      and @all.sum(sale => sale.raised()) == (old @all).sum(sale => sale.raised()) - amount
  }

  found = @candidates(refund) catch mismatch { return :unmatched(mismatch) }
  at = found
      .filter(at => @all[at].returned is none)
      .min_by(at => (@all[at].earned - refund.goods.price).abs())
    else return :unmatched(:no_sale)

  chosen = @all[at]
  is_certain = found.all(other => other == at or can_stand_in(@all[other], chosen, refund))
  @all[at].returned = Return { date: refund.place.day.date, amount: refund.goods.price, is_certain }
  :charged(min(refund.goods.price, chosen.earned))
}
