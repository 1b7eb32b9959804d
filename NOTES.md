# Notes

## Open questions about the spec
- **What do the journals look like?** The spec gives no format and no keyboard, so both are ours. No journal from a real till has been tried.
- **Which item does a void cancel, if two donors' items fit it equally?** We take the later one, since a cashier usually corrects what was just rung up. Unlike a refund, a void isn't left undecided.
- **When "could" a refund belong to a donor?** The spec gives no time limit and no rule about shops, so any earlier sale in any shop counts. A discounted item could come back for any amount up to its ticket price, since we can't know what the cashier reckoned it cost. So in a long run of journals, few refunds are matched unless their tag was keyed. A returns policy would narrow that.
- **What if the returned item was sold before the journals begin?** The journals can't show that. If just one donor's goods in them fit the refund, that donor is charged, so the journals should go back as far as returns do.
- **Who pays when a refund is more than the item raised?** We charge the donor only what it raised, and leave the rest unattributed.

## Rules that must always hold
1. Donor amounts and unattributed amounts add up exactly to net takings.
2. A voided item earns nothing and takes no share of a discount.
3. A refund that could belong to either of two donors is charged to neither.
4. No donor is told that an item raised more than its price, or less than nothing.
5. No statement is printed unless every day's takings agree with the old reader's.
6. A damaged journal is refused, and no till's day is counted twice.

## Other rules
- A void cancels an earlier item of the same price in its basket. The right department counts most, then the right tag (or lack of one), and then being latest.
- A void that fits no item is unattributed, and costs no donor anything.
- A bundle's saving falls on the bundle's items, in proportion to their prices. Discounts then fall on the whole basket, wherever they were keyed, in proportion to what's left.
- Untagged goods take their share of a discount, so donors don't pay for it.
- A discount's odd pennies fall on the largest remainders, and then on the earliest items.
- If an item is voided after its bundle was priced, the rest of the bundle carries the whole saving, since the till didn't take that back.
- Whatever part of a saving or a discount its goods can't cover is unattributed.
- A refund could be for an item in its department, with its tag if one was keyed, whose price it equals. If the item was discounted, it may be for less. Every item in a discounted basket, or in a bundle with a saving, counts as discounted, even if its share came to nothing.
- That item has to be from an earlier basket. Journals have no times, so any basket on another till that day may be earlier.
- Untagged goods count as one more owner. So a refund that could be a donor's or untagged is charged to nobody, and one that could only be untagged isn't listed as unmatched.
- If more than two owners fit a refund, the list names just two.
- Of one owner's items, a refund is charged to the one that earned closest to it, and then the earliest. An item is charged at most once.
- An item that has come back no longer makes other refunds doubtful, unless its refund could have been for a different item of that owner's.
- Refunds are decided in order of date, shop and till. One that's unmatched stays so, whatever later refunds suggest.
- A donor whose items were all voided or canceled gets no statement.
- One damaged record, repeated day or disagreement stops the whole run. An empty file counts as damaged. A day that's missing altogether isn't noticed.
