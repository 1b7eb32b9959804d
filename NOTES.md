# Notes

## Open questions about the spec
- **What do the journals look like?** The spec gives no format and no keyboard, so both are ours. No journal from a real till has been tried.
- **Which item does a void cancel, if two donors' items fit it equally?** We take the later one, since a cashier usually corrects what was just rung up. Unlike a refund, a void isn't left undecided. Nor is it reconsidered: if the item that we canceled comes back with its tag, that refund is unmatched and the other donor keeps the sale. The alternative is to leave such a sale unattributed.
- **When "could" a refund belong to a donor?** The spec gives no time limit and no rule about shops, so any earlier sale in any shop counts. A discounted item could come back for any amount up to its ticket price, since we can't know what the cashier reckoned it cost. So in a long run of journals, few refunds are matched unless their tag was keyed. In test/year.py's year, none of the 6,194 without a tag is. A returns policy would narrow that.
- **What if the returned item was sold before the journals begin?** The journals can't show that. If just one donor's goods in them fit the refund, that donor is charged, so the journals should go back as far as returns do.
- **Should a later refund change which item an earlier one was charged to?** Today it doesn't. Say that a donor's two books each earned 5.00, the first after 1.00 off, and both come back with their tags, for 5.00 and then 6.00. The first refund takes the first book, so the second is unmatched, and the donor is told that 5.00 was raised. The alternative is to match an owner's refunds all together.
- **Do untagged goods share a discount?** The spec says that discounts are spread "across tagged goods". We spread them over untagged goods too, so that donors don't pay for those. Read strictly, donors would carry the whole discount.
- **Should a missing day be refused?** Nothing says which days a till was open, so a day that's missing isn't noticed. Nor is a journal that's cut off exactly between two days, and its statements look complete. That would take a list of the expected days, or an end mark in the format.
- **Who pays when a refund is more than the item raised?** We charge the donor only what it raised, and leave the rest unattributed.

## Rules that must always hold
1. Donor amounts and unattributed amounts add up exactly to net takings.
2. A voided item earns nothing and takes no share of a discount.
3. A refund that could belong to either of two donors is charged to neither.
4. No donor is told that an item raised more than its price, or less than nothing.
5. No statement is printed unless every day's takings agree with the old reader's.
6. A journal with a damaged record is refused, and no till's day is counted twice.

## Other rules
- A void cancels an earlier item of the same price in its basket. The right department counts most, then the right tag (or lack of one), and then being latest.
- A void that fits no item is unattributed, and costs no donor anything.
- A bundle's saving falls on the bundle's items, in proportion to their prices. Discounts then fall on the whole basket, wherever they were keyed, in proportion to what's left.
- A discount's odd pennies fall on the largest remainders, and then on the earliest items.
- If an item is voided after its bundle was priced, the rest of the bundle carries the whole saving, since the till didn't take that back.
- Whatever part of a saving or a discount its goods can't cover is unattributed.
- A refund could be for an item in its department, with its tag if one was keyed, whose price it equals. If the item was discounted, it may be for less. Every item in a discounted basket, or in a bundle with a saving, counts as discounted, even if its share came to nothing.
- That item has to be from an earlier basket. Journals have no times, so any basket on another till that day may be earlier.
- Untagged goods count as one more owner. So a refund that could be a donor's or untagged is charged to nobody, and one that could only be untagged isn't listed as unmatched.
- If more than two owners fit a refund, the list names just two.
- Of one owner's items, a refund is charged to the one that earned closest to it, and then the earliest. An item is charged at most once.
- An item that has come back no longer makes other refunds doubtful, unless its refund could have been for a different item of that owner's.
- Refunds are decided in order of date, shop and till. One that's unmatched stays so, whatever later refunds suggest.
- A donor whose items were all voided or canceled gets no statement.
- One damaged record, repeated day or disagreement stops the whole run. An empty file counts as damaged.
