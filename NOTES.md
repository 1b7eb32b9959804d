# Notes

## Open questions about the spec
- **What do the journals look like?** The spec gives no format and no keyboard, so both are ours. No journal from a real till has been tried.
- **Which item does a void cancel, if two donors' items fit it equally?** We take the later one, since a cashier usually corrects what was just rung up. Unlike a refund, a void isn't left undecided.
- **When "could" a refund belong to a donor?** The spec gives no time limit and no rule about shops, so any earlier sale in any shop counts. A discounted item could come back for any amount up to its ticket price, since we can't know what the cashier reckoned it cost. So in a long run of journals, few refunds are matched unless their tag was keyed. A returns policy would narrow that.
- **Who pays when a refund is more than the item raised?** We charge the donor only what it raised, and leave the rest unattributed.

## Rules that must always hold
1. Donor amounts and unattributed amounts add up exactly to net takings.
2. A voided item earns nothing and takes no share of a discount.
3. A refund that could belong to either of two donors is charged to neither.
4. No donor is told that an item raised more than its price, or less than nothing.
5. No statement is printed unless every day's takings agree with the old reader's.
6. A damaged journal is refused, and no till's day is counted twice.
