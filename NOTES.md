# Notes

## Rules that must always hold
1. Donor amounts and unattributed amounts add up exactly to net takings, for all the journals and for any period.
2. A voided item earns nothing and takes no share of a discount.
3. A refund that could still belong to either of two donors, given the receipts, is charged to neither.
4. No donor is told that an item raised more than its price, or less than nothing.
5. No statement is printed unless every day's takings agree with the old reader's.
6. A damaged journal is refused, and no till's day is counted twice. The one exception is that whole days that are lost can't be noticed, as when a journal is cut off exactly between two days.
7. A refund with a line in the receipts is charged to that line's items or to nobody, and no item is charged twice.
8. The order of a good receipts file's lines never changes the output.
9. However the calendar is split into periods, each donor's totals for them add up to that donor's total without a period.
10. How a file's lines end, or a byte order mark at their start, never changes an answer.

## Other rules
These add to what SPEC.md and README.md say.

### Voids and discounts
- A void cancels an earlier item of the same price in its basket. The right department counts most, then the right tag (or lack of one), and then being latest. If there's no such item, the void is unattributed.
- A bundle's saving falls on the bundle's items, in proportion to their prices. Discounts then fall on the whole basket, wherever they were keyed, in proportion to what's left. Whatever the goods can't cover is unattributed.
- When a saving, a discount or a refund is shared among items, the odd pennies fall on the largest remainders, and then on the basket's earliest items.

### All refunds
- An item is charged at most what it earned. The rest of the refund goes under `Refunds beyond what an item earned`.
- A refund that's charged to an untagged item comes off `Untagged goods`, and isn't listed as unmatched.
- A refund *fits* an item that has its department, its price and its tag, if one was keyed. If the item was discounted, the refund may be for less. Every item in a discounted basket, or in a bundle with a saving, counts as discounted, even if its share came to nothing.
- The sale has to come before the refund: on an earlier date, in an earlier basket of that till's day, or on another till that day, since journals have no times. Only the first two are *surely* before it.

### Refunds without a receipt
- Refunds are decided in order of date, shop and till, among the items that no receipt names.
- Untagged goods count as one more owner, so a refund that could be a donor's or untagged is charged to nobody.
- Of one owner's items, the latest is found by date, shop, till, basket and item, even among other tills' sales on the refund's own day.
- An item that has come back no longer makes other refunds doubtful, unless its refund could have been for a different item of that owner's. The owner's other items don't count as different if they're identical in price, earnings and being discounted, and were surely sold before the refund.

### Receipts
- A line's items needn't be a bundle, or one owner's.
- If the sale's day on that till isn't in the journals, the refund is charged to nobody and makes no difference to other refunds.
- A line is bad if:
  - it isn't in README.md's form, which has no basket, refund or item 0, no shop above 65535 and no till above 255;
  - its refund isn't in the journals, or its sale doesn't come before the refund;
  - it repeats an item's number, whether or not the sale's day is there;
  - the sale's day is there, but the basket or one of the items isn't;
  - one of its items is voided, or the refund is more than the sum of their prices;
  - it has no `item`, and the refund doesn't fit exactly one of the basket's unvoided items, whatever other lines say;
  - an earlier good line has the same refund, or any of its items. If the sale isn't in the journals, that takes the same basket and item number on both lines.
- A bad line's message has the file's name, and just the first thing that's wrong with the line. An empty file is fine.

### Periods
- Journals and receipts are checked whatever their dates.
- An untagged item's refund, and the part of any refund that's beyond what its item earned, are in the period that paid them. `Untagged goods` may then be below zero.
- A period with no trading has no statements, an unmatched list of `None` and a summary of zeros.
- The command line is wrong, and no file is read, if `--from` is later than `--to`, or if a date isn't a real one written as in `2026-04-06`. A bad date is quoted.

### What's printed
- A donor gets no statement if all their items were voided, canceled or sold outside the period.
- The row of each item that a receipt names ends `returned DATE, by receipt`, with the refund's date, even if its share is nothing.
- The list of unmatched refunds says `refund N` wherever the basket has several refunds, matched or not. If more than two owners fit a refund, it names just two.
- Each title ends with the period's dates that were given, `from` first.

### Input
- One damaged record or repeated day stops the whole run. An empty journal counts as damaged.
- A receipts file may have any Unicode space between its words, and any bytes in a comment, such as a pound sign that isn't in UTF-8. A script has only ASCII spaces, and can't be read unless it's all UTF-8.
- `statements` refuses a repeated option. `record` takes the last `--out`.
