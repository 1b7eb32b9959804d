# Notes

## Open questions about the spec
None.

## Rules that must always hold
1. Donor amounts and unattributed amounts add up exactly to net takings, for all the journals and for any period.
2. A voided item earns nothing and takes no share of a discount.
3. A refund that could still belong to either of two donors, given the receipts, is charged to neither.
4. No donor is told that an item raised more than its price, or less than nothing.
5. No statement is printed unless every day's takings agree with the old reader's.
6. A damaged journal is refused, and no till's day is counted twice. The one exception is that whole days that are lost can't be noticed, as when a journal is cut off exactly between two days.
7. A refund with a line in the receipts is charged to that line's items or to nobody, and no item is charged twice.
8. The order of a good receipts file's lines never changes the output.
9. However the calendar is split into periods, each donor's totals for them add up to that donor's total without a period.
10. How a file's lines end, or a byte order mark at their start, never changes an answer.

## Other rules
- The journals' format and the tills' keys are those in legacy/README.md.
- A void cancels an earlier item of the same price in its basket. The right department counts most, then the right tag (or lack of one), and then being latest. That's never left undecided or reconsidered, even if the canceled item comes back.
- A void that fits no item is unattributed, and costs no donor anything.
- A bundle's saving falls on the bundle's items, in proportion to their prices. Discounts then fall on the whole basket, wherever they were keyed, in proportion to what's left. Untagged goods take their share.
- A discount's odd pennies fall on the largest remainders, and then on the earliest items.
- If an item is voided after its bundle was priced, the rest of the bundle carries the whole saving, since the till didn't take that back.
- Whatever part of a saving or a discount its goods can't cover is unattributed.
- A donor whose items were all voided or canceled gets no statement.
- One damaged record, repeated day or disagreement stops the whole run. An empty journal counts as damaged.
- An item is charged at most what it earned. The rest of its refund is unattributed.
- The list of unmatched refunds says `refund N` wherever the basket has several refunds, matched or not.

### Refunds without a receipt
- A refund could be for an item in its department, with its tag if one was keyed, whose price it equals. If the item was discounted, it may be for less. Every item in a discounted basket, or in a bundle with a saving, counts as discounted, even if its share came to nothing.
- That item has to be from an earlier basket. Journals have no times, so any basket on another till that day may be earlier. There's no time limit, and any shop's sales count.
- Only sales in the journals count. So the refund for an earlier sale is charged to a donor if just their goods fit it. A receipt is the remedy.
- Untagged goods count as one more owner. So a refund that could be a donor's or untagged is charged to nobody, and one that could only be untagged isn't listed as unmatched.
- If more than two owners fit a refund, the list names just two.
- Of one owner's items, a refund is charged to the one that earned closest to it, and then the latest, by date, shop, till, basket and item. Another till's sale on the refund's own day counts like any other.
- An item that has come back no longer makes other refunds doubtful, unless its refund could have been for a different item of that owner's.
- Refunds are decided in order of date, shop and till. None is reconsidered, whether it was charged or unmatched, whatever later refunds suggest. A receipt is the remedy.

### Receipts
- A line without `item N` needs exactly one unvoided item in its basket to fit the refund's department, tag and amount, as above, whatever other lines say.
- `item` may have several numbers from the sale's basket, in any order. They needn't be a bundle, or one owner's.
- With `item`, the line settles whose goods came back, whatever department or tag was keyed. The refund may be any amount up to the sum of the items' prices.
- It's shared in proportion to what each item earned. Odd pennies fall on the largest remainders, and then on the basket's earliest items. No item is charged more than it earned, and the rest goes under `Refunds beyond what an item earned`.
- Each item's row ends `returned DATE, by receipt`, with the refund's date, even if its share is nothing. An untagged item's refund falls on untagged goods, and isn't listed.
- Those items are charged no other refund, and make none doubtful, whether earlier or later. Refunds without a line are decided among the other items.
- If the sale's day on that till isn't in the journals, the refund is charged to nobody and makes no difference to other refunds. It's listed once, with the reason `its sale isn't in the journals`.
- A line is bad if:
  - it isn't in README.md's form, or its refund isn't in the journals. The form has no basket, refund or item 0, no shop above 65535 and no till above 255;
  - its sale is on a later date, or in the same or a later basket of that till's day;
  - it repeats an item's number, whether or not the sale's day is there;
  - the sale's day is there, but the basket or one of the items isn't;
  - one of its items is voided, or the refund is more than the sum of their prices;
  - it has no `item`, and there isn't exactly one that fits;
  - an earlier good line has the same refund, or any of its items.
- If a sale isn't in the journals, two lines have the same item only if both give the same basket and that item's number.
- Every bad line is reported, with the file's name, its number and the first thing that's wrong with it, and then nothing else is printed. An empty file is fine.
- A comment may hold any bytes, such as a pound sign that isn't in UTF-8.

### Periods
- `--from` and `--to` give a period's first and last days, and either may be left open. Journals and receipts are checked, and refunds are matched, whatever their dates.
- A statement lists and totals just the donor's items that were sold in the period. Each row says what it does without a period, even if its refund was paid later. A donor with no such item gets no statement.
- A late refund shows only in its sale's period, so no later statement mentions it. Running that period again, with the later journals, gives the lower total.
- The unmatched list has just the refunds that were paid in the period.
- In the summary, `Donors` is the sum of the printed statements, and net takings are those of the period's days.
- Where a donor's sale and its refund are in different periods, the summary has two more lines under `Unattributed`, each printed only if it isn't zero. `Refunds paid after the period` adds the charge back in the sale's period, and `Refunds for sales before the period` takes it off in the refund's.
- Unattributed money counts on the day that it went through the till. So an untagged item's refund, and the part of any refund that's beyond what its item earned, are in the period that paid them. `Untagged goods` may then be below zero.
- Each title ends with the options that were given, `from` first.
- A period with no trading has no statements, an unmatched list of `None` and a summary of zeros.
- It exits with 2, before it reads any file, if `--from` is later than `--to`, if either is repeated, or if a date isn't a real one written as in `2026-04-06`. A bad date is quoted.
