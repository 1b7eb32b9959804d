# Charity Till Journal Reader
`tills` works out what each donor's goods raised, from the keystrokes that a chain's tills saved. It rebuilds each basket, decides what each correction canceled, spreads bundle prices and discounts, and matches later refunds, from customers' receipts where staff have written them down. It checks every day's takings against the old C reader, which it runs in a sandbox.

## Running it
Build it with `stet build`, which needs a C compiler. The program is tmp/main, and needs the folder tmp/main.foreign beside it.

    tmp/main record examples/march.keys --out tmp/march.tj
    tmp/main statements tmp/march.tj
    tmp/main statements tmp/march.tj --receipts examples/march.receipts
    tmp/main baskets tmp/march.tj
    tmp/main takings tmp/march.tj

| Command | What it does |
|-|-|
| `statements JOURNAL... [--receipts FILE] [--from DATE] [--to DATE]` | Prints a statement for each donor, a list of the refunds that it couldn't match, and a summary. [examples/march.txt](examples/march.txt) is the output above, without receipts. |
| `baskets JOURNAL...` | Prints each basket, with what was voided and what each item earned. |
| `takings JOURNAL...` | Prints each day's takings beside the old reader's, and marks any that differ. |
| `record SCRIPT --out JOURNAL` | Has the C module record written keystrokes, such as [examples/march.keys](examples/march.keys). It never replaces a file. |

Give it all the shops' journals at once, in any order, since a refund can only be matched among the sales that it's given. [legacy/README.md](legacy/README.md) describes the keys and the format, and [NOTES.md](NOTES.md) the rules for voids, discounts, refunds, receipts and periods.

In scripts and receipts, LF, CR LF and a bare CR each end one line, in any mix, and messages number lines that way. Byte order marks at the start of any line are ignored.

It exits with 1 if the input is damaged or repeats a day, if the readers disagree or if a receipt's line is bad; with 2 for a wrong command line or a file that can't be read; and with 3 if output can't be written. A closed pipe, as with `| head`, ends it quietly with 141.

Everything is held in memory. Statements for a year in 20 shops, with a million items, take about 2 seconds and 600 MB, with 10,000 receipts or with none. A period takes nearly as much, since all the journals are still settled. A refund's time depends on how many different prices and discounts its department has, and not on how many sales. A void looks at every item in its basket, and so does a receipt without `item N`.

## A tax year
`--from` and `--to` give the first and last days that the statements are for. Either may be left out, and both work with `--receipts`. Still give it the journals from before and after, since refunds are matched among them all.

    tmp/main record examples/years.keys --out tmp/years.tj
    tmp/main statements tmp/years.tj --from 2026-04-06 --to 2027-04-05

That prints:

    Statement for donor 17 from 2026-04-06 to 2027-04-05
      Sold        Shop  Department  Price  Discount  Refund  Raised
      2026-04-06     1  clothes     12.00      0.00    0.00   12.00
      2027-04-05     1  shoes        8.00      0.00   -8.00    0.00  returned 2027-04-06
      Total                                                   12.00

    Unmatched refunds from 2026-04-06 to 2027-04-05
      None

    Summary from 2026-04-06 to 2027-04-05
      Donors                                        12.00
      Unattributed                                   5.50
        Untagged goods                        2.00
        Unmatched refunds                     0.00
        Refunds beyond what an item earned    0.00
        Voids that canceled no item           0.00
        Discounts beyond their goods' price   0.00
        Refunds paid after the period         8.00
        Refunds for sales before the period  -4.50
      Net takings, as the old reader agrees         17.50

A statement has the items that were sold in the period, with their refunds, whenever those were paid. The unmatched list, the unattributed money and the takings go by the day that the money went through the till. So where a donor's sale and its refund are in different periods, the summary needs another line to add up, which is only printed if it isn't zero:
- `Refunds paid after the period` came off these statements, but not out of these takings.
- `Refunds for sales before the period` came out of these takings, but off an earlier period's statements.

## Receipts
Each line of a receipts file ties a refund to its sale:

    # The refund's basket, and then the sale's, from the customer's receipt.
    2026-03-05 shop 1 till 1 basket 2 from 2026-03-02 shop 2 till 1 basket 1
    2026-03-06 shop 1 till 1 basket 3 refund 2 from 2026-03-02 shop 1 till 1 basket 6 item 1  # boots
    2026-03-06 shop 1 till 1 basket 4 from 2026-03-02 shop 1 till 1 basket 1 item 1 2 3  # a bundle

The part before `from` can be copied from the list of unmatched refunds. A basket's refunds and its items are each counted from 1, as `baskets` prints them, voided items included. `refund N` may be left out if the basket has just one, and `item N` if just one item fits the refund's department, tag and amount. Words may be in either case, with any spaces between, and lines in any order. Blank lines, and anything after `#`, are ignored.

A line with `item` settles whose goods came back, whatever tag or department was keyed. If one refund was for several of a basket's items, give all their numbers, in any order. The refund may be any amount up to the sum of their prices, and is shared in proportion to what each earned.

If any line is bad, each such line is reported with its number and why, and no statements are printed. `--receipts` can only be given once, so join the shops' files first. Each has to end with a line ending, or the next one's first line joins its last, and is lost without a word if that has a comment.

## Limits
- The journals' format is our own. No journal from a real till has been tried.
- A damaged journal is refused, but whole days that are lost can't be noticed. If a day is missing, or a journal is cut off exactly between two days, the statements look complete.
- If two donors' items fit a void equally, it cancels the later one. That's never reconsidered, and a receipt for the canceled item is refused.
- Untagged goods take their share of a discount, like any others.
- An item is charged at most what it earned, and the rest of its refund is unattributed.
- There's no time or shop limit on returns. So in a long run of journals, few refunds are matched without a tag or a receipt.
- Without a receipt, which of a donor's items came back is a guess: the one that earned closest to the refund, and then the latest. So a refund can still land in the wrong tax year, as when last year's item earned closer to it. A receipt is the remedy.
- A refund isn't reconsidered. If two of a donor's items come back, the first refund may take the item that the second needed, and the donor is told too much. Receipts are the remedy.
- Without a receipt, one refund for several items is taken to be for one, and is charged to another donor if just their goods fit it. A receipt is the remedy, so long as the items were in one basket.
- A refund for an item that was sold before the journals begin is charged to a donor if just their goods fit it. A receipt is the remedy.
- A receipt whose sale's day isn't in the journals is taken on trust. So a slip in that date, shop or till can show only as `its sale isn't in the journals`, among the unmatched refunds.
- A period's statements can change when later journals or receipts are added. If an item comes back after its year's letter was sent, the next year's statement doesn't mention it, and only running the earlier year again shows the donor's lower total.

## What's proved
The proofs start from each day's sales, voids, refunds and discounts, and from the receipts' lines, once those have been read. They end at the accounts, before those are printed. Reading the journals, the receipts' words and the dates is only tested, and so is all the printing. The proofs say nothing of a run that crashes or runs out of memory.

**Totals**
- The donors' totals and the unattributed amounts add up exactly to net takings, which equal the sum of the old reader's totals. That holds for all the journals, and for any period.
- No item raises more than its price, or less than nothing.
- The accounts cover every day that was read, and no other day.
- There are no accounts if a reader refuses a journal, if a till's day is there twice, or if a day's takings differ from the old reader's.

**Voids and discounts**
- Each paid basket holds just what was rung up in it. A CORRECT undoes the sale, refund or discount just before it.
- A VOID cancels one item of its price, chosen as NOTES.md says, or none if no such item is left. That may not be the item that the cashier meant. The voided items, and the voids that canceled none, come to exactly what the till took back.
- A voided item earns nothing, takes no share of a discount and is on no statement. Every other tagged item is on its donor's one statement, with what it earned in its basket.
- A bundle's saving falls only on the bundle's items, and discounts then fall on the whole basket. At each step, an item's share is less than a penny from its exact proportion, and nothing is left over unless the goods can't cover it. Who gets an odd penny is only tested.
- On the keypad, goods get the number that was on the display when TAG was last pressed for them, and a tag never carries over to the next item. That the digits make the right donor's number is only tested.

**Receipts**
- A file is refused if it has a line that NOTES.md calls bad, and all such lines are listed. No other line is called bad. The reasons that are given are only tested.
- Each good line's refund is shared among that line's items, or is listed once as having no sale in the journals. That the items are found is checked on every run.
- The shares add up to the refund, or to all that the items earned if that's less, and each is less than a penny from its exact proportion. Who gets an odd penny is only tested.
- Those items are charged no other refund, and no other item is marked as returned by receipt.
- A receipt never charges an item that was voided or that the journals show was sold later, or items that together cost less than the refund. A line without `item` never charges one that lacks the tag keyed with the refund.
- The order of a good file's lines doesn't change which sale each refund is tied to. That the printed output is then the same is only tested.

**Refunds without a receipt**

An item's *owner* is its donor, or the shop if it has no tag. A refund *fits* an item that could have been sold before it, and that has its department, its price and its tag, if one was keyed. If the item was discounted, the refund may be for less. An item that a receipt names fits no other refund.
- Each refund is either charged to one item that it fits, or listed once as unmatched, with a true reason. No item is charged twice. The charge is the whole refund, or all that the item earned if that's less.
- No owner is charged for another's goods, so long as each charged refund fits the item that really came back, and that sale is in the journals and was refunded only once. The receipts, and the items chosen for voids, have to be right too. So the wrong donor can still be charged for a refund that was keyed wrongly, or for a part refund of a full-price item.
- A refund is only left unmatched if it fits two owners' goods, or if every item that it fits was charged already.
- Of the items that a refund fits and that haven't been charged yet, it takes the one that earned closest to it, and then the latest. That may not be the one that came back, which can change the donor's total, and which period bears the refund.
- It's only tested that an item which has surely come back stops making other refunds doubtful.

**Periods**
- The period makes no difference to what an item earned, or to how a refund is matched.
- A period's statements have just the donors' items that were sold in it, and its unmatched list has just the unmatched refunds that were paid in it. With no period, nothing is left out.
- However the calendar is split into periods, each donor's totals for them add up to that donor's total without one. That's for runs with the same journals and receipts, so letters that were sent in different years may not add up.
- `Refunds paid after the period` is exactly what donors were charged for items that were sold in the period and came back outside it. `Refunds for sales before the period` is the same for items that were sold outside it and came back in it.

The rules that the proofs use are in src/*_rules.stet, and most of the results are claims on `settle` and `for_period` in src/accounts.stet.

## What's only tested
- The C module, reading journals and printing.
- Which heading each unattributed amount goes under, apart from unmatched refunds and the two lines for refunds in another period.
- Both readers refuse a journal with a flipped bit or a record that's cut short. They agree on random keystrokes, and on every run of five entries from a list of ten.
- src/chain.tests is a model of a chain, which knows whose goods really came back. Its cashiers key voids with the wrong tag or department, voids after a bundle's price, stray voids and discounts beyond their goods. It runs without receipts, and with them for half of its refunds, some for several items and some keyed with the wrong tag, department or amount. For 5,000 chains of each kind, every sale, charge, unmatched refund and heading has to match the model's. For 200, so does every line that `statements` prints, with no period and with three different ones.
- The model's scripts and receipts give the same answers, and a bad line has the right number, with any mix of line endings and byte order marks.
- test/year.py checks that the printed figures add up, for that year in 20 shops and for three periods that split it, and that 10,000 receipts take less than twice as long as none.
- test/many_refunds.py checks that refunds are matched quickly, for 54 mixes of owners, discounts, refunds and up to 50 prices, with and without receipts. It also tries 100,000 like items that all come back, and one line with 100,000 items.

## What's checked on every run
- That the two readers agree on each day's takings. It's proved that no accounts are settled otherwise, but not that they always will agree.
- That a receipt's items are found among the sales, and haven't been charged yet.
- That the item chosen for any other refund is where it was filed.
- That no sum overflows.
