# Charity Till Journal Reader
`tills` tells a chain of charity shops what each donor's goods raised. The shops' tills saved only keystrokes, in files called journals, and the old C reader gives only each day's total. `tills` rebuilds each basket, decides what each correction canceled, spreads bundle prices and discounts, and matches refunds to earlier sales. It then prints a statement for each donor, so long as every day's takings agree with the old reader's.

## Printing statements
Building needs Stet and a C compiler. The program is tmp/main, and needs the folder tmp/main.foreign beside it. This example makes a journal from the keystrokes in [examples/march.keys](examples/march.keys), and then reads it:

    stet build
    tmp/main record examples/march.keys --out tmp/march.tj
    tmp/main statements tmp/march.tj

The last command prints the statements, the refunds that it couldn't match and a summary:

    Statement for donor 17
      Sold        Shop  Department  Price  Discount  Refund  Raised
      2026-03-02     1  books        2.00     -0.34    0.00    1.66
      2026-03-02     1  clothes     12.00     -1.20  -10.80    0.00  returned 2026-03-05
      Total                                                    1.66

    Statement for donor 23
      Sold        Shop  Department  Price  Discount  Refund  Raised
      2026-03-02     1  books        2.00     -0.33    0.00    1.67
      2026-03-02     1  toys         3.00     -0.30    0.00    2.70
      2026-03-02     1  shoes        8.00      0.00    0.00    8.00
      Total                                                   12.37

    Statement for donor 31
      Sold        Shop  Department  Price  Discount  Refund  Raised
      2026-03-02     2  shoes        8.00      0.00    0.00    8.00
      2026-03-02     2  homeware    15.00      0.00    0.00   15.00
      Total                                                   23.00

    Unmatched refunds
      Refunded                           Tag     Department  Amount  Reason
      2026-03-05 shop 1 till 1 basket 2  no tag  shoes         8.00  could be donor 23's or donor 31's
      2026-03-05 shop 1 till 1 basket 3  no tag  music         1.00  no sale is left that fits

    Summary
      Donors                                        37.03
      Unattributed                                  -4.53
        Untagged goods                        5.67
        Unmatched refunds                    -9.00
        Refunds beyond what an item earned   -1.20
        Voids that canceled no item           0.00
        Discounts beyond their goods' price   0.00
      Net takings, as the old reader agrees         32.50

Give it all the shops' journals at once, in any order, since a refund can only be matched among the sales that it's given. A year in 20 shops, with a million items, takes about 2 seconds and 600 MB.

| Command | What it does |
|-|-|
| `statements JOURNAL... [--receipts FILE] [--from DATE] [--to DATE]` | It prints the report above. |
| `baskets JOURNAL...` | It prints each basket, with what was voided and what each item earned. |
| `takings JOURNAL...` | It prints each day's takings beside the old reader's, and marks any that differ. |
| `record SCRIPT --out JOURNAL` | It has the C module record a script of written keystrokes. It never replaces a file. |

The exit code is 1 if a journal is damaged, if the readers disagree, or if a script or a receipts file has a bad line. It's also 1 if the journals repeat a till's day, though `record` accepts a script that does. It's 2 for a wrong command line or a file that can't be read, and 3 if output can't be written. A closed pipe, as with `| head`, ends the program quietly with 141.

[legacy/README.md](legacy/README.md) describes the keys and the journals' format, and [NOTES.md](NOTES.md) has the finer rules.

## A tax year
`--from` and `--to` give the first and last days that the statements are for, and either may be left out. Still give it the journals from before and after, since refunds are matched among them all.

    tmp/main record examples/years.keys --out tmp/years.tj
    tmp/main statements tmp/years.tj --from 2026-04-06 --to 2027-04-05

That prints:

    Statement for donor 17 from 2026-04-06 to 2027-04-05
      Sold        Shop  Department  Price  Discount  Refund  Raised
      2026-04-06     1  clothes     12.00      0.00    0.00   12.00
      2027-04-05     1  shoes        8.00      0.00   -8.00    0.00  returned 2027-04-06
      Total                                                   12.00

    Unmatched refunds from 2026-04-06 to 2027-04-05
      None

    Summary from 2026-04-06 to 2027-04-05
      Donors                                        12.00
      Unattributed                                   5.50
        Untagged goods                        2.00
        Unmatched refunds                     0.00
        Refunds beyond what an item earned    0.00
        Voids that canceled no item           0.00
        Discounts beyond their goods' price   0.00
        Refunds paid after the period         8.00
        Refunds for sales before the period  -4.50
      Net takings, as the old reader agrees         17.50

A statement has the items that were sold in the period, with their refunds, whenever those were paid. The unmatched list, the unattributed money and the takings go by the day that the money went through the till. So where a donor's sale and its refund are in different periods, the summary needs another line to add up, which is only printed if it isn't zero:
- `Refunds paid after the period` came off these statements, but not out of these takings.
- `Refunds for sales before the period` came out of these takings, but off an earlier period's statements.

## Receipts
Staff can settle a refund from the customer's receipt. This charges both of the first example's unmatched refunds to their donors:

    tmp/main statements tmp/march.tj --receipts examples/march.receipts

Each line of a receipts file ties a refund to its sale, in one of these forms:

    # The refund's basket, and then the sale's, from the customer's receipt.
    2026-03-05 shop 1 till 1 basket 2 from 2026-03-02 shop 2 till 1 basket 1
    2026-03-06 shop 1 till 1 basket 3 refund 2 from 2026-03-02 shop 1 till 1 basket 6 item 1  # boots
    2026-03-06 shop 1 till 1 basket 4 from 2026-03-02 shop 1 till 1 basket 1 item 1 2 3  # a bundle

The part before `from` can be copied from the list of unmatched refunds. A basket's refunds and its items are each counted from 1, as `baskets` prints them, voided items included. `refund N` may be left out if the basket has just one, and `item N` if just one item fits the refund's department, tag and amount.

A line with `item` settles whose goods came back, whatever tag or department was keyed. If one refund was for several of a basket's items, give all their numbers, in any order. The refund may be any amount up to the sum of their prices, and is shared in proportion to what each earned. If any line is bad, each such line is reported with its number and why, and no statements are printed.

In receipts and scripts alike, words may be in either case, and lines may end in LF, CR LF or a bare CR. Blank lines, byte order marks at the start of a line and anything after `#` are ignored. `--receipts` can only be given once, so join the shops' files first. Each has to end with a line ending, or the next one's first line joins its last, and is lost without a word if that has a comment.

## Limits
**Journals**
- The journals' format is our own. No journal from a real till has been tried.
- A damaged journal is refused, but whole days that are lost can't be noticed. If a day is missing, or a journal is cut off exactly between two days, the statements look complete.
- TAG pressed twice, a basket with no TOTAL, or an eight-digit tag loses a donor's sale without warning.

**Voids and discounts**
- A void needs only the price, so one keyed after TOTAL can cancel the next customer's item.
- If two donors' items fit a void equally, it cancels the later one. That guess is never reconsidered, and can decide a refund, even one with a receipt. A receipt that names the canceled item is refused.
- A discount or a bundle's saving stays when its item is voided, and falls on the rest of the basket or bundle.
- Untagged goods take their share of a discount, like any others.

**Refunds**
- An item can't be refunded in two parts.
- Whatever a refund pays back beyond what its items earned is unattributed.
- REFUND pressed for VOID falls on an earlier sale, and no receipt mends that.
- A receipt whose sale's day isn't in the journals is taken on trust. So a slip in that date, shop or till can show only as `its sale isn't in the journals`, among the unmatched refunds.
- A period's statements can change when later journals or receipts are added. If an item comes back after its year's letter was sent, only running that year again shows the donor's lower total.

**Refunds without a receipt**

A receipt is the remedy for each of these.
- There's no time or shop limit on returns, so in a long run of journals, few refunds are matched without a tag.
- A part refund can fall on another donor's item of that price, and any smaller refund fits a discounted item, however old.
- Which of a donor's items came back is a guess: the one that earned closest to the refund, and then the latest. So a refund can land in the wrong tax year.
- A refund isn't reconsidered. If two of a donor's items come back, the first refund may take the item that the second needed, and the donor is told too much.
- One refund for several items is taken to be for one, and is charged to another donor if just their goods fit it. A receipt can only mend that if the items were in one basket.
- A refund for an item that was sold before the journals begin is charged to a donor if just their goods fit it.

**Size**
- Everything is held in memory, and all the journals are settled even for a short period.
- A refund's time grows with the number of different prices and discounts in its department. It also grows with the sales, if very many of one price sell and come back on one till in a day.
- A void looks at every item in its basket, and so does a receipt without `item N`.

## What's proved
The proofs run from each day's sales, voids, refunds and discounts, and the receipts' lines, to the accounts before they're printed. They say nothing of a run that crashes.
- Donors' totals and unattributed amounts add up exactly to net takings, which equal the old reader's, in any period. No item raises more than its price, or less than nothing.
- The accounts cover just the days that were read. There are none if a reader refuses a journal, a day is repeated or the readers disagree.
- Each paid basket holds just what was rung up, and its voids, savings and discounts fall on the items that NOTES.md says. A voided item earns nothing and takes no share of a discount. Every other tagged item is on its donor's statement.
- Each share of a saving, a discount or a receipt's refund is less than a penny from its exact proportion, unless the goods can't cover the whole.
- Just the receipts' lines that NOTES.md calls bad are refused. A good line's refund is charged to its items alone, or listed if its sale isn't in the journals, whatever the lines' order.
- Any other refund is charged to the closest and then the latest uncharged item that it fits, as far as that item earned it, or is listed with a true reason. It's only listed if it fits two owners' goods, or no item that's still uncharged. No item is charged twice.
- Without a receipt, nobody is charged for another's goods, so long as each charged refund fits the item that really came back, and that sale is in the journals and was refunded only once. The receipts, and the items chosen for voids, have to be right too.
- A period has just its own sales and unmatched refunds, and changes no item's earnings or refund. With the same journals and receipts, a donor's totals add up however the calendar is split.

The claims' rules are in src/*_rules.stet. Most results are claims on `settle` in src/settlement.stet and `for_period` in src/accounts.stet.

Four things are checked on every run, and not proved: that the readers agree, that a receipt's items are found and not yet charged, that any other refund's item is where it was filed, and that no sum overflows.

## What's only tested
- The C module is only tested, and so are reading journals, scripts, receipts and dates, turning digits into numbers, and all that's printed.
- Only tests check who gets an odd penny, which reason a bad line is given, which heading most unattributed amounts go under, and that an item which has surely come back stops making other refunds doubtful.
- Both readers refuse flipped bits and records that are cut short, and they agree on random keystrokes.
- src/chain.tests is a separate model of a chain, whose cashiers make mistakes, and which knows whose goods really came back. The accounts have to match it for 10,000 chains, half with receipts, and every printed line for 400.
- The scripts in test/ run the built program on the examples above, on a year in 20 shops and on many mixes of refunds, whose speed they check.
