# Charity Till Journal Reader
`tills` works out what each donor's goods raised, from the keystrokes that a chain's tills saved. It rebuilds each basket, decides what each correction canceled, spreads bundle prices and discounts, and matches later refunds. It checks every day's takings against the old C reader, which it runs in a sandbox.

## Running it
Build it with `stet build`, which needs a C compiler. The program is tmp/main, and needs the folder tmp/main.foreign beside it.

    tmp/main record examples/march.keys --out tmp/march.tj
    tmp/main statements tmp/march.tj
    tmp/main baskets tmp/march.tj
    tmp/main takings tmp/march.tj

| Command | What it does |
|-|-|
| `statements JOURNAL...` | Prints a statement for each donor, a list of the refunds that it couldn't match, and a summary. [examples/march.txt](examples/march.txt) is the output above. |
| `baskets JOURNAL...` | Prints each basket, with what was voided and what each item earned. |
| `takings JOURNAL...` | Prints each day's takings beside the old reader's, and marks any that differ. |
| `record SCRIPT --out JOURNAL` | Has the C module record written keystrokes, such as [examples/march.keys](examples/march.keys). It never replaces a file. |

Give it all the shops' journals at once, in any order, since a refund can only be matched among the sales that it's given. [legacy/README.md](legacy/README.md) describes the keys and the format, and [NOTES.md](NOTES.md) the rules for voids, discounts and refunds.

It exits with 1 if the input is damaged or repeats a day, or the readers disagree; with 2 for a wrong command line or a file that can't be read; and with 3 if output can't be written. A closed pipe, as with `| head`, ends it quietly with 141.

Everything is held in memory. Statements for a year in 20 shops, with a million items, take about 2 seconds and 700 MB. A refund's time depends on how many different prices and discounts its department has, and not on how many sales. A void looks at every item in its basket.

## What's proved
The proofs run from a day's entries (its sales, voids, refunds and so on) to the accounts that are handed over for printing. The rules that they use are in src/basket_rules.stet, src/refund_rules.stet and src/account_rules.stet, and most of the results are claims on `settle` in src/accounts.stet.

**Totals**
- The donors' totals and the unattributed amounts add up exactly to net takings, and those equal the sum of the old reader's totals.
- No item raises more than its price, or less than nothing.
- Accounts are only settled for days that each agree with the old reader, with no till's day there twice. No day that was read is left out, no other day is added, nothing is settled once a reader has refused a journal, and every printed statement comes from those accounts. Whether the readers notice damage is only tested.

**Voids and discounts**
- Each paid basket holds just what its entries rang up. A CORRECT undoes the sale, refund or discount before it. A VOID cancels the one item that NOTES.md says, and is a stray only if no item of its price is left. The voided items and strays come to exactly what the till took back.
- A voided item earns nothing, takes no share of a discount and is on no statement. Every other tagged item is on its donor's one statement, with what it earned in its basket.
- A bundle's saving falls only on the items rung up between its two keys, and discounts then fall on the whole basket. At each of those steps, a share is less than a penny from its exact proportion, and nothing is left over unless the goods can't cover it. Who gets an odd penny is only tested.
- At each keystroke, goods get the last tag keyed for them, and no tag outlasts its entry. The rest of turning keystrokes into entries is only tested.

**Refunds**
- Each refund is either charged to one sale that it fits, by the rules in NOTES.md, or listed once as unmatched, with a true reason. No sale is charged twice. The charge is the whole refund, or all that the item earned if that's less.
- Whichever items really came back, no owner is charged for another's. This supposes that each refund that's charged was for an item that it fits, in the journals, and that no item came back twice. It takes the voids as they were decided. What a refund fits depends on which items were under a discount, and not on how its pennies were shared.
- A refund is only left unmatched if it fits two owners' goods, or if every item that it fits was charged already. So it may be unmatched when a different choice for an earlier refund would have left it an item. Which of one owner's items is charged is only tested, and so is that an item which has surely come back stops making other refunds doubtful.

The proofs say nothing of a run that panics or runs out of memory.

## What's only tested
- The C module, reading journals and printing.
- Which heading each unattributed amount goes under, apart from unmatched refunds.
- Both readers refuse a journal with a flipped bit or a record that's cut short. They agree on random keystrokes, and on every run of five entries from a list of ten.
- src/chain.tests is a model of a chain, which knows whose goods really came back. Its cashiers key voids with the wrong tag or department, voids after a bundle's price, stray voids and discounts beyond their goods. For 5,000 chains, every sale, charge, unmatched refund and heading has to match the model's. For 200, so does every line that `statements` prints.
- test/year.py checks that the printed figures add up, for that year in 20 shops.
- test/many_refunds.py checks that refunds are matched quickly, for 54 mixes of owners, discounts, refunds and up to 50 prices.

## What's checked on every run
- That the two readers agree on each day's takings. It's proved that no accounts are settled otherwise, but not that they always will agree.
- That no sum overflows.
