# Charity Till Journal Reader
`tills` works out what each donor's goods raised, from the keystrokes that a chain's tills saved. It rebuilds each basket, decides what each correction canceled, spreads bundle prices and discounts, and matches later refunds. It checks every day's takings against the old C reader, which it runs in a sandbox.

## Running it
Build it with `stet build`, which needs a C compiler. The program is tmp/main, and needs the folder tmp/main.foreign beside it.

    tmp/main record examples/march.keys --out tmp/march.tj
    tmp/main statements tmp/march.tj
    tmp/main baskets tmp/march.tj
    tmp/main takings tmp/march.tj

| Command | What it does |
|-|-|
| `statements JOURNAL...` | Prints a statement for each donor, a list of the refunds that it couldn't match, and a summary. [examples/march.txt](examples/march.txt) is the output above. |
| `baskets JOURNAL...` | Prints each basket, with what was voided and what each item earned. |
| `takings JOURNAL...` | Prints each day's takings beside the old reader's, and marks any that differ. |
| `record SCRIPT --out JOURNAL` | Has the C module record written keystrokes, such as [examples/march.keys](examples/march.keys). It never replaces a file. |

Give it all the shops' journals at once, in any order, since a refund can only be matched among the sales that it's given. [legacy/README.md](legacy/README.md) describes the keys and the format, and [NOTES.md](NOTES.md) the rules for voids, discounts and refunds.

It exits with 1 if the input is damaged or repeats a day, or the readers disagree; with 2 for a wrong command line or a file that can't be read; and with 3 if output can't be written.

Everything is held in memory. Statements for a year in 20 shops, with a million items, take about 2 seconds and 600 MB.

## What's proved
- The donors' totals and the unattributed amounts add up exactly to net takings, and those equal the sum of the old reader's totals.
- Accounts are only settled for days that each agree with the old reader, with no till's day there twice.
- Once an item is marked as voided, it earns nothing, takes no share of a discount and isn't recorded as a sale. The item that's picked for a void has the void's price and isn't voided yet, and one is picked whenever there is one.
- When a discount is spread, each share is less than a penny from its exact proportion, and nothing is left over unless it's more than the goods can cover. Which items it's spread over is only tested.
- A refund that could be for two owners' goods changes no sale. One that could only be for one owner's is charged, if they have such an item that hasn't been charged already. The test of whether a refund could be for a sale is itself only tested.
- No item raises more than its price, or less than nothing.

## What's only tested
- The C module, reading journals, turning keystrokes into baskets, and printing.
- Both readers refuse a journal with a flipped bit or a record that's cut short. They agree on random keystrokes, and on every run of five entries from a list of ten. Their agreement is also checked on every run.
- A model of a chain, which knows whose goods really came back, checks what each donor earned and that none is charged for another's goods.
- test/year.py checks that the printed figures add up, for that year in 20 shops.

Sums are checked for overflow at run time.
