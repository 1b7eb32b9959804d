# The old tills
till.c is the C module that records journals and reads out daily totals. It's plain C, and knows nothing of the command that calls it.

## The keys
A till keeps running sums, and no list of items. Amounts are in pence. A number has at most seven digits, and the till ignores any more.

| Pressed | What the till does |
|-|-|
| `450 BOOKS` | Adds 4.50 to the basket. A department with no amount rings up nothing. |
| `17 TAG 450 BOOKS` | The same, for an item with donor 17's tag. 0 means no tag. The sums ignore tags. |
| `VOID 450 BOOKS` | Takes 4.50 off, without asking whether it was rung up. A tag may be keyed too. |
| `REFUND 450 BOOKS` | Pays 4.50 back for an item from an earlier basket. A tag may be keyed too. Of VOID and REFUND, the later one counts. |
| `100 DISCOUNT` | Takes 1.00 off the basket. |
| `CORRECT` | Undoes the last sale, refund or discount, unless a void, BUNDLE or CORRECT has come since. |
| `BUNDLE` | Starts a bundle, and forgets any that had no price yet. |
| `500 BUNDLE` | Ends the bundle. If the sales since its start, less the voids, come to more than 5.00, it takes off the difference. A later void still takes off its whole amount. |
| `CLEAR` | Forgets a half-keyed entry: its number, tag and VOID or REFUND. So does every key but the digits and those three. |
| `CANCEL` | Abandons the basket, as does the end of the day. |
| `TOTAL` | Adds the basket to the day's takings, even if it's below zero. |

## A journal
A journal is one or more records, each of which has all that was pressed on one till on one day. So journals can be joined with `cat`. Numbers are big-endian.

| Bytes | Field |
|-|-|
| 4 | `TJ01` |
| 2, 1, 1 | Year (up to 9999), month and day |
| 2, 1 | Shop and till |
| 4 | The number of keystrokes |
| | The keystrokes, five bits each, highest bit first, with zeros to fill the last byte |
| 4 | The CRC-32 of the record so far |

| Codes | Keys |
|-|-|
| 0 to 9 | The digits |
| 10 to 18 | TAG, VOID, REFUND, CORRECT, BUNDLE, DISCOUNT, CLEAR, CANCEL, TOTAL |
| 19 to 26 | The departments: CLOTHES, SHOES, BOOKS, MUSIC, TOYS, HOMEWARE, FURNITURE, OTHER |
