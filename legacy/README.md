# The old tills
till.c is the C module that records journals. It's plain C, and knows nothing of the command that calls it.

## A journal
A journal is one or more records, each of which has all that was pressed on one till on one day. So journals can be joined with `cat`. Numbers are big-endian.

| Bytes | Field |
|-|-|
| 4 | `TJ01` |
| 2, 1, 1 | Year (up to 9999), month and day |
| 2, 1 | Shop and till |
| 4 | The number of keystrokes |
| | The keystrokes, five bits each, highest bit first, with zeros to fill the last byte |
| 4 | The CRC-32 of the record so far |

| Codes | Keys |
|-|-|
| 0 to 9 | The digits |
| 10 to 18 | TAG, VOID, REFUND, CORRECT, BUNDLE, DISCOUNT, CLEAR, CANCEL, TOTAL |
| 19 to 26 | The departments: CLOTHES, SHOES, BOOKS, MUSIC, TOYS, HOMEWARE, FURNITURE, OTHER |
