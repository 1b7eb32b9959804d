# Reviews

## 2027-01-09, at 0def20b
I found two small bugs, both in reading a receipts file, and none in the accounts.

### What I tried
- 6,000 random chains, against a separate model that I wrote for this review. They had ties, voids, corrections, bundles, discounts, half-keyed entries, good and bad receipts, and periods. Every printed line and every bad line's number agreed.
- A journal cut at every byte, with every bit flipped, given twice, linked and piped in. All the damage was refused, except cuts exactly between days.
- 22 odd dates for `--from`, repeated and misplaced options, `record` onto a file or a link, and receipts with other line endings, encodings and spaces.
- Three years in 20 shops (4.5 s, 1.6 GB), a year with 20,000 prices (3 s), years with one owner, and a basket of 200,000 items at the largest price.

### Bugs
Both use the journal from `tmp/main record examples/march.keys --out tmp/march.tj`.

**1. A receipts file whose lines end in a bare CR is ignored without a word, if it starts with a comment.** Such files are rare, but "Macintosh" text is saved that way.

    tr '\n' '\r' < examples/march.receipts > tmp/cr
    tmp/main statements tmp/march.tj --receipts tmp/cr

- Right: donor 23 has 11.37 and donor 31 has 15.00, as with LF or CR LF, or else the file is refused. README.md says that each line ties a refund to its sale or is reported.
- Seen: exit 0, nothing on standard error, and the same output as with no receipts. Donor 23 is told 12.37, and donor 31 is told 23.00.

**2. Two good receipts files are refused once they're joined, if the second starts with a byte order mark.** Some Windows editors write one.

    (printf '\357\273\277'; sed -n 2p examples/march.receipts) > tmp/a
    (printf '\357\273\277'; sed -n 3p examples/march.receipts) > tmp/b
    cat tmp/a tmp/b > tmp/ab
    tmp/main statements tmp/march.tj --receipts tmp/ab

- Right: the same statements as with examples/march.receipts. Each file is accepted alone, and README.md says to "join the shops' files first". At the least, the message should name the mark, since staff can't see it.
- Seen: exit 1, and ``line 2: expected `2026-03-05 shop 1 till 1 basket 3 refund 2 from …` or the like``, for a line that looks just like that.

### For the owner to decide
I tried each of these. They follow the rules as written, but could hurt a donor. README.md's limits didn't mention the first five.

1. **A refund can go to last year's item, so that no letter ever shows it.** Donor 1's 8.00 shoes sell on 2026-03-02, and another pair on 2027-04-01, followed at once by `REFUND 1 TAG 800 SHOES`. The earliest pair is charged, 13 months after its sale. So the letter for 2026-27 says 8.00, and the earlier year, whose letter has gone, drops to 0.00. Should the latest of like items be charged, now that there are tax years?
2. **A part refund can be charged to the wrong donor.** With `1 TAG 1000 CLOTHES TOTAL 2 TAG 500 CLOTHES TOTAL REFUND 500 CLOTHES TOTAL`, donor 2 loses 5.00, even if it was half of donor 1's coat. Nothing is listed. A receipt is the remedy.
3. **A discount stays when the item that it was meant for is voided.** With `1 TAG 1000 CLOTHES 2 TAG 20000 FURNITURE 2000 DISCOUNT VOID 2 TAG 20000 FURNITURE TOTAL`, donor 1's coat raises 0.00. It's the same for the rest of a bundle.
4. **A void's department outweighs its tag.** With `1 TAG 500 BOOKS 2 TAG 500 TOYS VOID 1 TAG 500 TOYS TOTAL`, donor 2's toy is canceled, though the void had donor 1's tag.
5. **Joining receipts files can lose a line.** If one file ends in a comment with no newline, `cat` makes the next file's first line part of that comment, with no warning.
6. **A guessed void can decide a refund.** With `1 TAG 500 BOOKS 2 TAG 500 BOOKS VOID 500 BOOKS TOTAL REFUND 500 BOOKS TOTAL`, donor 1 is charged, though the book that was kept could be either donor's. If the refund has donor 2's tag, it's unmatched, and donor 1 keeps 5.00.
7. **A refund of one item's exact price can go to another item.** After `1 TAG 1000 CLOTHES 1 TAG 600 CLOTHES 600 DISCOUNT TOTAL`, a tagged refund of 6.00 is charged to the 10.00 item. One of 10.00 is then unmatched, and the donor is told 4.00 though both came back.
8. **With no time limit, any smaller refund fits a discounted item.** A 100.00 coat with 1.00 off was marked as returned, for a 3.00 refund in another shop two years later.
9. **Some mistakes give statements that look right.** A journal that's cut between days is accepted. A receipt with the wrong till leaves its donor uncharged, and is only listed as `its sale isn't in the journals`. An item that comes back after its year has ended isn't on the next year's statement.

### Also noticed
- README.md says that a refund's time doesn't depend on how many sales there are. It does if nearly all of a price's sales come back: 80,000 sales on one till, each for a different donor and each refunded at once without a tag, take 15 s, and half as many take 3.5 s. No real shop comes near that.
- NOTES.md says that a returned item still makes refunds doubtful if its own refund could have been for another of that owner's. The program rightly makes an exception where those items are identical, but NOTES.md doesn't give it.

## 2027-01-09, second review, at fe6c212
I looked where the review above didn't. I found one small bug, in `record`, and none in the accounts. Both of the bugs above are still there.

### What I tried
- `baskets` and `takings` on 20,000 days of random keystrokes (168,000 baskets), against a separate model, in journals that the C module didn't write. Every basket's and day's line agreed. `statements` was the same however the days were shuffled among files.
- The C module alone, under the address and undefined-behavior sanitizers, on 2 million records. Half had a byte changed and the checksum mended.
- `record` with odd scripts and headings, killed partway, stopped by a limit on file size, and run eight times at once to one name. Each journal was saved whole or not at all.
- A journal replaced during 600 runs, 29,200 journal files at once (1 s), 100,000 bad receipts, slow, full and closed outputs, and the program run through a link.
- Seven years in 20 shops (17 s, 3.8 GB), a year with a random discount on nearly every basket (7 s), and 200,000 huge discounts in one basket.

### Bugs
**1. `record` drops a script's keystrokes without a word, if its lines end in a bare CR and its first heading has a comment.** It's like the first bug above, but in the other text file that the program reads, and rarer.

    printf 'DAY 2026-03-02 SHOP 1 TILL 1 # Monday\r1 TAG 500 BOOKS TOTAL\r' > tmp/cr.keys
    tmp/main record tmp/cr.keys --out tmp/cr.tj
    tmp/main takings tmp/cr.tj

- Right: one basket and takings of 5.00, or else the script is refused, as it is without the comment.
- Seen: exit 0, nothing on standard error, and a journal with no baskets and takings of 0.00, which both readers accept.

### For the owner to decide
I tried each of these. They follow the rules as written, but could hurt a donor. In the first four, the wrong donor loses money, nothing is listed, and **a true receipt can't put it right**.

1. **One refund for several items, such as a whole bundle, is charged to another donor.** With `BUNDLE 1 TAG 200 BOOKS 1 TAG 200 BOOKS 1 TAG 200 BOOKS 500 BUNDLE TOTAL 2 TAG 500 BOOKS TOTAL REFUND 500 BOOKS TOTAL`, where the bundle came back, donor 2 is told 0.00 and donor 1 keeps 5.00. The bundle's receipt is refused, since 5.00 is more than an item's price. Should a line be able to name several items?
2. **A mistyped tag outweighs the customer's receipt.** With `1 TAG 500 BOOKS TOTAL 2 TAG 500 BOOKS TOTAL REFUND 2 TAG 500 BOOKS TOTAL`, a receipt for basket 1 is refused, even with `item 1`. It has to be removed to get any statements, and then donor 2 is charged.
3. **REFUND pressed in place of VOID falls on an earlier sale.** With `2 TAG 500 BOOKS TOTAL 1 TAG 500 BOOKS REFUND 500 BOOKS TOTAL`, donor 2 is charged, and donor 1 is told 5.00 for a book that nobody paid for. A receipt can't name the refund's own basket.
4. **A void keyed just after TOTAL can cancel the next customer's item.** With `1 TAG 500 BOOKS TOTAL 2 TAG 500 TOYS VOID 1 TAG 500 BOOKS TOTAL`, donor 2's toy is canceled, though both its tag and its department differ from the void's. Donor 2 gets no statement, and donor 1 keeps 5.00. Should a void that shares only a price cancel anything?
5. **After a guessed void, a statement can say `by receipt` of the wrong donor's item.** In case 6 of the review above, if donor 2's book was the one that was kept, its receipt with `item 2` is refused. Without `item 2`, it's accepted, and donor 1 is charged.
6. **An item can't be refunded in two parts.** A 10.00 coat gets 2.00 back for a mark, and later the other 8.00. The second receipt is refused. With just the first, the 8.00 is unmatched, and the donor is told 8.00.
7. **Some slips at the till lose a donor's sale, with no warning.** `17 TAG TAG 450 BOOKS TOTAL` is untagged. A basket with no TOTAL at the end of the day isn't shown even by `baskets`. Tags 12345678 and 12345679 share one statement, for donor 1234567.

### Also noticed
- `record` accepts a script that repeats a day, and saves a journal that the other commands refuse. README.md says that a repeated day exits with 1.
- `… is in the journals twice` names neither file, which makes it hard to find among thousands.
- Under a tiny limit on file size (`ulimit -f 8`), calling the C module panics, with `too many open files`. It works under `ulimit -f 1000`, so no real user should see that.
