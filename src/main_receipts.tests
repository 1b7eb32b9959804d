// Tests of `statements --receipts`, through the real main.
import server/scenarios { CommandResult, run_command, write_file }
import ./chain
import ./fixtures { journal_of }
import ./main { lookalikes, refusal, run_with_receipts, with_journal, with_tool }

const doubtful_refunds = """
  DAY 2026-03-02 SHOP 1 TILL 1
  17 TAG 800 SHOES TOTAL
  23 TAG 800 SHOES TOTAL
  31 TAG 600 BOOKS 100 DISCOUNT TOTAL
  31 TAG 500 BOOKS TOTAL
  17 TAG 900 TOYS CORRECT 17 TAG 300 TOYS 23 TAG 300 TOYS TOTAL
  23 TAG 4000 FURNITURE 700 CLOTHES TOTAL
  17 TAG 1500 HOMEWARE TOTAL
  DAY 2026-03-05 SHOP 1 TILL 1
  REFUND 800 SHOES TOTAL
  REFUND 31 TAG 500 BOOKS TOTAL
  REFUND 300 TOYS REFUND 1000 OTHER TOTAL
  DAY 2026-03-06 SHOP 2 TILL 1
  REFUND 800 SHOES TOTAL
  REFUND 31 TAG 600 BOOKS TOTAL
  REFUND 1500 HOMEWARE TOTAL
  REFUND 200 CLOTHES TOTAL
  """

test "no receipts, or an empty file, leave refunds to be matched as usual" with scenarios {
  with_journal(doubtful_refunds, () => {
    expected = """
      Statement for donor 17
        Sold        Shop  Department  Price  Discount  Refund  Raised
        2026-03-02     1  shoes        8.00      0.00    0.00    8.00
        2026-03-02     1  toys         3.00      0.00    0.00    3.00
        2026-03-02     1  homeware    15.00      0.00  -15.00    0.00  returned 2026-03-06
        Total                                                   11.00

      Statement for donor 23
        Sold        Shop  Department  Price  Discount  Refund  Raised
        2026-03-02     1  shoes        8.00      0.00    0.00    8.00
        2026-03-02     1  toys         3.00      0.00    0.00    3.00
        2026-03-02     1  furniture   40.00      0.00    0.00   40.00
        Total                                                   51.00

      Statement for donor 31
        Sold        Shop  Department  Price  Discount  Refund  Raised
        2026-03-02     1  books        6.00     -1.00   -5.00    0.00  returned 2026-03-06
        2026-03-02     1  books        5.00      0.00   -5.00    0.00  returned 2026-03-05
        Total                                                    0.00

      Unmatched refunds
        Refunded                                    Tag     Department  Amount  Reason
        2026-03-05 shop 1 till 1 basket 1           no tag  shoes         8.00  could be donor 17's or donor 23's
        2026-03-05 shop 1 till 1 basket 3 refund 1  no tag  toys          3.00  could be donor 17's or donor 23's
        2026-03-05 shop 1 till 1 basket 3 refund 2  no tag  other        10.00  no sale is left that fits
        2026-03-06 shop 2 till 1 basket 1           no tag  shoes         8.00  could be donor 17's or donor 23's
        2026-03-06 shop 2 till 1 basket 4           no tag  clothes       2.00  no sale is left that fits

      Summary
        Donors                                          62.00
        Unattributed                                   -25.00
          Untagged goods                         7.00
          Unmatched refunds                    -31.00
          Refunds beyond what an item earned    -1.00
          Voids that canceled no item            0.00
          Discounts beyond their goods' price    0.00
        Net takings, as the old reader agrees           37.00

      """
    expect run_command("statements shop.tj") == CommandResult { stdout: expected }
    expect run_with_receipts("") == CommandResult { stdout: expected }
  })
}

test "later refunds' receipts settle earlier refunds too" with scenarios {
  with_journal(doubtful_refunds, () => {
    lines = """
      # Shop 2's refund book
      2026-03-06 shop 2 till 1 basket 2 from 2026-03-02 shop 1 till 1 basket 3

      2026-03-06 shop 2 till 1 basket 1 from 2026-03-02 shop 1 till 1 basket 2  # brown boots
      """
    expected = """
      Statement for donor 17
        Sold        Shop  Department  Price  Discount  Refund  Raised
        2026-03-02     1  shoes        8.00      0.00   -8.00    0.00  returned 2026-03-05
        2026-03-02     1  toys         3.00      0.00    0.00    3.00
        2026-03-02     1  homeware    15.00      0.00  -15.00    0.00  returned 2026-03-06
        Total                                                    3.00

      Statement for donor 23
        Sold        Shop  Department  Price  Discount  Refund  Raised
        2026-03-02     1  shoes        8.00      0.00   -8.00    0.00  returned 2026-03-06, by receipt
        2026-03-02     1  toys         3.00      0.00    0.00    3.00
        2026-03-02     1  furniture   40.00      0.00    0.00   40.00
        Total                                                   43.00

      Statement for donor 31
        Sold        Shop  Department  Price  Discount  Refund  Raised
        2026-03-02     1  books        6.00     -1.00   -5.00    0.00  returned 2026-03-06, by receipt
        2026-03-02     1  books        5.00      0.00   -5.00    0.00  returned 2026-03-05
        Total                                                    0.00

      Unmatched refunds
        Refunded                                    Tag     Department  Amount  Reason
        2026-03-05 shop 1 till 1 basket 3 refund 1  no tag  toys          3.00  could be donor 17's or donor 23's
        2026-03-05 shop 1 till 1 basket 3 refund 2  no tag  other        10.00  no sale is left that fits
        2026-03-06 shop 2 till 1 basket 4           no tag  clothes       2.00  no sale is left that fits

      Summary
        Donors                                         46.00
        Unattributed                                   -9.00
          Untagged goods                         7.00
          Unmatched refunds                    -15.00
          Refunds beyond what an item earned    -1.00
          Voids that canceled no item            0.00
          Discounts beyond their goods' price    0.00
        Net takings, as the old reader agrees          37.00

      """
    expect run_with_receipts(lines) == CommandResult { stdout: expected }
  })
}

test "a receipt may name an item, or a sale that isn't in the journals" with scenarios {
  with_journal(doubtful_refunds, () => {
    lines = """
      2026-03-05 shop 1 till 1 basket 3 refund 1 from 2026-03-02 shop 1 till 1 basket 5 item 3
      2026-03-05 shop 1 till 1 basket 3 refund 2 from 2026-03-02 shop 1 till 1 basket 6 item 1
      2026-03-06 shop 2 till 1 basket 3 from 2026-02-27 shop 2 till 1 basket 40
      2026-03-06 shop 2 till 1 basket 4 FROM 2026-03-02 shop 1 till 1 basket 6 ITEM 2
      """
    expected = """
      Statement for donor 17
        Sold        Shop  Department  Price  Discount  Refund  Raised
        2026-03-02     1  shoes        8.00      0.00    0.00    8.00
        2026-03-02     1  toys         3.00      0.00    0.00    3.00
        2026-03-02     1  homeware    15.00      0.00    0.00   15.00
        Total                                                   26.00

      Statement for donor 23
        Sold        Shop  Department  Price  Discount  Refund  Raised
        2026-03-02     1  shoes        8.00      0.00    0.00    8.00
        2026-03-02     1  toys         3.00      0.00   -3.00    0.00  returned 2026-03-05, by receipt
        2026-03-02     1  furniture   40.00      0.00  -10.00   30.00  returned 2026-03-05, by receipt
        Total                                                   38.00

      Statement for donor 31
        Sold        Shop  Department  Price  Discount  Refund  Raised
        2026-03-02     1  books        6.00     -1.00   -5.00    0.00  returned 2026-03-06
        2026-03-02     1  books        5.00      0.00   -5.00    0.00  returned 2026-03-05
        Total                                                    0.00

      Unmatched refunds
        Refunded                           Tag     Department  Amount  Reason
        2026-03-05 shop 1 till 1 basket 1  no tag  shoes         8.00  could be donor 17's or donor 23's
        2026-03-06 shop 2 till 1 basket 1  no tag  shoes         8.00  could be donor 17's or donor 23's
        2026-03-06 shop 2 till 1 basket 3  no tag  homeware     15.00  its sale isn't in the journals

      Summary
        Donors                                          64.00
        Unattributed                                   -27.00
          Untagged goods                         5.00
          Unmatched refunds                    -31.00
          Refunds beyond what an item earned    -1.00
          Voids that canceled no item            0.00
          Discounts beyond their goods' price    0.00
        Net takings, as the old reader agrees           37.00

      """
    expect run_with_receipts(lines) == CommandResult { stdout: expected }
  })
}

test "a line with an item outweighs the tag that was keyed" with scenarios {
  with_journal(doubtful_refunds, () => {
    lines = """
      # The refund was keyed with tag 31.
      2026-03-05 shop 1 till 1 basket 2 from 2026-03-02 shop 1 till 1 basket 1 item 1
      """
    expected = """
      Statement for donor 17
        Sold        Shop  Department  Price  Discount  Refund  Raised
        2026-03-02     1  shoes        8.00      0.00   -5.00    3.00  returned 2026-03-05, by receipt
        2026-03-02     1  toys         3.00      0.00    0.00    3.00
        2026-03-02     1  homeware    15.00      0.00  -15.00    0.00  returned 2026-03-06
        Total                                                    6.00

      Statement for donor 23
        Sold        Shop  Department  Price  Discount  Refund  Raised
        2026-03-02     1  shoes        8.00      0.00   -8.00    0.00  returned 2026-03-05
        2026-03-02     1  toys         3.00      0.00    0.00    3.00
        2026-03-02     1  furniture   40.00      0.00    0.00   40.00
        Total                                                   43.00

      Statement for donor 31
        Sold        Shop  Department  Price  Discount  Refund  Raised
        2026-03-02     1  books        6.00     -1.00   -5.00    0.00  returned 2026-03-06
        2026-03-02     1  books        5.00      0.00    0.00    5.00
        Total                                                    5.00

      Unmatched refunds
        Refunded                                    Tag     Department  Amount  Reason
        2026-03-05 shop 1 till 1 basket 3 refund 1  no tag  toys          3.00  could be donor 17's or donor 23's
        2026-03-05 shop 1 till 1 basket 3 refund 2  no tag  other        10.00  no sale is left that fits
        2026-03-06 shop 2 till 1 basket 1           no tag  shoes         8.00  no sale is left that fits
        2026-03-06 shop 2 till 1 basket 4           no tag  clothes       2.00  no sale is left that fits

      Summary
        Donors                                          54.00
        Unattributed                                   -17.00
          Untagged goods                         7.00
          Unmatched refunds                    -23.00
          Refunds beyond what an item earned    -1.00
          Voids that canceled no item            0.00
          Discounts beyond their goods' price    0.00
        Net takings, as the old reader agrees           37.00

      """
    expect run_with_receipts(lines) == CommandResult { stdout: expected }
  })
}

test "a bad line is refused, and nothing is printed" with scenarios {
  sold = "2026-03-02 shop 1 till 1 basket"
  (lines, reason) = each(
    (
      """
        2026-03-06 shop 2 till 1 basket 1 from {sold} 2
        2026-03-05 shop 1 till 1 basket 3 refund 1 from {sold} 5
        """,
      "line 2: the refund could be for item 2 or 3 in {sold} 5, so add `item N` to say which",
    ),
    (
      """
        2026-03-05 shop 1 till 1 basket 3 refund 1 from {sold} 5 item 1
        """,
      "line 1: {sold} 5 item 1 was voided, and voided items count when items are numbered",
    ),
    (
      """
        2026-03-06 shop 2 till 1 basket 1 from {sold} 1
        2026-03-06 shop 2 till 1 basket 2 from {sold} 3
        2026-03-05 shop 1 till 1 basket 1 from {sold} 1 item 1
        """,
      "line 3: line 1 already has {sold} 1 item 1, which can only come back once",
    ),
  )
  with_journal(doubtful_refunds, () => {
    expect run_with_receipts(lines) == refusal(1, "r.txt: {reason}")
  })
}

test "each bad line has its own message, and a comment needn't be UTF-8" with scenarios {
  with_journal(doubtful_refunds, () => {
    line = "2026-03-06 shop 2 till 1 basket 1 from 2026-03-02 shop 1 till 1 basket 1"
    pound: List<u8> = [0xa3]
    outcome = run_with_receipts(concat([line, pound, "\n{line} # ", pound, "8\n{line}"]))
    expect outcome == CommandResult { exit_code: 1, stderr: outcome.stderr }
    [first, second] = outcome.stderr.lines() else panic("two lines are bad")
    expect first.starts_with("tills: r.txt: line 1: expected `2026-03-05 shop 1 till 1")
    expect second == "tills: r.txt: line 3: line 2 already has this refund, so mend or remove one"
  })
}

test "an unreadable receipts file is refused, and so is a second one" with scenarios {
  with_journal(doubtful_refunds, () => {
    expect run_command("statements shop.tj --receipts gone")
      == refusal(2, "gone: no such file or folder")

    write_file("r.txt", "")
    expect run_command("statements shop.tj --receipts r.txt --receipts r.txt")
      == refusal(2, "--receipts was given twice (see --help)")
  })
}

test "a line without an item still needs the tag to fit" with scenarios {
  with_journal(lookalikes, () => {
    sold = "2026-05-01 shop 1 till 1 basket 5"
    expect run_with_receipts("2026-05-08 shop 1 till 1 basket 2 from {sold}\n") == refusal(
      1,
      "r.txt: line 1: no unvoided item in {sold} fits the refund (donor 32, shoes, 9.00), "
        + "so check the basket or add `item N`",
    )
  })
}

test "a line may name several items, which share its refund" with scenarios {
  with_journal(lookalikes, () => {
    lines = """
      2026-05-08 shop 1 till 1 basket 1 from 2026-05-01 shop 1 till 1 basket 2 item 1 2 3
      2026-05-08 shop 1 till 1 basket 2 from 2026-05-01 shop 1 till 1 basket 5 item 1  # keyed as 32
      2026-05-08 shop 1 till 1 basket 3 from 2026-05-01 shop 1 till 1 basket 4 item 3 1
      2026-05-08 shop 1 till 1 basket 4 from 2026-05-01 shop 1 till 1 basket 7 item 1 2
      """
    expected = """
      Statement for donor 1
        Sold        Shop  Department  Price  Discount  Refund  Raised
        2026-05-01     1  books        2.00     -0.34   -1.66    0.00  returned 2026-05-08, by receipt
        2026-05-01     1  books        2.00     -0.33   -1.67    0.00  returned 2026-05-08, by receipt
        Total                                                    0.00

      Statement for donor 2
        Sold        Shop  Department  Price  Discount  Refund  Raised
        2026-05-01     1  books        5.00      0.00    0.00    5.00
        Total                                                    5.00

      Statement for donor 3
        Sold        Shop  Department  Price  Discount  Refund  Raised
        2026-05-01     1  books        2.00     -0.33   -1.67    0.00  returned 2026-05-08, by receipt
        Total                                                    0.00

      Statement for donor 4
        Sold        Shop  Department  Price  Discount  Refund  Raised
        2026-05-01     1  toys         6.00      0.00   -3.33    2.67  returned 2026-05-08, by receipt
        2026-05-01     1  other        1.00      0.00    0.00    1.00
        Total                                                    3.67

      Statement for donor 6
        Sold        Shop  Department  Price  Discount  Refund  Raised
        2026-05-01     1  homeware     4.00     -0.50   -3.50    0.00  returned 2026-05-08, by receipt
        Total                                                    0.00

      Statement for donor 7
        Sold        Shop  Department  Price  Discount  Refund  Raised
        2026-05-01     1  homeware     4.00     -0.50   -3.50    0.00  returned 2026-05-08, by receipt
        Total                                                    0.00

      Statement for donor 9
        Sold        Shop  Department  Price  Discount  Refund  Raised
        2026-05-01     1  music        4.50      0.00    0.00    4.50
        2027-11-03     1  music        4.50      0.00   -4.50    0.00  returned 2027-11-03
        Total                                                    4.50

      Statement for donor 17
        Sold        Shop  Department  Price  Discount  Refund  Raised
        2026-05-01     1  clothes      8.00      0.00    0.00    8.00
        2027-11-01     1  clothes      8.00      0.00   -8.00    0.00  returned 2027-11-03
        Total                                                    8.00

      Statement for donor 23
        Sold        Shop  Department  Price  Discount  Refund  Raised
        2026-05-01     1  shoes        9.00      0.00   -9.00    0.00  returned 2026-05-08, by receipt
        Total                                                    0.00

      Statement for donor 32
        Sold        Shop  Department  Price  Discount  Refund  Raised
        2026-05-01     1  shoes        9.00      0.00    0.00    9.00
        Total                                                    9.00

      Unmatched refunds
        None

      Summary
        Donors                                        30.17
        Unattributed                                   0.33
          Untagged goods                        1.33
          Unmatched refunds                     0.00
          Refunds beyond what an item earned   -1.00
          Voids that canceled no item           0.00
          Discounts beyond their goods' price   0.00
        Net takings, as the old reader agrees         30.50

      """
    expect run_with_receipts(lines) == CommandResult { stdout: expected }
  })
}

test "two lines can't have an item in common" with scenarios {
  with_journal(lookalikes, () => {
    sold = "2026-05-01 shop 1 till 1 basket 4"
    lines = """
      2026-05-08 shop 1 till 1 basket 3 from {sold} item 1 3
      2026-05-08 shop 1 till 1 basket 1 from {sold} item 2 1
      """
    expect run_with_receipts(lines) == refusal(
      1,
      "r.txt: line 2: line 1 already has {sold} item 1, which can only come back once",
    )
  })
}

test "the order of the receipts never changes the output" with scenarios {
  with_tool(
    () => for seed in 0..100 {
      truth = chain.trade(u64(seed), keeps_receipts: true)
      write_file("shop.tj", journal_of(truth.script))
      outcome = run_with_receipts(truth.receipts.join("\n"))
      expect outcome == CommandResult { stdout: outcome.stdout }
      expect run_with_receipts(truth.receipts.reversed().join("\n")) == outcome
    }
  )
}
