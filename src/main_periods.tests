// Tests of `statements --from` and `--to`, through the real main.
import server/scenarios { CommandResult, run_command, write_file }
import ./chain
import ./fixtures { journal_of }
import ./main {
  disagreement, march, printed_for, refusal, run_with_receipts, spoil_old_reader, with_journal,
  with_tool,
}

// Trading in three tax years, which start on April 6.
const three_years = """
  DAY 2026-04-05 SHOP 1 TILL 1
  17 TAG 300 TOYS  9 TAG 450 MUSIC  150 OTHER  TOTAL
  REFUND 450 MUSIC  TOTAL
  REFUND 75 OTHER  VOID 20 TOYS  TOTAL

  DAY 2026-04-06 SHOP 1 TILL 1
  17 TAG 1200 CLOTHES  23 TAG 300 BOOKS  150 DISCOUNT  TOTAL
  23 TAG 800 SHOES  31 TAG 800 SHOES  200 BOOKS  TOTAL

  DAY 2026-11-20 SHOP 2 TILL 1
  REFUND 1200 CLOTHES  TOTAL
  REFUND 800 SHOES  TOTAL

  DAY 2027-04-05 SHOP 2 TILL 1
  31 TAG 1500 HOMEWARE  TOTAL
  REFUND 999 HOMEWARE  TOTAL

  DAY 2027-04-06 SHOP 1 TILL 1
  17 TAG 4000 FURNITURE  42 TAG 4000 FURNITURE  TOTAL
  REFUND 4000 FURNITURE  TOTAL
  """

const years_receipts = """
  2026-11-20 shop 2 till 1 basket 2 from 2026-04-06 shop 1 till 1 basket 2 item 2
  2027-04-06 shop 1 till 1 basket 2 from 2027-04-06 shop 1 till 1 basket 1 item 2
  """

test "a tax year has just its own sales, refunds and takings" with scenarios {
  with_journal(three_years, () => {
    expected = """
      Statement for donor 17 from 2026-04-06 to 2027-04-05
        Sold        Shop  Department  Price  Discount  Refund  Raised
        2026-04-06     1  clothes     12.00     -1.20  -10.80    0.00  returned 2026-11-20
        Total                                                    0.00

      Statement for donor 23 from 2026-04-06 to 2027-04-05
        Sold        Shop  Department  Price  Discount  Refund  Raised
        2026-04-06     1  books        3.00     -0.30    0.00    2.70
        2026-04-06     1  shoes        8.00      0.00    0.00    8.00
        Total                                                   10.70

      Statement for donor 31 from 2026-04-06 to 2027-04-05
        Sold        Shop  Department  Price  Discount  Refund  Raised
        2026-04-06     1  shoes        8.00      0.00   -8.00    0.00  returned 2026-11-20, by receipt
        2027-04-05     2  homeware    15.00      0.00    0.00   15.00
        Total                                                   15.00

      Unmatched refunds from 2026-04-06 to 2027-04-05
        Refunded                           Tag     Department  Amount  Reason
        2027-04-05 shop 2 till 1 basket 2  no tag  homeware      9.99  no sale is left that fits

      Summary from 2026-04-06 to 2027-04-05
        Donors                                        25.70
        Unattributed                                  -9.19
          Untagged goods                        2.00
          Unmatched refunds                    -9.99
          Refunds beyond what an item earned   -1.20
          Voids that canceled no item           0.00
          Discounts beyond their goods' price   0.00
        Net takings, as the old reader agrees         16.51

      """
    expect run_with_receipts(years_receipts, "--from 2026-04-06 --to 2027-04-05")
      == CommandResult { stdout: expected }
  })
}

test "--from alone leaves the end open" with scenarios {
  with_journal(three_years, () => {
    expected = """
      Statement for donor 17 from 2027-04-06
        Sold        Shop  Department  Price  Discount  Refund  Raised
        2027-04-06     1  furniture   40.00      0.00    0.00   40.00
        Total                                                   40.00

      Statement for donor 42 from 2027-04-06
        Sold        Shop  Department  Price  Discount  Refund  Raised
        2027-04-06     1  furniture   40.00      0.00    0.00   40.00
        Total                                                   40.00

      Unmatched refunds from 2027-04-06
        Refunded                           Tag     Department  Amount  Reason
        2027-04-06 shop 1 till 1 basket 2  no tag  furniture    40.00  could be donor 17's or donor 42's

      Summary from 2027-04-06
        Donors                                          80.00
        Unattributed                                   -40.00
          Untagged goods                         0.00
          Unmatched refunds                    -40.00
          Refunds beyond what an item earned     0.00
          Voids that canceled no item            0.00
          Discounts beyond their goods' price    0.00
        Net takings, as the old reader agrees           40.00

      """
    expect run_command("statements shop.tj --from 2027-04-06") == CommandResult { stdout: expected }
  })
}

test "--to alone leaves the start open" with scenarios {
  with_journal(three_years, () => {
    expected = """
      Statement for donor 9 to 2026-04-05
        Sold        Shop  Department  Price  Discount  Refund  Raised
        2026-04-05     1  music        4.50      0.00   -4.50    0.00  returned 2026-04-05
        Total                                                    0.00

      Statement for donor 17 to 2026-04-05
        Sold        Shop  Department  Price  Discount  Refund  Raised
        2026-04-05     1  toys         3.00      0.00    0.00    3.00
        Total                                                    3.00

      Unmatched refunds to 2026-04-05
        Refunded                           Tag     Department  Amount  Reason
        2026-04-05 shop 1 till 1 basket 3  no tag  other         0.75  no sale is left that fits

      Summary to 2026-04-05
        Donors                                        3.00
        Unattributed                                  0.55
          Untagged goods                        1.50
          Unmatched refunds                    -0.75
          Refunds beyond what an item earned    0.00
          Voids that canceled no item          -0.20
          Discounts beyond their goods' price   0.00
        Net takings, as the old reader agrees         3.55

      """
    expect run_command("statements shop.tj --to 2026-04-05") == CommandResult { stdout: expected }
  })
}

test "a period with no trading has a summary of zeros" with scenarios {
  with_journal(three_years, () => {
    expected = """
      Unmatched refunds from 2026-12-25 to 2026-12-25
        None

      Summary from 2026-12-25 to 2026-12-25
        Donors                                       0.00
        Unattributed                                 0.00
          Untagged goods                       0.00
          Unmatched refunds                    0.00
          Refunds beyond what an item earned   0.00
          Voids that canceled no item          0.00
          Discounts beyond their goods' price  0.00
        Net takings, as the old reader agrees        0.00

      """
    expect run_command("statements shop.tj --from 2026-12-25 --to 2026-12-25")
      == CommandResult { stdout: expected }
  })
}

test "a refund in a different period from its sale has a line in each one's summary"
    with scenarios {
  with_journal(three_years, () => {
    sold = """
      Summary from 2026-04-06 to 2026-11-19
        Donors                                        10.70
        Unattributed                                  20.80
          Untagged goods                        2.00
          Unmatched refunds                     0.00
          Refunds beyond what an item earned    0.00
          Voids that canceled no item           0.00
          Discounts beyond their goods' price   0.00
          Refunds paid after the period        18.80
        Net takings, as the old reader agrees         31.50
      """
    refunded = """
      Summary from 2026-11-20 to 2027-04-05
        Donors                                          15.00
        Unattributed                                   -29.99
          Untagged goods                         0.00
          Unmatched refunds                     -9.99
          Refunds beyond what an item earned    -1.20
          Voids that canceled no item            0.00
          Discounts beyond their goods' price    0.00
          Refunds for sales before the period  -18.80
        Net takings, as the old reader agrees          -14.99
      """
    before = run_with_receipts(years_receipts, "--to 2026-11-19 --from 2026-04-06").stdout.lines()
    expect before[2].ends_with("-10.80    0.00  returned 2026-11-20")
    expect before.last_items(10) == sold.lines()
    after = run_with_receipts(years_receipts, "--from 2026-11-20 --to 2027-04-05").stdout.lines()
    expect after.last_items(10) == refunded.lines()
  })
}

test "a wrong period is refused, whether or not the journals can be read" with scenarios {
  journal = each("shop.tj", "shop.keys")
  form = "has to be a real date, written as in 2026-04-06, and not"
  (options, message) = each(
    ("--from 2027-04-06 --to 2027-04-05", "--from 2027-04-06 is later than --to 2027-04-05"),
    ("--to 2027-02-29", "--to {form} \"2027-02-29\""),
    ("--from 6/4/2026", "--from {form} \"6/4/2026\""),
    ("--from 2026-04-06 --from 2026-04-06", "--from was given twice (see --help)"),
    ("--to 2026-04-05 --to=2027-04-05", "--to was given twice (see --help)"),
  )
  with_journal(three_years, () => {
    expect run_command("statements {journal} {options}") == refusal(2, message)
  })
}

test "journals and receipts are checked outside the period too" with scenarios {
  with_journal(three_years, () => {
    command = "statements shop.tj --from 2026-04-06 --to 2027-04-05"
    write_file("slip.receipts", years_receipts.replace("basket 1 item 2", "basket 1 item 3"))
    outcome = run_command("{command} --receipts slip.receipts")
    expect outcome == CommandResult { exit_code: 1, stderr: outcome.stderr }
    expect outcome.stderr.starts_with("tills: slip.receipts: line 2: ")

    write_file("again.tj", journal_of("DAY 2026-04-05 SHOP 1 TILL 1"))
    expect run_command("{command} again.tj")
      == refusal(1, "2026-04-05 shop 1 till 1 is in the journals twice")
  })
}

test "the readers have to agree outside the period too" with scenarios {
  with_journal(march, () => {
    spoil_old_reader()
    expect run_command("statements shop.tj --to 2026-03-02") == refusal(1, disagreement)
  })
}

test "wherever the calendar is split, a donor's statements make up their whole one" with scenarios {
  parts = each(
    "--to 2026-03-02,--from 2026-03-03",
    "--to 2026-03-03,--from 2026-03-04",
    "--to 2026-03-01,--from 2026-03-02 --to 2026-03-02,--from 2026-03-03 --to 2026-03-03,--from 2026-03-04",
  )
  with_tool(
    () => for seed in 0..50 {
      truth = chain.trade(u64(seed), keeps_receipts: seed % 2 == 0)
      write_file("shop.tj", journal_of(truth.script))
      whole = run_with_receipts(truth.receipts.join("\n")).stdout
      outputs = parts.split(',')
        .map(part => run_command("statements shop.tj --receipts r.txt {part}").stdout)
      for donor in 1..=2 {
        found = outputs.map(output => printed_for(donor, output))
        expect (found.flat_map(each => each.0), found.sum(each => each.1))
          == printed_for(donor, whole)
        expect found.sum(each => each.1) == truth.raised(donor)
      }
    }
  )
}
