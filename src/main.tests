// These tests run the real main, and the real C module, on a simulated machine. The helpers
// that come first are shared with main_*.tests, which each have one subject.
import server/scenarios {
  CommandResult, check_all_or_nothing, check_concurrent, read_file_bytes, run_command, write_file,
}
import ./fixtures { journal_of }
import ./old_till { OldTill }

pub const march: [u8] = embed "../examples/march.keys"

// Each refund is keyed like goods that it may not be for: another donor's, or another year's.
pub const lookalikes = """
  DAY 2026-05-01 SHOP 1 TILL 1
  17 TAG 800 CLOTHES  9 TAG 450 MUSIC  TOTAL
  BUNDLE  1 TAG 200 BOOKS  1 TAG 200 BOOKS  3 TAG 200 BOOKS  500 BUNDLE  TOTAL
  2 TAG 500 BOOKS  TOTAL
  4 TAG 600 TOYS  4 TAG 100 OTHER  300 TOYS  TOTAL
  23 TAG 900 SHOES  TOTAL
  32 TAG 900 SHOES  TOTAL
  6 TAG 400 HOMEWARE  7 TAG 400 HOMEWARE  100 DISCOUNT  TOTAL

  DAY 2026-05-08 SHOP 1 TILL 1
  REFUND 500 BOOKS  TOTAL
  REFUND 32 TAG 900 SHOES  TOTAL
  REFUND 500 TOYS  TOTAL
  REFUND 800 HOMEWARE  TOTAL

  DAY 2027-11-01 SHOP 1 TILL 1
  17 TAG 800 CLOTHES  TOTAL

  DAY 2027-11-03 SHOP 1 TILL 1
  REFUND 17 TAG 800 CLOTHES  TOTAL
  REFUND 450 MUSIC  TOTAL

  DAY 2027-11-03 SHOP 1 TILL 2
  9 TAG 450 MUSIC  TOTAL
  """

pub fn with_tool(scene: fn()) {
  scenarios.run(main, autostart: false, files: [("march.keys", march)], scene)
}

// Starts the scene with the script in shop.keys, and its journal in shop.tj.
pub fn with_journal(keyed: [u8], scene: fn()) {
  with_tool(() => {
    write_file("shop.keys", keyed)
    expect run_command("record shop.keys --out shop.tj") == CommandResult {}
    scene()
  })
}

// Saves these lines as r.txt, and runs `statements` on shop.tj with them.
pub fn run_with_receipts(lines: [u8], options: Str = "") -> CommandResult {
  write_file("r.txt", lines)
  run_command("statements shop.tj --receipts r.txt {options}")
}

pub fn refusal(exit_code: u8, message: Str) -> CommandResult {
  CommandResult { exit_code, stderr: "tills: {message}\n" }
}

// Has the old reader's next answer be a penny short on the last day.
pub fn spoil_old_reader() {
  var totals = OldTill.daily_totals(read_file_bytes("shop.tj") else panic("it was recorded"))
  totals[2].takings -= 0.01
  OldTill.daily_totals.answer_next(totals)
}

pub const disagreement = "2026-03-05 shop 1 till 1 took -17.00, but the old reader says -17.01"

// Returns the rows of a donor's printed statement, and its total in pence.
pub fn printed_for(donor: Int, output: Str) -> (List<Text>, Int) {
  for block in output.split_text("\n\n") {
    lines = block.lines().map(line => line.words().list().join(" "))
    if not "{lines[0]} ".starts_with("Statement for donor {donor} ") { continue }
    total = lines[lines.size - 1].trim_prefix("Total ").replace(".", "").to_int()
    return (copy lines[2..lines.size - 1], total else panic("a statement ends with its total"))
  }

  ([], 0)
}

expect printed_for(1, "Statement for donor 17\n  Sold\n  Total 1.66\n") == ([], 0)

test "record saves a journal, and never replaces one" with scenarios {
  with_tool(() => {
    expect run_command("record march.keys --out march.tj") == CommandResult {}
    saved = read_file_bytes("march.tj") else panic("it was just saved")
    expect OldTill.daily_totals(saved).map(total => total.takings) == [26.50, 23, -17]

    write_file("other.keys", "DAY 2026-04-01 SHOP 1 TILL 1")
    expect run_command("record other.keys --out march.tj")
      == refusal(3, "march.tj: it already exists")
    expect read_file_bytes("march.tj") == saved
  })
}

test "record says what's wrong with a script, and saves nothing" with scenarios {
  with_tool(() => {
    write_file("bad.keys", "DAY 2026-04-01 SHOP 1 TILL 1\n100 hats")
    expect run_command("record bad.keys --out j")
      == refusal(1, "bad.keys: line 2: there's no key called hats")
    expect run_command("record missing --out j") == refusal(2, "missing: no such file or folder")
    expect read_file_bytes("j") is none
  })
}

test "record takes the last of a repeated --out" with scenarios {
  with_tool(() => {
    expect run_command("record march.keys --out first.tj --out last.tj") == CommandResult {}
    expect read_file_bytes("first.tj") is none and read_file_bytes("last.tj") is not none
  })
}

test "record accepts a repeated day, which the other commands refuse" with scenarios {
  with_journal("DAY 2026-03-02 SHOP 1 TILL 1\n".repeat(2), () => {
    expect run_command("{each("takings", "baskets", "statements")} shop.tj")
      == refusal(1, "2026-03-02 shop 1 till 1 is in the journals twice")
  })
}

test "whatever fails, a journal is saved whole or not at all" with scenarios {
  with_tool(() => check_all_or_nothing("record march.keys --out march.tj"))
}

test "of two runs that record to one name, one is refused" with scenarios {
  with_tool(() => {
    write_file("other.keys", "DAY 2026-04-01 SHOP 1 TILL 1")
    check_concurrent("record march.keys --out j", "record other.keys --out j")
  })
}

test "takings lists the days in order, whatever order the files are in" with scenarios {
  with_journal(march, () => {
    write_file("b.tj", journal_of("DAY 2026-03-02 SHOP 1 TILL 2\n5 TOYS TOTAL"))
    expected = """
      Day                       Baskets  Takings  Old reader
      2026-03-02 shop 1 till 1        3    26.50       26.50
      2026-03-02 shop 1 till 2        1     0.05        0.05
      2026-03-02 shop 2 till 1        1    23.00       23.00
      2026-03-05 shop 1 till 1        3   -17.00      -17.00
      Total                           8    32.55       32.55

      """
    expect run_command(each("takings shop.tj b.tj", "takings b.tj shop.tj"))
      == CommandResult { stdout: expected }
  })
}

test "takings marks a day on which the readers differ, and fails" with scenarios {
  with_journal(march, () => {
    spoil_old_reader()
    outcome = run_command("takings shop.tj")
    expect outcome == CommandResult { ..refusal(1, disagreement), stdout: outcome.stdout }
    expect outcome.stdout.lines().map(line => line.ends_with("DIFFERENT"))
      == [false, false, false, true, false]
  })
}

test "baskets shows what became of each entry" with scenarios {
  keyed = """
    DAY 2026-03-02 SHOP 1 TILL 1
    17 TAG 1200 CLOTHES 23 TAG 500 TOYS 300 TOYS 150 DISCOUNT VOID 500 TOYS TOTAL
    REFUND 800 SHOES VOID 5 TOYS 100 DISCOUNT TOTAL
    """
  with_journal(keyed, () => {
    expected = """
      2026-03-02 shop 1 till 1 basket 1
        Sold     donor 17  clothes  12.00  10.80
        Voided   donor 23  toys      5.00   0.00
        Sold     no tag    toys      3.00   2.70
        Takings                            13.50

      2026-03-02 shop 1 till 1 basket 2
        Refund           no tag  shoes  8.00  -8.00
        Stray void       no tag  toys   0.05  -0.05
        Excess discount                       -1.00
        Takings                               -9.05


      """
    expect run_command("baskets shop.tj") == CommandResult { stdout: expected }
  })
}

// Its figures were checked by hand.
const march_statements: [u8] = embed "../examples/march.txt"

test "statements prints each donor's, the unmatched refunds and a summary" with scenarios {
  with_journal(march, () => {
    expect run_command("statements shop.tj")
      == CommandResult { stdout: march_statements.utf8_lossy() }
  })
}

test "the summary has a line for each kind of unattributed money" with scenarios {
  with_journal("DAY 2026-03-02 SHOP 1 TILL 1\nVOID 5 TOYS 100 DISCOUNT TOTAL", () => {
    expected = """
      Unmatched refunds
        None

      Summary
        Donors                                         0.00
        Unattributed                                  -1.05
          Untagged goods                        0.00
          Unmatched refunds                     0.00
          Refunds beyond what an item earned    0.00
          Voids that canceled no item          -0.05
          Discounts beyond their goods' price  -1.00
        Net takings, as the old reader agrees         -1.05

      """
    expect run_command("statements shop.tj") == CommandResult { stdout: expected }
  })
}

test "an unmatched refund is numbered if its basket has several, as baskets lists them"
    with scenarios {
  keyed = """
    DAY 2026-03-02 SHOP 1 TILL 1
    500 TOYS TOTAL
    REFUND 500 TOYS REFUND 1 BOOKS CORRECT REFUND 2 BOOKS TOTAL
    REFUND 3 BOOKS CORRECT REFUND 4 BOOKS TOTAL
    """
  with_journal(keyed, () => {
    expect run_command("statements shop.tj").stdout.lines()[2..4] == [
      "  2026-03-02 shop 1 till 1 basket 2 refund 2  no tag  books         0.02  no sale is left that fits",
      "  2026-03-02 shop 1 till 1 basket 3           no tag  books         0.04  no sale is left that fits",
    ]
  })
}

test "a refund falls on the latest of like items, even another till's that day" with scenarios {
  with_journal(lookalikes, () => {
    expected = """
      Statement for donor 9 from 2027-04-06
        Sold        Shop  Department  Price  Discount  Refund  Raised
        2027-11-03     1  music        4.50      0.00   -4.50    0.00  returned 2027-11-03
        Total                                                    0.00

      Statement for donor 17 from 2027-04-06
        Sold        Shop  Department  Price  Discount  Refund  Raised
        2027-11-01     1  clothes      8.00      0.00   -8.00    0.00  returned 2027-11-03
        Total                                                    0.00

      Unmatched refunds from 2027-04-06
        None

      Summary from 2027-04-06
        Donors                                       0.00
        Unattributed                                 0.00
          Untagged goods                       0.00
          Unmatched refunds                    0.00
          Refunds beyond what an item earned   0.00
          Voids that canceled no item          0.00
          Discounts beyond their goods' price  0.00
        Net takings, as the old reader agrees        0.00

      """
    expect run_command("statements shop.tj --from 2027-04-06") == CommandResult { stdout: expected }
  })
}

test "journals that can't be trusted are refused, and nothing is printed" with scenarios {
  command = each("takings", "baskets", "statements")
  with_journal(march, () => {
    expect run_command("{command} shop.tj shop.tj")
      == refusal(1, "2026-03-02 shop 1 till 1 is in the journals twice")
    expect run_command("{command} shop.tj shop.keys")
      == refusal(1, "shop.keys: the data at byte 0 isn't a till's record")
    expect run_command("{command} shop.tj gone") == refusal(2, "gone: no such file or folder")
    expect run_command(command).exit_code == 2
  })
}

test "neither baskets nor statements prints anything if the readers differ" with scenarios {
  with_journal(march, () => {
    spoil_old_reader()
    expect run_command(each("baskets shop.tj", "statements shop.tj")) == refusal(1, disagreement)
  })
}
