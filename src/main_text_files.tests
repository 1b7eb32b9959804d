// Tests that scripts and receipts are read however they were saved, through the real main.
import random
import server/scenarios { CommandResult, read_file_bytes, run_command, write_file }
import ./chain
import ./fixtures { journal_of }
import ./main {
  lookalikes, march, printed_for, refusal, run_with_receipts, with_journal, with_tool,
}

const march_receipts: [u8] = embed "../examples/march.receipts"

test "receipts whose lines end in a bare CR aren't lost in the first comment" with scenarios {
  with_journal(march, () => {
    outcome = run_with_receipts(march_receipts.replace("\n", "\r"))
    expect printed_for(31, outcome.stdout).1 == 1500
    expect outcome == run_with_receipts(march_receipts)
  })
}

test "keys after a bare CR aren't lost in the heading's comment" with scenarios {
  with_tool(() => {
    write_file("mac.keys", "DAY 2026-03-02 SHOP 1 TILL 1 # Monday\r1 TAG 500 BOOKS TOTAL\r")
    expect run_command("record mac.keys --out j") == CommandResult {}
    expect run_command("takings j").stdout.lines()[1].words().list()[5..] == ["1", "5.00", "5.00"]
  })
}

test "a comment that isn't UTF-8 still ends at a bare CR" with scenarios {
  with_journal(lookalikes, () => {
    line = "2027-11-03 shop 1 till 1 basket 1 from 2026-05-01 shop 1 till 1 basket 1"
    e_acute: List<u8> = [0xe9]
    outcome = run_with_receipts(concat(["# caf", e_acute, "\r{line}"]))
    expect outcome == CommandResult { stdout: run_with_receipts(line).stdout }
  })
}

test "receipts files can be joined, though each starts with a byte order mark" with scenarios {
  with_journal(lookalikes, () => {
    lines = "\u{feff}# Saved on a Mac\r"
      + "2027-11-03 shop 1 till 1 basket 1 from 2026-05-01 shop 1 till 1 basket 1  # last year's coat\r"
      + "\u{feff}2027-11-03 shop 1 till 1 basket 2 from 2026-05-01 shop 1 till 1 basket 1 item 2\r\n"
    expected = """
      Statement for donor 1 to 2027-04-05
        Sold        Shop  Department  Price  Discount  Refund  Raised
        2026-05-01     1  books        2.00     -0.34    0.00    1.66
        2026-05-01     1  books        2.00     -0.33    0.00    1.67
        Total                                                    3.33

      Statement for donor 2 to 2027-04-05
        Sold        Shop  Department  Price  Discount  Refund  Raised
        2026-05-01     1  books        5.00      0.00   -5.00    0.00  returned 2026-05-08
        Total                                                    0.00

      Statement for donor 3 to 2027-04-05
        Sold        Shop  Department  Price  Discount  Refund  Raised
        2026-05-01     1  books        2.00     -0.33    0.00    1.67
        Total                                                    1.67

      Statement for donor 4 to 2027-04-05
        Sold        Shop  Department  Price  Discount  Refund  Raised
        2026-05-01     1  toys         6.00      0.00    0.00    6.00
        2026-05-01     1  other        1.00      0.00    0.00    1.00
        Total                                                    7.00

      Statement for donor 6 to 2027-04-05
        Sold        Shop  Department  Price  Discount  Refund  Raised
        2026-05-01     1  homeware     4.00     -0.50    0.00    3.50
        Total                                                    3.50

      Statement for donor 7 to 2027-04-05
        Sold        Shop  Department  Price  Discount  Refund  Raised
        2026-05-01     1  homeware     4.00     -0.50    0.00    3.50
        Total                                                    3.50

      Statement for donor 9 to 2027-04-05
        Sold        Shop  Department  Price  Discount  Refund  Raised
        2026-05-01     1  music        4.50      0.00   -4.50    0.00  returned 2027-11-03, by receipt
        Total                                                    0.00

      Statement for donor 17 to 2027-04-05
        Sold        Shop  Department  Price  Discount  Refund  Raised
        2026-05-01     1  clothes      8.00      0.00   -8.00    0.00  returned 2027-11-03, by receipt
        Total                                                    0.00

      Statement for donor 23 to 2027-04-05
        Sold        Shop  Department  Price  Discount  Refund  Raised
        2026-05-01     1  shoes        9.00      0.00    0.00    9.00
        Total                                                    9.00

      Statement for donor 32 to 2027-04-05
        Sold        Shop  Department  Price  Discount  Refund  Raised
        2026-05-01     1  shoes        9.00      0.00   -9.00    0.00  returned 2026-05-08
        Total                                                    0.00

      Unmatched refunds to 2027-04-05
        Refunded                           Tag     Department  Amount  Reason
        2026-05-08 shop 1 till 1 basket 3  no tag  toys          5.00  no sale is left that fits
        2026-05-08 shop 1 till 1 basket 4  no tag  homeware      8.00  no sale is left that fits

      Summary to 2027-04-05
        Donors                                         28.00
        Unattributed                                    2.50
          Untagged goods                         3.00
          Unmatched refunds                    -13.00
          Refunds beyond what an item earned     0.00
          Voids that canceled no item            0.00
          Discounts beyond their goods' price    0.00
          Refunds paid after the period         12.50
        Net takings, as the old reader agrees          30.50

      """
    expect run_with_receipts(lines, "--to 2027-04-05") == CommandResult { stdout: expected }
  })
}

test "scripts can be joined, though one starts with a byte order mark" with scenarios {
  with_tool(() => {
    keyed = "DAY 2026-03-02 SHOP 1 TILL 1 # Monday\r"
      + "1 TAG 500 BOOKS TOTAL # a book\r"
      + "250 TOYS TOTAL\r\n"
      + "\u{feff}DAY 2026-03-03 SHOP 1 TILL 1\n"
      + "100 MUSIC TOTAL\r"
    write_file("mac.keys", keyed)
    expect run_command("record mac.keys --out mac.tj") == CommandResult {}
    expected = """
      Day                       Baskets  Takings  Old reader
      2026-03-02 shop 1 till 1        2     7.50        7.50
      2026-03-03 shop 1 till 1        1     1.00        1.00
      Total                           3     8.50        8.50

      """
    expect run_command("takings mac.tj") == CommandResult { stdout: expected }
  })
}

test "only receipts may have Unicode spaces, even on a line with nothing else" with scenarios {
  with_journal(march, () => {
    spaced = "\u{a0}\u{2003}\n" + march_receipts.utf8_lossy().replace(" ", "\u{a0}")
    expect run_with_receipts(spaced)
      == CommandResult { stdout: run_with_receipts(march_receipts).stdout }

    word = each("100\u{a0}books", "\u{a0}")
    write_file("pasted.keys", "DAY 2026-04-07 SHOP 1 TILL 1\n{word}\n")
    expect run_command("record pasted.keys --out pasted.tj")
      == refusal(1, "pasted.keys: line 2: there's no key called {word}")
  })
}

test "a script has to be UTF-8, even in a comment" with scenarios {
  with_tool(() => {
    pound: List<u8> = [0xa3]
    write_file("old.keys", concat(["DAY 2026-04-07 SHOP 1 TILL 1 # ", pound, "8\n"]))
    expect run_command("record old.keys --out j") == refusal(2, "old.keys: it isn't UTF-8 text")
  })
}

table Ending | text: Str {
  lf         | "\n"
  cr_lf      | "\r\n"
  cr         | "\r"
}

// Saves the lines as files from a mix of editors might be joined, with comments, blank lines and
// byte order marks among them. Returns the text, and how many lines it has.
fn retype(edit rng: random.Rng, lines: [Str]) -> (Text, Int) {
  var typed = List<Text>()
  for line in lines {
    while rng.below(4) == 0 { typed.push(["", " ", "# A note"][rng.below(3)]) }
    typed.push(if rng.below(2) == 0 { "{line} # A note" } else { line })
  }

  var text = ""
  for at, line in typed {
    while rng.below(4) == 0 { text.add("\u{feff}") }
    text.add(line)
    if at == typed.size - 1 and rng.below(2) == 0 { break }

    // An LF just after a CR would end the same line.
    ending = Ending.all[rng.below(Ending.all.size)]
    text.add(if text.ends_with("\r") and ending == :lf { "\r" } else { ending.text })
  }

  (text, typed.size)
}

test "how a script was saved changes neither its journal nor a bad line's number" with scenarios {
  with_tool(
    () => for seed in 0..100 {
      var rng = random.new(u64(seed))
      keyed = chain.trade(u64(seed), keeps_receipts: false).script
      write_file("s.keys", retype(edit rng, keyed.lines()).0)
      expect run_command("record s.keys --out {seed}.tj") == CommandResult {}
      expect read_file_bytes("{seed}.tj") == journal_of(keyed)

      (text, count) = retype(edit rng, "{keyed}hats".lines())
      write_file("s.keys", text)
      expect run_command("record s.keys --out j")
        == refusal(1, "s.keys: line {count}: there's no key called hats")
    }
  )
}

test "how receipts were saved changes neither the output nor a bad line's number" with scenarios {
  with_tool(
    () => for seed in 0..100 {
      var rng = random.new(u64(seed))
      truth = chain.trade(u64(seed), keeps_receipts: true)
      write_file("shop.tj", journal_of(truth.script))
      plain = truth.receipts.map(line => "{line}\n").join("")
      outcome = run_with_receipts(retype(edit rng, plain.lines()).0)
      expect outcome == CommandResult { stdout: run_with_receipts(plain).stdout }

      day = "2026-03-09 shop 1 till 1"
      (text, count) = retype(edit rng, "{plain}{day} basket 2 from {day} basket 1".lines())
      expect run_with_receipts(text)
        == refusal(1, "r.txt: line {count}: the refund's day, {day}, isn't in the journals")
    }
  )
}
