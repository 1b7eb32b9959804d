// The command line, the files and the exit codes. The other modules use no files.
import cli
import io
import system
import ./accounts { Accounts }
import ./audit { Trading }
import ./old_till
import ./periods
import ./receipt_lines
import ./receipts { Receipts }
import ./report
import ./script
import ./settlement

// What's reported to donors was settled from all the days that were read, once they were checked.
claim before settlement.settle(checked, _) {
  any read_days(_) returned days { checked.days == days }
}

// The receipts that it's settled with were checked against those days, if there are any.
claim before settlement.settle(checked, given) {
  any read_receipts(against, _) returned found { against.days == checked.days and found == given }
}

// A period only chooses among what was settled, and it's the one that was asked for.
claim before accounts.for_period(settled, period) {
  (any settlement.settle(_, _) returned found { found == settled })
    and any periods.parse(_, _) returned asked { asked == period }
}

claim before report.statement(statement, period) {
  any accounts.for_period(_, _) returned found {
    found.statements.has(statement) and found.period == period
  }
}

// Works out what each donor's goods raised, from the tills' keystroke journals.
type Command =
  // print donor statements, and the refunds that weren't matched
  | statements(journals: Journals, StatementOptions)
  | baskets(journals: Journals)            // print each basket, with what its items earned
  | takings(journals: Journals)            // print each day's takings beside the old reader's
  | record(script: cli.File, Destination)  // record written keystrokes as a new journal

type Journals = List<cli.File> where it.size > 0

// The dates are text, since cli wouldn't quote a bad one.
data StatementOptions {
  receipts: cli.File?,  // a file whose lines each tie a refund to its sale
  from: Text?,          // the first day that the statements are for, as in 2026-04-06
  to: Text?,            // the last day that they're for
}

data Destination { out: cli.File }

Command is cli.Cli

StatementOptions is cli.Cli {
  receipts as "--receipts FILE", from as "--from DATE", to as "--to DATE"
}

Destination is cli.Cli { out as "--out JOURNAL" }

table Trouble | exit_code: u8 {
  bad_input   | 1
  bad_option  | 2
  unreadable  | 2
  lost_output | 3
}

data Failure { trouble: Trouble, messages: List<Text> }

fn failure(trouble: Trouble, take message: Text) -> Failure {
  Failure { trouble, messages: [message] }
}

fn record(script_file: cli.File, journal_file: cli.File) {
  // Unlike receipts, a script is refused if any of it isn't UTF-8, even a comment.
  text = io.read_text(script_file.path()) catch e { fail failure(:unreadable, e.unquoted()) }
  records = script.parse(text) catch e { fail failure(:bad_input, "{script_file.text()}: {e}") }

  // A till's journal can't be made again, so none is ever replaced.
  io.save_new(journal_file.path(), old_till.record(records)) catch e {
    fail failure(:lost_output, e.unquoted())
  }
}

fn read_days(journals: Journals) -> List<Trading> {
  claim if succeeds { audit.is_in_order(result) }

  // No journal is skipped, damaged or not, and none of its days is left out.
  claim if succeeds {
    audit.read never failed and audit.read.calls.size == journals.size
  }

  claim if succeeds {
    every audit.read(_) returned found { found.all(trading => result.has(trading)) }
  }

  // Nor is there a day that no journal had, which the old reader would never have seen.
  claim if succeeds {
    every trading in result {
      any audit.read(_) returned found { found.has(trading) }
    }
  }

  var days = List<Trading>()
  for file in journals {
    bytes = io.read(file.path()) catch e { fail failure(:unreadable, e.unquoted()) }
    days += audit.read(bytes) catch e { fail failure(:bad_input, "{file.text()}: {e}") }
  }

  audit.in_order(days) catch e { fail failure(:bad_input, "{e}") }
}

fn check(take days: List<Trading>) -> audit.Checked {
  proved require audit.is_in_order(days)

  audit.check(days) catch e { fail failure(:bad_input, "{e}") }
}

fn read_receipts(checked: audit.Checked, options: StatementOptions) -> Receipts {
  claim if succeeds and options.receipts is none { result == Receipts.empty() }
  claim if succeeds and options.receipts is not none {
    any receipts.check(against, _) returned found {
      against.days == checked.days and found == result
    }
  }

  file = options.receipts else return Receipts.empty()
  bytes = io.read(file.path()) catch e { fail failure(:unreadable, e.unquoted()) }

  // Bytes that aren't UTF-8 do no harm in a comment, and anywhere else they make a bad line.
  receipts.check(checked, receipt_lines.parse(bytes.utf8_lossy())) catch bad {
    fail Failure { trouble: :bad_input, messages: bad.all.map(line => "{file.text()}: {line}") }
  }
}

fn print(text: Str) {
  io.with_stdout(add => add(text)) catch e {
    fail failure(:lost_output, "the output is incomplete: {e.unquoted()}")
  }
}

fn print_accounts(accounts: Accounts) {
  for statement in accounts.statements { print("{report.statement(statement, accounts.period)}\n") }
  print("{report.unmatched_refunds(accounts.unmatched, accounts.period)}\n")
  print(report.summary(accounts))
}

fn run(command: Command) {
  match command {
    :statements(journals, options) => {
      period = periods.parse(options.from, options.to) catch e { fail failure(:bad_option, "{e}") }
      checked = check(read_days(journals))
      settled = settlement.settle(checked, read_receipts(checked, options))
      print_accounts(accounts.for_period(settled, period))
    }
    :baskets(journals) => for trading in check(read_days(journals)).days {
      print(report.day_of_baskets(trading))
    }
    :takings(journals) => {
      // The table comes first, since it shows every day that differs.
      days = read_days(journals)
      print(report.takings(days))
      _ = check(days)
    }
    :record(script_file, destination) => record(script_file, destination.out)
  }
}

// A repeated option would replace the first, so `statements` could quietly ignore a shop's receipts
// or cover the wrong dates. The only other option is record's --out, where the last one counts, and
// no file can be lost by that. cli has to be told before it reads the command, so this looks ahead.
fn rejects_repeats() -> Bool { Env.args().first() is some(word) and word == "statements" }

fn main() -> u8 {
  command = cli.read<Command>("tills", reject_repeats: rejects_repeats()) catch e {
    return cli.report(e)
  }

  run(command) catch e {
    for message in e.messages { Log.line("tills: {system.unquoted_line(message)}") }
    return e.trouble.exit_code
  }

  0
}
