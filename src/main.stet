// The command line, the files and the exit codes. The other modules use no files.
import cli
import io
import system
import ./old_till
import ./script

// Works out what each donor's goods raised, from the tills' keystroke journals.
type Command =
  | record(script: cli.File, Destination)  // record written keystrokes as a new journal

data Destination { out: cli.File }

Command is cli.Cli
Destination is cli.Cli { out as "--out JOURNAL" }

table Trouble | exit_code: u8 {
  bad_input   | 1
  unreadable  | 2
  lost_output | 3
}

data Failure { trouble: Trouble, message: Text }

fn failure(trouble: Trouble, take message: Text) -> Failure { Failure { trouble, message } }

fn record(script_file: cli.File, journal_file: cli.File) {
  text = io.read_text(script_file.path()) catch e { fail failure(:unreadable, e.unquoted()) }
  records = script.parse(text) catch e { fail failure(:bad_input, "{script_file.text()}: {e}") }

  // A till's journal can't be made again, so none is ever replaced.
  io.save_new(journal_file.path(), old_till.record(records)) catch e {
    fail failure(:lost_output, e.unquoted())
  }
}

fn run(command: Command) {
  match command {
    :record(script_file, destination) => record(script_file, destination.out)
  }
}

fn main() -> u8 {
  command = cli.read<Command>("tills") catch e { return cli.report(e) }
  run(command) catch e {
    return io.report(e.trouble.exit_code, "tills: {system.unquoted_line(e.message)}")
  }

  0
}
