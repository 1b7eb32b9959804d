// These tests run the real main, and the real C module, on a simulated machine.
import server/scenarios {
  CommandResult, check_all_or_nothing, check_concurrent, read_file_bytes, run_command, write_file,
}

const march: [u8] = embed "../examples/march.keys"

fn with_tool(scene: fn()) {
  scenarios.run(main, autostart: false, files: [("march.keys", march)], scene)
}

fn refusal(exit_code: u8, message: Str) -> CommandResult {
  CommandResult { exit_code, stderr: "tills: {message}\n" }
}

test "record saves a journal, and never replaces one" with scenarios {
  with_tool(() => {
    expect run_command("record march.keys --out march.tj") == CommandResult {}
    saved = read_file_bytes("march.tj") else panic("it was just saved")
    expect old_till.OldTill.daily_totals(saved).map(total => total.takings) == [26.50, 23, -17]

    write_file("other.keys", "DAY 2026-04-01 SHOP 1 TILL 1")
    expect run_command("record other.keys --out march.tj")
      == refusal(3, "march.tj: it already exists")
    expect read_file_bytes("march.tj") == saved
  })
}

test "record says what's wrong with a script, and saves nothing" with scenarios {
  with_tool(() => {
    write_file("bad.keys", "DAY 2026-04-01 SHOP 1 TILL 1\n100 hats")
    expect run_command("record bad.keys --out j")
      == refusal(1, "bad.keys: line 2: there's no key called hats")
    expect run_command("record missing --out j") == refusal(2, "missing: no such file or folder")
    expect read_file_bytes("j") is none
  })
}

test "whatever fails, a journal is saved whole or not at all" with scenarios {
  with_tool(() => check_all_or_nothing("record march.keys --out march.tj"))
}

test "of two runs that record to one name, one is refused" with scenarios {
  with_tool(() => {
    write_file("other.keys", "DAY 2026-04-01 SHOP 1 TILL 1")
    check_concurrent("record march.keys --out j", "record other.keys --out j")
  })
}
