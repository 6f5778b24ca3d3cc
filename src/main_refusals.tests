// What the command refuses in a file or an option, and what it says. The refusals of --failed are
// in main_failed.tests.
import server/scenarios { CommandResult, run_command, write_file }
import ./tool { alarm, unrated_alarm, with_tool }

test "a mistake is reported with its place, and no report is printed" with scenarios {
  with_tool(() => {
    write_file("typo.ft", "outcome top = any \{\n  suply\n}\nsupply = fault")
    expect run_command("typo.ft") == CommandResult {
      exit_code: 1,
      stderr: "faulttree: typo.ft:2:3: `suply` isn't defined. For a new fault, write `suply = fault`\n",
    }

    expect run_command("", input: "outcome")
      == CommandResult { exit_code: 1, stderr: "faulttree: standard input:1:8: expected a name\n" }
  })
}

test "a shared cause that's mistyped in a part is refused there" with scenarios {
  input = `
    outcome silent = all { main = new sounder, spare = new sounder }
    part sounder = any { coil = fault, suply }
    supply = fault
    `

  with_tool(() => {
    expect run_command("", input: input) == CommandResult {
      exit_code: 1,
      stderr: "faulttree: standard input:2:36: `suply` isn't defined. "
        + "For a new fault, write `suply = fault`\n",
    }
  })
}

test "a shared cause that a part defines again is refused there" with scenarios {
  input = `
    outcome silent = all { main = new sounder, supply }
    part sounder = any { coil = fault, supply = fault }
    supply = fault
    `

  with_tool(() => {
    expect run_command("", input: input) == CommandResult {
      exit_code: 1,
      stderr: "faulttree: standard input:2:36: `supply` is defined both in the part `sounder` "
        + "and outside it. To share it, write just its name, or else rename one\n",
    }
  })
}

test "a fault on the line after a comment isn't lost to a lone CR" with scenarios {
  input = "outcome top = any \{\n  all \{ a = fault, b = fault } # both\r  supply = fault\n}"
  with_tool(() => {
    expect run_command("", input: input) == CommandResult {
      exit_code: 1,
      stderr: "faulttree: standard input:2:38: a comment's line has to end with LF or CR LF, "
        + "and this is another kind of line break. The character here is U+000D\n",
    }
  })
}

test "a fault isn't lost to a `#` in its name" with scenarios {
  input = `
    outcome leak = any {
      valve = fault "The inlet valve leaks" @ 1e-6
      valve#2 = fault "The outlet valve leaks" @ 1e-2
    }
    `

  with_tool(() => {
    expect run_command("--rank 3", input: input) == CommandResult {
      exit_code: 1,
      stderr: "faulttree: standard input:3:8: a name can't have a `#`, "
        + "and a comment needs a space before it\n",
    }
  })
}

test "a lone CR in a comment is reported before an earlier `#` in a name" with scenarios {
  input = "outcome leak = any \{\n  valve#2 = fault\n  seal = fault # worn\r  hose = fault\n}\n"
  with_tool(() => {
    expect run_command("", input: input) == CommandResult {
      exit_code: 1,
      stderr: "faulttree: standard input:3:22: a comment's line has to end with LF or CR LF, "
        + "and this is another kind of line break. The character here is U+000D\n",
    }
  })
}

test "a direction mark in a description is refused by its code" with scenarios {
  input = "outcome leak = any \{ valve = fault \"Valve\u{200f} leaks\" }\n"
  with_tool(() => {
    expect run_command("", input: input) == CommandResult {
      exit_code: 1,
      stderr: "faulttree: standard input:1:42: a description can't have a tab, "
        + "a control character or a direction mark. The character here is U+200F\n",
    }
  })
}

// Its supply has a probability, but its coils have none.
const partly_rated_alarm: Text = alarm.replace(" @ 0.01", "")

test "without --rank, probabilities are checked, but aren't needed or shown" with scenarios {
  with_tool(() => {
    plain = run_command("", input: unrated_alarm)
    expect plain.exit_code == 0 and run_command("", input: partly_rated_alarm) == plain

    rated_gate = alarm.replace(`spare alarm is silent"`, `spare alarm is silent" @ 0.02`)
    expect run_command("", input: rated_gate) == CommandResult {
      exit_code: 1,
      stderr: "faulttree: standard input:5:53: the part `sounder` is a gate, "
        + "so its instance can't have a probability\n",
    }
  })
}

test "with --rank, a fault with no probability is a mistake" with scenarios {
  with_tool(() => {
    expect run_command("--rank 5", input: partly_rated_alarm) == CommandResult {
      exit_code: 1,
      stderr: "faulttree: standard input:8:22: `main.coil` has no probability, which --rank needs. "
        + "Give it one, as in `@ 2e-3`\n",
    }
  })
}

test "unreadable input and bad options exit with 2" with scenarios {
  with_tool(() => {
    expect run_command("x")
      == CommandResult { exit_code: 2, stderr: "faulttree: \"x\": no such file or folder\n" }

    write_file("latin.ft", [u8(0xb5)])
    expect run_command("latin.ft")
      == CommandResult { exit_code: 2, stderr: "faulttree: latin.ft: the text isn't UTF-8\n" }

    for options in [
      "--max-size 0", "--max-size two", "--max-work -1", "--rank 0", "-r all", "--rank",
    ] {
      result = run_command("alarm.ft {options}")
      expect result.exit_code == 2 and result.stdout.is_empty()
    }
  })
}
