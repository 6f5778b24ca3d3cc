// The command's plain reports and its help. Its refusals, its limits, --rank and --failed each have
// a main_*.tests file.
import tasks
import server/scenarios { CommandResult, run_command, write_file }
import ./tool { alarm, with_tool }

test "a whole report, from a file or from standard input" with scenarios {
  expected = """
    Outcome: silent: No alarm sounds
    The tree has 3 faults and 3 gates.

    The search is complete. Every smallest combination is listed, of any size.

    Single faults: 1
      C1 supply: The 5 V rail fails (1.1.2)
       ! Common cause: supply is behind 1.1 and 1.2, which gate 1 counts as separate.

    Combinations of 2 faults: 1
      C2 main.coil: Open coil (1.1.1)
       + spare.coil: Open coil (1.2.1)

    Outline
      1 silent: No alarm sounds [ALL of]
        1.1 main: The main alarm is silent [instance of sounder, ANY of]
          1.1.1 main.coil: Open coil [fault]
          1.1.2 supply: The 5 V rail fails [fault, shared]
        1.2 spare: The spare alarm is silent [instance of sounder, ANY of]
          1.2.1 spare.coil: Open coil [fault]
          1.2.2 supply: The 5 V rail fails [shared, see 1.1.2]

    """

  with_tool(() => {
    expect run_command("alarm.ft") == CommandResult { stdout: expected }
    expect run_command("", input: alarm) == CommandResult { stdout: expected }

    from_windows = byte_order_mark + alarm.replace("\n", "\r\n")
    expect run_command("", input: from_windows) == CommandResult { stdout: expected }
  })
}

test "a file from Windows may have escapes, and instances that depend on each other"
    with scenarios {
  text = `
    outcome missed = all "No monitor sees the \"runaway\"" {
      primary = new monitor(mains, backup.clock)
      backup = new monitor(battery, primary.clock)
    }
    part monitor(supply, other_clock) = any { supply, all { clock = fault "Slow \\ stopped", other_clock } }
    part valve = fault
    mains = fault
    battery = fault
    `

  expected = """
    Outcome: missed: No monitor sees the "runaway"
    The tree has 4 faults and 5 gates.
    Defined, but not in the tree: part valve

    The search is complete. Every smallest combination is listed, of any size.

    Single faults: none

    Combinations of 2 faults: 2
      C1 mains (1.1.1)
       + battery (1.2.1)
      C2 primary.clock: Slow \\ stopped (1.1.2.1)
       + backup.clock: Slow \\ stopped (1.1.2.2)
       ! Common cause: primary.clock is behind 1.1 and 1.2, which gate 1 counts as separate.
       ! Common cause: backup.clock is behind 1.1 and 1.2, which gate 1 counts as separate.

    Combinations of 3 faults: none

    Outline
      1 missed: No monitor sees the "runaway" [ALL of]
        1.1 primary [instance of monitor, ANY of]
          1.1.1 mains [fault]
          1.1.2 [ALL of]
            1.1.2.1 primary.clock: Slow \\ stopped [fault, shared]
            1.1.2.2 backup.clock: Slow \\ stopped [fault, shared]
        1.2 backup [instance of monitor, ANY of]
          1.2.1 battery [fault]
          1.2.2 [ALL of]
            1.2.2.1 backup.clock: Slow \\ stopped [shared, see 1.1.2.2]
            1.2.2.2 primary.clock: Slow \\ stopped [shared, see 1.1.2.1]

    """

  input = byte_order_mark + text.replace("\n", "\r\n") + "\r\n"
  with_tool(() => {
    expect run_command("", input: input) == CommandResult { stdout: expected }
  })
}

test "any other `#` begins a comment, or is part of a comment or a description" with scenarios {
  input = `
    #Rev B, after review#4
    outcome leak = any {#either one
      inlet = fault "Valve#1 leaks"#see note#7
      outlet = fault #2 on the drawing
    }#done
    `

  expected = """
    Outcome: leak
    The tree has 2 faults and 1 gate.

    The search is complete. Every smallest combination is listed, of any size.

    Single faults: 2
      C1 inlet: Valve#1 leaks (1.1)
      C2 outlet (1.2)

    Outline
      1 leak [ANY of]
        1.1 inlet: Valve#1 leaks [fault]
        1.2 outlet [fault]

    """

  with_tool(() => {
    expect run_command("", input: input) == CommandResult { stdout: expected }
  })
}

test "a description that's empty or only spaces counts as none" with scenarios {
  input = `
    outcome leak = any "" { seal = fault "", hose = fault "  ", inlet = new valve "" }
    part valve = fault "The valve leaks"
    `

  expected = """
    Outcome: leak
    The tree has 3 faults and 1 gate.

    The search is complete. Every smallest combination is listed, of any size.

    Single faults: 3
      C1 seal (1.1)
      C2 hose (1.2)
      C3 inlet: The valve leaks (1.3)

    Outline
      1 leak [ANY of]
        1.1 seal [fault]
        1.2 hose [fault]
        1.3 inlet: The valve leaks [instance of valve, fault]

    """

  with_tool(() => {
    expect run_command("", input: input) == CommandResult { stdout: expected }
  })
}

const pump: [u8] = embed "../examples/pump.ft"

test "the example's shared clock is its only single fault" with scenarios {
  with_tool(() => {
    write_file("pump.ft", pump)
    printed = run_command("pump.ft --max-size 4").stdout
    expect printed.contains("The search is complete.")
    expect printed.contains("Single faults: 1\n  C1 clock: ")
    expect printed.contains("Combinations of 2 faults: none")
    expect printed.contains("Combinations of 3 faults: 5\n")
    expect printed.contains("Combinations of 4 faults: 12\n")
  })
}

// Changes one byte of the example, or cuts it off there.
test "damaged input gives a report or a mistake, and never a crash or a hang" (
  position: u16,
  new_byte: u8?,
) {
  var input = copy pump
  index = Int(position) * 7 % input.size
  if new_byte is some(byte) { input[index] = byte } else { input.truncate(index) }
  text = input.utf8_lossy()
  _ = tasks.isolated(limits: tasks.Limits { cpu: :total(5s), memory: 1 << 28 }, () => {
    request = Request { max_size: 4, max_work: 100_000 }
    var lines = 0
    _ = job.run(parser.parse(text), request, _ => lines += 1) catch Mistake(mistake) {
      expect lines == 0 and mistake.at <= text.size
    }
  })
}

test "the help doesn't offer to repeat --failed, and other options still may be" with scenarios {
  with_tool(() => {
    help = run_command("--help")
    expect help.exit_code == 0 and help.stdout.starts_with("usage: faulttree ")
    expect help.stdout.contains("--failed NAME") and not help.stdout.contains("repeat")
    expect run_command("alarm.ft -s 2 -s 1") == run_command("alarm.ft -s 1")
  })
}
