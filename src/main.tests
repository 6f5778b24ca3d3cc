// These tests run the real main on a simulated machine.
import tasks
import server/scenarios { CommandResult, run_command, write_file }

const alarm = `
  outcome silent = all "No alarm sounds" {
    any "The speaker is silent" { speaker = fault "Open coil", supply }
    any { buzzer = fault, supply }
  }
  supply = fault "The 5 V rail fails"
  `

fn with_tool(scene: fn()) {
  scenarios.run(main, autostart: false, files: [("alarm.ft", alarm)], scene)
}

test "a whole report, from a file or from standard input" with scenarios {
  expected = """
    Outcome: silent: No alarm sounds
    The tree has 3 faults and 3 gates.

    The search is complete. Every smallest combination is listed, of any size.

    Single faults: 1
      C1 supply: The 5 V rail fails (1.1.2)
       ! Common cause: supply is behind 1.1 and 1.2, which gate 1 counts as separate.

    Combinations of 2 faults: 1
      C2 speaker: Open coil (1.1.1)
       + buzzer (1.2.1)

    Outline
      1 silent: No alarm sounds [ALL of]
        1.1 The speaker is silent [ANY of]
          1.1.1 speaker: Open coil [fault]
          1.1.2 supply: The 5 V rail fails [fault, shared]
        1.2 [ANY of]
          1.2.1 buzzer [fault]
          1.2.2 supply: The 5 V rail fails [shared, see 1.1.2]

    """

  with_tool(() => {
    expect run_command("alarm.ft") == CommandResult { stdout: expected }
    expect run_command("", input: alarm) == CommandResult { stdout: expected }

    from_windows = byte_order_mark + alarm.replace("\n", "\r\n")
    expect run_command("", input: from_windows) == CommandResult { stdout: expected }
  })
}

test "a report says that the size limit cut it short, even if it found nothing" with scenarios {
  expected = """
    Outcome: vote
    The tree has 3 faults and 1 gate.
    Defined, but not in the tree: d

    The search was CUT SHORT by the size limit of 1 fault.
    The list is whole up to that size. Larger combinations may exist: raise --max-size.

    Single faults: none

    Outline
      1 vote [AT LEAST 2 of]
        1.1 a [fault]
        1.2 b [fault]
        1.3 c [fault]

    """

  input = `outcome vote = at least 2 { a = fault, b = fault, c = fault } d = fault`
  with_tool(() => {
    expect run_command("--max-size 1", input: input) == CommandResult { stdout: expected }
  })
}

test "the size limit is 3 unless it's given, and both limits have short names" with scenarios {
  input = `outcome top = all { a = fault, b = fault, c = fault, d = fault }`
  with_tool(() => {
    expect run_command("", input: input).stdout.contains("by the size limit of 3 faults.")
    expect run_command("-s 2", input: input).stdout.contains("by the size limit of 2 faults.")
    expect run_command("-w 7", input: input).stdout.contains("by the work limit of 7 steps.")
  })
}

test "wherever the work runs out, the report and the exit code say so" with scenarios {
  with_tool(() => {
    whole = run_command("alarm.ft")
    var explanations = List<Text>(), steps = 0
    loop {
      result = run_command("alarm.ft --max-work {steps}")
      if result == whole { break }

      expect result.exit_code == 3 and not result.stdout.contains("Combinations of 2")
      (_, after) = result.stdout.cut_text("CUT SHORT by the work limit of {steps} steps.\n")
      explanations.push_unique((after else panic("it names the limit")).cut('\n').0)
      steps += 5
    }

    expect explanations == [
      "The tree is too large to expand, so nothing was searched. Raise --max-work.",
      "Not even the search for single faults finished: raise --max-work.",
      "The list is whole up to 1 fault. Larger combinations may exist: raise --max-work.",
    ]
  })
}

test "a report says where it stopped tracing common causes" with scenarios {
  // The search finds these 1,600 combinations together, but each has to be traced by itself.
  faults = List.filled_by(40, n => "f{n} = fault").join(" ")
  input = `outcome top = all { s = fault, s, a = new p, b = new p } part p = any { ` + faults + "}"
  with_tool(() => {
    result = run_command("--max-work 20000", input: input)
    expect result.exit_code == 3 and result.stdout.contains("The search is complete.")
    traced = result.stdout.count("! Common cause")
    expect 0 < traced < 1_600 and result.stdout.contains("Combinations of 3 faults: 1,600")
    expect result.stdout.contains("CUT SHORT by the work limit, from C{traced + 1} on")
  })
}

test "a mistake is reported with its place, and no report is printed" with scenarios {
  with_tool(() => {
    write_file("typo.ft", "outcome top = any \{\n  suply\n}\nsupply = fault")
    expect run_command("typo.ft") == CommandResult {
      exit_code: 1,
      stderr: "faulttree: typo.ft:2:3: `suply` isn't defined. For a new fault, write `suply = fault`\n",
    }

    expect run_command("", input: "outcome")
      == CommandResult { exit_code: 1, stderr: "faulttree: standard input:1:8: expected a name\n" }
  })
}

test "a fault on the line after a comment isn't lost to a lone CR" with scenarios {
  input = "outcome top = any \{\n  all \{ a = fault, b = fault } # both\r  supply = fault\n}"
  with_tool(() => {
    expect run_command("", input: input) == CommandResult {
      exit_code: 1,
      stderr: "faulttree: standard input:2:38: a comment's line has to end with LF or CR LF, "
        + "and this is another kind of line break\n",
    }
  })
}

test "unreadable input and bad options exit with 2" with scenarios {
  with_tool(() => {
    expect run_command("x")
      == CommandResult { exit_code: 2, stderr: "faulttree: \"x\": no such file or folder\n" }

    write_file("latin.ft", [u8(0xb5)])
    expect run_command("latin.ft")
      == CommandResult { exit_code: 2, stderr: "faulttree: latin.ft: the text isn't UTF-8\n" }

    for options in [
      "--max-size 0", "--max-size two", "--max-work -1", "--rank 0", "-r all", "--rank",
    ] {
      result = run_command("alarm.ft {options}")
      expect result.exit_code == 2 and result.stdout.is_empty()
    }
  })
}

const pump: [u8] = embed "../examples/pump.ft"

test "the example's shared clock is its only single fault" with scenarios {
  with_tool(() => {
    write_file("pump.ft", pump)
    printed = run_command("pump.ft --max-size 4").stdout
    expect printed.contains("The search is complete.")
    expect printed.contains("Single faults: 1\n  C1 clock: ")
    expect printed.contains("Combinations of 2 faults: none")
    expect printed.contains("Combinations of 3 faults: 5\n")
    expect printed.contains("Combinations of 4 faults: 12\n")
  })
}

// Changes one byte of the example, or cuts it off there.
test "damaged input gives a report or a mistake, and never a crash or a hang" (
  position: u16,
  new_byte: u8?,
) {
  var input = copy pump
  index = Int(position) * 7 % input.size
  if new_byte is some(byte) { input[index] = byte } else { input.truncate(index) }
  text = input.utf8_lossy()
  _ = tasks.isolated(limits: tasks.Limits { cpu: :total(5s), memory: 1 << 28 }, () => {
    limits = report.Limits { max_size: 4, max_work: 100_000 }
    var lines = 0
    _ = report.write(parser.parse(text), limits, _ => lines += 1) catch Mistake(mistake) {
      expect lines == 0 and mistake.at <= text.size
    }
  })
}

// `coil` ends the definition of each sounder's coil, and `spare` that of the second sounder.
fn sounders(coil: Str = "@ 0.01", spare: Str = "") -> Text {
  """
    outcome silent = all "No alarm sounds" \{
      main = new sounder "The main alarm is silent"
      spare = new sounder "The spare alarm is silent" {spare}
    }

    part sounder = any \{ coil = fault "Open coil" {coil}, supply }
    supply = fault "The 5 V rail fails" @ 1e-6
    """
}

test "without --rank, probabilities are checked, but aren't needed or shown" with scenarios {
  with_tool(() => {
    plain = run_command("", input: sounders(coil: "").replace("@ 1e-6", ""))
    expect plain.exit_code == 0 and run_command("", input: sounders(coil: "")) == plain
    expect run_command("", input: sounders(spare: "@ 0.02")) == CommandResult {
      exit_code: 1,
      stderr: "faulttree: standard input:3:53: the part `sounder` is a gate, "
        + "so its instance can't have a probability\n",
    }
  })
}

test "with --rank, a fault with no probability is a mistake" with scenarios {
  with_tool(() => {
    expect run_command("--rank 5", input: sounders(coil: "")) == CommandResult {
      exit_code: 1,
      stderr: "faulttree: standard input:6:22: `main.coil` has no probability, which --rank needs. "
        + "Give it one, as in `@ 2e-3`\n",
    }
  })
}

test "if the ranking's work runs out, the rest is printed and the exit code is 3" with scenarios {
  expected = """
    Larger combinations may exist: raise --max-size.

    The outcome's probability was CUT SHORT by the work limit: raise --max-work.

    Likeliest listed combinations:
      C1 5.00e-1 lone

    Single faults: 1
    """

  // Every `a` comes before every `b`, so the diagram has to remember each set of them.
  firsts = List.filled_by(12, n => "a{n} = fault @ 0.1").join(" ")
  pairs = List.filled_by(12, n => "all \{ a{n}, b{n} = fault @ 0.1 }").join(" ")
  input = "outcome top = any \{ lone = fault @ 0.5, all \{ {firsts} } {pairs} }"
  with_tool(() => {
    expect run_command("-s 1 -w 5000", input: input).exit_code == 0
    result = run_command("-s 1 -w 5000 -r 3", input: input)
    expect result.exit_code == 3 and result.stdout.contains(expected)
    expect result.stdout.contains("1.1 lone [fault, 5.00e-1]")
    expect run_command("-s 1 -r 3", input: input).exit_code == 0
  })
}

test "a search that runs out of work doesn't stop the ranking" with scenarios {
  // A majority of an odd number of even chances is itself an even chance.
  faults = List.filled_by(41, n => "f{n} = fault @ 0.5").join(" ")
  with_tool(() => {
    result = run_command("-s 21 -w 3000 -r 1", input: "outcome top = at least 21 \{ {faults} }")
    expect result.exit_code == 3 and result.stdout.contains("The search was CUT SHORT by the work")
    expect result.stdout.contains("Probability of the outcome: 5.00e-1\n")
    expect result.stdout.contains("Faults that matter most:\n  12.5% f0 (1.1)\n\n")
  })
}
