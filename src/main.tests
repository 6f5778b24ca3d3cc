// These tests run the real main on a simulated machine.
import tasks
import server/scenarios { CommandResult, run_command, write_file }
import ./tool { alarm, with_tool }

test "a whole report, from a file or from standard input" with scenarios {
  expected = """
    Outcome: silent: No alarm sounds
    The tree has 3 faults and 3 gates.

    The search is complete. Every smallest combination is listed, of any size.

    Single faults: 1
      C1 supply: The 5 V rail fails (1.1.2)
       ! Common cause: supply is behind 1.1 and 1.2, which gate 1 counts as separate.

    Combinations of 2 faults: 1
      C2 speaker: Open coil (1.1.1)
       + buzzer (1.2.1)

    Outline
      1 silent: No alarm sounds [ALL of]
        1.1 The speaker is silent [ANY of]
          1.1.1 speaker: Open coil [fault]
          1.1.2 supply: The 5 V rail fails [fault, shared]
        1.2 [ANY of]
          1.2.1 buzzer [fault]
          1.2.2 supply: The 5 V rail fails [shared, see 1.1.2]

    """

  with_tool(() => {
    expect run_command("alarm.ft") == CommandResult { stdout: expected }
    expect run_command("", input: alarm) == CommandResult { stdout: expected }

    from_windows = byte_order_mark + alarm.replace("\n", "\r\n")
    expect run_command("", input: from_windows) == CommandResult { stdout: expected }
  })
}

test "a file from Windows may have escapes, and instances that depend on each other"
    with scenarios {
  text = `
    outcome missed = all "No monitor sees the \"runaway\"" {
      primary = new monitor(mains, backup.clock)
      backup = new monitor(battery, primary.clock)
    }
    part monitor(supply, other_clock) = any { supply, all { clock = fault "Slow \\ stopped", other_clock } }
    part valve = fault
    mains = fault
    battery = fault
    `

  expected = """
    Outcome: missed: No monitor sees the "runaway"
    The tree has 4 faults and 5 gates.
    Defined, but not in the tree: part valve

    The search is complete. Every smallest combination is listed, of any size.

    Single faults: none

    Combinations of 2 faults: 2
      C1 mains (1.1.1)
       + battery (1.2.1)
      C2 primary.clock: Slow \\ stopped (1.1.2.1)
       + backup.clock: Slow \\ stopped (1.1.2.2)
       ! Common cause: primary.clock is behind 1.1 and 1.2, which gate 1 counts as separate.
       ! Common cause: backup.clock is behind 1.1 and 1.2, which gate 1 counts as separate.

    Combinations of 3 faults: none

    Outline
      1 missed: No monitor sees the "runaway" [ALL of]
        1.1 primary [instance of monitor, ANY of]
          1.1.1 mains [fault]
          1.1.2 [ALL of]
            1.1.2.1 primary.clock: Slow \\ stopped [fault, shared]
            1.1.2.2 backup.clock: Slow \\ stopped [fault, shared]
        1.2 backup [instance of monitor, ANY of]
          1.2.1 battery [fault]
          1.2.2 [ALL of]
            1.2.2.1 backup.clock: Slow \\ stopped [shared, see 1.1.2.2]
            1.2.2.2 primary.clock: Slow \\ stopped [shared, see 1.1.2.1]

    """

  input = byte_order_mark + text.replace("\n", "\r\n") + "\r\n"
  with_tool(() => {
    expect run_command("", input: input) == CommandResult { stdout: expected }
  })
}

test "a report says that the size limit cut it short, even if it found nothing" with scenarios {
  expected = """
    Outcome: vote
    The tree has 3 faults and 1 gate.
    Defined, but not in the tree: d

    The search was CUT SHORT by the size limit of 1 fault.
    The list is whole up to that size. Larger combinations may exist: raise --max-size.

    Single faults: none

    Outline
      1 vote [AT LEAST 2 of]
        1.1 a [fault]
        1.2 b [fault]
        1.3 c [fault]

    """

  input = `outcome vote = at least 2 { a = fault, b = fault, c = fault } d = fault`
  with_tool(() => {
    expect run_command("--max-size 1", input: input) == CommandResult { stdout: expected }
  })
}

test "the size limit is 3 unless it's given, and both limits have short names" with scenarios {
  input = `outcome top = all { a = fault, b = fault, c = fault, d = fault }`
  with_tool(() => {
    expect run_command("", input: input).stdout.contains("by the size limit of 3 faults.")
    expect run_command("-s 2", input: input).stdout.contains("by the size limit of 2 faults.")
    expect run_command("-w 7", input: input).stdout.contains("by the work limit of 7 steps.")
  })
}

test "wherever the work runs out, the report and the exit code say so" with scenarios {
  with_tool(() => {
    whole = run_command("alarm.ft")
    var explanations = List<Text>(), steps = 0
    loop {
      result = run_command("alarm.ft --max-work {steps}")
      if result == whole { break }

      expect result.exit_code == 3 and not result.stdout.contains("Combinations of 2")
      (_, after) = result.stdout.cut_text("CUT SHORT by the work limit of {steps} steps.\n")
      explanations.push_unique((after else panic("it names the limit")).cut('\n').0)
      steps += 5
    }

    expect explanations == [
      "The tree is too large to expand, so nothing was searched. Raise --max-work.",
      "Not even the search for single faults finished: raise --max-work.",
      "The list is whole up to 1 fault. Larger combinations may exist: raise --max-work.",
    ]
  })
}

test "a report says where it stopped tracing common causes" with scenarios {
  // The search finds these 1,600 combinations together, but each has to be traced by itself.
  faults = List.filled_by(40, n => "f{n} = fault").join(" ")
  input = `outcome top = all { s = fault, s, a = new p, b = new p } part p = any { ` + faults + "}"
  with_tool(() => {
    result = run_command("--max-work 20000", input: input)
    expect result.exit_code == 3 and result.stdout.contains("The search is complete.")
    traced = result.stdout.count("! Common cause")
    expect 0 < traced < 1_600 and result.stdout.contains("Combinations of 3 faults: 1,600")
    expect result.stdout.contains("CUT SHORT by the work limit, from C{traced + 1} on")
  })
}

test "a mistake is reported with its place, and no report is printed" with scenarios {
  with_tool(() => {
    write_file("typo.ft", "outcome top = any \{\n  suply\n}\nsupply = fault")
    expect run_command("typo.ft") == CommandResult {
      exit_code: 1,
      stderr: "faulttree: typo.ft:2:3: `suply` isn't defined. For a new fault, write `suply = fault`\n",
    }

    expect run_command("", input: "outcome")
      == CommandResult { exit_code: 1, stderr: "faulttree: standard input:1:8: expected a name\n" }
  })
}

test "a fault on the line after a comment isn't lost to a lone CR" with scenarios {
  input = "outcome top = any \{\n  all \{ a = fault, b = fault } # both\r  supply = fault\n}"
  with_tool(() => {
    expect run_command("", input: input) == CommandResult {
      exit_code: 1,
      stderr: "faulttree: standard input:2:38: a comment's line has to end with LF or CR LF, "
        + "and this is another kind of line break. The character here is U+000D\n",
    }
  })
}

test "a fault isn't lost to a `#` in its name" with scenarios {
  input = `
    outcome leak = any {
      valve = fault "The inlet valve leaks" @ 1e-6
      valve#2 = fault "The outlet valve leaks" @ 1e-2
    }
    `

  with_tool(() => {
    expect run_command("--rank 3", input: input) == CommandResult {
      exit_code: 1,
      stderr: "faulttree: standard input:3:8: a name can't have a `#`, "
        + "and a comment needs a space before it\n",
    }
  })
}

test "any other `#` begins a comment, or is part of a comment or a description" with scenarios {
  input = `
    #Rev B, after review#4
    outcome leak = any {#either one
      inlet = fault "Valve#1 leaks"#see note#7
      outlet = fault #2 on the drawing
    }#done
    `

  expected = """
    Outcome: leak
    The tree has 2 faults and 1 gate.

    The search is complete. Every smallest combination is listed, of any size.

    Single faults: 2
      C1 inlet: Valve#1 leaks (1.1)
      C2 outlet (1.2)

    Outline
      1 leak [ANY of]
        1.1 inlet: Valve#1 leaks [fault]
        1.2 outlet [fault]

    """

  with_tool(() => {
    expect run_command("", input: input) == CommandResult { stdout: expected }
  })
}

test "a direction mark in a description is refused by its code" with scenarios {
  input = "outcome leak = any \{ valve = fault \"Valve\u{200f} leaks\" }\n"
  with_tool(() => {
    expect run_command("", input: input) == CommandResult {
      exit_code: 1,
      stderr: "faulttree: standard input:1:42: a description can't have a tab, "
        + "a control character or a direction mark. The character here is U+200F\n",
    }
  })
}

test "a description that's empty or only spaces counts as none" with scenarios {
  input = `
    outcome leak = any "" { seal = fault "", hose = fault "  ", inlet = new valve "" }
    part valve = fault "The valve leaks"
    `

  expected = """
    Outcome: leak
    The tree has 3 faults and 1 gate.

    The search is complete. Every smallest combination is listed, of any size.

    Single faults: 3
      C1 seal (1.1)
      C2 hose (1.2)
      C3 inlet: The valve leaks (1.3)

    Outline
      1 leak [ANY of]
        1.1 seal [fault]
        1.2 hose [fault]
        1.3 inlet: The valve leaks [instance of valve, fault]

    """

  with_tool(() => {
    expect run_command("", input: input) == CommandResult { stdout: expected }
  })
}

test "unreadable input and bad options exit with 2" with scenarios {
  with_tool(() => {
    expect run_command("x")
      == CommandResult { exit_code: 2, stderr: "faulttree: \"x\": no such file or folder\n" }

    write_file("latin.ft", [u8(0xb5)])
    expect run_command("latin.ft")
      == CommandResult { exit_code: 2, stderr: "faulttree: latin.ft: the text isn't UTF-8\n" }

    for options in [
      "--max-size 0", "--max-size two", "--max-work -1", "--rank 0", "-r all", "--rank",
    ] {
      result = run_command("alarm.ft {options}")
      expect result.exit_code == 2 and result.stdout.is_empty()
    }
  })
}

const pump: [u8] = embed "../examples/pump.ft"

test "the example's shared clock is its only single fault" with scenarios {
  with_tool(() => {
    write_file("pump.ft", pump)
    printed = run_command("pump.ft --max-size 4").stdout
    expect printed.contains("The search is complete.")
    expect printed.contains("Single faults: 1\n  C1 clock: ")
    expect printed.contains("Combinations of 2 faults: none")
    expect printed.contains("Combinations of 3 faults: 5\n")
    expect printed.contains("Combinations of 4 faults: 12\n")
  })
}

// Changes one byte of the example, or cuts it off there.
test "damaged input gives a report or a mistake, and never a crash or a hang" (
  position: u16,
  new_byte: u8?,
) {
  var input = copy pump
  index = Int(position) * 7 % input.size
  if new_byte is some(byte) { input[index] = byte } else { input.truncate(index) }
  text = input.utf8_lossy()
  _ = tasks.isolated(limits: tasks.Limits { cpu: :total(5s), memory: 1 << 28 }, () => {
    request = Request { max_size: 4, max_work: 100_000 }
    var lines = 0
    _ = job.run(parser.parse(text), request, _ => lines += 1) catch Mistake(mistake) {
      expect lines == 0 and mistake.at <= text.size
    }
  })
}

// `coil` ends the definition of each sounder's coil, and `spare` that of the second sounder.
fn sounders(coil: Str = "@ 0.01", spare: Str = "") -> Text {
  """
    outcome silent = all "No alarm sounds" \{
      main = new sounder "The main alarm is silent"
      spare = new sounder "The spare alarm is silent" {spare}
    }

    part sounder = any \{ coil = fault "Open coil" {coil}, supply }
    supply = fault "The 5 V rail fails" @ 1e-6
    """
}

test "without --rank, probabilities are checked, but aren't needed or shown" with scenarios {
  with_tool(() => {
    plain = run_command("", input: sounders(coil: "").replace("@ 1e-6", ""))
    expect plain.exit_code == 0 and run_command("", input: sounders(coil: "")) == plain
    expect run_command("", input: sounders(spare: "@ 0.02")) == CommandResult {
      exit_code: 1,
      stderr: "faulttree: standard input:3:53: the part `sounder` is a gate, "
        + "so its instance can't have a probability\n",
    }
  })
}

test "with --rank, a fault with no probability is a mistake" with scenarios {
  with_tool(() => {
    expect run_command("--rank 5", input: sounders(coil: "")) == CommandResult {
      exit_code: 1,
      stderr: "faulttree: standard input:6:22: `main.coil` has no probability, which --rank needs. "
        + "Give it one, as in `@ 2e-3`\n",
    }
  })
}

test "if the ranking's work runs out, the rest is printed and the exit code is 3" with scenarios {
  expected = """
    Larger combinations may exist: raise --max-size.

    The outcome's probability was CUT SHORT by the work limit: raise --max-work.

    Likeliest listed combinations:
      C1 5.00e-1 lone

    Single faults: 1
    """

  // In either order every `a` comes before every `b`, so the diagram has to remember each set of
  // them.
  firsts = List.filled_by(12, n => "a{n} = fault @ 0.1").join(" ")
  seconds = List.filled_by(12, n => "b{n} = fault @ 0.1").join(" ")
  pairs = List.filled_by(12, n => "all \{ a{n}, b{n} }").join(" ")
  input = "outcome top = any \{ lone = fault @ 0.5, all \{ {firsts} } all \{ {seconds} } {pairs} }"
  with_tool(() => {
    expect run_command("-s 1 -w 5000", input: input).exit_code == 0
    result = run_command("-s 1 -w 5000 -r 3", input: input)
    expect result.exit_code == 3 and result.stdout.contains(expected)
    expect result.stdout.contains("1.1 lone [fault, 5.00e-1]")
    expect run_command("-s 1 -r 3", input: input).exit_code == 0
  })
}

test "a search that runs out of work doesn't stop the ranking" with scenarios {
  // A majority of an odd number of even chances is itself an even chance.
  faults = List.filled_by(41, n => "f{n} = fault @ 0.5").join(" ")
  with_tool(() => {
    result = run_command("-s 21 -w 3000 -r 1", input: "outcome top = at least 21 \{ {faults} }")
    expect result.exit_code == 3 and result.stdout.contains("The search was CUT SHORT by the work")
    expect result.stdout.contains("Probability of the outcome: 5.00e-1\n")
    expect result.stdout.contains("Faults that matter most:\n  12.5% f0 (1.1)\n\n")
  })
}

test "a whole ranked report" with scenarios {
  expected = """
    Outcome: silent: No alarm sounds
    The tree has 3 faults and 3 gates.

    The search is complete. Every smallest combination is listed, of any size.

    Probability of the outcome: 1.01e-4

    Likeliest listed combinations:
      C2 1.00e-4 main.coil + spare.coil
      C1 1.00e-6 supply

    Faults that matter most:
      99.0% main.coil (1.1.1)
      99.0% spare.coil (1.2.1)

    Single faults: 1
      C1 supply: The 5 V rail fails (1.1.2)
       ! Common cause: supply is behind 1.1 and 1.2, which gate 1 counts as separate.

    Combinations of 2 faults: 1
      C2 main.coil: Open coil (1.1.1)
       + spare.coil: Open coil (1.2.1)

    Outline
      1 silent: No alarm sounds [ALL of]
        1.1 main: The main alarm is silent [instance of sounder, ANY of]
          1.1.1 main.coil: Open coil [fault, 1.00e-2]
          1.1.2 supply: The 5 V rail fails [fault, 1.00e-6, shared]
        1.2 spare: The spare alarm is silent [instance of sounder, ANY of]
          1.2.1 spare.coil: Open coil [fault, 1.00e-2]
          1.2.2 supply: The 5 V rail fails [shared, see 1.1.2]

    """

  with_tool(() => {
    expect run_command("--rank 2", input: sounders()) == CommandResult { stdout: expected }
  })
}

test "the outcome's probability doesn't depend on what's listed" with scenarios {
  input = `
    outcome misread = at least 2 {
      left = new sensor, middle = new sensor, right = new sensor "Worn" @ 0.9
    }
    part sensor = fault "Reads low" @ 5.0E-01
    draft = fault
    `

  expected = """
    Outcome: misread
    The tree has 3 faults and 1 gate.
    Defined, but not in the tree: draft

    The search was CUT SHORT by the size limit of 1 fault.
    The list is whole up to that size. Larger combinations may exist: raise --max-size.

    Probability of the outcome: 7.00e-1

    Likeliest listed combinations: none

    Faults that matter most:
      64.3% right (1.3)
      35.7% left (1.1)
      35.7% middle (1.2)

    Single faults: none

    Outline
      1 misread [AT LEAST 2 of]
        1.1 left: Reads low [instance of sensor, fault, 5.00e-1]
        1.2 middle: Reads low [instance of sensor, fault, 5.00e-1]
        1.3 right: Worn [instance of sensor, fault, 9.00e-1]

    """

  with_tool(() => {
    expect run_command("-s 1 -r 5", input: input) == CommandResult { stdout: expected }
  })
}

test "ties go by what's printed, and a fault at 0.0% is left out" with scenarios {
  input = `
    outcome leak = any {
      seal = fault @ 1.126e-4
      weld = fault @ 1e-12
      hose = fault @ 1.134e-4
      all { door = fault @ 0.015, clamp = fault @ 0.0075 }
      all { in_use = fault @ 1, worn = fault @ 0.1, unchecked = fault @ 0.02 }
    }
    `

  expected = """
    Outcome: leak
    The tree has 8 faults and 3 gates.

    The search was CUT SHORT by the size limit of 2 faults.
    The list is whole up to that size. Larger combinations may exist: raise --max-size.

    Probability of the outcome: 2.34e-3

    Likeliest listed combinations:
      C1 1.13e-4 seal
      C3 1.13e-4 hose
      C4 1.13e-4 door + clamp
      C2 1.00e-12 weld

    Faults that matter most:
      85.5% in_use (1.5.1)
      85.5% worn (1.5.2)
      85.5% unchecked (1.5.3)
      4.8% seal (1.1)
      4.8% hose (1.3)
      4.8% door (1.4.1)
      4.8% clamp (1.4.2)

    Single faults: 3
      C1 seal (1.1)
      C2 weld (1.2)
      C3 hose (1.3)

    Combinations of 2 faults: 1
      C4 door (1.4.1)
       + clamp (1.4.2)

    Outline
      1 leak [ANY of]
        1.1 seal [fault, 1.13e-4]
        1.2 weld [fault, 1.00e-12]
        1.3 hose [fault, 1.13e-4]
        1.4 [ALL of]
          1.4.1 door [fault, 1.50e-2]
          1.4.2 clamp [fault, 7.50e-3]
        1.5 [ALL of]
          1.5.1 in_use [fault, 1.00e0]
          1.5.2 worn [fault, 1.00e-1]
          1.5.3 unchecked [fault, 2.00e-2]

    """

  with_tool(() => {
    expect run_command("-s 2 --rank 10", input: input) == CommandResult { stdout: expected }
  })
}

test "a probability is printed however small it is" with scenarios {
  input = `
    outcome breach = all { a = new wall, b = new wall, c = new wall }
    part wall = all {
      any { crack = fault @ 1e-30, hole = fault @ 3e-30 }
      x = fault @ 1e-30, y = fault @ 1e-30, z = fault @ 1e-30
    }
    `

  expected = """
    Outcome: breach
    The tree has 15 faults and 7 gates.

    The search is complete. Every smallest combination is listed, of any size.

    Probability of the outcome: 6.40e-359

    Likeliest listed combinations:
      C8 2.70e-359 a.hole + a.x + a.y + a.z + b.hole + b.x + b.y + b.z + c.hole + c.x + c.y + c.z
      C4 9.00e-360 a.crack + a.x + a.y + a.z + b.hole + b.x + b.y + b.z + c.hole + c.x + c.y + c.z
      C6 9.00e-360 a.hole + a.x + a.y + a.z + b.crack + b.x + b.y + b.z + c.hole + c.x + c.y + c.z

    Faults that matter most:
      100.0% a.x (1.1.2)
      100.0% a.y (1.1.3)
      100.0% a.z (1.1.4)

    Single faults: none
    """

  with_tool(() => {
    result = run_command("-s 12 --rank 3", input: input)
    expect result.exit_code == 0 and result.stdout.starts_with(expected)
  })
}

const device: [u8] = embed "../examples/device.ft"

test "a device of 609 faults is ranked within the default work limit" with scenarios {
  expected = """
    Outcome: harm
    The tree has 609 faults and 58 gates.

    The search was CUT SHORT by the size limit of 2 faults.
    The list is whole up to that size. Larger combinations may exist: raise --max-size.

    Probability of the outcome: 2.52e-4

    Likeliest listed combinations:
      C30 6.30e-5 reg5 + i11_5
      C1 2.00e-6 i0_0 + clk0
      C7 1.80e-6 clk0 + i4_0
      C12 1.60e-6 clk0 + i4_5
      C72 1.20e-6 i8_5 + cap1
      C4 1.00e-6 i0_3 + clk0
      C62 8.00e-7 i8_0 + cap1
      C64 8.00e-7 i8_1 + cap1

    Faults that matter most:
      30.6% i11_5 (1.12.1.6)
      29.2% reg5 (1.2.3.1.1)
      8.4% i10_1 (1.11.1.2)
      7.0% i9_5 (1.10.1.6)
      6.5% i7_2 (1.8.1.3)
      6.2% i9_0 (1.10.1.1)
      5.6% i10_5 (1.11.1.6)
      5.3% i9_3 (1.10.1.4)

    Single faults: none
    """

  with_tool(() => {
    write_file("device.ft", device)
    result = run_command("device.ft -s 2 --rank 8")
    expect result.exit_code == 0 and result.stdout.starts_with(expected)
  })
}

test "faults that are listed together, and then each in a pair, are ranked" with scenarios {
  expected = """
    Outcome: harm
    The tree has 41 faults and 23 gates.

    The search is complete. Every smallest combination is listed, of any size.

    Probability of the outcome: 4.00e-6

    Likeliest listed combinations:
      C1 1.00e-7 f0 + alarm
      C2 1.00e-7 f0 + g0
      C3 1.00e-7 f1 + alarm

    Faults that matter most:
      50.0% alarm (1.1.2)
      5.0% f0 (1.1.1.1)
      5.0% f1 (1.1.1.2)

    Single faults: none

    Combinations of 2 faults: 40

    """

  names = List.filled_by(20, n => "f{n}").join(" ")
  pairs = List.filled_by(20, n => "all \{ f{n} = fault @ 1e-4, g{n} = fault @ 1e-3 }").join("\n")
  input = "outcome harm = any \{ all \{ any \{ {names} }, alarm = fault @ 1e-3 } {pairs} }"
  with_tool(() => {
    result = run_command("--rank 3", input: input)
    expect result.exit_code == 0 and result.stdout.starts_with(expected)
  })
}

test "a device whose 40 hazards share 20 safeguards is ranked" with scenarios {
  expected = """
    Outcome: harm
    The tree has 446 faults and 61 gates.

    The search was CUT SHORT by the size limit of 2 faults.
    The list is whole up to that size. Larger combinations may exist: raise --max-size.

    Probability of the outcome: 2.11e-6

    Likeliest listed combinations:
      C1 1.00e-7 rail1 + i14
      C2 1.00e-7 rail4 + i5
      C3 1.00e-7 rail4 + i16

    Faults that matter most:
      14.3% rail4 (1.2.2.21)
      6.6% i14 (1.15.1)
      6.6% i20 (1.21.1)

    Single faults: none

    Combinations of 2 faults: 5
      C1 rail1 (1.1.3.21)
       + i14 (1.15.1)
       ! Common cause: rail1 is behind 1.15.2 and 1.15.3, which gate 1.15 counts as separate.
      C2 rail4 (1.2.2.21)
       + i5 (1.6.1)
       ! Common cause: rail4 is behind 1.6.2 and 1.6.3, which gate 1.6 counts as separate.
      C3 rail4 (1.2.2.21)
       + i16 (1.17.1)
       ! Common cause: rail4 is behind 1.17.2 and 1.17.3, which gate 1.17 counts as separate.
      C4 rail4 (1.2.2.21)
       + i24 (1.25.1)
       ! Common cause: rail4 is behind 1.25.2 and 1.25.3, which gate 1.25 counts as separate.
      C5 rail3 (1.2.3.21)
       + i20 (1.21.1)
       ! Common cause: rail3 is behind 1.21.2 and 1.21.3, which gate 1.21 counts as separate.

    """

  // Each hazard's two safeguards, and each safeguard's rail.
  guards = [
    7, 18, 17, 4, 11, 15, 18, 2, 19, 0, 15, 8, 17, 7, 6, 15, 17, 19, 15, 12, 4, 7, 4, 16, 12, 0, 2,
    5, 18, 1, 9, 0, 8, 15, 19, 12, 13, 12, 18, 14, 4, 11, 3, 1, 4, 15, 6, 8, 13, 9, 13, 16, 12, 18,
    11, 17, 18, 13, 18, 7, 10, 0, 8, 5, 10, 17, 18, 19, 3, 6, 18, 8, 9, 3, 2, 15, 15, 2, 11, 2,
  ]
  rails = [3, 1, 0, 2, 3, 3, 0, 0, 4, 4, 0, 3, 5, 4, 2, 4, 2, 4, 1, 0]
  var input = "outcome harm = any \{\n"
  for n in 0..40 {
    input.add("h{n} = all \{ i{n} = fault @ 1e-2, s{guards[2 * n]}, s{guards[2 * n + 1]} }\n")
  }

  own = List.filled_by(20, n => "f{n} = fault @ 1e-4").join(" ")
  input.add("}\npart guard(supply) = any \{ {own} supply }\n")
  for n, rail in rails { input.add("s{n} = new guard(rail{rail})\n") }
  for n in 0..6 { input.add("rail{n} = fault @ 1e-5\n") }
  with_tool(() => {
    result = run_command("--max-size 2 --rank 3", input: input)
    expect result.exit_code == 0 and result.stdout.starts_with(expected)
  })
}

const infusion = `
  outcome overdose = any "The patient gets too much of the drug" {
    all "The drug flows freely" {
      door_open = fault "The door is opened" @ 0.1
      clamp = new valve "The clamp fails to close"
      check = new valve
    }
    all "The motor runs away" {
      driver = fault "The driver sticks on" @ 2e-4
      watchdog = fault "The watchdog is dead"
    }
  }
  part valve = fault "The valve sticks open" @ 0.01
  `

test "a failed fault's combination is listed without it, and the others as they are"
    with scenarios {
  expected = """
    Outcome: overdose: The patient gets too much of the drug
    Already failed: clamp: The clamp fails to close (1.1.2)
    The tree has 5 faults and 3 gates.

    The search is complete. Every smallest combination is listed, of any size.

    Single faults: none

    Combinations of 2 faults: 2
      C1 door_open: The door is opened (1.1.1)
       + check: The valve sticks open (1.1.3)
      C2 driver: The driver sticks on (1.2.1)
       + watchdog: The watchdog is dead (1.2.2)

    Outline
      1 overdose: The patient gets too much of the drug [ANY of]
        1.1 The drug flows freely [ALL of]
          1.1.1 door_open: The door is opened [fault]
          1.1.2 clamp: The clamp fails to close [instance of valve, fault, FAILED]
          1.1.3 check: The valve sticks open [instance of valve, fault]
        1.2 The motor runs away [ALL of]
          1.2.1 driver: The driver sticks on [fault]
          1.2.2 watchdog: The watchdog is dead [fault]

    """

  with_tool(() => {
    expect run_command("--failed clamp", input: infusion) == CommandResult { stdout: expected }
  })
}

test "a ranking takes the failed fault as certain, and it needs no probability" with scenarios {
  expected = """
    Outcome: overdose: The patient gets too much of the drug
    Already failed: watchdog: The watchdog is dead (1.2.2)
    The tree has 5 faults and 3 gates.

    The search was CUT SHORT by the size limit of 2 faults.
    The list is whole up to that size. Larger combinations may exist: raise --max-size.

    Probability of the outcome: 2.10e-4

    Likeliest listed combinations:
      C1 2.00e-4 driver

    Faults that matter most:
      95.2% driver (1.2.1)
      4.8% door_open (1.1.1)
      4.8% clamp (1.1.2)

    Single faults: 1
      C1 driver: The driver sticks on (1.2.1)

    Combinations of 2 faults: none

    Outline
      1 overdose: The patient gets too much of the drug [ANY of]
        1.1 The drug flows freely [ALL of]
          1.1.1 door_open: The door is opened [fault, 1.00e-1]
          1.1.2 clamp: The clamp fails to close [instance of valve, fault, 1.00e-2]
          1.1.3 check: The valve sticks open [instance of valve, fault, 1.00e-2]
        1.2 The motor runs away [ALL of]
          1.2.1 driver: The driver sticks on [fault, 2.00e-4]
          1.2.2 watchdog: The watchdog is dead [fault, FAILED]

    """

  with_tool(() => {
    expect run_command("-f watchdog -s 2 --rank 3", input: infusion)
      == CommandResult { stdout: expected }
  })
}

const channels = `
  outcome missed = all "An occlusion is missed" { primary = new channel, backup = new channel }
  part channel = all { cpu = fault "Its processor hangs", watchdog = fault "Its watchdog is dead" }
  `

test "only one instance's fault has failed, and the size limit doesn't count it" with scenarios {
  expected = """
    Outcome: missed: An occlusion is missed
    Already failed: primary.watchdog: Its watchdog is dead (1.1.2)
    The tree has 4 faults and 3 gates.

    The search is complete. Every smallest combination is listed, of any size.

    Single faults: none

    Combinations of 2 faults: none

    Combinations of 3 faults: 1
      C1 primary.cpu: Its processor hangs (1.1.1)
       + backup.cpu: Its processor hangs (1.2.1)
       + backup.watchdog: Its watchdog is dead (1.2.2)

    Outline
      1 missed: An occlusion is missed [ALL of]
        1.1 primary [instance of channel, ALL of]
          1.1.1 primary.cpu: Its processor hangs [fault]
          1.1.2 primary.watchdog: Its watchdog is dead [fault, FAILED]
        1.2 backup [instance of channel, ALL of]
          1.2.1 backup.cpu: Its processor hangs [fault]
          1.2.2 backup.watchdog: Its watchdog is dead [fault]

    """

  with_tool(() => {
    expect run_command("--failed primary.watchdog", input: channels)
      == CommandResult { stdout: expected }
  })
}

const heater = `
  outcome burn = all "The heater burns the patient" { main = new cutout, spare = new cutout }
  part cutout = all { self_test, any { sensor = fault "Reads low", supply } }
  self_test = fault "The self-test is skipped"
  supply = fault "The 5 V rail fails"
  `

test "a shared fault has failed everywhere, and isn't named as a common cause" with scenarios {
  expected = """
    Outcome: burn: The heater burns the patient
    Already failed: self_test: The self-test is skipped (1.1.1)
    The tree has 4 faults and 5 gates.

    The search is complete. Every smallest combination is listed, of any size.

    Single faults: 1
      C1 supply: The 5 V rail fails (1.1.2.2)
       ! Common cause: supply is behind 1.1 and 1.2, which gate 1 counts as separate.

    Combinations of 2 faults: 1
      C2 main.sensor: Reads low (1.1.2.1)
       + spare.sensor: Reads low (1.2.2.1)

    Outline
      1 burn: The heater burns the patient [ALL of]
        1.1 main [instance of cutout, ALL of]
          1.1.1 self_test: The self-test is skipped [fault, FAILED, shared]
          1.1.2 [ANY of]
            1.1.2.1 main.sensor: Reads low [fault]
            1.1.2.2 supply: The 5 V rail fails [fault, shared]
        1.2 spare [instance of cutout, ALL of]
          1.2.1 self_test: The self-test is skipped [shared, see 1.1.1]
          1.2.2 [ANY of]
            1.2.2.1 spare.sensor: Reads low [fault]
            1.2.2.2 supply: The 5 V rail fails [shared, see 1.1.2.2]

    """

  with_tool(() => {
    expect run_command("--failed self_test", input: heater) == CommandResult { stdout: expected }
  })
}

test "what's under a settled gate neither cuts the search short nor has common causes"
    with scenarios {
  input = `
    outcome burn = all {
      any "The heat isn't cut off" {
        relay = fault "The relay is welded"
        all { any { supply, left = fault }, any { supply, right = fault } }
        all { a = fault, b = fault, c = fault, d = fault }
      }
      any "The heater runs on" { supply, triac = fault }
    }
    supply = fault "The 5 V rail fails"
    `

  expected = """
    Outcome: burn
    Already failed: relay: The relay is welded (1.1.1)
    The tree has 9 faults and 7 gates.

    The search is complete. Every smallest combination is listed, of any size.

    Single faults: 2
      C1 supply: The 5 V rail fails (1.1.2.1.1)
      C2 triac (1.2.2)

    Outline
      1 burn [ALL of]
        1.1 The heat isn't cut off [ANY of]
          1.1.1 relay: The relay is welded [fault, FAILED]
          1.1.2 [ALL of]
            1.1.2.1 [ANY of]
              1.1.2.1.1 supply: The 5 V rail fails [fault, shared]
              1.1.2.1.2 left [fault]
            1.1.2.2 [ANY of]
              1.1.2.2.1 supply: The 5 V rail fails [shared, see 1.1.2.1.1]
              1.1.2.2.2 right [fault]
          1.1.3 [ALL of]
            1.1.3.1 a [fault]
            1.1.3.2 b [fault]
            1.1.3.3 c [fault]
            1.1.3.4 d [fault]
        1.2 The heater runs on [ANY of]
          1.2.1 supply: The 5 V rail fails [shared, see 1.1.2.1.1]
          1.2.2 triac [fault]

    """

  with_tool(() => {
    expect run_command("--failed relay", input: input) == CommandResult { stdout: expected }
  })
}

test "what's under a settled gate counts in full if it has another way to the outcome"
    with scenarios {
  input = `
    outcome burn = any {
      all { any { relay = fault, blind }, triac = fault }
      all { triac, fuse = fault }
      blind
    }
    blind = all { any { supply = fault, left = fault }, any { supply, right = fault } }
    `

  expected = """
    Outcome: burn
    Already failed: relay (1.1.1.1)
    The tree has 6 faults and 7 gates.

    The search is complete. Every smallest combination is listed, of any size.

    Single faults: 2
      C1 supply (1.1.1.2.1.1)
       ! Common cause: supply is behind 1.1.1.2.1 and 1.1.1.2.2, which gate 1.1.1.2 counts as separate.
      C2 triac (1.1.2)

    Combinations of 2 faults: 1
      C3 left (1.1.1.2.1.2)
       + right (1.1.1.2.2.2)

    Outline
      1 burn [ANY of]
        1.1 [ALL of]
          1.1.1 [ANY of]
            1.1.1.1 relay [fault, FAILED]
            1.1.1.2 blind [ALL of, shared]
              1.1.1.2.1 [ANY of]
                1.1.1.2.1.1 supply [fault, shared]
                1.1.1.2.1.2 left [fault]
              1.1.1.2.2 [ANY of]
                1.1.1.2.2.1 supply [shared, see 1.1.1.2.1.1]
                1.1.1.2.2.2 right [fault]
          1.1.2 triac [fault, shared]
        1.2 [ALL of]
          1.2.1 triac [shared, see 1.1.2]
          1.2.2 fuse [fault]
        1.3 blind [shared, see 1.1.1.2]

    """

  with_tool(() => {
    expect run_command("--failed relay", input: input) == CommandResult { stdout: expected }
  })
}

const two_sounders = `
  outcome silent = all "No alarm sounds" { main = new sounder, spare = new sounder }
  part sounder = any { coil = fault "Open coil" @ 0.01, supply }
  supply = fault "The 5 V rail fails" @ 1e-6
  fuse = fault
  `

test "a failed fault that causes the outcome alone replaces the search and the ranking"
    with scenarios {
  expected = """
    Outcome: silent: No alarm sounds
    Already failed: supply: The 5 V rail fails (1.1.2)
    The tree has 3 faults and 3 gates.
    Defined, but not in the tree: fuse

    This fault alone causes the outcome.

    Outline
      1 silent: No alarm sounds [ALL of]
        1.1 main [instance of sounder, ANY of]
          1.1.1 main.coil: Open coil [fault, 1.00e-2]
          1.1.2 supply: The 5 V rail fails [fault, FAILED, shared]
        1.2 spare [instance of sounder, ANY of]
          1.2.1 spare.coil: Open coil [fault, 1.00e-2]
          1.2.2 supply: The 5 V rail fails [shared, see 1.1.2]

    """

  with_tool(() => {
    expect run_command("--failed supply --rank 2", input: two_sounders)
      == CommandResult { stdout: expected }
  })
}

test "--failed refuses any name but a fault's in the tree, and a second use" with scenarios {
  with_tool(() => {
    for name in ["main", "fuse", "silent", "sounder", "coil", "main.supply", "Supply", "suppl"] {
      expect run_command("--failed {name}", input: two_sounders) == CommandResult {
        exit_code: 2,
        stderr: "faulttree: --failed needs the full name of a fault in the tree, and `{name}` isn't one\n",
      }
    }

    for options in ["--failed main.coil --failed spare.coil", "-f supply --failed=supply"] {
      expect run_command(options, input: two_sounders)
        == CommandResult { exit_code: 2, stderr: "faulttree: --failed can only be given once\n" }
    }
  })
}

test "a mistake or a tree that's too large comes before a wrong --failed" with scenarios {
  with_tool(() => {
    for options in ["-f supply", "-f nothing", "-f supply -f supply"] {
      for input in ["outcome", "outcome top = any \{ suply }", "outcome top = any \{ top }"] {
        result = run_command(options, input: input)
        expect result.exit_code == 1 and result == run_command("", input: input)
      }

      result = run_command("alarm.ft -w 5 {options}")
      expect result.exit_code == 3 and result == run_command("alarm.ft -w 5")
    }
  })
}

test "the other faults still need probabilities, but a wrong --failed comes first" with scenarios {
  with_tool(() => {
    expect run_command("alarm.ft -r 1 -f suply").exit_code == 2
    for name in ["speaker", "supply"] {
      result = run_command("alarm.ft -r 1 -f {name}")
      expect result.exit_code == 1 and result.stdout.is_empty()
      expect result.stderr.contains("has no probability") and not result.stderr.contains(name)
    }
  })
}

test "the failed fault may be the outcome, and its name may begin with a dash" with scenarios {
  expected = """
    Outcome: -5V
    Already failed: -5V (1)
    The tree has 1 fault and 0 gates.

    This fault alone causes the outcome.

    Outline
      1 -5V [fault, FAILED]

    """

  with_tool(() => {
    for options in ["-f -5V", "--failed=-5V -r 1"] {
      expect run_command(options, input: "outcome -5V = fault")
        == CommandResult { stdout: expected }
    }

    expect run_command("-f -rail", input: "outcome -rail = fault").exit_code == 0
  })
}

test "the help doesn't offer to repeat --failed, and other options still may be" with scenarios {
  with_tool(() => {
    help = run_command("--help")
    expect help.exit_code == 0 and help.stdout.starts_with("usage: faulttree ")
    expect help.stdout.contains("--failed NAME") and not help.stdout.contains("repeat")
    expect run_command("alarm.ft -s 2 -s 1") == run_command("alarm.ft -s 1")
  })
}
