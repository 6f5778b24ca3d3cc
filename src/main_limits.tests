// What the command does when the size limit or one of the allowances of work cuts it short.
import server/scenarios { CommandResult, run_command }
import ./tool { with_tool }

test "a report says that the size limit cut it short, even if it found nothing" with scenarios {
  expected = """
    Outcome: vote
    The tree has 3 faults and 1 gate.
    Defined, but not in the tree: d

    The search was CUT SHORT by the size limit of 1 fault.
    The list is whole up to that size. Larger combinations may exist: raise --max-size.

    Single faults: none

    Outline
      1 vote [AT LEAST 2 of]
        1.1 a [fault]
        1.2 b [fault]
        1.3 c [fault]

    """

  input = `outcome vote = at least 2 { a = fault, b = fault, c = fault } d = fault`
  with_tool(() => {
    expect run_command("--max-size 1", input: input) == CommandResult { stdout: expected }
  })
}

test "the size limit is 3 unless it's given, and both limits have short names" with scenarios {
  input = `outcome top = all { a = fault, b = fault, c = fault, d = fault }`
  with_tool(() => {
    expect run_command("", input: input).stdout.contains("by the size limit of 3 faults.")
    expect run_command("-s 2", input: input).stdout.contains("by the size limit of 2 faults.")
    expect run_command("-w 7", input: input).stdout.contains("by the work limit of 7 steps.")
  })
}

test "wherever the work runs out, the report and the exit code say so" with scenarios {
  with_tool(() => {
    whole = run_command("alarm.ft")
    var explanations = List<Text>(), steps = 0
    loop {
      result = run_command("alarm.ft --max-work {steps}")
      if result == whole { break }

      expect result.exit_code == 3 and not result.stdout.contains("Combinations of 2")
      (_, after) = result.stdout.cut_text("CUT SHORT by the work limit of {steps} steps.\n")
      explanations.push_unique((after else panic("it names the limit")).cut('\n').0)
      steps += 5
    }

    expect explanations == [
      "The tree is too large to expand, so nothing was searched. Raise --max-work.",
      "Not even the search for single faults finished: raise --max-work.",
      "The list is whole up to 1 fault. Larger combinations may exist: raise --max-work.",
    ]
  })
}

test "a report says where it stopped tracing common causes" with scenarios {
  // The search finds these 1,600 combinations together, but each has to be traced by itself.
  faults = List.filled_by(40, n => "f{n} = fault").join(" ")
  input = `outcome top = all { s = fault, s, a = new p, b = new p } part p = any { ` + faults + "}"
  with_tool(() => {
    result = run_command("--max-work 20000", input: input)
    expect result.exit_code == 3 and result.stdout.contains("The search is complete.")
    traced = result.stdout.count("! Common cause")
    expect 0 < traced < 1_600 and result.stdout.contains("Combinations of 3 faults: 1,600")
    expect result.stdout.contains("CUT SHORT by the work limit, from C{traced + 1} on")
  })
}

test "if the ranking's work runs out, the rest is printed and the exit code is 3" with scenarios {
  expected = """
    Larger combinations may exist: raise --max-size.

    The outcome's probability was CUT SHORT by the work limit: raise --max-work.

    Likeliest listed combinations:
      C1 5.00e-1 lone

    Single faults: 1
    """

  // In either order every `a` comes before every `b`, so the diagram has to remember each set of
  // them.
  firsts = List.filled_by(12, n => "a{n} = fault @ 0.1").join(" ")
  seconds = List.filled_by(12, n => "b{n} = fault @ 0.1").join(" ")
  pairs = List.filled_by(12, n => "all \{ a{n}, b{n} }").join(" ")
  input = "outcome top = any \{ lone = fault @ 0.5, all \{ {firsts} } all \{ {seconds} } {pairs} }"
  with_tool(() => {
    expect run_command("-s 1 -w 5000", input: input).exit_code == 0
    result = run_command("-s 1 -w 5000 -r 3", input: input)
    expect result.exit_code == 3 and result.stdout.contains(expected)
    expect result.stdout.contains("1.1 lone [fault, 5.00e-1]")
    expect run_command("-s 1 -r 3", input: input).exit_code == 0
  })
}

test "a ranking that runs out in both orders still lists the likeliest combinations"
    with scenarios {
  var expected = """
    Outcome: harm
    The tree has 17 faults and 11 gates.

    The search was CUT SHORT by the size limit of 1 fault.
    The list is whole up to that size. Larger combinations may exist: raise --max-size.

    The outcome's probability was CUT SHORT by the work limit: raise --max-work.

    Likeliest listed combinations:
      C1 1.00e-3 lone

    Single faults: 1
      C1 lone (1.1)

    Outline
      1 harm [ANY of]
        1.1 lone [fault, 1.00e-3]

    """

  for (gate, letter) in [("1.2", "a"), ("1.3", "b")] {
    expected.add("    {gate} [ALL of]\n")
    for n in 0..8 {
      expected.add("      {gate}.{n + 1} {letter}{n} [fault, 1.00e-1, shared]\n")
    }
  }

  for n in 0..8 {
    expected.add("    1.{n + 4} [ALL of]\n")
    expected.add("      1.{n + 4}.1 a{n} [shared, see 1.2.{n + 1}]\n")
    expected.add("      1.{n + 4}.2 b{n} [shared, see 1.3.{n + 1}]\n")
  }

  pairs = List.filled_by(8, n => "all \{ a{n} = fault @ 0.1, b{n} = fault @ 0.1 }").join("\n")
  input = """
    outcome harm = any \{
      lone = fault @ 1e-3
      all \{ a0 a1 a2 a3 a4 a5 a6 a7 }
      all \{ b0 b1 b2 b3 b4 b5 b6 b7 }
      {pairs}
    }
    """

  with_tool(() => {
    expect run_command("-s 1 -r 2 -w 2500", input: input)
      == CommandResult { exit_code: 3, stdout: expected }
  })
}

test "a search that runs out of work doesn't stop the ranking" with scenarios {
  // A majority of an odd number of even chances is itself an even chance.
  faults = List.filled_by(41, n => "f{n} = fault @ 0.5").join(" ")
  with_tool(() => {
    result = run_command("-s 21 -w 3000 -r 1", input: "outcome top = at least 21 \{ {faults} }")
    expect result.exit_code == 3 and result.stdout.contains("The search was CUT SHORT by the work")
    expect result.stdout.contains("Probability of the outcome: 5.00e-1\n")
    expect result.stdout.contains("Faults that matter most:\n  12.5% f0 (1.1)\n\n")
  })
}

// Its 36 combinations take more work to trace than to find, and it takes little to rank.
const cutouts = `
  outcome burn = all { main = new cutout, spare = new cutout }
  part cutout = all {
    self_test
    any {
      f1 = fault @ 1e-3, f2 = fault @ 2e-3, f3 = fault @ 3e-3
      f4 = fault @ 4e-3, f5 = fault @ 5e-3, f6 = fault @ 6e-3
    }
  }
  self_test = fault @ 0.1
  `

const cutouts_outline = """
  Outline
    1 burn [ALL of]
      1.1 main [instance of cutout, ALL of]
        1.1.1 self_test [fault, 1.00e-1, shared]
        1.1.2 [ANY of]
          1.1.2.1 main.f1 [fault, 1.00e-3]
          1.1.2.2 main.f2 [fault, 2.00e-3]
          1.1.2.3 main.f3 [fault, 3.00e-3]
          1.1.2.4 main.f4 [fault, 4.00e-3]
          1.1.2.5 main.f5 [fault, 5.00e-3]
          1.1.2.6 main.f6 [fault, 6.00e-3]
      1.2 spare [instance of cutout, ALL of]
        1.2.1 self_test [shared, see 1.1.1]
        1.2.2 [ANY of]
          1.2.2.1 spare.f1 [fault, 1.00e-3]
          1.2.2.2 spare.f2 [fault, 2.00e-3]
          1.2.2.3 spare.f3 [fault, 3.00e-3]
          1.2.2.4 spare.f4 [fault, 4.00e-3]
          1.2.2.5 spare.f5 [fault, 5.00e-3]
          1.2.2.6 spare.f6 [fault, 6.00e-3]

  """

test "tracing that runs out of work doesn't stop the ranking" with scenarios {
  var expected = """
    Outcome: burn
    The tree has 13 faults and 5 gates.

    The search is complete. Every smallest combination is listed, of any size.
    Tracing common causes was CUT SHORT by the work limit, from C33 on: raise --max-work.

    Probability of the outcome: 4.34e-5

    Likeliest listed combinations:
      C36 3.60e-6 self_test + main.f6 + spare.f6
      C30 3.00e-6 self_test + main.f5 + spare.f6

    Faults that matter most:
      100.0% self_test (1.1.1)
      28.4% main.f6 (1.1.2.6)

    Single faults: none

    Combinations of 2 faults: none

    Combinations of 3 faults: 36

    """

  for index in 0..36 {
    (number, main, spare) = (index + 1, index / 6 + 1, index % 6 + 1)
    indent = " ".repeat("  {number}".size)
    expected.add("  C{number} self_test (1.1.1)\n")
    expected.add("{indent}+ main.f{main} (1.1.2.{main})\n")
    expected.add("{indent}+ spare.f{spare} (1.2.2.{spare})\n")
    if number < 33 {
      expected.add("{indent}! Common cause: self_test is behind 1.1 and 1.2, ")
      expected.add("which gate 1 counts as separate.\n")
    }
  }

  with_tool(() => {
    expect run_command("--max-work 1010 --rank 2", input: cutouts)
      == CommandResult { exit_code: 3, stdout: "{expected}\n{cutouts_outline}" }
  })
}

test "the faults are ranked even if the search runs out before it lists anything" with scenarios {
  expected = """
    Outcome: burn
    The tree has 13 faults and 5 gates.

    The search was CUT SHORT by the work limit of 750 steps.
    The list is whole up to 2 faults. Larger combinations may exist: raise --max-work.

    Probability of the outcome: 4.34e-5

    Likeliest listed combinations: none

    Faults that matter most:
      100.0% self_test (1.1.1)
      28.4% main.f6 (1.1.2.6)

    Single faults: none

    Combinations of 2 faults: none

    {cutouts_outline}
    """

  with_tool(() => {
    expect run_command("-w 750 -r 2", input: cutouts)
      == CommandResult { exit_code: 3, stdout: expected }
  })
}

test "a tree that's too large to expand gets two lines, whatever --failed names" with scenarios {
  expected = """
    The search was CUT SHORT by the work limit of 100 steps.
    The tree is too large to expand, so nothing was searched. Raise --max-work.

    """

  with_tool(() => {
    expect run_command("-w 100 --failed nothing", input: cutouts)
      == CommandResult { exit_code: 3, stdout: expected }
  })
}
