// What the command prints with --rank.
import server/scenarios { CommandResult, run_command, write_file }
import ./devices { Wiring, Writer, alarmed_pairs, shared_safeguards }
import ./tool { alarm, with_tool }

test "a whole ranked report" with scenarios {
  expected = """
    Outcome: silent: No alarm sounds
    The tree has 3 faults and 3 gates.

    The search is complete. Every smallest combination is listed, of any size.

    Probability of the outcome: 1.01e-4

    Likeliest listed combinations:
      C2 1.00e-4 main.coil + spare.coil
      C1 1.00e-6 supply

    Faults that matter most:
      99.0% main.coil (1.1.1)
      99.0% spare.coil (1.2.1)

    Single faults: 1
      C1 supply: The 5 V rail fails (1.1.2)
       ! Common cause: supply is behind 1.1 and 1.2, which gate 1 counts as separate.

    Combinations of 2 faults: 1
      C2 main.coil: Open coil (1.1.1)
       + spare.coil: Open coil (1.2.1)

    Outline
      1 silent: No alarm sounds [ALL of]
        1.1 main: The main alarm is silent [instance of sounder, ANY of]
          1.1.1 main.coil: Open coil [fault, 1.00e-2]
          1.1.2 supply: The 5 V rail fails [fault, 1.00e-6, shared]
        1.2 spare: The spare alarm is silent [instance of sounder, ANY of]
          1.2.1 spare.coil: Open coil [fault, 1.00e-2]
          1.2.2 supply: The 5 V rail fails [shared, see 1.1.2]

    """

  with_tool(() => {
    expect run_command("alarm.ft --rank 2") == CommandResult { stdout: expected }
  })
}

test "the outcome's probability doesn't depend on what's listed" with scenarios {
  input = `
    outcome misread = at least 2 {
      left = new sensor, middle = new sensor, right = new sensor "Worn" @ 0.9
    }
    part sensor = fault "Reads low" @ 5.0E-01
    draft = fault
    `

  expected = """
    Outcome: misread
    The tree has 3 faults and 1 gate.
    Defined, but not in the tree: draft

    The search was CUT SHORT by the size limit of 1 fault.
    The list is whole up to that size. Larger combinations may exist: raise --max-size.

    Probability of the outcome: 7.00e-1

    Likeliest listed combinations: none

    Faults that matter most:
      64.3% right (1.3)
      35.7% left (1.1)
      35.7% middle (1.2)

    Single faults: none

    Outline
      1 misread [AT LEAST 2 of]
        1.1 left: Reads low [instance of sensor, fault, 5.00e-1]
        1.2 middle: Reads low [instance of sensor, fault, 5.00e-1]
        1.3 right: Worn [instance of sensor, fault, 9.00e-1]

    """

  with_tool(() => {
    expect run_command("-s 1 -r 5", input: input) == CommandResult { stdout: expected }
  })
}

test "ties go by what's printed, and a fault at 0.0% is left out" with scenarios {
  input = `
    outcome leak = any {
      seal = fault @ 1.126e-4
      weld = fault @ 1e-12
      hose = fault @ 1.134e-4
      all { door = fault @ 0.015, clamp = fault @ 0.0075 }
      all { in_use = fault @ 1, worn = fault @ 0.1, unchecked = fault @ 0.02 }
    }
    `

  expected = """
    Outcome: leak
    The tree has 8 faults and 3 gates.

    The search was CUT SHORT by the size limit of 2 faults.
    The list is whole up to that size. Larger combinations may exist: raise --max-size.

    Probability of the outcome: 2.34e-3

    Likeliest listed combinations:
      C1 1.13e-4 seal
      C3 1.13e-4 hose
      C4 1.13e-4 door + clamp
      C2 1.00e-12 weld

    Faults that matter most:
      85.5% in_use (1.5.1)
      85.5% worn (1.5.2)
      85.5% unchecked (1.5.3)
      4.8% seal (1.1)
      4.8% hose (1.3)
      4.8% door (1.4.1)
      4.8% clamp (1.4.2)

    Single faults: 3
      C1 seal (1.1)
      C2 weld (1.2)
      C3 hose (1.3)

    Combinations of 2 faults: 1
      C4 door (1.4.1)
       + clamp (1.4.2)

    Outline
      1 leak [ANY of]
        1.1 seal [fault, 1.13e-4]
        1.2 weld [fault, 1.00e-12]
        1.3 hose [fault, 1.13e-4]
        1.4 [ALL of]
          1.4.1 door [fault, 1.50e-2]
          1.4.2 clamp [fault, 7.50e-3]
        1.5 [ALL of]
          1.5.1 in_use [fault, 1.00e0]
          1.5.2 worn [fault, 1.00e-1]
          1.5.3 unchecked [fault, 2.00e-2]

    """

  with_tool(() => {
    expect run_command("-s 2 --rank 10", input: input) == CommandResult { stdout: expected }
  })
}

test "a probability is printed however small it is" with scenarios {
  input = `
    outcome breach = all { a = new wall, b = new wall, c = new wall }
    part wall = all {
      any { crack = fault @ 1e-30, hole = fault @ 3e-30 }
      x = fault @ 1e-30, y = fault @ 1e-30, z = fault @ 1e-30
    }
    `

  expected = """
    Outcome: breach
    The tree has 15 faults and 7 gates.

    The search is complete. Every smallest combination is listed, of any size.

    Probability of the outcome: 6.40e-359

    Likeliest listed combinations:
      C8 2.70e-359 a.hole + a.x + a.y + a.z + b.hole + b.x + b.y + b.z + c.hole + c.x + c.y + c.z
      C4 9.00e-360 a.crack + a.x + a.y + a.z + b.hole + b.x + b.y + b.z + c.hole + c.x + c.y + c.z
      C6 9.00e-360 a.hole + a.x + a.y + a.z + b.crack + b.x + b.y + b.z + c.hole + c.x + c.y + c.z

    Faults that matter most:
      100.0% a.x (1.1.2)
      100.0% a.y (1.1.3)
      100.0% a.z (1.1.4)

    Single faults: none
    """

  with_tool(() => {
    result = run_command("-s 12 --rank 3", input: input)
    expect result.exit_code == 0 and result.stdout.starts_with(expected)
  })
}

const device: [u8] = embed "../examples/device.ft"

test "a device of 609 faults is ranked within the default work limit" with scenarios {
  expected = """
    Outcome: harm
    The tree has 609 faults and 58 gates.

    The search was CUT SHORT by the size limit of 2 faults.
    The list is whole up to that size. Larger combinations may exist: raise --max-size.

    Probability of the outcome: 2.52e-4

    Likeliest listed combinations:
      C30 6.30e-5 reg5 + i11_5
      C1 2.00e-6 i0_0 + clk0
      C7 1.80e-6 clk0 + i4_0
      C12 1.60e-6 clk0 + i4_5
      C72 1.20e-6 i8_5 + cap1
      C4 1.00e-6 i0_3 + clk0
      C62 8.00e-7 i8_0 + cap1
      C64 8.00e-7 i8_1 + cap1

    Faults that matter most:
      30.6% i11_5 (1.12.1.6)
      29.2% reg5 (1.2.3.1.1)
      8.4% i10_1 (1.11.1.2)
      7.0% i9_5 (1.10.1.6)
      6.5% i7_2 (1.8.1.3)
      6.2% i9_0 (1.10.1.1)
      5.6% i10_5 (1.11.1.6)
      5.3% i9_3 (1.10.1.4)

    Single faults: none
    """

  with_tool(() => {
    write_file("device.ft", device)
    result = run_command("device.ft -s 2 --rank 8")
    expect result.exit_code == 0 and result.stdout.starts_with(expected)
  })
}

test "faults that are listed together, and then each in a pair, are ranked" with scenarios {
  expected = """
    Outcome: harm
    The tree has 41 faults and 23 gates.

    The search is complete. Every smallest combination is listed, of any size.

    Probability of the outcome: 4.00e-6

    Likeliest listed combinations:
      C1 1.00e-7 f0 + alarm
      C2 1.00e-7 f0 + g0
      C3 1.00e-7 f1 + alarm

    Faults that matter most:
      50.0% alarm (1.1.2)
      5.0% f0 (1.1.1.1)
      5.0% f1 (1.1.1.2)

    Single faults: none

    Combinations of 2 faults: 40

    """

  input = alarmed_pairs(Writer {})
  with_tool(() => {
    result = run_command("--rank 3", input: input)
    expect result.exit_code == 0 and result.stdout.starts_with(expected)
  })
}

test "a device whose 40 hazards share 20 safeguards is ranked" with scenarios {
  expected = """
    Outcome: harm
    The tree has 446 faults and 61 gates.

    The search was CUT SHORT by the size limit of 2 faults.
    The list is whole up to that size. Larger combinations may exist: raise --max-size.

    Probability of the outcome: 2.11e-6

    Likeliest listed combinations:
      C1 1.00e-7 rail1 + i14
      C2 1.00e-7 rail4 + i5
      C3 1.00e-7 rail4 + i16

    Faults that matter most:
      14.3% rail4 (1.2.2.21)
      6.6% i14 (1.15.1)
      6.6% i20 (1.21.1)

    Single faults: none

    Combinations of 2 faults: 5
      C1 rail1 (1.1.3.21)
       + i14 (1.15.1)
       ! Common cause: rail1 is behind 1.15.2 and 1.15.3, which gate 1.15 counts as separate.
      C2 rail4 (1.2.2.21)
       + i5 (1.6.1)
       ! Common cause: rail4 is behind 1.6.2 and 1.6.3, which gate 1.6 counts as separate.
      C3 rail4 (1.2.2.21)
       + i16 (1.17.1)
       ! Common cause: rail4 is behind 1.17.2 and 1.17.3, which gate 1.17 counts as separate.
      C4 rail4 (1.2.2.21)
       + i24 (1.25.1)
       ! Common cause: rail4 is behind 1.25.2 and 1.25.3, which gate 1.25 counts as separate.
      C5 rail3 (1.2.3.21)
       + i20 (1.21.1)
       ! Common cause: rail3 is behind 1.21.2 and 1.21.3, which gate 1.21 counts as separate.

    """

  wiring = Wiring {
    first_safeguards: [
      7, 17, 11, 18, 19, 15, 17, 6, 17, 15, 4, 4, 12, 2, 18, 9, 8, 19, 13, 18, 4, 3, 4, 6, 13, 13,
      12, 11, 18, 18, 10, 8, 10, 18, 3, 18, 9, 2, 15, 11,
    ],
    second_safeguards: [
      18, 4, 15, 2, 0, 8, 7, 15, 19, 12, 7, 16, 0, 5, 1, 0, 15, 12, 12, 14, 11, 1, 15, 8, 9, 16, 18,
      17, 13, 7, 0, 5, 17, 19, 6, 8, 3, 15, 2, 2,
    ],
    rails: [3, 1, 0, 2, 3, 3, 0, 0, 4, 4, 0, 3, 5, 4, 2, 4, 2, 4, 1, 0],
  }

  input = shared_safeguards(wiring, Writer {})
  with_tool(() => {
    result = run_command("--max-size 2 --rank 3", input: input)
    expect result.exit_code == 0 and result.stdout.starts_with(expected)
  })
}
