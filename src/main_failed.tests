// What the command prints with --failed, and which names it refuses.
import server/scenarios { CommandResult, run_command }
import ./tool { alarm, unrated_alarm, with_tool }

test "once one coil has failed, the supply is no longer a common cause" with scenarios {
  expected = """
    Outcome: silent: No alarm sounds
    Already failed: main.coil: Open coil (1.1.1)
    The tree has 3 faults and 3 gates.

    The search is complete. Every smallest combination is listed, of any size.

    Single faults: 2
      C1 supply: The 5 V rail fails (1.1.2)
      C2 spare.coil: Open coil (1.2.1)

    Outline
      1 silent: No alarm sounds [ALL of]
        1.1 main: The main alarm is silent [instance of sounder, ANY of]
          1.1.1 main.coil: Open coil [fault, FAILED]
          1.1.2 supply: The 5 V rail fails [fault, shared]
        1.2 spare: The spare alarm is silent [instance of sounder, ANY of]
          1.2.1 spare.coil: Open coil [fault]
          1.2.2 supply: The 5 V rail fails [shared, see 1.1.2]

    """

  with_tool(() => {
    expect run_command("alarm.ft --failed main.coil") == CommandResult { stdout: expected }
  })
}

const infusion = `
  outcome overdose = any "The patient gets too much of the drug" {
    all "The drug flows freely" {
      door_open = fault "The door is opened" @ 0.1
      clamp = new valve "The clamp fails to close"
      check = new valve
    }
    all "The motor runs away" {
      driver = fault "The driver sticks on" @ 2e-4
      watchdog = fault "The watchdog is dead"
    }
  }
  part valve = fault "The valve sticks open" @ 0.01
  `

test "a failed fault's combination is listed without it, and the others as they are"
    with scenarios {
  expected = """
    Outcome: overdose: The patient gets too much of the drug
    Already failed: clamp: The clamp fails to close (1.1.2)
    The tree has 5 faults and 3 gates.

    The search is complete. Every smallest combination is listed, of any size.

    Single faults: none

    Combinations of 2 faults: 2
      C1 door_open: The door is opened (1.1.1)
       + check: The valve sticks open (1.1.3)
      C2 driver: The driver sticks on (1.2.1)
       + watchdog: The watchdog is dead (1.2.2)

    Outline
      1 overdose: The patient gets too much of the drug [ANY of]
        1.1 The drug flows freely [ALL of]
          1.1.1 door_open: The door is opened [fault]
          1.1.2 clamp: The clamp fails to close [instance of valve, fault, FAILED]
          1.1.3 check: The valve sticks open [instance of valve, fault]
        1.2 The motor runs away [ALL of]
          1.2.1 driver: The driver sticks on [fault]
          1.2.2 watchdog: The watchdog is dead [fault]

    """

  with_tool(() => {
    expect run_command("--failed clamp", input: infusion) == CommandResult { stdout: expected }
  })
}

test "a ranking takes the failed fault as certain, and it needs no probability" with scenarios {
  expected = """
    Outcome: overdose: The patient gets too much of the drug
    Already failed: watchdog: The watchdog is dead (1.2.2)
    The tree has 5 faults and 3 gates.

    The search was CUT SHORT by the size limit of 2 faults.
    The list is whole up to that size. Larger combinations may exist: raise --max-size.

    Probability of the outcome: 2.10e-4

    Likeliest listed combinations:
      C1 2.00e-4 driver

    Faults that matter most:
      95.2% driver (1.2.1)
      4.8% door_open (1.1.1)
      4.8% clamp (1.1.2)

    Single faults: 1
      C1 driver: The driver sticks on (1.2.1)

    Combinations of 2 faults: none

    Outline
      1 overdose: The patient gets too much of the drug [ANY of]
        1.1 The drug flows freely [ALL of]
          1.1.1 door_open: The door is opened [fault, 1.00e-1]
          1.1.2 clamp: The clamp fails to close [instance of valve, fault, 1.00e-2]
          1.1.3 check: The valve sticks open [instance of valve, fault, 1.00e-2]
        1.2 The motor runs away [ALL of]
          1.2.1 driver: The driver sticks on [fault, 2.00e-4]
          1.2.2 watchdog: The watchdog is dead [fault, FAILED]

    """

  with_tool(() => {
    expect run_command("-f watchdog -s 2 --rank 3", input: infusion)
      == CommandResult { stdout: expected }
  })
}

const channels = `
  outcome missed = all "An occlusion is missed" { primary = new channel, backup = new channel }
  part channel = all { cpu = fault "Its processor hangs", watchdog = fault "Its watchdog is dead" }
  `

test "only one instance's fault has failed, and the size limit doesn't count it" with scenarios {
  expected = """
    Outcome: missed: An occlusion is missed
    Already failed: primary.watchdog: Its watchdog is dead (1.1.2)
    The tree has 4 faults and 3 gates.

    The search is complete. Every smallest combination is listed, of any size.

    Single faults: none

    Combinations of 2 faults: none

    Combinations of 3 faults: 1
      C1 primary.cpu: Its processor hangs (1.1.1)
       + backup.cpu: Its processor hangs (1.2.1)
       + backup.watchdog: Its watchdog is dead (1.2.2)

    Outline
      1 missed: An occlusion is missed [ALL of]
        1.1 primary [instance of channel, ALL of]
          1.1.1 primary.cpu: Its processor hangs [fault]
          1.1.2 primary.watchdog: Its watchdog is dead [fault, FAILED]
        1.2 backup [instance of channel, ALL of]
          1.2.1 backup.cpu: Its processor hangs [fault]
          1.2.2 backup.watchdog: Its watchdog is dead [fault]

    """

  with_tool(() => {
    expect run_command("--failed primary.watchdog", input: channels)
      == CommandResult { stdout: expected }
  })
}

const heater = `
  outcome burn = all "The heater burns the patient" { main = new cutout, spare = new cutout }
  part cutout = all { self_test, any { sensor = fault "Reads low", supply } }
  self_test = fault "The self-test is skipped"
  supply = fault "The 5 V rail fails"
  `

test "a shared fault has failed everywhere, and isn't named as a common cause" with scenarios {
  expected = """
    Outcome: burn: The heater burns the patient
    Already failed: self_test: The self-test is skipped (1.1.1)
    The tree has 4 faults and 5 gates.

    The search is complete. Every smallest combination is listed, of any size.

    Single faults: 1
      C1 supply: The 5 V rail fails (1.1.2.2)
       ! Common cause: supply is behind 1.1 and 1.2, which gate 1 counts as separate.

    Combinations of 2 faults: 1
      C2 main.sensor: Reads low (1.1.2.1)
       + spare.sensor: Reads low (1.2.2.1)

    Outline
      1 burn: The heater burns the patient [ALL of]
        1.1 main [instance of cutout, ALL of]
          1.1.1 self_test: The self-test is skipped [fault, FAILED, shared]
          1.1.2 [ANY of]
            1.1.2.1 main.sensor: Reads low [fault]
            1.1.2.2 supply: The 5 V rail fails [fault, shared]
        1.2 spare [instance of cutout, ALL of]
          1.2.1 self_test: The self-test is skipped [shared, see 1.1.1]
          1.2.2 [ANY of]
            1.2.2.1 spare.sensor: Reads low [fault]
            1.2.2.2 supply: The 5 V rail fails [shared, see 1.1.2.2]

    """

  with_tool(() => {
    expect run_command("--failed self_test", input: heater) == CommandResult { stdout: expected }
  })
}

test "what's under a settled gate neither cuts the search short nor has common causes"
    with scenarios {
  input = `
    outcome burn = all {
      any "The heat isn't cut off" {
        relay = fault "The relay is welded"
        all { any { supply, left = fault }, any { supply, right = fault } }
        all { a = fault, b = fault, c = fault, d = fault }
      }
      any "The heater runs on" { supply, triac = fault }
    }
    supply = fault "The 5 V rail fails"
    `

  expected = """
    Outcome: burn
    Already failed: relay: The relay is welded (1.1.1)
    The tree has 9 faults and 7 gates.

    The search is complete. Every smallest combination is listed, of any size.

    Single faults: 2
      C1 supply: The 5 V rail fails (1.1.2.1.1)
      C2 triac (1.2.2)

    Outline
      1 burn [ALL of]
        1.1 The heat isn't cut off [ANY of]
          1.1.1 relay: The relay is welded [fault, FAILED]
          1.1.2 [ALL of]
            1.1.2.1 [ANY of]
              1.1.2.1.1 supply: The 5 V rail fails [fault, shared]
              1.1.2.1.2 left [fault]
            1.1.2.2 [ANY of]
              1.1.2.2.1 supply: The 5 V rail fails [shared, see 1.1.2.1.1]
              1.1.2.2.2 right [fault]
          1.1.3 [ALL of]
            1.1.3.1 a [fault]
            1.1.3.2 b [fault]
            1.1.3.3 c [fault]
            1.1.3.4 d [fault]
        1.2 The heater runs on [ANY of]
          1.2.1 supply: The 5 V rail fails [shared, see 1.1.2.1.1]
          1.2.2 triac [fault]

    """

  with_tool(() => {
    expect run_command("--failed relay", input: input) == CommandResult { stdout: expected }
  })
}

test "what's under a settled gate counts in full if it has another way to the outcome"
    with scenarios {
  input = `
    outcome burn = any {
      all { any { relay = fault, blind }, triac = fault }
      all { triac, fuse = fault }
      blind
    }
    blind = all { any { supply = fault, left = fault }, any { supply, right = fault } }
    `

  expected = """
    Outcome: burn
    Already failed: relay (1.1.1.1)
    The tree has 6 faults and 7 gates.

    The search is complete. Every smallest combination is listed, of any size.

    Single faults: 2
      C1 supply (1.1.1.2.1.1)
       ! Common cause: supply is behind 1.1.1.2.1 and 1.1.1.2.2, which gate 1.1.1.2 counts as separate.
      C2 triac (1.1.2)

    Combinations of 2 faults: 1
      C3 left (1.1.1.2.1.2)
       + right (1.1.1.2.2.2)

    Outline
      1 burn [ANY of]
        1.1 [ALL of]
          1.1.1 [ANY of]
            1.1.1.1 relay [fault, FAILED]
            1.1.1.2 blind [ALL of, shared]
              1.1.1.2.1 [ANY of]
                1.1.1.2.1.1 supply [fault, shared]
                1.1.1.2.1.2 left [fault]
              1.1.1.2.2 [ANY of]
                1.1.1.2.2.1 supply [shared, see 1.1.1.2.1.1]
                1.1.1.2.2.2 right [fault]
          1.1.2 triac [fault, shared]
        1.2 [ALL of]
          1.2.1 triac [shared, see 1.1.2]
          1.2.2 fuse [fault]
        1.3 blind [shared, see 1.1.1.2]

    """

  with_tool(() => {
    expect run_command("--failed relay", input: input) == CommandResult { stdout: expected }
  })
}

const alarm_and_unused_fuse: Text = alarm + "fuse = fault"

test "a failed fault that causes the outcome alone replaces the search and the ranking"
    with scenarios {
  expected = """
    Outcome: silent: No alarm sounds
    Already failed: supply: The 5 V rail fails (1.1.2)
    The tree has 3 faults and 3 gates.
    Defined, but not in the tree: fuse

    This fault alone causes the outcome.

    Outline
      1 silent: No alarm sounds [ALL of]
        1.1 main: The main alarm is silent [instance of sounder, ANY of]
          1.1.1 main.coil: Open coil [fault, 1.00e-2]
          1.1.2 supply: The 5 V rail fails [fault, FAILED, shared]
        1.2 spare: The spare alarm is silent [instance of sounder, ANY of]
          1.2.1 spare.coil: Open coil [fault, 1.00e-2]
          1.2.2 supply: The 5 V rail fails [shared, see 1.1.2]

    """

  with_tool(() => {
    expect run_command("--failed supply --rank 2", input: alarm_and_unused_fuse)
      == CommandResult { stdout: expected }
  })
}

test "the failed fault may be the outcome, and its name may begin with a dash" with scenarios {
  expected = """
    Outcome: -5V
    Already failed: -5V (1)
    The tree has 1 fault and 0 gates.

    This fault alone causes the outcome.

    Outline
      1 -5V [fault, FAILED]

    """

  with_tool(() => {
    for options in ["-f -5V", "--failed=-5V -r 1"] {
      expect run_command(options, input: "outcome -5V = fault")
        == CommandResult { stdout: expected }
    }

    expect run_command("-f -rail", input: "outcome -rail = fault").exit_code == 0
  })
}

test "--failed refuses any name but a fault's in the tree, and a second use" with scenarios {
  with_tool(() => {
    for name in ["main", "fuse", "silent", "sounder", "coil", "main.supply", "Supply", "suppl"] {
      expect run_command("--failed {name}", input: alarm_and_unused_fuse) == CommandResult {
        exit_code: 2,
        stderr: "faulttree: --failed needs the full name of a fault in the tree, and `{name}` isn't one\n",
      }
    }

    for options in ["--failed main.coil --failed spare.coil", "-f supply --failed=supply"] {
      expect run_command(options, input: alarm_and_unused_fuse)
        == CommandResult { exit_code: 2, stderr: "faulttree: --failed can only be given once\n" }
    }
  })
}

test "a mistake or a tree that's too large comes before a wrong --failed" with scenarios {
  with_tool(() => {
    for options in ["-f supply", "-f nothing", "-f supply -f supply"] {
      for input in ["outcome", "outcome top = any \{ suply }", "outcome top = any \{ top }"] {
        result = run_command(options, input: input)
        expect result.exit_code == 1 and result == run_command("", input: input)
      }

      result = run_command("alarm.ft -w 5 {options}")
      expect result.exit_code == 3 and result == run_command("alarm.ft -w 5")
    }
  })
}

test "the other faults still need probabilities, but a wrong --failed comes first" with scenarios {
  with_tool(() => {
    expect run_command("-r 1 -f suply", input: unrated_alarm).exit_code == 2
    for name in ["main.coil", "supply"] {
      result = run_command("-r 1 -f {name}", input: unrated_alarm)
      expect result.exit_code == 1 and result.stdout.is_empty()
      expect result.stderr.contains("has no probability") and not result.stderr.contains(name)
    }
  })
}
