// What the command refuses in a file or an option, what it says, and which problem comes first.
import server/scenarios { CommandResult, run_command }
import ./tool { with_tool }

test "a shared cause that's mistyped in a part is refused there" with scenarios {
  input = `
    outcome silent = all { main = new sounder, spare = new sounder }
    part sounder = any { coil = fault, suply }
    supply = fault
    `

  with_tool(() => {
    expect run_command("", input: input) == CommandResult {
      exit_code: 1,
      stderr: "faulttree: standard input:2:36: `suply` isn't defined. "
        + "For a new fault, write `suply = fault`\n",
    }
  })
}

test "a shared cause that a part defines again is refused there" with scenarios {
  input = `
    outcome silent = all { main = new sounder, supply }
    part sounder = any { coil = fault, supply = fault }
    supply = fault
    `

  with_tool(() => {
    expect run_command("", input: input) == CommandResult {
      exit_code: 1,
      stderr: "faulttree: standard input:2:36: `supply` is defined both in the part `sounder` "
        + "and outside it. To share it, write just its name, or else rename one\n",
    }
  })
}

test "a lone CR in a comment is reported before an earlier `#` in a name" with scenarios {
  input = "outcome leak = any \{\n  valve#2 = fault\n  seal = fault # worn\r  hose = fault\n}\n"
  with_tool(() => {
    expect run_command("", input: input) == CommandResult {
      exit_code: 1,
      stderr: "faulttree: standard input:3:22: a comment's line has to end with LF or CR LF, "
        + "and this is another kind of line break. The character here is U+000D\n",
    }
  })
}
