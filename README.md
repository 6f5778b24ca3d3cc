# faulttree

Reads a fault tree, and finds the smallest combinations of faults that cause its outcome. It points
out where one fault defeats safeguards that were meant to be independent, and prints a numbered
outline for the design review.

    stet release -o out/faulttree
    out/faulttree examples/pump.ft
    out/faulttree examples/pump.ft --max-size 4

With no file, it reads standard input. Given this:

    outcome silent = all "No alarm sounds" {
      main = new sounder "The main alarm is silent"
      spare = new sounder "The spare alarm is silent"
    }

    part sounder = any { coil = fault "Open coil", supply }
    supply = fault "The 5 V rail fails"

it prints:

    Outcome: silent: No alarm sounds
    The tree has 3 faults and 3 gates.

    The search is complete. Every smallest combination is listed, of any size.

    Single faults: 1
      C1 supply: The 5 V rail fails (1.1.2)
       ! Common cause: supply is behind 1.1 and 1.2, which gate 1 counts as separate.

    Combinations of 2 faults: 1
      C2 main.coil: Open coil (1.1.1)
       + spare.coil: Open coil (1.2.1)

    Outline
      1 silent: No alarm sounds [ALL of]
        1.1 main: The main alarm is silent [instance of sounder, ANY of]
          1.1.1 main.coil: Open coil [fault]
          1.1.2 supply: The 5 V rail fails [fault, shared]
        1.2 spare: The spare alarm is silent [instance of sounder, ANY of]
          1.2.1 spare.coil: Open coil [fault]
          1.2.2 supply: The 5 V rail fails [shared, see 1.1.2]

## The notation

| Write | For |
|-|-|
| `outcome NAME = …` | The unwanted outcome. A file has exactly one. |
| `NAME = fault` | A basic fault. |
| `all { … }`, `any { … }`, `at least 2 { … }` | A gate and its inputs. Inside another gate, `NAME =` is optional. |
| `NAME` | The very same fault or subtree again, wherever it's defined. This is how to **share** a cause. |
| `part PART = …` | A fault or a gate to make copies of. |
| `NAME = new PART` | A **separate** instance, with its own copy of all that's defined inside the part. What's defined outside the part stays shared. |
| `part PART(supply) = …`, `new PART(mains)` | A cause that each instance is given. |
| `primary.cpu` | The `cpu` inside the instance `primary`. |

A `"description"` may follow `fault`, a gate's rule or `new PART`. Commas are optional, and `#`
begins a comment. A name has ASCII letters, digits, `_` and `-`, and its case matters. Names that
are unknown, defined twice or among their own causes are refused.

    file       = { "outcome" definition | definition | part }
    definition = NAME "=" ( body | "new" PART [ "(" { reference } ")" ] [ TEXT ] )
    part       = "part" PART [ "(" { NAME } ")" ] "=" body
    body       = "fault" [ TEXT ] | gate
    gate       = ( "all" | "any" | "at" "least" NUMBER ) [ TEXT ] "{" { input } "}"
    input      = definition | gate | reference
    reference  = NAME { "." NAME }

## Limits and exit codes

- `-s`, `--max-size N` is the most faults in a combination, and is 3 by default.
- `-w`, `--max-work STEPS` limits the work. The default of 10,000,000 takes up to a few seconds and
  a few hundred megabytes. Steps are counted, so a report is the same on every machine.

The report says `CUT SHORT` if either limit stopped the search, and gives the size up to which the
list is whole.

| Code | Meaning |
|-|-|
| 0 | The report is whole up to the chosen size, whatever it found. |
| 1 | The notation has a mistake. The message gives its line and column. |
| 2 | An option is wrong, or the input can't be read. |
| 3 | The work limit cut the report short. |
| 4 | The report couldn't be written. |

## What's proved, and what's tested

These are **proved** of the search's result, for every expanded tree and any limits (src/search.stet):

- If some faults cause the outcome, and there are no more of them than the size that was covered, a
  listed combination is among them. If the search is called complete, that holds for any number.
- Every listed combination causes the outcome.
- No listed combination contains another, and none is listed twice.
- Unless the search is complete or says that the work ran out, it covered the size that you chose.

These are only **tested**:

- Reading and expanding the notation, so that a shared cause is one fault and instances stay
  separate. Random documents are compared with plain substitution, and each refusal has an example.
- Printing the search's result, the outline's numbers and the common causes. For random trees, the
  printed combinations are compared with trying every set of faults.
- That the search ends, doesn't crash and gets far within its work limit. test/large.sh tries
  200,000 faults, 1,000 levels and trees that are too large to list or expand.
