# faulttree

faulttree is a command for safety engineers who write fault trees. It reads a tree, and finds the
single faults and the smallest combinations of faults that cause its unwanted outcome. It points out
where one fault defeats safeguards that were meant to be independent, and prints a numbered outline
for the design review. Given the faults' probabilities, it also says how likely the outcome is, and
which faults matter most.

The search is proved to miss no smallest combination up to the size that it covers, and to list none
that doesn't cause the outcome. Reading your file, naming the common causes, working out the
probabilities and wording the report are only tested.
[What's proved, and what's tested](#whats-proved-and-whats-tested) gives the details.

## A first run

The file examples/alarm.ft describes an alarm that is silent only if both of its sounders are:

    # An alarm with two sounders, which share a power supply.

    outcome silent = all "No alarm sounds" {
      main = new sounder "The main alarm is silent"
      spare = new sounder "The spare alarm is silent"
    }

    part sounder = any { coil = fault "Open coil" @ 0.01, supply }
    supply = fault "The 5 V rail fails" @ 1e-6

Run these commands from the project's top folder. The first builds the program with the Stet
toolchain, and the second analyzes the alarm.

    stet release -o out/faulttree
    out/faulttree examples/alarm.ft

It prints this report:

    Outcome: silent: No alarm sounds
    The tree has 3 faults and 3 gates.

    The search is complete. Every smallest combination is listed, of any size.

    Single faults: 1
      C1 supply: The 5 V rail fails (1.1.2)
       ! Common cause: supply is behind 1.1 and 1.2, which gate 1 counts as separate.

    Combinations of 2 faults: 1
      C2 main.coil: Open coil (1.1.1)
       + spare.coil: Open coil (1.2.1)

    Outline
      1 silent: No alarm sounds [ALL of]
        1.1 main: The main alarm is silent [instance of sounder, ANY of]
          1.1.1 main.coil: Open coil [fault]
          1.1.2 supply: The 5 V rail fails [fault, shared]
        1.2 spare: The spare alarm is silent [instance of sounder, ANY of]
          1.2.1 spare.coil: Open coil [fault]
          1.2.2 supply: The 5 V rail fails [shared, see 1.1.2]

Each entry, C1 or C2, is enough to cause the outcome. Here it takes both coils to silence the alarm,
but the supply does so alone, and the line marked `!` says which safeguards it defeats. A number in
parentheses is the place where that fault first appears in the outline.

With no file, the program reads standard input. There are also two larger examples to try:

    out/faulttree examples/pump.ft --max-size 4
    out/faulttree examples/device.ft --max-size 2 --rank 8

## Is the list whole?

Two limits can stop the search. If either does, the report says `CUT SHORT`, and gives the size up to
which the list is whole. Only `The search is complete` promises that there are no larger
combinations.

- `-s N` or `--max-size N` is the most faults in a combination, and is 3 by default.
- `-w STEPS` or `--max-work STEPS` limits the work. The default of 10,000,000 takes up to a few
  seconds and a few hundred megabytes of memory.

The report also says `CUT SHORT` if the work limit stopped it from tracing the common causes, or from
working out the outcome's probability. A script can go by the exit code:

| Code | Meaning |
|-|-|
| 0 | The report is whole up to the chosen size, whatever it found. |
| 1 | The notation has a mistake, or `--rank` lacks a probability. The message gives its line and column. |
| 2 | An option is wrong, or the input can't be read. That includes a `--failed` that's given twice, or isn't a fault of the tree. |
| 3 | The work limit cut the report short. |
| 4 | The report couldn't be written. |
| 141 | The report's reader went away, as after `\| head`. |

## The notation

| Write | For |
|-|-|
| `outcome NAME = …` | The unwanted outcome. A file has exactly one. |
| `NAME = fault` | A basic fault. |
| `NAME = fault @ 2e-3` | A fault and its probability, from 1e-30 to 1. |
| `all { … }`, `any { … }`, `at least 2 { … }` | A gate and its inputs. Inside another gate, `NAME =` is optional. |
| `NAME` | The very same fault or subtree again, wherever it's defined. This is how to **share** a cause. |
| `part PART = …` | A fault or a gate to make copies of. |
| `NAME = new PART` | A **separate** instance, with its own copy of all that's defined inside the part. What's defined outside the part stays shared. |
| `part PART(supply) = …`, `new PART(mains)` | A cause that each instance is given. |
| `primary.cpu` | The `cpu` inside the instance `primary`. |

A `"description"` may follow `fault`, a gate's rule or `new PART`. Commas are optional. A name has
ASCII letters, digits, `_` and `-`, and its case matters. Names that are unknown or defined twice
are refused, and so is anything in the tree that causes itself.

A description can't have a tab, a control character or a mark of text direction, which pasted Hebrew
or Arabic often has. The refusal names the character, as in `U+200F`. A description that's empty, or
only spaces, counts as none.

`#` begins a comment, but is refused directly after a letter, a digit, `_` or `-`, as in `valve#2`.
**Take care: `valve #2` is still the name `valve` and a comment,** so the rest of its line isn't
read. Write `valve-2` or `valve_2`.

Instances have their part's probabilities. If the part is just a fault, an instance may give its own
instead, as in `left = new sensor "Left" @ 0.01`.

This is the whole grammar:

    file       = { "outcome" definition | definition | part }
    definition = NAME "=" ( body | "new" PART [ "(" { reference } ")" ] [ TEXT ] [ chance ] )
    part       = "part" PART [ "(" { NAME } ")" ] "=" body
    body       = "fault" [ TEXT ] [ chance ] | gate
    gate       = ( "all" | "any" | "at" "least" NUMBER ) [ TEXT ] "{" { input } "}"
    input      = definition | gate | reference
    reference  = NAME { "." NAME }
    chance     = "@" DIGITS [ "." DIGITS ] [ ( "e" | "E" ) [ "+" | "-" ] DIGITS ]

## Ranking

With `-r N` or `--rank N`, the report also says how likely the outcome is, and ranks the top N
combinations and faults. Every fault in the tree then needs a probability, unless it has already
failed.

    out/faulttree examples/alarm.ft --rank 2

The outline now shows each fault's probability, and the report gains these three blocks:

    Probability of the outcome: 1.01e-4

    Likeliest listed combinations:
      C2 1.00e-4 main.coil + spare.coil
      C1 1.00e-6 supply

    Faults that matter most:
      99.0% main.coil (1.1.1)
      99.0% spare.coil (1.2.1)

- The outcome's probability is the whole tree's, however little the search listed. It takes
  different faults to be independent.
- A combination's probability is the product of its faults'. The N likeliest of those listed are
  shown, and those that print alike are in C order.
- A fault's percentage is how much of the outcome's probability would go if it never occurred. The N
  highest are shown, except any at 0.0%, and those that print alike are in the outline's order.

Figures are rounded to the nearest, with halves up. Without `--rank`, probabilities are only
checked.

## Once a fault has happened

`-f NAME` or `--failed NAME` shows what it would take to cause the outcome once one fault has
already happened. NAME is a fault of the tree, by the full name that the report prints.

    out/faulttree examples/alarm.ft --failed main.coil

That prints this, and then the outline:

    Outcome: silent: No alarm sounds
    Already failed: main.coil: Open coil (1.1.1)
    The tree has 3 faults and 3 gates.

    The search is complete. Every smallest combination is listed, of any size.

    Single faults: 2
      C1 supply: The 5 V rail fails (1.1.2)
      C2 spare.coil: Open coil (1.2.1)

- Combinations are listed without the failed fault, and the size limit doesn't count it. One that
  now contains another is left out.
- Common causes are traced given that it has occurred. So `supply` is no longer one above, since the
  main alarm is silent anyway.
- A gate that it sets off alone, like `main`, is *settled*. The search, the ranking and the common
  causes take that gate as having occurred, with nothing under it. A fault or gate that also has a
  way to the outcome through no settled gate, like `supply`, still counts in full. The outline and
  the counts of faults and gates are the whole tree's, and its other faults still need
  probabilities.
- The outline marks the failed fault, as in `[fault, FAILED]`.
- With `--rank`, every figure takes it as certain. It needs no probability, and isn't ranked.
- If it's enough by itself, the report says `This fault alone causes the outcome.`, and goes straight
  on to the outline. The exit code is 0.

## What's proved, and what's tested

The rules below are **proved** for every run that finishes, whatever the file and the limits. The
proofs start once the file and the options have been read, and stop before the report's words and
the exit code. So it's only tested that each gate, part, probability and option is read as you wrote
it, and that what's found is printed correctly.

**Names** (src/parser.stet and src/names.stet). src/meaning.stet says what the notation means.

- In a file that's accepted, no name is defined twice in one part, or twice outside any. Each
  definition is found by its own name, and a name finds nothing else. The same goes for parts, so
  `new` copies the one part that has that name.
- A document is only expanded if every name that it uses is defined, each dot follows an instance
  whose part defines the next name, and each instance has as many arguments as its part has
  parameters. No name in a part is also a name outside it, or also one of its parameters.

**Sharing** (src/expansion.stet). An event is a fault or a gate of the tree.

- A definition outside any part is at most one event in the tree, and one in a part is at most one
  for each instance. So a shared cause is one fault wherever it appears.
- The tree's top is the outcome. Each event is the fault or the gate that was written for it, and a
  gate's inputs are the very ones that it names, through any parameters and dots. So separate
  instances stay separate.
- An event is labeled with the names of the instances that it's in and then its own, as in
  `primary.cpu`, unless it's a gate with no name.

**The search** (src/search.stet). These also hold of the list that the report prints from. With
`--failed`, "cause" means together with the failed fault.

- The search says that the failed fault causes the outcome alone exactly when it does.
- Otherwise, every smallest combination is listed, up to the size that the search says it covered.
  If the search is called complete, that holds for any size.
- If the size limit stopped the search, it covered the size that you chose.
- Every listed combination causes the outcome, and is no larger than the size that was covered.
- No listed combination contains another, and none is listed twice.
- No combination is empty or has the same fault twice, and they're in order of size.

**The report** (src/job.stet and src/report.stet). These hold unless the tree is too large to
expand.

- It's about the document's own tree.
- It goes through the combinations once each, in order, and each heading gets all those of its size
  and no others.
- The failed fault is the tree's fault with the name that was given. With no name, there's none.
- If the search ran out of work, or the ranking has no figure for the outcome, the run is marked as
  out of work.

**Ranking** (src/ranking.stet and src/diagram.stet). None of its figures is proved.

- Each fault in the tree gets the probability that's written for it. An instance that gives none
  gets its part's, and none is ever made up.
- A tree is only ranked if each of its faults has a probability, or has failed.
- A tree's decision diagram, from which the outcome's probability is worked out, agrees with the
  tree on which faults cause the outcome, given any failed fault. That holds in either order, and
  with the faults of an `any` gate asked about together. No path through it asks about a fault
  twice. Giving it the right tree and probabilities is only tested, like the arithmetic.

That each gate comes after its inputs, and needs one to all of them, is **checked at run time**. So
is that the diagram's order leaves out no fault that it needs.

These rules are only **tested**, by examples and by comparing random trees with slow, plain models:

- A correct file is accepted and read as written, and a mistake is refused at its line and column.
  No fault is lost to a `#` that touches a name, or to an unusual line break.
- The common causes are the right ones.
- The report's words are right, including the order of combinations within one size, the outline and
  the unused names.
- A report that a limit stopped says `CUT SHORT`, has all that it says it has, and gets the right exit
  code.
- The search, the tracing of common causes and the ranking can't use up each other's work.
- The ranking's figures are right to their last digit, and in the right order. Shuffling a gate's
  inputs changes none of them.
- Ranking changes nothing else in a report, and names the first fault that lacks a probability.
- Devices of a few hundred faults, like those in src/devices.tests, are ranked at the default limit.
- `--failed` accepts each fault's name, and the common causes and figures take that fault as certain.
- What's under a settled gate changes neither the search nor the work of ranking and tracing.
- When there are several problems, the first in NOTES.md's order is reported.
- The work limit bounds an unranked report's length, and counts the looking up of long names.
- The program ends and doesn't crash, even on damaged files, 200,000 faults or 1,000 levels.

## Large trees and the work limit

Work is counted in steps and not in seconds, so a report is the same on every machine. Printing
counts too, so the limit also bounds a report's length, by default to 2 GB or so. A large `--rank`
can add another 1 GB to that bound. NOTES.md says just what counts as work.

The outcome's probability and the percentages get an allowance of `--max-work` to themselves. If it
runs out, the report says `CUT SHORT` in their place. The faults are taken in the order that they're
written, with three quarters of the allowance, and then in an order that follows the shared causes,
with the rest. If the two are the same, as when nothing is shared, the first gets it all.

**What makes a tree hard to rank** is how many shared causes link its earlier branches to its later
ones, since each can double the work. Size alone matters much less: examples/device.ft needs under
100,000 steps. 40 hazards that pick from 20 safeguards at random are ranked, but 60 that pick from
30 seldom are. Nor are two lists of 25 faults, followed by a gate for each pair. You can try these:

- Write branches that share causes next to each other, and put a gate that lists many shared causes
  after the small gates that use them.
- List a safeguard's own faults directly in one `any` gate. If nothing else uses them, they cost
  about as much as one fault.
- Rank groups of hazards in files of their own. If the outcome is `any` of them, its probability is
  at least the largest of theirs, and at most their sum.
- Raise `--max-work`. That takes about 30 bytes of memory a step, and ten times the work may only
  allow for three more shared causes.

## Working on the program

NOTES.md has the rules that a change has to keep. To check one, run `stet prove --thorough`, and then
`stet test --thorough --scripts`.

src/main.stet reads the options, and has src/parser.stet read the file. src/job.stet then calls
src/analysis.stet, which expands, searches, traces and ranks the tree, and src/report.stet, which puts
the result into words. The command's own tests are in src/main.tests and the src/main_*.tests files.
