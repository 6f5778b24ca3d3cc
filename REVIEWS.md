# Reviews

## 2027-01-07, at ed2c79a

**No bug was found.**

What was tried, all on the built program:
- About 19,000 random documents with parts, parameters, dots and sharing, most with `--failed` or
  `--rank`, against a model written for this review that tries every set of faults in exact
  fractions. The combinations, common causes, figures and outlines all matched. At a small work
  limit, each report was unchanged, or said `CUT SHORT` and exited with 3. About 3,900 more had a
  circle, and were refused.
- Probabilities at the edges of their range and of rounding, decimal commas, Unicode, `#` in a
  description, each common line ending, and odd or repeated options.
- examples/pump.ft cut at every byte, given twice and reached by a link, its report piped back in,
  and closed or full output.
- 800,000 faults, 1,000 levels, 3,000 dots, wide votes and 2.7 million combinations. None crashed or
  took 2 seconds. The most memory was about 700 MB.

For the owner to decide. Each of these follows README.md or NOTES.md, so none is counted as a bug:
1. **A small tree can be too hard to rank, depending on the order of its branches.** Take
   `any { all { any { f0 … f19 }, alarm }, all { f0, g0 }, … all { f19, g19 } }`, with each `f` at
   1e-4 and the rest at 1e-3. It has 41 faults and 40 combinations, but `--rank 3` says that the
   probability was `CUT SHORT`, and exits with 3. With the first branch written last, it prints
   4.00e-6 at once. The report only advises raising `--max-work`, and each further `f` doubles the
   work. Should it rank such a tree, or suggest reordering it?
2. **With `--failed`, a branch that no longer matters still shows in the report.** Should it?
   - `all { z, any { q, all { a, b, c, d } } }` with `-f q` says that the size limit cut the search
     short, though `z` is all that's left.
   - With the tree from 1 in place of `all { a, b, c, d }`, the probability is `CUT SHORT`, though
     it's just that of `z`.
   - `all { any { f, all { any { s, a }, any { s, b } } }, any { s, c } }` with `-f f` names `s` as
     a common cause at gate 1.1.2, though `f` has already set off 1.1.

## 2027-01-07, again, at acbb9fb

**No bug was found.**

What was tried, on the plain build, the release build or both, where the review above didn't look:
- About 11,000 random trees of 25 to 200 faults, too large to try every set, with up to 20,000
  combinations, sizes up to 6, many ties, and often `--failed`. A new model multiplied out each gate's
  combinations, and took each state of the shared faults in turn, to 120 digits. Both builds matched
  it on the combinations, common causes, figures and their order.
- 20,000 copies of examples/pump.ft with a few tokens dropped, added or replaced. Each gave a report,
  or a mistake with its line and column.
- Input from a named pipe, a slow or non-blocking pipe, a folder, closed standard input and odd file
  names. Output to a stalled pipe, and to a file that fills up part-way. Signals during a report.
- Options up to 2^63, faults named like options or numbers, empty descriptions, invisible
  characters, and instances that are given their own faults or each other's.
- A combination of 400 faults, votes among 1,000 channels, 999 nested parts, 100,000 nested braces,
  a small stack and 500,000 unused parts. None crashed, or took 2 seconds at the default work limit.

For the owner to decide. Each of these follows README.md or NOTES.md, so none is counted as a bug:
1. **A `#` in a name can drop a fault without warning.** Given

       outcome leak = any {
         valve = fault "The inlet valve leaks" @ 1e-6
         valve#2 = fault "The outlet valve leaks" @ 1e-2
       }

   the third line is read as `valve` again, and a comment. With `--rank 3`, the report has one fault,
   says that the search is complete, gives 1.00e-6 where its author meant 1.00e-2, and exits with 0.
   This needs the name before the `#` to be defined too. Should a `#` that touches a name be refused?
2. **A device whose hazards share whole safeguards soon can't be ranked.** Take an `any` of hazards,
   each of which is `all` of its own initiator and two safeguards picked at random. A safeguard is
   `any` of its own 20 faults and one of six shared rails. With 30 hazards and 16 safeguards it's
   ranked at once. With 40 and 20, the search is complete but the probability is `CUT SHORT`, though
   that's 446 faults to the 609 of examples/device.ft. The advice to raise `--max-work` costs about
   30 bytes a step: with 60 and 30, ten times the default took 3 GB, and still gave no figure. Are
   real devices like this? If so, item 1 of the review above matters more than it seemed.
3. **A description can't have a mark of text direction,** such as U+200E or U+200F, which Hebrew or
   Arabic text often has. The message gives the right column, but says "a tab or a control
   character", and an editor may show nothing there. Should it name the character?
