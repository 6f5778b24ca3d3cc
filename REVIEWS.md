# Reviews

## 2027-01-07, at ed2c79a

**No bug was found.**

What was tried, all on the built program:
- About 19,000 random documents with parts, parameters, dots and sharing, most with `--failed` or
  `--rank`, against a model written for this review that tries every set of faults in exact
  fractions. The combinations, common causes, figures and outlines all matched. At a small work
  limit, each report was unchanged, or said `CUT SHORT` and exited with 3. About 3,900 more had a
  circle, and were refused.
- Probabilities at the edges of their range and of rounding, decimal commas, Unicode, `#` in a
  description, each common line ending, and odd or repeated options.
- examples/pump.ft cut at every byte, given twice and reached by a link, its report piped back in,
  and closed or full output.
- 800,000 faults, 1,000 levels, 3,000 dots, wide votes and 2.7 million combinations. None crashed or
  took 2 seconds. The most memory was about 700 MB.

For the owner to decide. Each of these follows README.md or NOTES.md, so none is counted as a bug:
1. **A small tree can be too hard to rank, depending on the order of its branches.** Take
   `any { all { any { f0 … f19 }, alarm }, all { f0, g0 }, … all { f19, g19 } }`, with each `f` at
   1e-4 and the rest at 1e-3. It has 41 faults and 40 combinations, but `--rank 3` says that the
   probability was `CUT SHORT`, and exits with 3. With the first branch written last, it prints
   4.00e-6 at once. The report only advises raising `--max-work`, and each further `f` doubles the
   work. Should it rank such a tree, or suggest reordering it?
2. **With `--failed`, a branch that no longer matters still shows in the report.** Should it?
   - `all { z, any { q, all { a, b, c, d } } }` with `-f q` says that the size limit cut the search
     short, though `z` is all that's left.
   - With the tree from 1 in place of `all { a, b, c, d }`, the probability is `CUT SHORT`, though
     it's just that of `z`.
   - `all { any { f, all { any { s, a }, any { s, b } } }, any { s, c } }` with `-f f` names `s` as
     a common cause at gate 1.1.2, though `f` has already set off 1.1.
