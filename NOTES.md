# Notes

## Open questions
- **Does a cause that's listed twice in one gate count as two of its inputs?** SPEC.md says that a
  shared cause is one fault. Here it's one fault that fails both inputs, so `a` alone sets off
  `at least 2 { a, a, b }`. That's what happens to two voters on one supply, and it's the reading
  that can't hide a single fault. The report marks it as a common cause. It could be refused
  instead, as a likely slip of the pen.
- **Should a circle be refused where the outcome doesn't use it?** `a = any { a }`, or a part that
  contains itself, is accepted until the tree reaches it. It can't change a combination. Refusing it
  would catch the mistake sooner, but a draft would then hold up the report.
- **What should be said of an instance that's only reached by a dot?** If the tree has `a.cpu` but
  not `a`, the report says "Defined, but not in the tree: a". It could name the faults of `a` that
  are left out instead.
- **Should the size limit be reported when it may have hidden nothing?** With `-s 1`,
  `all { any { s, a }, any { s, b }, s }` says CUT SHORT, though `s` is its only combination. Being
  sure would take a search of larger sizes.

## Rules that must always hold
1. **No combination is missed.** If some faults cause the outcome, and there are no more of them than
   the size that the report says it covered, a listed combination is among them.
2. **Every listed combination really causes the outcome.**
3. **No listed combination contains another,** and none is listed twice.
4. **A search that was cut short never passes for a whole one.** The report names the size or work
   limit that stopped it.
5. **A shared cause is one fault wherever it appears, and separate instances stay separate.**
6. **A mistyped or ambiguous name is refused.** It never becomes a new, independent fault.

## Other rules
- "Larger combinations may exist" is cautious. The search left out something larger on its way, which
  may turn out to contain a listed combination. Only "complete" is a promise that there are none.
- A size that the work limit interrupts isn't listed at all, so every heading's count is exact.
  Expanding the notation and listing the combinations count as work too, and so does printing: a
  step for each full 100 bytes of a name, description and outline number, each time it's mentioned.
  Looking up a name is counted by the bytes that it reads, at the same rate.
- Combinations are in order of size, and then in the outline's order. Each one's faults are in the
  outline's order too. Its common causes are listed by fault, with inner gates before outer ones.
- A fault is called a common cause at a gate that needs several inputs if the combination sets that
  gate off, and without that fault neither the gate nor two or more of its inputs would occur.
  Tracing these gets an allowance of `--max-work` to itself, and the report says if that runs out.
- The outline writes a shared event out where it first appears, and later entries point back to it.
- A name can be used anywhere in its file, or in its part, however deep its definition is nested and
  whichever comes first. `all`, `any`, `at`, `fault`, `new`, `outcome` and `part` can't be names.
- A part can't define a name, or have a parameter, that's also defined outside it. It has to use each
  of its parameters, and a dot can't follow one.
- Definitions and parts that the outcome doesn't use are named at the top of the report. Their names
  are still checked, but a circle among them isn't refused. An instance that's only reached by a dot
  is named there, and its part isn't.
- A gate that has no inputs, or fewer than it needs, is refused, and so is `at least 0`.
- An instance has its part's description, unless it's given its own.
- A description is one line with no tabs or control characters. `\"` and `\\` are its only escapes.
- A tree that's more than 1,000 levels deep may be refused, since it could overflow the stack.
  Levels are counted as in the outline, where a shared subtree is only written out the first time.
- Input is UTF-8, and may have a byte-order mark and CR LF line ends. After a `#`, any other
  line break, such as a lone CR, is refused if more text follows it before the next LF.
