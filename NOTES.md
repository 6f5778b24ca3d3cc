# Notes

## Open questions
- **Does a cause that's listed twice in one gate count as two of its inputs?** SPEC.md says that a
  shared cause is one fault. Here it's one fault that fails both inputs, so `a` alone sets off
  `at least 2 { a, a, b }`. That's what happens to two voters on one supply, and it's the reading
  that can't hide a single fault.

## Rules that must always hold
1. **No combination is missed.** If some faults cause the outcome, and there are no more of them than
   the size that the report says it covered, a listed combination is among them.
2. **Every listed combination really causes the outcome.**
3. **No listed combination contains another,** and none is listed twice.
4. **A search that was cut short never passes for a whole one.** The report names the size or work
   limit that stopped it.
5. **A shared cause is one fault wherever it appears, and separate instances stay separate.**
6. **A mistyped or ambiguous name is refused.** It never becomes a new, independent fault.
