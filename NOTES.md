# Notes

## Open questions
- The ranking's second order takes a quarter of its allowance, since the limit isn't to be raised.
  So a tree that needs over three quarters in the written order, and that the second order doesn't
  suit, is CUT SHORT until `--max-work` is raised by a third. Should the second order get an
  allowance of its own instead?

## Rules that must always hold
1. **No combination is missed.** If some faults cause the outcome, and there are no more of them than
   the size that the report says it covered, a listed combination is among them. A fault that's given
   to `--failed` isn't counted, and if it causes the outcome alone, the report says that instead.
2. **Every listed combination really causes the outcome,** together with any failed fault.
3. **No listed combination contains another,** and none is listed twice. With `--failed`, one that
   contains a shortened one is left out.
4. **A search that was cut short never passes for a whole one.** The report names the size or work
   limit that stopped it.
5. **A shared cause is one fault wherever it appears, and separate instances stay separate.**
6. **A mistyped or ambiguous name is refused.** It never becomes a new, independent fault.
7. **The outcome's probability, whenever it's printed, is right to its last digit,** whatever the
   size and work limits. A shared cause counts once in it, and separate instances count separately.
8. **A missing probability is never guessed, or taken as zero.**
9. **Ranking changes neither the combinations that are listed nor what's said of how whole that
   list is.**
10. **The failed fault has failed wherever it's shared, and other instances of its part haven't.**
    Every figure takes it as certain, and it's never listed, ranked or named as a common cause.
11. **A `#` that touches the end of a name never silently begins a comment.**

## Other rules
- A cause that's listed twice in a gate fails both inputs, so `a` alone sets off
  `at least 2 { a, a, b }`. The report marks it as a common cause.
- "Larger combinations may exist" is cautious. The search left out something larger on its way, which
  may turn out to contain a listed combination. Only "complete" is a promise that there are none.
  So the size limit may say CUT SHORT when it hid nothing.
- A size that the work limit interrupts isn't listed at all, so every heading's count is exact.
  Expanding the notation and listing the combinations count as work too, and so does printing: a
  step for each full 100 bytes of a name, description and outline number, each time it's mentioned.
  Looking up a name is counted by the bytes that it reads, at the same rate.
- Combinations are in order of size, and then in the outline's order. Each one's faults are in the
  outline's order too. Its common causes are listed by fault, with inner gates before outer ones.
- A fault is called a common cause at a gate that needs several inputs if the combination sets that
  gate off, and without that fault neither the gate nor two or more of its inputs would occur.
  A failed fault occurs in both cases, and doesn't change how many inputs a gate is said to need.
  Tracing these gets an allowance of `--max-work` to itself, and the report says if that runs out.
- The outline writes a shared event out where it first appears, and later entries point back to it.
- A name can be used anywhere in its file, or in its part, however deep its definition is nested and
  whichever comes first. `all`, `any`, `at`, `fault`, `new`, `outcome` and `part` can't be names.
- A part can't define a name, or have a parameter, that's also defined outside it. It has to use each
  of its parameters, and a dot can't follow one.
- Definitions and parts that the outcome doesn't use are named at the top of the report. Their names
  are still checked, but a circle among them isn't refused. An instance that's only reached by a dot
  is named there, and its part isn't.
- A gate that has no inputs, or fewer than it needs, is refused, and so is `at least 0`.
- An instance has its part's description, unless it's given its own that isn't blank. No-break and
  zero-width spaces count as blank too.
- A description is one line. `\"` and `\\` are its only escapes.
- Outside a description too, a refusal that points at a control character, a direction mark or an
  unusual space names it.
- A tree that's more than 1,000 levels deep may be refused, since it could overflow the stack.
  Levels are counted as in the outline, where a shared subtree is only written out the first time.
- Input is UTF-8, and may have a byte-order mark and CR LF line ends. After a `#`, any other
  line break, such as a lone CR, is refused if more text follows it before the next LF.
- A `#` that touches a reserved word or a number is refused too. It's reported before any other
  mistake but such a line break.
- A probability may have any number of digits, and its exponent may have a `+`. Its range is checked
  exactly, so a value that's over 1 by any amount is refused.
- With `--rank`, a missing probability is reported where its fault is defined, or at the instance if
  the part is just a fault. It's looked for last, so another mistake, a tree that's too large to
  expand or a wrong `--failed` is reported in its place. The other faults need their probabilities
  even if the failed one causes the outcome alone, since the outline shows them.
- A value that's less than one part in ten billion below half-way is rounded up. A probability of
  0.9995 or more prints as `1.00e0`, like certainty.
- Choosing the ranking's orders isn't counted as work, since expanding has paid for each input.
- The likeliest combinations are listed whatever work is left, and printing the ranking isn't
  counted as work. It mentions each listed combination and each fault at most once more.
- `--failed` is checked once the tree is expanded. So a mistake in the notation, or a tree that's too
  large, is reported before a wrong name, and before the option's being given twice. The same name
  twice is refused too.
- `--failed` only takes the name that the report prints, and not a parameter that stands for it. The
  name may begin with `-`.
- What's under a settled gate still counts as work to expand and to outline, but not to search, rank
  or trace. An event that also has another way to the outcome keeps the number under which the
  outline writes it out, even if that's under the settled gate, and is searched in that order.
- If the tree can be expanded, no limit hides that the failed fault causes the outcome alone. Finding
  that out, finding its name and printing the `Already failed` line aren't counted as work.
