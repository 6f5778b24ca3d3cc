# Notes

## Rules that must always hold
1. **No combination is missed.** If some faults cause the outcome, and there are no more of them than
   the size that the report says it covered, a listed combination is among them. A fault that's given
   to `--failed` isn't counted, and if it causes the outcome alone, the report says that instead.
2. **Every listed combination really causes the outcome,** together with any failed fault.
3. **No listed combination contains another,** and none is listed twice. With `--failed`, one that
   contains a shortened one is left out.
4. **A search that was cut short never passes for a whole one.** The report names the size or work
   limit that stopped it.
5. **A shared cause is one fault wherever it appears, and separate instances stay separate.**
6. **A mistyped or ambiguous name is refused.** It never becomes a new, independent fault.
7. **The outcome's probability, whenever it's printed, is right to its last digit,** whatever the
   size and work limits. A shared cause counts once in it, and separate instances count separately.
8. **A missing probability is never guessed, or taken as zero.**
9. **Ranking changes neither the combinations that are listed nor what's said of how whole that
   list is.**
10. **The failed fault has failed wherever it's shared, and other instances of its part haven't.**
    Every figure takes it as certain, and it's never listed, ranked or named as a common cause.
11. **A `#` that touches the end of a name never silently begins a comment.**

## Other rules

### The text
- Input is UTF-8, and may have a byte-order mark and CR LF line ends. After a `#`, even one in a
  description, any other line break, such as a lone CR, is refused if more text follows it before the
  next LF.
- A description is one line, and `\"` and `\\` are its only escapes. No-break and zero-width spaces
  count as blank.
- Any refusal that points at a control character, a direction mark or an unusual space names it.
- A probability may have any number of digits. Its range is checked exactly, so a value that's over 1
  by any amount is refused.

### Names, parts and gates
- A name can be used anywhere in its file, or in its part, however deep its definition is nested and
  whichever comes first. `all`, `any`, `at`, `fault`, `new`, `outcome` and `part` can't be names.
- A part can't define a name, or have a parameter, that's also defined outside it. It has to use each
  of its parameters, and a dot can't follow one.
- An instance has its part's description, unless it's given its own that isn't blank.
- A gate that has no inputs, or fewer than it needs, is refused, and so is `at least 0`.
- A cause that's listed twice in a gate fails both inputs, so `a` alone sets off
  `at least 2 { a, a, b }`. The report marks it as a common cause.
- A tree that's more than 1,000 levels deep may be refused, since it could overflow the stack. Depth
  is counted as in the outline, where a shared subtree is only written out the first time.

### The report
- Definitions and parts that the outcome doesn't use are named at the top of the report. Their names
  are still checked, but a circle among them isn't refused. An instance that's only reached by a dot
  is named there, and its part isn't.
- "Larger combinations may exist" is cautious. The search left out something larger on its way, which
  may turn out to contain a listed combination. So the size limit may say CUT SHORT when it hid
  nothing.
- Combinations of one size are in the outline's order, and so are each one's faults. Its common
  causes are listed by fault, with inner gates before outer ones.
- A fault is called a common cause at a gate that's written to need several inputs if the combination
  sets that gate off, and without that fault neither the gate nor two or more of its inputs would
  occur. A failed fault occurs in both cases.
- A value that's less than one part in ten billion below half-way is rounded up. A probability of
  0.9995 or more prints as `1.00e0`, like certainty.

### `--failed`
- It only takes the name that the report prints, and not a parameter that stands for it. The name may
  begin with `-`. Giving it twice is refused even with the same name.
- With `--rank`, the other faults need their probabilities even if the failed one causes the outcome
  alone, since the outline shows them.

### What counts as work
There are three allowances of `--max-work` steps each, and none can use another's.

| Allowance | What it pays for |
|-|-|
| The search's | Looking up names, expanding and outlining the whole tree, and then searching, listing and printing the combinations. A size that it can't finish isn't listed at all, so every heading's count is exact. |
| Tracing's | Finding the common causes, and printing them. |
| The ranking's | The outcome's probability and the percentages. Its two orders share it. |
| None, so these are done whenever the tree can be expanded | Finding the failed fault, printing its `Already failed` line, and finding out whether it causes the outcome alone. Choosing the ranking's orders, listing the likeliest combinations, and printing the ranking, which mentions each listed combination and each fault at most once more. |

Printing takes a step for each full 100 bytes of a name, description and outline number, each time
it's mentioned. Looking up a name is counted by the bytes that it reads, at the same rate. What's
under a settled gate takes no work to search, trace or rank.

### Which refusal comes first
Once the options and the input have been read, just the first of these problems is reported:
1. A line break other than LF or CR LF that's refused after a `#`, wherever it is in the file.
2. A `#` that touches a name, a reserved word or a number, wherever it is in the file.
3. Any other mistake in the notation, or a tree that's too large to expand, whichever is met first.
4. A `--failed` that's given twice.
5. A `--failed` that isn't a fault of the tree.
6. With `--rank`, the outline's first fault that has no probability. It's reported where the fault is
   defined, or at the instance if the part is just a fault.
