# Notes

## Open questions about the spec
None.

## Rules that must always hold
1. A program that returns a value lazily returns the same value after translation, and one that has no
   value lazily has none after it.
2. An argument is evaluated early only when the function can't return without it. It can't return
   without a marked one.
3. A value is computed at most once, however often it's used, whether it's delayed, marked or in a
   chain of delays.
4. A marked value is always computed before its body or arm starts. A program with marks that returns a
   value returns the same one without them.
5. The analysis never makes a program that returns create more delays, or make more calls.
6. A Needs table that doesn't end with the line about the limit has every need that the analysis would
   find with no limit. A program that stays within the limit never gets that line.
7. The eager program that's printed is the one that's counted. It reads back unchanged, and runs. The
   rows of `delays` are exactly its delays, and their created and computed counts add up to `report`'s.
8. A mistake in a program gets a message and an exit code, and never a crash or a wrong number.
9. The lines after a run's error give the calls and delays that are under way, in order. None that has
   finished appears, and every one but the innermost is counted exactly once.
10. None of these takes more memory when it's long than when it's short:
    - a list that's walked once, and that nothing left to run can reach, whether or not it has a name.
      An argument whose parameter is never used reaches nothing, beyond what it takes to compute it.
    - a loop of tail calls, however many functions it goes through, though all of them are under way.
    - a chain of delays that each end by forcing the next, though all of them are under way.
11. Nothing is forgotten that the run goes on to use, so saving memory changes no value, count or error,
    and none of the lines after an error.

## Other rules
### A program's text
- A line ends at a line feed, a carriage return, or a carriage return and line feed together.
- `_` can't be marked. A mark that's a mistake is reported at the `!`. There may be space between a mark
  and its name.
- More than two pairs of parentheses at each level can reach the limit on nesting sooner.
- A `let` can't refer to itself.

### Values
- There's no type check. Overflow, division by zero and a value of the wrong kind are errors when
  they're computed. Division rounds down.
- `a and b` means `if a then b else false`, and `a or b` means `if a then true else b`, so `true and 5`
  is 5.
- Several marked values are computed from left to right, and if one fails, the program fails.
- A function with no arguments is computed again at each call.
- `main`'s value is computed in full before any of it is printed. That forces each delay in it, or the
  value itself if that's a delay. It's an error if a delay there holds another, or if a list there
  doesn't end in `[]`, though a program may build `1 :: 2` and take it apart.

### The analysis and the translation
- A constant, a name, a pair or a list cell has nothing to compute, so both translations pass it as it
  is, and delay only its parts. "Without the analysis", every other argument and `let` is delayed,
  unless it's marked.
- A function needs a pair or a list if it needs its outermost shape. The parts stay delayed, even if
  the function goes on to use them all.
- The analysis takes marks into account. It doesn't look at values, so it takes both arms of every `if`
  and `case` to be possible.
- `error(…)` isn't returning. A function that never returns needs all of its arguments, and the report
  says that it never returns.
- The analysis may evaluate something that's needed before a marked value, and so give another error.
- The line about the limit is also given if all that may have been lost is that a `let` is needed,
  though the table has no row for that.

### Counts
- `report` runs the translation without the analysis first. If that run fails, or there's no `main`, it
  counts only the delays that are written.
- A delay counts as computed once it's started. "Most unforced" includes delays that are never forced.
- `delays` puts the rows with the most unforced first, and prints just its header for a translation that
  has no delays.
- `--max-calls` limits only calls, and a marked argument is computed before its call counts. A value
  whose parts are shared is printed in full, however large, and `delays` walks all of it too, though it
  keeps none of the text.

### A run's error
- `delays` gives the error and the lines of the one translation that it runs. `report` gives those of
  the translation without the analysis, so its error is the lazy program's own.
- The error's own line stands for the innermost call or delay that's under way.
- A call is under way from when its body starts until it has its value, even if all that it has left to
  do is another call. So a call that `--max-calls` refused isn't, and a marked or needed argument that
  fails isn't `from` the function that it was for.
- A delay is under way while it's being computed. No line follows it if it was forced to finish the
  value that `main` had returned, and a value that can't be printed gets no `from` lines at all.
- Lines in a row that would be the same become one, even for two different delays of one function. A
  call of that function and a delay in it don't.
- There are at most ten lines, and then one such as `and 1,234 more`, which counts the calls and delays
  that were left out, and not the lines that they would have taken.

### Memory
- While a call or a `force` is under way, a variable keeps its value alive only if what's left to run of
  its function or delay mentions it. An arm that may still be taken counts, and one that was passed over
  doesn't.
- An argument whose parameter is never used is still computed if it's marked or isn't delayed, so it can
  still fail. If the body does use the parameter, even just to pass it on, the argument may be kept until
  the call is made.
- A part that has been computed is kept until its pair or its list cell is made, even if nothing uses
  it then.
- A chain goes on through tail calls, and each of its delays gives its value if it's used later.
- The number of cells never shrinks. Collecting is slower when many delays each hold thousands of
  variables.
