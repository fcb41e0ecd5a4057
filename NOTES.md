# Notes

## Open questions about the spec
None.

## Rules that must always hold
1. A program that returns a value lazily returns the same value after translation, and one that has no
   value lazily has none after it.
2. An argument is evaluated early only when the function can't return without it. It can't return
   without a marked one.
3. A value is computed at most once, however often it's used, whether it's delayed, marked or in a
   chain of delays.
4. A marked value is always computed before its body or arm starts. A program with marks that returns a
   value returns the same one without them.
5. The analysis never makes a program that returns create more delays, or make more calls.
6. A Needs table that doesn't end with the line about the limit has every need that the analysis would
   find with no limit. A program that stays within the limit never gets that line.
7. The eager program that's printed is the one that's counted. It reads back unchanged, and runs. The
   rows of `delays` are exactly its delays, and their created and computed counts add up to `report`'s.
8. A mistake in a program gets a message and an exit code, and never a crash or a wrong number.
9. The lines after a run's error give the calls and delays that are under way, in order. None that has
   finished appears, and every one but the innermost is counted exactly once.
10. None of these takes more memory when it's long than when it's short:
    - a list that's walked once, and that nothing left to run can reach, whether or not it has a name.
      An argument whose parameter is never used reaches nothing, beyond what it takes to compute it.
    - a loop of tail calls, however many functions it goes through, though all of them are under way.
    - a chain of delays that each end by forcing the next, though all of them are under way.
11. Nothing is forgotten that the run goes on to use, so saving memory changes no value, count or error,
    and none of the lines after an error.

## Other rules
- `report` counts both the delays that are written in the eager program and those that are made as its
  function `main` runs.
- "Without the analysis", every argument and `let` that has something to compute is delayed, unless
  it's marked. A constant, a name, a pair or a list cell is already a value, so it's passed as it is
  in both translations, and only its parts are delayed.
- `error(…)` isn't returning. So a program that has no value when it's run lazily may fail with another
  error after translation, or never end. That goes for marks too: the analysis may evaluate something
  that's needed before a marked value, and `delays` gives the error of the one translation that it runs.
- A mark that's a mistake is reported at the `!`. There may be space between a mark and its name.
- A marked argument is computed before its call counts toward `--max-calls`.
- A program may build `1 :: 2` and take it apart, but it's an error in `main`'s value.
- Nothing limits a program's width, or the time that its analysis takes.
- A function needs a pair or a list if it needs its outermost shape. The parts stay delayed, even if
  the function goes on to use them all.
- A function that never returns needs all of its arguments, and the report says that it never returns.
- The analysis doesn't look at values, so it takes both arms of every `if` and `case` to be possible.
- The line about the limit is also given if all that may have been lost is that a `let` is needed,
  though the table has no row for that.
- Overflow, division by zero and a value of the wrong kind are errors when they're computed. There's
  no type check, and `and` and `or` give their right side as it is. Division rounds down, and only
  numbers can be compared.
- A part that has been computed is kept until its pair or its list cell is made, even if nothing uses
  it then.
- A `let` can't refer to itself. A function with no arguments is computed again at each call.
- `main`'s value is computed in full before any of it is printed. That forces each delay in it, or
  the value itself if that's a delay. It's an error if a delay there holds another, or if a list there
  doesn't end in `[]`.
- `report` runs the translation without the analysis first, so the error that it gives is the lazy
  program's own. If that run fails, or there's no `main`, it counts only the delays that are written.
- "Most unforced at once" includes delays that are never forced.
- An eager program may nest 4,000 levels deep, so every translation can be read back. In either
  language, more than two pairs of parentheses at each level can reach the limit sooner.
- `--max-calls` limits only calls. A value whose parts are shared is printed in full, however large,
  and `delays` walks all of it too, though it keeps none of the text.
- `delays` prints just its header for a translation that has no delays.
- Two different delays that are written in one function give the same `from` line, so in a row they
  become one. A call of that function and a delay in it don't.
- `and 1,234 more` counts calls and delays, not the lines that they would have taken.
- A call isn't under way while the eager program computes its arguments, so a marked or needed argument
  that fails isn't `from` the function that it was for.
- A value that can't be printed, such as `1 :: 2`, gets no `from` lines, since nothing is under way.
