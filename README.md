# needful

A compiler from a small lazy language to an eager one. It finds which arguments each function is sure
to need, evaluates those early, and adds `delay` and `force` only for the rest.

    stet build -o tmp/needful
    tmp/needful report examples/sum.lazy 1000

```text
Needs
  main(n)          needs n
  upto(low, high)  needs low, high
  sum(xs, total)   needs xs, total

Eager program
  fun main(n) = sum(upto(1, n), 0)

  fun upto(low, high) =
    if low > high then []
    else low :: delay(upto(low + 1, high))

  fun sum(xs, total) =
    case xs of
    | [] -> total
    | x :: rest -> sum(force(rest), total + force(x))

Value
  500500

Delays                    without analysis  with analysis
  written in the program                 4              1
  created                            3,001          1,000
  computed                           3,001          1,000
  most unforced at once              1,001              1
```

`report` gives its numbers to `main`, and runs the translations with and without the analysis to
count their delays. `compile` prints only the eager program, and takes `--no-analysis`. `run` runs an
eager program. A file may be `-`, for standard input.

    tmp/needful compile examples/primes.lazy | tmp/needful run - 10

A program that never ends, or whose value is an endless list, runs until it's interrupted or memory
runs out, unless you pass `--max-calls N`. The exit code is 1 for a mistake in a program or a run that
fails, 2 for a wrong command line or a file that can't be read, and 3 if output was lost.

## How a failing run got there
When a run fails or is stopped, the error is followed by what led to it, on standard error:

    tmp/needful compile examples/seconds.lazy | tmp/needful run -

```text
needful: in `head`: empty list
  from `second`
  from a delay in `seconds`
  from `total` (3 times)
  from `main`
```

The error's own line stands for the innermost call or delay that's under way, and the others follow
from the inside out. A call is under way from when its body starts until it has its value, even if all
that it has left to do is another call. A call that `--max-calls` refused never started. A delay is
under way while it's being computed, and is named by the function that it's written in. The next line
is whatever forced it, so here `total` asked for an item that `seconds` had put off. There's no next
line if it was forced to finish the value that `main` had already returned.

Lines in a row that would be the same become one. There are at most ten, and then a line such as
`and 1,234 more` counts the calls and delays that were left out. `run`, `delays` and `report` all give
these lines, for the eager program whose run failed. For `report`, that's the translation without the
analysis.

A loop of tail calls still takes the same memory however long it runs. A deep recursion takes more if
its levels also make tail calls: about 24 bytes a level for each line that those would fill, and at
most 20 times that.

## Finding and stopping a leak
examples/mean.lazy averages a list, with a pair as its accumulator. For a million numbers it takes
200 MB, and `report` says that two million delays are unforced at once. `delays` says which:

    tmp/needful delays examples/mean.lazy 1000000

```text
at    in    for                 created   computed  most unforced
7:44  go    first of a pair   1,000,000  1,000,000      1,000,000
7:51  go    second of a pair  1,000,000  1,000,000      1,000,000
3:45  upto  rest of a list    1,000,000  1,000,000              1
```

There's a row for each delay that `compile` writes, with the most unforced first. `at` is the line
and column where the delayed expression begins. So the two that pile up are `s + x` and `c + 1`:

      | x :: r -> case acc of (s, c) -> go(r, (s + x, c + 1))

`go` needs `acc`, but that's only the pair. Nothing asks for its parts until the end, so each sum
waits on the one before it. Mark them with `!`, and they're computed before the arm starts:

      | x :: r -> case acc of (!s, !c) -> go(r, (s + x, c + 1))

```text
at    in    for                 created   computed  most unforced
3:45  upto  rest of a list    1,000,000  1,000,000              1
7:46  go    first of a pair   1,000,000  1,000,000              1
7:53  go    second of a pair  1,000,000  1,000,000              1
```

As many delays are created, but each is computed before the next, and the average takes 1.2 MB for
any length.

`delays` runs one translation, and takes `--no-analysis` and `--max-calls`. It computes `main`'s value
in full without printing it. If the run fails or is stopped, the table has the counts so far, and the
error follows it. A delay counts as computed once it's started.

## The language
A program is a list of functions, `fun name(a, b) = expression`, in any order. They can call each
other, but can't be passed as values. `#` starts a comment, and `_` is a name that isn't used. A line
ends at a line feed, a carriage return, or a carriage return and line feed together.

| For | Write |
|-|-|
| 64-bit whole numbers | `42`, `-x`, `+ - * / %`, `== != < <= > >=` |
| conditions | `true`, `false`, `and`, `or`, `not`, `if c then a else b` |
| a local name | `let x = a in b` |
| pairs | `(a, b)`, `case p of (x, y) -> e` |
| lists | `[]`, `[a, b]`, `x :: rest`, `case xs of [] -> a \| x :: rest -> b` |
| computing a value at once | `fun f(a, !b)`, `let !x = a in b`, `case p of (!x, !y) -> e`, `!x :: !rest` |
| failing | `error("why")` |

From loosest to tightest, the operators are `or`, `and`, `not`, the comparisons, `::`, `+ -`, `* / %`
and `-x`. Comparisons don't chain. `a and b` means `if a then b else false`, and `a or b` means
`if a then true else b`, so `true and 5` is 5.

In a lazy program, an argument, a `let` and each part of a pair or a list are computed when they're
first used. An eager program computes them at once, and has two more forms. `delay(e)` postpones `e`.
`force(d)` computes a delay the first time and remembers its value, and returns any other value as it
is. Constants, names, pairs and list cells have nothing to compute, so the translation delays only
their parts.

In a lazy program, the mark `!` may come before a variable where it's bound, but not before `_`. A
marked value is computed before the body or arm starts, even if nothing uses it, and several are
computed from left to right. If one fails, the program fails. Only its outermost shape is computed, so
the parts of a pair or a list stay delayed. Both translations obey marks, and the analysis takes them
into account.

A run forgets a variable after its last use. While a call or a `force` is under way, a variable keeps
its value alive only if what's left to run of its function or delay mentions it. An arm that may still
be taken counts, and one that was passed over doesn't. A delay that hasn't been forced keeps what it
mentions. So `let xs = upto(1, n) in sum(xs, 0) + 1` takes the same memory for any `n`, and
`sum(xs, 0) + sum(xs, 1)` keeps the list and computes it once. `report` also runs the translation
without the analysis, so it takes the memory of the delays that pile up there.

An argument keeps nothing alive if its parameter is `_`, or is never used in the function's body. So
with `fun g(xs, t) = t`, the call `g(xs, sum(xs, 0))` doesn't keep the list. Such an argument is still
computed if it's marked, or isn't delayed, so it can still fail, and until then it keeps what computing
it takes. If the body does use the parameter, even just to pass it on, the argument may be kept until
the call is made.

If all that a delay has left to do, perhaps after tail calls, is to force another, that one takes its
place. So a chain of them takes the same memory however long it runs, as in this loop, or in a filter
that's written with `append`:

    fun main(n) = choose(n == 0, 0, main(n - 1))
    fun choose(c, a, b) = if c then a else b

Each delay in the chain is under way until it has its value, and gives that value if it's used later.
Delays that are all made before the first is forced still pile up, and `delays` shows them.

An expression may nest 2,000 levels deep, and each item of a list in brackets is a level, as is each
mark in a pattern. A program may be of any width.

The analysis knows that a function can need one of a group of arguments, as `choose` needs `a` or `b`.
It tries at most 1,024 groups of two or more for each function. If it would take more, it keeps the
delay, so the translation is still right, and `report` ends its Needs table with this line:

```text
  (the analysis reached its limit, so some needs may be missing)
```

The analysis walks a function's body for each parameter, group and `let` that it has to settle, so its
time can grow with the square of a wide or deep function's size. A bytecode interpreter with 1,000
opcodes and 16 registers compiles in under 0.1 seconds. A function with 5,000 parameters, or one that
calls 40,000 others, takes about half a second. The slowest that has been tried is an interpreter whose
1,000 opcodes shuffle its registers until the limit is reached, which takes about 5 seconds and 280 MB.

## What's proved
### Of the translation
src/meaning.stet says what lazy and eager programs mean. By that meaning, with the analysis or
without it:
- If a lazy program returns a value, its translation returns the same value.
- If it fails or never ends, its translation has no value either. It may not fail in the same way:
  with the analysis, a program that stops at `error(…)` may give another error, or never end.
- An argument or a `let` is evaluated early only if it's marked or the analysis finds it needed, and
  the call or the `let` can't return without it. A marked one is always evaluated early.
- A program with marks that returns a value returns the same one with its marks erased.
- Given two numbers, an operator gives the exact answer. It fails only on division by zero, or if that
  answer doesn't fit. Anything but a number is an error, even for `==`.

It's also proved that `compile`, `report` and `delays` translate the program that the parser gave them,
and that `report` counts "with analysis" on the same translation that it prints.

The parser reads `(!s, c) -> e` as `(s, c) -> let !s = s in e`, and these proofs are about that `let`.
That it does so, and that `let s = s` changes nothing, is only tested.

### Of a run
Eager programs are run by a small machine, which keeps each pair, list cell and delay in a cell of
memory, and collects the garbage from time to time.
- A delay is started at most once, with its own code and variables. When it ends it remembers its
  value, and forcing it again gives that and runs nothing.
- A delay that takes another's place adds nothing to the machine's list of frames, and gets the value
  that the first of its chain does. That it does so wherever it can, and that the rest of a chain is
  collected, is only tested.
- The created and computed counts of the written delays add up to the run's own. That each is
  counted in the right row of `delays` is only tested.
- A collection first forgets some variables. It leaves unchanged every other value that the run holds,
  and all that those lead to. No value ever points at a freed cell, and no cell in use is overwritten.
- A collection frees every cell that can't be reached from the values that it's told to keep. That it's
  told to keep no others, and that the right variables are forgotten, is only tested.
- Collections are spaced out. Before the next is due, the run has to fill as many cells as are in use,
  and one more for each entry in the machine's stacks. That doesn't count the variables inside a delay,
  so collecting is slower when many delays each hold thousands.
- Until the next is due, the number of cells can only grow to twice those in use, plus one for each of
  those entries and 10,000 more. It never shrinks. That the machine collects when it's due is only
  tested.
- The lines after an error list the calls and delays that the machine has recorded as under way: in
  order, with repeats in a row made one, and cut short only after ten. Each but the innermost is counted
  once. That it records the right ones is only tested, as is the lines' text.
- For those lines, at most 20 records of tail calls are kept for each level of recursion, and none for
  a level that has returned.

### Where the proofs stop
They don't cover reading a program's text or printing one. They don't say that the machine computes
what a program means, or that it never does a delay's work by some other route than forcing it. So the
value that a run prints is only tested. Apart from the arithmetic's, they don't rule out a crash.

## What's checked on every run
The search for what's needed isn't proved, so its answer goes through a proved check. `report` also
checks that if the translation without the analysis gives a value, the other gives the same one. A run
checks each variable that it reads, and would crash before it used one that had been forgotten.

## What's only tested
The parser, the printer, the counts, the text of `report` and `delays`, which variables are forgotten,
and that the machine follows the meaning. Most of this is tested on thousands of random programs, with
names that hide each other, nested pairs and lists, marks, and planted mistakes.
- Each is translated, printed, read back unchanged and run. It has to give the same value as a plain
  lazy interpreter, with exactly as many calls, operators, `if`s and `case`s, so none of those is done
  twice. If it has no value, it has to fail too, and without the analysis, for the same reason.
- Every count, in all and for each delay, has to equal a plain eager interpreter's, for the
  translations and for random eager programs. The analysis may only save delays, and only those that
  would have been computed.
- `delays` has to have a row for each delay that `compile` prints, at a position where the lazy program
  has that expression. Its rows have to add up to `report`'s counts, with the analysis and without.
- A run that fails has to name the same calls and delays as that eager interpreter, which lists all
  that are under way. `report` and `delays` have to say what `run` says of the translation.
- Before each allocation, a collection has to keep exactly as many pairs, list cells and delays as
  that interpreter finds that what's left to run can reach.
- The meaning that the proofs use has to give what the machine prints, and no value where that fails.
  They differ in one way: `1 :: 2` is a value in the meaning, but the machine refuses to print it.
- The analysis has to find as much as an exhaustive search. Under a low limit, it has to do that or
  else say that it reached the limit.

Other tests cover mistyped programs, the deepest and widest ones, and that a long loop's garbage is
collected, as is a list that has a name while it's walked, and a pair whose parts are marked. Random
loops through chains of delays, and walks beside an unused argument, have to hold no more when they're
long than when they're short.
