# needful

In a lazy language, nothing is computed until it's used, and the postponed work can swamp memory.
needful translates a small lazy language into an eager one. It finds which arguments each function is
sure to need, computes those early, and adds `delay` and `force` only for the rest.

## Running it
Build it, and ask for a report on a program that adds up the numbers from 1 to 1,000:

    stet build -o tmp/needful
    tmp/needful report examples/sum.lazy 1000

```text
Needs
  main(n)          needs n
  upto(low, high)  needs low, high
  sum(xs, total)   needs xs, total

Eager program
  fun main(n) = sum(upto(1, n), 0)

  fun upto(low, high) =
    if low > high then []
    else low :: delay(upto(low + 1, high))

  fun sum(xs, total) =
    case xs of
    | [] -> total
    | x :: rest -> sum(force(rest), total + force(x))

Value
  500500

Delays                    without analysis  with analysis
  written in the program                 4              1
  created                            3,001          1,000
  computed                           3,001          1,000
  most unforced at once              1,001              1
```

The analysis found that `sum` needs `total`, so the additions no longer pile up.

There are four commands. Each takes a file, or `-` for standard input, and any numbers go to `main`.
- `report` prints the needs and the translation, and counts the delays with the analysis and without.
- `compile` prints only the translation.
- `run` runs an eager program, and prints its value.
- `delays` runs the translation without printing its value, and counts each delay separately.

`compile` and `delays` take `--no-analysis`. The commands that run a program take `--max-calls N`,
which stops it after that many calls.

The exit code is 1 for a mistake in a program or a run that fails, 2 for a wrong command line or a
file that can't be read, and 3 if output was lost.

### When a run fails
The error goes to standard error, followed by the calls and delays that led to it, innermost first:

    tmp/needful compile examples/seconds.lazy | tmp/needful run -

```text
needful: in `head`: empty list
  from `second`
  from a delay in `seconds`
  from `total` (3 times)
  from `main`
```

A delay is named by the function that it's written in, and the next line is whatever forced it. So
here `total` asked for an item that `seconds` had put off.

### Finding a leak
examples/mean.lazy takes 200 MB to average a million numbers. `delays` says which delays pile up:

    tmp/needful delays examples/mean.lazy 1000000

```text
at    in    for                 created   computed  most unforced
7:44  go    first of a pair   1,000,000  1,000,000      1,000,000
7:51  go    second of a pair  1,000,000  1,000,000      1,000,000
3:45  upto  rest of a list    1,000,000  1,000,000              1
```

Each row is a delay, and `at` is the line and column where its expression begins. The first two are
`s + x` and `c + 1`, which nothing asks for until the end. Mark `s` and `c` with `!`, and each sum is
computed before the next is made, so the average takes under 2 MB for any length:

      | x :: r -> case acc of (!s, !c) -> go(r, (s + x, c + 1))

## The language
A program is a list of functions, `fun name(a, b) = expression`, in any order. They can call each
other, but can't be passed as values. `#` starts a comment, and `_` is a name that isn't used.

| For | Write |
|-|-|
| 64-bit whole numbers | `42`, `-x`, `+ - * / %`, `== != < <= > >=` |
| conditions | `true`, `false`, `and`, `or`, `not`, `if c then a else b` |
| a local name | `let x = a in b` |
| pairs | `(a, b)`, `case p of (x, y) -> e` |
| lists | `[]`, `[a, b]`, `x :: rest`, `case xs of [] -> a \| x :: rest -> b` |
| computing a value at once | `fun f(a, !b)`, `let !x = a in b`, `case p of (!x, !y) -> e`, `!x :: !rest` |
| failing | `error("why")` |

From loosest to tightest, the operators are `or`, `and`, `not`, the comparisons, `::`, `+ -`, `* / %`
and `-x`. Comparisons don't chain.

In a lazy program, an argument, a `let` and each part of a pair or a list are computed when they're
first used. A variable that's marked with `!` is computed before its body or arm starts, even if
nothing uses it. Only its outermost shape is computed, so the parts of a pair or a list stay delayed.

An eager program has no marks, computes everything at once, and has two more forms. `delay(e)`
postpones `e`. `force(d)` computes a delay the first time and remembers its value, and returns any
other value as it is.

[NOTES.md](NOTES.md) has the finer rules of the language and the commands.

## Memory
A run forgets a variable after its last use. So `let xs = upto(1, n) in sum(xs, 0) + 1` takes the
same memory for any `n`, while `sum(xs, 0) + sum(xs, 1)` keeps the list. An argument keeps nothing
alive if its parameter is never used. A loop of tail calls takes the same memory however long it
runs, and so does a chain of delays that each end by forcing the next.

These things do take memory:
- A delay that hasn't been forced keeps all that it mentions. A delay that mentions a pair keeps both
  parts, so a lazy `span` keeps its first half.
- Delays that are all made before the first is forced pile up. `report` also runs the translation
  without the analysis, so it takes the memory of those that pile up there.
- Evaluating a needed argument early can turn a chain into a deep recursion. With `fun id(x) = x`,
  `fun main(n) = if n == 0 then 0 else id(main(n - 1))` takes 173 MB for 5,000,000, and 1.3 MB with
  `--no-analysis`.
- A deep recursion takes more if its levels also make tail calls, since an error would have to list
  them. That's about 24 bytes a level for each line that they would fill, and at most 20 times that.

## Limits
- Without `--max-calls`, a program that never ends, or whose value is an endless list, runs until it's
  interrupted or memory runs out. A run that uses up memory ends with a trace and exit code 102.
- An interrupted `delays` prints nothing. If its run fails or `--max-calls` stops it, it prints the
  counts so far, and then the error.
- A lazy program's expressions may nest 2,000 levels deep, and an eager one's 4,000. Each item of a
  list in brackets is a level, as is each mark in a pattern. A program may be of any width.
- The analysis knows that a function can need one of a group of arguments, as `if c then a else b`
  needs `a` or `b`. It tries at most 1,024 groups of two or more for each function. Past that it keeps
  the delay, so the translation is still right, and the Needs table ends with the line
  `(the analysis reached its limit, so some needs may be missing)`.
- Nothing limits the analysis's time, which can grow with the square of a function's size. A bytecode
  interpreter with 1,000 opcodes and 16 registers compiles in under 0.1 seconds. The slowest program
  that has been tried is one whose opcodes shuffle its registers, which takes about 5 seconds and 280 MB.

## What's proved
src/meaning.stet says what lazy and eager programs mean. By that meaning, with the analysis or without:
- If a lazy program returns a value, its translation returns the same value.
- If it fails or never ends, its translation has no value either. It may not fail in the same way:
  with the analysis, a program that stops at `error(…)` may give another error, or never end.
- An argument or a `let` is evaluated early only if it's marked or the analysis finds it needed, and
  the call or the `let` can't return without it. A marked one is always evaluated early.
- A program with marks that returns a value returns the same one with its marks erased.
- Given two numbers, an operator gives the exact answer. It fails only on division by zero, or if that
  answer doesn't fit. Anything but a number is an error, even for `==`.

It's also proved that the commands translate the program that the parser gave them, and that `report`
counts "with analysis" on the same translation that it prints.

Eager programs are run by a small machine, which keeps each pair, list cell and delay in a cell of
memory, and collects the garbage from time to time. These things are proved of it:
- A delay is started at most once, with its own code and variables. It remembers its value, and
  forcing it again gives that and runs nothing.
- A delay that takes another's place in a chain adds no frame, and gets the value that the first does.
- The created and computed counts of the written delays add up to the run's own.
- A collection first forgets some variables. It leaves unchanged every other value that the run holds,
  and all that those lead to. No value ever points at a freed cell, and no cell in use is overwritten.
- A collection frees every cell that can't be reached from the values that it's told to keep.
- Before the next collection is due, the run has to fill at least as many cells as are in use, and one
  more for each entry in the machine's stacks. Until then, the number of cells can only grow to twice
  those in use, plus one for each of those entries and 10,000 more.
- The lines after an error list the calls and delays that the machine has recorded as under way, in
  order, and count each but the innermost once. At most 20 records of tail calls are kept for each
  level of recursion, and none for a level that has returned.

## What's checked on every run
The search for needs isn't proved, so its answer goes through a proved check. `report` checks that if
the translation without the analysis gives a value, the other gives the same one. A run checks each
variable that it reads, and would crash before it used one that had been forgotten.

## What's only tested
Apart from the arithmetic's, the proofs don't rule out a crash. They don't cover the things below
either, which are tested, mostly on thousands of random programs.
- **Reading and printing a program.** Each translation has to read back unchanged. The proofs take a
  mark in a pattern to be a marked `let`, and it's only tested that the parser makes it one, and that
  binding the name again changes nothing.
- **The value that a run prints.** It has to be what the meaning and a plain lazy interpreter give,
  with exactly as many calls and steps as that takes, so no work is done twice by another route. The
  meaning differs in one way: it has `1 :: 2` as a value, which the machine refuses to print.
- **The counts and the tables.** Every count has to equal a plain eager interpreter's. `delays` has to
  have a row for each delay, at the right position, and the rows have to add up to `report`'s counts.
  The analysis may only save delays that would have been computed.
- **Which calls and delays are recorded as under way,** and the text of the lines that list them.
- **That memory is saved.** This covers which variables are forgotten, that a chain's delays take each
  other's place wherever they can, and that the machine collects when it's due and keeps nothing more.
  A collection has to keep exactly the cells that the eager interpreter can still reach.
- **That the analysis finds every need.** It has to find as much as an exhaustive search, or else say
  that it reached its limit.

`stet prove` checks the proofs, and `stet test --scripts` runs the tests.
