# needful

A compiler from a small lazy language to an eager one. It finds which arguments each function is sure
to need, evaluates those early, and adds `delay` and `force` only for the rest.

    stet build -o tmp/needful
    tmp/needful report examples/sum.lazy 1000

```text
Needs
  main(n)          needs n
  upto(low, high)  needs low, high
  sum(xs, total)   needs xs, total

Eager program
  fun main(n) = sum(upto(1, n), 0)

  fun upto(low, high) =
    if low > high then []
    else low :: delay(upto(low + 1, high))

  fun sum(xs, total) =
    case xs of
    | [] -> total
    | x :: rest -> sum(force(rest), total + force(x))

Value
  500500

Delays                    without analysis  with analysis
  written in the program                 4              1
  created                            3,001          1,000
  computed                           3,001          1,000
  most unforced at once              1,001              1
```

`report` gives its numbers to `main`, and runs the translations with and without the analysis to
count their delays. `compile` prints only the eager program, and takes `--no-analysis`. `run` runs an
eager program. A file may be `-`, for standard input.

    tmp/needful compile examples/primes.lazy | tmp/needful run - 10

A program that never ends, or whose value is an endless list, runs until it's interrupted or memory
runs out, unless you pass `--max-calls N`. The exit code is 1 for a mistake in a program or a run that
fails, 2 for a wrong command line or a file that can't be read, and 3 if output was lost.

## The language
A program is a list of functions, `fun name(a, b) = expression`, in any order. They can call each
other, but can't be passed as values. `#` starts a comment, and `_` is a name that isn't used.

| For | Write |
|-|-|
| 64-bit whole numbers | `42`, `-x`, `+ - * / %`, `== != < <= > >=` |
| conditions | `true`, `false`, `and`, `or`, `not`, `if c then a else b` |
| a local name | `let x = a in b` |
| pairs | `(a, b)`, `case p of (x, y) -> e` |
| lists | `[]`, `[a, b]`, `x :: rest`, `case xs of [] -> a \| x :: rest -> b` |
| failing | `error("why")` |

In a lazy program, an argument, a `let` and each part of a pair or a list are computed when they're
first used. An eager program computes them at once, and has two more forms. `delay(e)` postpones `e`.
`force(d)` computes a delay the first time and remembers its value, and returns any other value as it
is. Constants, names, pairs and list cells have nothing to compute, so the translation delays only
their parts.

An expression may nest 2,000 levels deep, and each item of a list in brackets is a level.

## What's proved
src/meaning.stet says what lazy and eager programs mean. By that meaning:
- If a lazy program returns a value, its translation returns the same value, with the analysis or
  without it.
- An argument or a `let` is evaluated early only if the analysis finds it needed, and the function or
  the `let` can't return without what's found needed. The search for those needs isn't proved: its
  answer goes through a proved check on every run.

Separately, the heap hands out each delay's work at most once, and forcing a finished delay gives
the value that it holds.

## What's only tested
The parser, the printer, the arithmetic, the counts, and the machine that runs eager programs, with
its garbage collector. Thousands of random programs are translated, printed, read back and run. They
have to give the same value as a plain lazy interpreter with exactly as many calls, so nothing is
computed twice, and to create no more delays with the analysis than without. The analysis has to find
as much as an exhaustive search. `report` also checks on every run that both translations agree.
