# Reviews

## 2027-01-09, at 16c4569
No bug was found.

### What was tried
- 47,000 random programs, lazy and eager, against a parser and two interpreters that were written for
  this review. They had marks, hidden names, planted mistakes and `--max-calls`, and a third had loops
  planted in them to force collections. Values, the totals of `report` and `delays`, the function that
  an error names, and the `from` lines all agreed.
- Files: empty, cut short at every byte, doubled, through a link or a pipe, with a byte order mark, CRLF,
  tabs and non-ASCII messages. Each command's output as input, full and closed outputs, and numbers and
  limits at their edges.
- Sizes: eight kinds of nesting at the depth limit, two million terms past it, 100,000 functions, 490,000
  written delays, and mutual recursion that shuffles up to 80 parameters. None took more than 3 seconds.
- Memory, in fourteen ways of walking a list of five million. Only the one that README.md says has to
  keep its list did so.

### For the owner to decide
The documents allow each of these, but each could hurt a user. The worst is first.

1. **A check that ends in `error(…)` can be passed by, so a clean failure becomes a run without end.**
   NOTES.md allows this, since failing isn't returning. Should an `error` arm keep an argument delayed?

       fun main(n) = guard(n, fact(n))
       fun guard(n, x) = if n < 0 then error("negative") else x
       fun fact(n) = if n == 0 then 1 else n * fact(n - 1)

   For -1, `report` says ``in `guard`: negative`` at once. The translation that it prints, and `delays`,
   recurse in `fact` until they're stopped: 1.5 GB after 30 million calls, in under 4 seconds.

2. **The analysis can add a leak.** NOTES.md says that an argument is kept until its call is made.
   Should one that the function never uses be let go?

       fun main(n) = let xs = upto(1, n) in g(xs, sum(xs, 0))
       fun g(xs, t) = t
       fun upto(a, b) = if a > b then [] else a :: upto(a + 1, b)
       fun sum(xs, !t) = case xs of [] -> t | x :: r -> sum(r, t + x)

   For 5,000,000, `delays` takes 382 MB, and 1 MB with `--no-analysis`. Neither table shows a pile.

3. **"Most unforced" can point away from the memory.** Should `delays` count only the delays that can
   still be reached, and also show how many were being computed at once? For 5,000,000:
   - `fun main(n) = loop(n, 0) fun loop(n, u) = if n == 0 then 0 else loop(n - 1, n * 2)` shows
     5,000,000 unforced, and takes 1 MB.
   - `fun main(n) = choose(n == 0, 0, main(n - 1)) fun choose(c, a, b) = if c then a else b` shows 1,
     and takes 696 MB. That's how examples/choose.lazy loops, and its `force` isn't a tail call.

4. **`--max-calls` doesn't bound a run's time or memory.** Should it limit the value's size too? Take
   `fun main(n) = dup(n, 0) fun dup(n, x) = if n == 0 then x else dup(n - 1, (x, x))` with
   `--max-calls 100`. For 26, `run` takes 642 MB, which doubles with each step. For 40, `delays` had
   printed nothing when it was stopped after 10 seconds.

5. **`report` can't be told to skip the run without the analysis.** For examples/sum.lazy and
   10,000,000, it takes 1.5 GB, where the translation that it prints takes 1 MB.

6. **A comment swallows the rest of a file whose lines end in a bare carriage return,** with no warning.
   Saved that way, examples/sum.lazy compiles to nothing, with exit code 0. Should it be refused?
