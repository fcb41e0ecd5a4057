# Reviews

## 2027-01-09, at 16c4569
No bug was found.

### What was tried
- 47,000 random programs, lazy and eager, against a parser and two interpreters that were written for
  this review. They had marks, hidden names, planted mistakes and `--max-calls`, and a third had loops
  planted in them to force collections. Values, the totals of `report` and `delays`, the function that
  an error names, and the `from` lines all agreed.
- Files: empty, cut short at every byte, doubled, through a link or a pipe, with a byte order mark, CRLF,
  tabs and non-ASCII messages. Each command's output as input, full and closed outputs, and numbers and
  limits at their edges.
- Sizes: eight kinds of nesting at the depth limit, two million terms past it, 100,000 functions, 490,000
  written delays, and mutual recursion that shuffles up to 80 parameters. None took more than 3 seconds.
- Memory, in fourteen ways of walking a list of five million. Only the one that README.md says has to
  keep its list did so.

### For the owner to decide
The documents allow each of these, but each could hurt a user. The worst is first.

1. **A check that ends in `error(…)` can be passed by, so a clean failure becomes a run without end.**
   NOTES.md allows this, since failing isn't returning. Should an `error` arm keep an argument delayed?

       fun main(n) = guard(n, fact(n))
       fun guard(n, x) = if n < 0 then error("negative") else x
       fun fact(n) = if n == 0 then 1 else n * fact(n - 1)

   For -1, `report` says ``in `guard`: negative`` at once. The translation that it prints, and `delays`,
   recurse in `fact` until they're stopped: 1.5 GB after 30 million calls, in under 4 seconds.

2. **The analysis can add a leak.** NOTES.md says that an argument is kept until its call is made.
   Should one that the function never uses be let go?

       fun main(n) = let xs = upto(1, n) in g(xs, sum(xs, 0))
       fun g(xs, t) = t
       fun upto(a, b) = if a > b then [] else a :: upto(a + 1, b)
       fun sum(xs, !t) = case xs of [] -> t | x :: r -> sum(r, t + x)

   For 5,000,000, `delays` takes 382 MB, and 1 MB with `--no-analysis`. Neither table shows a pile.

3. **"Most unforced" can point away from the memory.** Should `delays` count only the delays that can
   still be reached, and also show how many were being computed at once? For 5,000,000:
   - `fun main(n) = loop(n, 0) fun loop(n, u) = if n == 0 then 0 else loop(n - 1, n * 2)` shows
     5,000,000 unforced, and takes 1 MB.
   - `fun main(n) = choose(n == 0, 0, main(n - 1)) fun choose(c, a, b) = if c then a else b` shows 1,
     and takes 696 MB. That's how examples/choose.lazy loops, and its `force` isn't a tail call.

4. **`--max-calls` doesn't bound a run's time or memory.** Should it limit the value's size too? Take
   `fun main(n) = dup(n, 0) fun dup(n, x) = if n == 0 then x else dup(n - 1, (x, x))` with
   `--max-calls 100`. For 26, `run` takes 642 MB, which doubles with each step. For 40, `delays` had
   printed nothing when it was stopped after 10 seconds.

5. **`report` can't be told to skip the run without the analysis.** For examples/sum.lazy and
   10,000,000, it takes 1.5 GB, where the translation that it prints takes 1 MB.

6. **A comment swallows the rest of a file whose lines end in a bare carriage return,** with no warning.
   Saved that way, examples/sum.lazy compiles to nothing, with exit code 0. Should it be refused?

## 2027-01-09, at 358a25c
One bug was found, and it's one of speed. No wrong answer was found.

### What was tried
- 26 programs of the kind that a hobbyist writes, such as sorts, a search tree, queens, a sieve and
  streams, on up to three million items, under all four commands. Each gave the known answer, but for
  two whose large values were only measured.
- 10,000 random programs, each in two orders of its functions. The Needs table agreed with an exhaustive
  analysis that was written for this review, and the order changed no function's translation. `at`, `in`
  and `for` agreed with the text in 111,837 rows of `delays`, among tabs, CRLF, comments and swapped arms.
- The command line: ways of writing a number, options that are repeated or misplaced, a folder, and a
  file name that isn't UTF-8. Messages with backslashes, emoji and up to 100,000 characters.
- The analysis's time when a function has many parameters and also calls many others.
- README.md's examples, and its figures for the memory of a leak and of tail calls.

### Bugs
1. **The analysis takes over three minutes on an interpreter with 1,000 opcodes and 16 registers.**
   This writes one, of 279 KB. `step` picks a function for each opcode, which sets one register to the
   sum of two and goes back to `step`.

       awk -v ops=1000 'function r() { s = s * 16807 % 2147483647; return s % 16 }
         BEGIN { s = 1; all = "r0"; for (i = 1; i < 16; i++) all = all ", r" i
           print "fun step(code, " all ") = case code of [] -> r0 | op :: rest ->"
           for (k = 0; k < ops; k++) print "if op == " k " then op" k "(rest, " all ") else"
           print "error(\"bad opcode\")"
           for (k = 0; k < ops; k++) { d = r(); sum = "r" r(); sum = sum " + r" r(); new = ""
             for (i = 0; i < 16; i++) new = new ", " (i == d ? sum : "r" i)
             print "fun op" k "(rest, " all ") = step(rest" new ")" } }' > vm.lazy

   **The right answer** is the translation, within seconds. README.md says that at worst the time grows
   with the square of the functions that one calls, and that programs built to be slow take 2 seconds
   when it calls 8,000, or has 1,000 parameters. This one calls 1,000 and has 17. With each opcode's body
   written in place of its call, `report` finds the same needs for `step` in under 0.1 seconds.

   **What it did:** `compile vm.lazy` took 198 seconds. `report` gave the right needs, after these times.
   The last step takes 7 times as long, where a square would take under 4.

   | `ops` | 64 | 128 | 256 | 512 | 1,000 |
   |-|-|-|-|-|-|
   | seconds | 0.4 | 1.7 | 6.1 | 29 | 206 |

   A program of the largest size would be generated, but 256 opcodes is an ordinary bytecode. With 32
   registers, that takes 14 seconds.

### For the owner to decide
These are beside the six above. The worst is first.

1. **An ordinary walk of a list can take memory for each item, with no pile in `delays`.** This is
   the second case of gap 3 above, in the form that a list comprehension takes. What's kept is the delays
   that are under way, and not the list, so I didn't count it against rule 7 of NOTES.md. A user might.
   Should that rule cover it?

       fun main(n) = len(keep(n, upto(1, n)), 0)
       fun keep(n, xs) = case xs of [] -> [] | x :: r -> append(if x == n then [x] else [], keep(n, r))
       fun append(a, b) = case a of [] -> b | x :: r -> x :: append(r, b)
       fun upto(a, b) = if a > b then [] else a :: upto(a + 1, b)
       fun len(xs, t) = case xs of [] -> t | _ :: r -> len(r, t + 1)

   `delays` takes 93 MB for 500,000 and 854 MB for 5,000,000, and every row shows 1 unforced. With `!b` it
   takes 660 MB. Written as a plain filter, without `append`, it takes 1 MB.

2. **Splitting a list lazily keeps all of the first half,** though each half is walked once. README.md
   allows it, since the delay of `snd(p)` mentions `p`. Should taking a part of a computed pair let go of
   the other part? With `upto` and `len` as above, this takes 1.6 GB for 5,000,000. `delays` does show the pile.

       fun main(n) = case span(n, upto(1, n + 5)) of (a, b) -> len(a, 0) + len(b, 0)
       fun span(k, xs) = case xs of [] -> ([], []) | x :: r ->
         if x > k then ([], xs) else let p = span(k, r) in (x :: fst(p), snd(p))
       fun fst(p) = case p of (a, _) -> a
       fun snd(p) = case p of (_, b) -> b

3. **Nothing says when the limit of 1,024 groups has cost a need.** Add this to the bug's program, with
   `step`'s 16 registers written out: `fun go(c, n) = let x = n * 2 in step(c, x, …, x)`. With 32 opcodes,
   `report` says that `go` needs `c, n`. With 64 it says `c`, and delays `x`, though `go` still can't return
   without it. NOTES.md gives the limit, but README.md says that the analysis never gives up. Should
   `report` say when it was reached?

4. **`delays` prints nothing if it's interrupted.** Someone who stops a run that's eating memory has to
   guess a `--max-calls` and start again. Should Ctrl-C give the counts so far?
