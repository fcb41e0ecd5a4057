#!/bin/sh
# Has $PROGRAM analyze programs that raise many questions.
set -eu

# Writes a bytecode interpreter with this many opcodes and registers, from a seed. `step` picks a
# function for each opcode, which sets one register to the sum of two and goes back to `step`.
interpreter() {
  awk -v ops="$1" -v count="$2" -v s="$3" '
    function r() { s = s * 16807 % 2147483647; return s % count }
    BEGIN {
      for (i = 0; i < count; i++) { all = all ", r" i; xs = xs ", x" }
      print "fun step(code" all ") = case code of [] -> r0 | op :: rest ->"
      for (k = 0; k < ops; k++) print "if op == " k " then op" k "(rest" all ") else"
      print "error(\"bad opcode\")"
      for (k = 0; k < ops; k++) {
        d = r(); sum = "r" r(); sum = sum " + r" r(); new = ""
        for (i = 0; i < count; i++) new = new ", " (i == d ? sum : "r" i)
        print "fun op" k "(rest" all ") = step(rest" new ")"
      }
      print "fun go(c, n) = let x = n * 2 in step(c" xs ")"
    }'
}

# `go` can't return without `n`. The table has to say so, or else that it may be missing a need.
for ops in 32 64; do
  interpreter $ops 16 1 | "$PROGRAM" report - > out
  grep -q -e '^  go(c, n)  *needs c, n$' -e '^  (the analysis reached its limit' out ||
    { echo "a need was lost without a word, at $ops opcodes"; exit 1; }
done

# Compiles in.lazy to out. Each of these programs takes a second or two at most.
compile_in_time() {
  timeout 30 "$PROGRAM" compile in.lazy > out || { echo "too slow, or failed: $1"; exit 1; }
}

# No register is needed, so each of a thousand opcodes delays its sum.
interpreter 1000 16 1 > in.lazy
compile_in_time "1,000 opcodes"
[ "$(grep -c 'delay(force(r[0-9]*) + force(r[0-9]*))' out)" -eq 1000 ]

# `f` can't return without all but one of its xs, and shuffles them into every order. `start` passes
# `a` for half of them, so showing that it needs `a` takes every group of that size.
shuffling() {
  awk -v count="$1" '
    function xs(from, to, separator,  text, i) {
      for (i = from; i < to; i++) text = text separator "x" i
      return text
    }
    BEGIN {
      for (i = 0; i < count; i++) arguments = arguments (i < count / 2 ? ", a" : ", 1")
      for (i = 1; i < count; i++) sum = sum " + (if n then x" i " else 0" xs(0, i, " + ") ")"
      print "fun start(n, a) = f(n" arguments ")"
      print "fun f(n" xs(0, count, ", ") ") = if n then 0" sum
      print "else if n then f(n" xs(1, count, ", ") ", x0) else f(n, x1, x0" xs(2, count, ", ") ")"
    }'
}

# Twelve xs have 924 such groups, and fourteen have 3,432. Only `report` mentions the limit.
shuffling 12 | "$PROGRAM" report - > out
grep -q '^  start(n, a)  *needs n, a$' out
[ "$(sed -n 4p out)" = "" ]
shuffling 14 | "$PROGRAM" report - > out
[ "$(sed -n 4,5p out)" = "  (the analysis reached its limit, so some needs may be missing)" ]
shuffling 14 | "$PROGRAM" compile - > out 2>&1
[ "$(grep -c limit out)" = 0 ]
