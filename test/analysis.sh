#!/bin/sh
# Has $PROGRAM analyze programs that raise many questions.
set -eu
. "$(dirname "$0")/helpers.sh"

# Writes a bytecode interpreter with this many opcodes and registers, from a seed. `step` picks a
# function for each opcode, which sets one register and goes back to `step`. The new value is the
# sum of two registers, unless another form is given.
interpreter() {
  awk -v ops="$1" -v count="$2" -v s="$3" -v form="${4:-r%d + r%d}" '
    function r() { s = s * 16807 % 2147483647; return s % count }
    BEGIN {
      for (i = 0; i < count; i++) { all = all ", r" i; xs = xs ", x" }
      print "fun step(code" all ") = case code of [] -> r0 | op :: rest ->"
      for (k = 0; k < ops; k++) print "if op == " k " then op" k "(rest" all ") else"
      print "error(\"bad opcode\")"
      for (k = 0; k < ops; k++) {
        d = r(); a = r(); b = r(); new = ""
        for (i = 0; i < count; i++) new = new ", " (i == d ? sprintf(form, a, b) : "r" i)
        print "fun op" k "(rest" all ") = step(rest" new ")"
      }
      print "fun go(c, n) = let x = n * 2 in step(c" xs ")"
    }'
}

# `go` can't return without `n`, and showing that takes few groups.
for ops in 32 64 1000; do
  interpreter $ops 16 1 | timeout 30 "$PROGRAM" report - > out
  grep -q '^  go(c, n)  *needs c, n$' out || fail "a need was lost, at $ops opcodes"
  [ "$(grep -c 'its limit' out)" = 0 ]
done

# Compiles in.lazy to out. Each of these programs takes a second or two at most.
compile_in_time() {
  timeout 30 "$PROGRAM" compile in.lazy > out || fail "too slow, or failed: $1"
}

# No register is needed, so each of a thousand opcodes delays its sum.
interpreter 1000 16 1 > in.lazy
compile_in_time "1,000 opcodes"
[ "$(grep -c 'delay(force(r[0-9]*) + force(r[0-9]*))' out)" -eq 1000 ]

# The same goes for any other, whatever its opcodes do and however many registers it has.
seed=1
for form in 'r%d + r%d' 'r%d' 'if r%d > 0 then r%d else 0' 'if rest then r%d else r%d' '(r%d, r%d)'; do
  for registers in 4 16 32; do
    seed=$((seed + 1))
    interpreter 1000 $registers $seed "$form" > in.lazy
    compile_in_time "$registers registers that are set to $form"
  done
done

# Nor may a wide function take long, when its parameters turn out one by one not to be needed, or
# one that calls thousands of others, when any or all of those raise a new question.
wide='
  function tree(from, to, item, opening, separator,  middle) {
    if (to - from == 1) { printf item, from; return }
    middle = int((from + to) / 2)
    printf "(%s", opening; tree(from, middle, item, opening, separator)
    printf "%s", separator; tree(middle, to, item, opening, separator); printf ")"
  }
  function list(count, item,  i) { for (i = 0; i < count; i++) printf item, i }'
awk "$wide"' BEGIN {
  printf "fun f(c"; list(2000, ", x%d"); printf ") = if c then "; tree(0, 2000, "x%d", "", " + ")
  printf " else f(c, 0"; list(1999, ", x%d"); print ")"
}' > in.lazy
compile_in_time "2,000 parameters"
for choice in '| + ' 'if c then | else '; do
  awk -v opening="${choice%|*}" -v separator="${choice#*|}" "$wide"' BEGIN {
    printf "fun f(c, x) = "; tree(0, 40000, "g%d(c, x, x, x)", opening, separator)
    list(40000, "\nfun g%d(c, a, b, d) = if c then a else if c then b else d")
  }' > in.lazy
  compile_in_time "40,000 calls"
done

# `f` can't return without all but one of its xs, and shuffles them into every order. `start` passes
# `a` for half of them, so showing that it needs `a` takes every group of that size.
shuffling() {
  awk -v count="$1" '
    function xs(from, to, separator,  text, i) {
      for (i = from; i < to; i++) text = text separator "x" i
      return text
    }
    BEGIN {
      for (i = 0; i < count; i++) arguments = arguments (i < count / 2 ? ", a" : ", 1")
      for (i = 1; i < count; i++) sum = sum " + (if n then x" i " else 0" xs(0, i, " + ") ")"
      print "fun start(n, a) = f(n" arguments ")"
      print "fun f(n" xs(0, count, ", ") ") = if n then 0" sum
      print "else if n then f(n" xs(1, count, ", ") ", x0) else f(n, x1, x0" xs(2, count, ", ") ")"
    }'
}

# Twelve xs have 924 such groups, and fourteen have 3,432. Only `report` mentions the limit.
shuffling 12 | "$PROGRAM" report - > out
grep -q '^  start(n, a)  *needs n, a$' out
[ "$(sed -n 4p out)" = "" ]
shuffling 14 | "$PROGRAM" report - > out
[ "$(sed -n 4,5p out)" = "  (the analysis reached its limit, so some needs may be missing)" ]
shuffling 14 | "$PROGRAM" compile - > out 2>&1
[ "$(grep -c limit out)" = 0 ]
