#!/bin/sh
# Runs long chains of delays, wide programs and the deepest expressions through $PROGRAM.
set -eu
. "$(dirname "$0")/helpers.sh"

repeat() { awk -v text="$1" -v count="$2" 'BEGIN { while (count-- > 0) printf "%s", text }'; }

# Checks that in.lazy has this value, both in its report and from each printed translation.
expect_lazy_value() {
  "$PROGRAM" report in.lazy > report
  grep -qxF "  $1" report || fail "no value $1 for: $(head -c 80 in.lazy)"
  for option in "" --no-analysis; do
    "$PROGRAM" compile $option in.lazy > in.eager
    expect_value "$1"
  done
}

# Nests an expression as deeply as is allowed, and checks that one more level is refused.
expect_deepest() {
  nest() { echo "fun id(x) = x fun main() = $(repeat "$1" "$4")$2$(repeat "$3" "$4")" > in.lazy; }
  nest "$1" "$2" "$3" "$4"
  expect_lazy_value "$5"
  nest "$1" "$2" "$3" $(($4 + 1))
  expect_exit 1 "$PROGRAM" compile in.lazy
  expect_text err 'more than 2,000 levels deep'
}

expect_deepest 'id(' 7 ')' 1999 7
expect_deepest '' 1 ' + 1' 1999 2000
expect_deepest '1 + (' 1 ')' 1999 2000
expect_deepest 'let x = ' 7 ' in x' 1999 7
expect_deepest 'let x = id(1) in ' x '' 1998 1
expect_deepest 'if false then 0 else ' 7 '' 1999 7
expect_deepest 'case (1, 2) of (a, b) -> ' b '' 1998 2
expect_deepest 'let !x = id(1) in ' x '' 1998 1
expect_deepest 'case (1, id(2)) of (!a, !b) -> ' b '' 666 2
expect_deepest 'id(1) :: ' '[]' '' 1998 "[$(repeat '1, ' 1997)1]"

# An eager program may be twice as deep, and the parser's own limit comes before the stack's.
echo "fun main() = $(repeat '1 + (' 3999)1$(repeat ')' 3999)" > in.eager
expect_value 4000
for opening in 'drop(' '(1, ' 'force(' 'if true then 1 else ('; do
  echo "fun drop(_) = 7 fun main() = drop($(repeat "$opening" 3998)1$(repeat ')' 3998))" > in.eager
  expect_value 7
done
for opening in '(' '(1, ' '1 :: ' '[' 'id(' 'delay(' 'let x = 1 in ' 'case [] of a :: b -> b | [] -> '; do
  echo "fun id(x) = x fun main() = $(repeat "$opening" 20000)" > in.eager
  expect_exit 1 "$PROGRAM" run in.eager
  expect_text err 'more than 4,000 levels deep'
done

# A million additions wait in one chain, and the result is a list inside 100,000 others.
echo 'fun main() = count(1000000, 0)
fun count(n, total) = if n == 0 then total else count(n - 1, total + 1)' > in.lazy
expect_lazy_value 1000000
echo 'fun main() = wrap(100000) fun wrap(n) = if n == 0 then 1 else [wrap(n - 1)]' > in.lazy
"$PROGRAM" compile in.lazy | "$PROGRAM" run - > out
[ "$(wc -c < out)" -eq 200002 ]

# That the last of 20,000 functions doesn't need `y` has to travel back through all of them.
awk 'BEGIN {
  print "fun main() = f0(0, error(\"too early\"))"
  for (i = 0; i < 20000; i++) printf "fun f%d(x, y) = f%d(x + 1, y)\n", i, i + 1
  print "fun f20000(x, y) = if x > 0 then x else f0(x, y)"
}' > in.lazy
expect_lazy_value 20000
