#!/bin/sh
# Runs the delays command of $PROGRAM on a long walk, a wide program and a deep one.
set -eu

# Ten million steps of a marked average leave one delay of each kind unforced at a time.
cat > in.lazy <<END
fun main(n) = mean(upto(1, n))
fun upto(a, b) = if a > b then [] else a :: upto(a + 1, b)
fun mean(xs) = case go(xs, (0, 0)) of (s, c) -> s / c
fun go(xs, acc) = case xs of
  | [] -> acc
  | x :: r -> case acc of (!s, !c) -> go(r, (s + x, c + 1))
END
"$PROGRAM" delays in.lazy 10000000 > out
diff out - <<END
at    in    for                  created    computed  most unforced
2:45  upto  rest of a list    10,000,000  10,000,000              1
6:46  go    first of a pair   10,000,000  10,000,000              1
6:53  go    second of a pair  10,000,000  10,000,000              1
END

# A filter that's written with `append` is one chain of five million delays.
cat > in.lazy <<END
fun main(n) = len(keep(n, upto(1, n)), 0)
fun keep(n, xs) = case xs of [] -> [] | x :: r -> append(if x == n then [x] else [], keep(n, r))
fun append(a, b) = case a of [] -> b | x :: r -> x :: append(r, b)
fun upto(a, b) = if a > b then [] else a :: upto(a + 1, b)
fun len(xs, t) = case xs of [] -> t | _ :: r -> len(r, t + 1)
END
"$PROGRAM" delays in.lazy 5000000 > out
diff out - <<END
at    in      for                     created   computed  most unforced
2:86  keep    argument b of append  5,000,000  5,000,000              1
3:55  append  rest of a list                1          1              1
4:45  upto    rest of a list        5,000,000  5,000,000              1
END

# A list of five million is walked while it waits to be passed to a parameter that's never used.
cat > in.lazy <<END
fun main(n) = let xs = upto(1, n) in g(xs, sum(xs, 0))
fun g(xs, t) = t
fun sum(xs, !t) = case xs of [] -> t | x :: r -> sum(r, t + x)
fun upto(a, b) = if a > b then [] else a :: upto(a + 1, b)
END
"$PROGRAM" delays in.lazy 5000000 > out
diff out - <<END
at    in    for               created   computed  most unforced
4:45  upto  rest of a list  5,000,000  5,000,000              1
END

# 200,000 delays are on one line, and the last begins 7 characters before its 18 closing parentheses.
awk '
  function pairs(count,  half) {
    if (count == 1) { printf "id(1+1)"; return }
    half = int(count / 2)
    printf "("; pairs(half); printf ", "; pairs(count - half); printf ")"
  }
  BEGIN { printf "fun id(x) = x fun main() = "; pairs(200000) }' > in.lazy
"$PROGRAM" delays in.lazy > out
[ "$(wc -l < out)" -eq 200001 ]
tail -n 1 out | grep -q "^1:$(($(wc -c < in.lazy) - 18 - 7 + 1)) "

# Each of 1,998 nested calls is delayed.
awk 'BEGIN {
  printf "fun id(x) = x fun main() = "
  for (i = 0; i < 1999; i++) printf "id("
  printf "7"
  for (i = 0; i < 1999; i++) printf ")"
}' > in.lazy
"$PROGRAM" delays in.lazy --no-analysis > out
[ "$(grep -c 'argument x of id' out)" -eq 1998 ]
