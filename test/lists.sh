#!/bin/sh
# Walks long lists that have names through $PROGRAM, so that it collects many times on the way.
set -eu

walks='fun upto(a, b) = if a > b then [] else a :: delay(upto(a + 1, b))
fun sum(xs, t) = case xs of [] -> t | x :: r -> sum(force(r), t + force(x))'

# Runs the eager functions on standard input with these arguments, and checks their value.
expect_value() {
  expected=$1
  shift
  { cat; echo "$walks"; } > in.eager
  value=$("$PROGRAM" run in.eager "$@")
  [ "$value" = "$expected" ] || { echo "$value, not $expected, for: $(head -c 80 in.eager)"; exit 1; }
}

expect_value 5000000 10000000 <<END
fun main(n) = avg(upto(1, n), n)
fun avg(xs, n) = sum(xs, 0) / n
END

expect_value 50000005000001 10000000 <<END
fun main(n) = let xs = upto(1, n) in f(n > 0, xs, xs)
fun f(c, xs, ys) = if c then sum(xs, 0) + 1 else sum(ys, 0)
END

# A list that's used again is kept, since there aren't enough calls to compute it twice.
expect_value 10000100001 100000 --max-calls 300004 <<END
fun main(n) = let xs = upto(1, n) in sum(xs, 0) + sum(xs, 1)
END

# So is one that's only mentioned by a delay, by an arm that may be taken, or under another's name.
expect_value '(10000100000, 5000050007)' 100000 <<END
fun main(n) = let xs = upto(1, n) in let d = delay(sum(xs, 7)) in
  (sum(xs, 0) + sum(upto(1, n), 0), force(d) - force(d) + force(d))
END

expect_value '[10000099998, 10000100004]' 100000 <<END
fun main(n) = [f(true, upto(1, n), upto(2, n)), f(false, upto(1, n), upto(2, n))]
fun f(c, xs, ys) = (if sum(xs, 0) > 0 and c then sum(ys, 0) else sum(xs, 5)) + sum(ys, 0)
END

expect_value 15000149999 100000 <<END
fun main(n) = let xs = upto(1, n) in (let xs = sum(xs, 0) in xs + xs) + g(xs, sum(xs, 0), xs)
fun g(xs, t, ys) = sum(xs, t) - sum(ys, 1)
END

# 10,000 lists are alive across 50,000 calls, or die in every one of 3,900 arms. Neither may take
# the product of those to start.
wide() {
  awk -v calls="$1" -v arms="$2" '
    function list(format,  i) { for (i = 0; i < 10000; i++) printf (i ? ", " : "") format, i }
    function sums(from, to,  middle) {
      if (to - from == 1) { printf "sum(x%d, 0)", from % 10000; return }
      middle = int((from + to) / 2)
      printf "("; sums(from, middle); printf " + "; sums(middle, to); printf ")"
    }
    BEGIN {
      printf "fun main(n) = f(n, "; list("[%d]"); print ")"
      printf "fun f(n, "; list("x%d"); printf ") = "
      for (i = 0; i < arms; i++) printf "if n == %d then sum(upto(1, 100000), 0) + 1 else ", i
      sums(0, calls); print ""
    }'
}

wide 50000 0 | expect_value 249975000 0
wide 10000 3900 | expect_value 5000050001 2000
wide 10000 3900 | expect_value 49995000 3900
