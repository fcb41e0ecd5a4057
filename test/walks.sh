#!/bin/sh
# Walks long lists and chains of delays through $PROGRAM, so that it collects many times on the way.
set -eu
. "$(dirname "$0")/helpers.sh"

walks='fun upto(a, b) = if a > b then [] else a :: delay(upto(a + 1, b))
fun sum(xs, t) = case xs of [] -> t | x :: r -> sum(force(r), t + force(x))'

# Like expect_value, for the eager functions on standard input and those two.
expect_walk() {
  { cat; echo "$walks"; } > in.eager
  expect_value "$@"
}

expect_walk 5000000 10000000 <<END
fun main(n) = avg(upto(1, n), n)
fun avg(xs, n) = sum(xs, 0) / n
END

expect_walk 50000005000001 10000000 <<END
fun main(n) = let xs = upto(1, n) in f(n > 0, xs, xs)
fun f(c, xs, ys) = if c then sum(xs, 0) + 1 else sum(ys, 0)
END

# A list that's used again is kept, since there aren't enough calls to compute it twice.
expect_walk 10000100001 100000 --max-calls 300004 <<END
fun main(n) = let xs = upto(1, n) in sum(xs, 0) + sum(xs, 1)
END

# So is one that's only mentioned by a delay, by an arm that may be taken, or under another's name.
expect_walk '(10000100000, 5000050007)' 100000 <<END
fun main(n) = let xs = upto(1, n) in let d = delay(sum(xs, 7)) in
  (sum(xs, 0) + sum(upto(1, n), 0), force(d) - force(d) + force(d))
END

expect_walk '[10000099998, 10000100004]' 100000 <<END
fun main(n) = [f(true, upto(1, n), upto(2, n)), f(false, upto(1, n), upto(2, n))]
fun f(c, xs, ys) = (if sum(xs, 0) > 0 and c then sum(ys, 0) else sum(xs, 5)) + sum(ys, 0)
END

expect_walk 15000149999 100000 <<END
fun main(n) = let xs = upto(1, n) in (let xs = sum(xs, 0) in xs + xs) + g(xs, sum(xs, 0), xs)
fun g(xs, t, ys) = sum(xs, t) - sum(ys, 1)
END

# Ten million steps of a marked average leave one delay of each kind unforced at a time.
sed 's/case acc of (s, c)/case acc of (!s, !c)/' "$examples/mean.lazy" > in.lazy
"$PROGRAM" delays in.lazy 10000000 > out
diff out - <<END
at    in    for                  created    computed  most unforced
3:45  upto  rest of a list    10,000,000  10,000,000              1
7:46  go    first of a pair   10,000,000  10,000,000              1
7:53  go    second of a pair  10,000,000  10,000,000              1
END

# A filter that's written with `append` is one chain of five million delays.
cat > in.lazy <<END
fun main(n) = len(keep(n, upto(1, n)), 0)
fun keep(n, xs) = case xs of [] -> [] | x :: r -> append(if x == n then [x] else [], keep(n, r))
fun append(a, b) = case a of [] -> b | x :: r -> x :: append(r, b)
fun upto(a, b) = if a > b then [] else a :: upto(a + 1, b)
fun len(xs, t) = case xs of [] -> t | _ :: r -> len(r, t + 1)
END
"$PROGRAM" delays in.lazy 5000000 > out
diff out - <<END
at    in      for                     created   computed  most unforced
2:86  keep    argument b of append  5,000,000  5,000,000              1
3:55  append  rest of a list                1          1              1
4:45  upto    rest of a list        5,000,000  5,000,000              1
END

# A list of five million is walked while it waits to be passed to a parameter that's never used.
cat > in.lazy <<END
fun main(n) = let xs = upto(1, n) in g(xs, sum(xs, 0))
fun g(xs, t) = t
fun sum(xs, !t) = case xs of [] -> t | x :: r -> sum(r, t + x)
fun upto(a, b) = if a > b then [] else a :: upto(a + 1, b)
END
"$PROGRAM" delays in.lazy 5000000 > out
diff out - <<END
at    in    for               created   computed  most unforced
4:45  upto  rest of a list  5,000,000  5,000,000              1
END

# 10,000 lists are alive across 50,000 calls, or die in every one of 3,900 arms. Neither may take
# the product of those to start.
wide() {
  awk -v calls="$1" -v arms="$2" '
    function list(format,  i) { for (i = 0; i < 10000; i++) printf (i ? ", " : "") format, i }
    function sums(from, to,  middle) {
      if (to - from == 1) { printf "sum(x%d, 0)", from % 10000; return }
      middle = int((from + to) / 2)
      printf "("; sums(from, middle); printf " + "; sums(middle, to); printf ")"
    }
    BEGIN {
      printf "fun main(n) = f(n, "; list("[%d]"); print ")"
      printf "fun f(n, "; list("x%d"); printf ") = "
      for (i = 0; i < arms; i++) printf "if n == %d then sum(upto(1, 100000), 0) + 1 else ", i
      sums(0, calls); print ""
    }'
}

wide 50000 0 | expect_walk 249975000 0
wide 10000 3900 | expect_walk 5000050001 2000
wide 10000 3900 | expect_walk 49995000 3900
