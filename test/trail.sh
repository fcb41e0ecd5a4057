#!/bin/sh
# Has $PROGRAM say what led to failures at the end of long, deep and wide runs.
set -eu
. "$(dirname "$0")/helpers.sh"

# Runs in.eager with these arguments, and compares its errors with standard input.
expect_error() {
  expect_exit 1 "$PROGRAM" run in.eager "$@" < /dev/null
  diff out /dev/null
  diff err -
}

# Twenty million tail calls go back and forth, and have all finished by the time of the failure.
# Stopped on the way, they're all under way.
cat > in.eager <<'END'
fun main(n) = start(n)
fun start(n) = fail(even(n))
fun fail(_) = error("late")
fun even(n) = if n == 0 then true else odd(n - 1)
fun odd(n) = if n == 0 then false else even(n - 1)
END
expect_error 20000000 <<'END'
needful: in `fail`: late
  from `start`
  from `main`
END
{
  echo 'needful: in `even`: stopped after 20,000,000 calls'
  for _ in 1 2 3 4 5; do printf '  from `odd`\n  from `even`\n'; done
  echo '  and 19,999,990 more'
} | expect_error 20000000 --max-calls 20000000

# A million delays are being computed, each for the next.
cat > in.eager <<'END'
fun main(n) = count(n, delay(1 / 0))
fun count(n, total) = if n == 0 then force(total) else count(n - 1, delay(force(total) + 1))
END
expect_error 1000000 <<'END'
needful: in `main`: division by zero
  from a delay in `count` (1,000,000 times)
  from `count` (1,000,001 times)
  from `main`
END

# A million frames, each with a tail call, are in the first of 20,000 functions.
awk 'BEGIN {
  print "fun f(n, k) = if n == 0 then 1 / n else if k then f(n, false) else 1 + f(n - 1, true)"
  print "fun main(n) = g0(n)"
  for (i = 0; i < 20000; i++) printf "fun g%d(n) = g%d(n)\n", i, i + 1
  print "fun g20000(n) = f(n, true)"
}' > in.eager
{
  echo 'needful: in `f`: division by zero'
  echo '  from `f` (2,000,000 times)'
  awk 'BEGIN { for (i = 20000; i > 19991; i--) printf "  from `g%d`\n", i }'
  echo '  and 19,993 more'
} | expect_error 1000000
