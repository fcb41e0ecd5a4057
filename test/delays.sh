#!/bin/sh
# Runs the delays command of $PROGRAM on a wide program and a deep one.
set -eu
. "$(dirname "$0")/helpers.sh"

# 200,000 delays are on one line, and the last begins 7 characters before its 18 closing parentheses.
awk '
  function pairs(count,  half) {
    if (count == 1) { printf "id(1+1)"; return }
    half = int(count / 2)
    printf "("; pairs(half); printf ", "; pairs(count - half); printf ")"
  }
  BEGIN { printf "fun id(x) = x fun main() = "; pairs(200000) }' > in.lazy
"$PROGRAM" delays in.lazy > out
[ "$(wc -l < out)" -eq 200001 ]
tail -n 1 out | grep -q "^1:$(($(wc -c < in.lazy) - 18 - 7 + 1)) "

# Each of 1,998 nested calls is delayed.
awk 'BEGIN {
  printf "fun id(x) = x fun main() = "
  for (i = 0; i < 1999; i++) printf "id("
  printf "7"
  for (i = 0; i < 1999; i++) printf ")"
}' > in.lazy
"$PROGRAM" delays in.lazy --no-analysis > out
[ "$(grep -c 'argument x of id' out)" -eq 1998 ]
