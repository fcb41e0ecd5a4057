#!/bin/sh
# Checks the exit codes of $PROGRAM, with real files and a real full disk.
set -eu
. "$(dirname "$0")/helpers.sh"

echo 'fun main(n) = let x = delay(n + 1) in force(x) * force(x)' > square.eager
expect_exit 0 "$PROGRAM" run square.eager 6
expect_text out 49

if [ -w /dev/full ]; then
  expect_exit 3 sh -c '"$PROGRAM" run square.eager 6 > /dev/full'
fi

expect_exit 2 "$PROGRAM" run missing
expect_text err 'no such file or folder'

expect_exit 0 "$PROGRAM" --help
expect_text out usage
