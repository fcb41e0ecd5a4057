# The checks that the scripts share. Each script starts in an empty folder, with the built program's
# path in $PROGRAM.

examples=$(dirname "$0")/../examples

fail() { echo "$*"; exit 1; }

# Runs a command, saves what it prints in the files out and err, and checks its exit code.
expect_exit() {
  expected_code=$1
  shift
  code=0
  "$@" > out 2> err || code=$?
  [ "$code" = "$expected_code" ] || fail "$*: exit code $code, not $expected_code: $(cat err)"
}

# Checks that a file has this text somewhere in it.
expect_text() {
  grep -qF -- "$2" "$1" || fail "expected '$2' in $1, but got: $(head -c 400 "$1")"
}

# Runs in.eager with the arguments that follow the value, and checks that it prints that.
expect_value() {
  value=$1
  shift
  expect_exit 0 "$PROGRAM" run in.eager "$@"
  [ "$(cat out)" = "$value" ] || fail "$(head -c 80 out), not $value, for: $(head -c 80 in.eager)"
}
