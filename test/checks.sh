# The checks that the scripts share. Each one ends the script with the reason if it fails.
# A script runs in an empty folder, with the built program in $PROGRAM.
set -eu

examples=$(dirname "$0")/../examples

fail() {
  printf '%s\n' "$1"
  exit 1
}

# expect_exit CODE COMMAND...
# Runs the command, saves what it prints in the files out and err, and checks its exit code.
expect_exit() {
  expected_code=$1
  shift
  code=0
  "$@" > out 2> err || code=$?
  [ "$code" = "$expected_code" ] ||
    fail "$*: expected exit code $expected_code, but got $code: $(cat err; head -n 3 out)"
}

# expect_text FILE TEXT
expect_text() {
  grep -qF -- "$2" "$1" || fail "expected '$2' in $1, but got: $(cat "$1")"
}

# expect_match FILE PATTERN
expect_match() {
  grep -q -- "$2" "$1" || fail "expected a line of $1 to match '$2', but got: $(cat "$1")"
}

# expect_equal WHAT ACTUAL EXPECTED
expect_equal() {
  [ "$2" = "$3" ] || fail "expected $1 to be '$3', but got '$2'"
}

# expect_same FILE OTHER_FILE WHAT_IT_MEANS_IF_NOT
expect_same() {
  diff "$1" "$2" || fail "$3"
}
