#!/bin/sh
# Tests the output and exit codes of the built program, $PROGRAM. It runs in an empty folder.
set -eu

# Runs a command, saves what it prints in the files out and err, and checks its exit code.
expect_exit() {
  expected_code=$1
  shift
  code=0
  "$@" > out 2> err || code=$?
  if [ "$code" != "$expected_code" ]; then
    echo "$*: expected exit code $expected_code, but got $code: $(cat err)"
    exit 1
  fi
}

expect_text() {
  grep -qF -- "$2" "$1" || { echo "expected '$2' in $1, but got: $(cat "$1")"; exit 1; }
}

cp "$(dirname "$0")/../examples/ridge.json" .
expect_exit 0 "$PROGRAM" ridge.json
expect_text out 'Neighborhoods covered: 5 of 5'
expect_text out '< Tower Road'

# The search runs on every core, and still gives the same design each time.
mv out first
expect_exit 0 "$PROGRAM" - < ridge.json
diff first out

# The 257th start is alone in a second batch, and doesn't beat all 256 before it.
expect_exit 0 "$PROGRAM" ridge.json --starts 256
mv out one_batch
expect_exit 0 "$PROGRAM" ridge.json --starts 257
diff one_batch out

# The options reach the search.
expect_exit 0 "$PROGRAM" ridge.json --starts 1
mv out one_start
expect_exit 0 "$PROGRAM" ridge.json --starts 1 --seed 2
if cmp -s one_start one_batch || cmp -s one_start out; then
  echo "--starts or --seed changed nothing"
  exit 1
fi

expect_exit 0 "$PROGRAM" ridge.json --full-pattern --starts 4 --seed 7
expect_text out '-90.00'

# With the default options, 6.3 km of ground is filled for under 0.7 dB.
expect_exit 0 "$PROGRAM" "$(dirname "$0")/../examples/plain.json"
grep -q '^Loss at the horizon: 0\.[0-6]' out

expect_exit 2 "$PROGRAM" missing
expect_text err 'no such file or folder'

# A design that wasn't written out isn't reported as good.
if [ -c /dev/full ]; then
  expect_exit 3 sh -c '"$PROGRAM" ridge.json --starts 1 > /dev/full'
  expect_text err 'the output is incomplete'
fi

# Nor is one that went into a pipe that nobody reads any more.
mkfifo pipe
expect_exit 141 sh -c 'exec 3<> pipe > pipe 3<&-; exec "$PROGRAM" ridge.json --starts 1'

expect_exit 2 "$PROGRAM" ridge.json --starts 0
expect_text err --starts

expect_exit 0 "$PROGRAM" --help
expect_text out usage

# Help that wasn't written out ends as a design does.
for option in --help -h; do
  if [ -c /dev/full ]; then
    expect_exit 3 sh -c '"$PROGRAM" $0 > /dev/full' $option
    expect_text err 'the output is incomplete'
  fi

  expect_exit 141 sh -c 'exec 3<> pipe > pipe 3<&-; exec "$PROGRAM" $0' $option
done
