#!/bin/sh
# Tests the output and exit codes of the built program.
. "$(dirname "$0")/checks.sh"

cp "$examples/ridge.json" .
expect_exit 0 "$PROGRAM" ridge.json
expect_text out 'Neighborhoods covered: 5 of 5'
expect_text out '< Tower Road'

# The search runs on every core, and still gives the same design each time.
mv out first
expect_exit 0 "$PROGRAM" - < ridge.json
expect_same first out "a second run gave another design"

# The 257th start is alone in a second batch, and doesn't beat all 256 before it.
expect_exit 0 "$PROGRAM" ridge.json --starts 256
mv out one_batch
expect_exit 0 "$PROGRAM" ridge.json --starts 257
expect_same one_batch out "the 257th start changed the design"

# The options reach the search.
expect_exit 0 "$PROGRAM" ridge.json --starts 1
mv out one_start
expect_exit 0 "$PROGRAM" ridge.json --starts 1 --seed 2
if cmp -s one_start one_batch || cmp -s one_start out; then
  fail "--starts or --seed changed nothing"
fi

expect_exit 0 "$PROGRAM" ridge.json --full-pattern --starts 4 --seed 7
expect_text out '-90.00'

# With the default options, 6.3 km of ground is filled for under 0.7 dB.
expect_exit 0 "$PROGRAM" "$examples/plain.json"
expect_match out '^Loss at the horizon: 0\.[0-6]'

expect_exit 2 "$PROGRAM" missing
expect_text err 'no such file or folder'

# A design that wasn't written out isn't reported as good.
if [ -c /dev/full ]; then
  expect_exit 3 sh -c '"$PROGRAM" ridge.json --starts 1 > /dev/full'
  expect_text err 'the output is incomplete'
fi

# Nor is one that went into a pipe that nobody reads any more.
mkfifo pipe
expect_exit 141 sh -c 'exec 3<> pipe > pipe 3<&-; exec "$PROGRAM" ridge.json --starts 1'

expect_exit 2 "$PROGRAM" ridge.json --starts 0
expect_text err --starts

expect_exit 0 "$PROGRAM" --help
expect_text out usage

# Help that wasn't written out ends as a design does.
for option in --help -h; do
  if [ -c /dev/full ]; then
    expect_exit 3 sh -c '"$PROGRAM" $0 > /dev/full' $option
    expect_text err 'the output is incomplete'
  fi

  expect_exit 141 sh -c 'exec 3<> pipe > pipe 3<&-; exec "$PROGRAM" $0' $option
done
