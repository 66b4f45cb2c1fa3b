#!/bin/sh
# Checks a stretch through every lobe of a stack that's just under 10,000 wavelengths tall.
. "$(dirname "$0")/checks.sh"

sed -e 's/"height_m": 220/"height_m": 9000/' -e 's/"spacing_m": 1.05/"spacing_m": 752.6/' \
  -e 's/\[\[700, 10\], \[7000, 10\]\]/[[0.000001, -100000], [1000000, 0], [0.000001, 100000]]/' \
  "$examples/plain.json" > site.json

expect_exit 1 "$PROGRAM" site.json --starts 1
expect_match out '^The Plain  *-90.00..90.00 .* NO$'
