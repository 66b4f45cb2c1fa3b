#!/bin/sh
# Checks a stretch across a channel with just under 1,000 ripples, from a cable 10 km long.
set -eu

sed -e 's/"width_mhz": 6/"width_mhz": 26/' -e 's/"loss_db_per_100m": 2.9/"loss_db_per_100m": 0/' \
  -e 's/"reach_m"/"keep_m": [10000, 6, null, null, null, null, null, null], &/' \
  "$(dirname "$0")/../examples/plain.json" > site.json

code=0
"$PROGRAM" site.json --starts 2 > out || code=$?
[ "$code" = 1 ]
grep -q '^DIPS INSIDE THE CHANNEL$' out

code=0
sed 's/"width_mhz": 26/"width_mhz": 27/' site.json | "$PROGRAM" - 2> err || code=$?
[ "$code" = 2 ]
grep -q 'too costly to check' err
