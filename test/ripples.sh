#!/bin/sh
# Checks a stretch across a channel with just under 1,000 ripples, from a cable 10 km long, and that
# a channel with just over 1,000 is refused.
. "$(dirname "$0")/checks.sh"

# site_with_width MHZ
site_with_width() {
  sed -e "s/\"width_mhz\": 6/\"width_mhz\": $1/" \
    -e 's/"loss_db_per_100m": 2.9/"loss_db_per_100m": 0/' \
    -e 's/"reach_m"/"keep_m": [10000, 6, null, null, null, null, null, null], &/' \
    "$examples/plain.json"
}

site_with_width 26 > site.json
expect_exit 1 "$PROGRAM" site.json --starts 2
expect_match out '^DIPS INSIDE THE CHANNEL$'

site_with_width 27 > site.json
expect_exit 2 "$PROGRAM" - < site.json
expect_text err 'too costly to check'
