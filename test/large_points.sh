#!/bin/sh
# Designs 32 panels for 100 points, and then again with every other cable of that design kept.
. "$(dirname "$0")/checks.sh"
. "$(dirname "$0")/large_sites.sh"

# The lengths in the last report, as a keep_m that keeps the odd panels' cables.
every_other_length() {
  echo "[$(awk '/^CABLES/, /^$/ { if ($3 == "output") print $1 % 2 ? $5 : "null" }' out | commas)]"
}

site_with_32_panels null "$hundred_points" > new.json
expect_exit 0 "$PROGRAM" new.json --starts 8
expect_text out 'Neighborhoods covered: 100 of 100'

kept=$(every_other_length)
site_with_32_panels "$kept" "$hundred_points" > kept.json
expect_exit 0 "$PROGRAM" kept.json --starts 8
expect_text out 'Neighborhoods covered: 100 of 100'
expect_equal "the kept cables' lengths" "$(every_other_length)" "$kept"
expect_equal "the number of cables marked keep" "$(grep -c ' keep$' out)" 16
