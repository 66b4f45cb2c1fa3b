#!/bin/sh
# Seven kept cables and 19 unlike 7-way dividers make 95,760 wirings, which are all tried, so the
# options make no difference.
. "$(dirname "$0")/checks.sh"
. "$(dirname "$0")/large_sites.sh"

dividers="[$(
  for kind in $(seq 1 19); do
    echo "{ \"name\": \"$kind\", \"shares\": [$(seq -s , "$kind" $((kind + 6)))] }"
  done | commas
)]"

large_site '[2, 2, 2, 2, 2, 2, 2]' '[3, 3, 3, 3, 3, 3, 3]' "$dividers" 100 "$ten_stretches" > site.json
expect_exit 0 "$PROGRAM" site.json --starts 1
mv out first
expect_exit 0 "$PROGRAM" site.json --starts 9 --seed 2
expect_same first out "--starts or --seed changed the design"
