#!/bin/sh
# Designs 32 panels for ten long stretches.
. "$(dirname "$0")/checks.sh"
. "$(dirname "$0")/large_sites.sh"

site_with_32_panels null "$ten_stretches" > site.json
expect_exit 0 "$PROGRAM" site.json --starts 8
expect_text out 'Neighborhoods covered: 10 of 10'
