#!/bin/sh
# Runs each example in README.md, and checks that it prints the lines that are shown after it.
. "$(dirname "$0")/checks.sh"

cp -R "$examples" examples
fence=
lines_checked=0
while IFS= read -r line; do
  case $fence:$line in
    *:'```'*) fence=${line#'```'} ;;
    'sh:tmp/main '*)
      example=$line
      "$PROGRAM" ${line#tmp/main } > out 2> err < /dev/null || [ $? = 1 ] ||
        fail "$example: $(cat err)"
      ;;
    text:?*)
      grep -qxF -- "$line" out || fail "$example doesn't print '$line', but: $(cat out)"
      lines_checked=$((lines_checked + 1))
      ;;
  esac
done < "$(dirname "$0")/../README.md"

[ "$lines_checked" -gt 0 ] || fail "found no example's output in README.md"
