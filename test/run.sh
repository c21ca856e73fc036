#!/bin/sh
# Runs the built program, $PROGRAM, on the example plot. It starts in an empty folder.
set -eu
example="$(dirname "$0")/../examples/plot.json"

"$PROGRAM" "$example" > out
grep -qxF 'Thin at ages 10, 13 and 21. Fell at age 30.' out
grep -qxF '393 thinned + 61 lost + 96 felled = 550 planted' out

code=0
"$PROGRAM" missing.json 2> err || code=$?
test "$code" = 2
grep -qF 'no such file or folder' err

# Standard output is open only for reading, so the report can't be written.
code=0
"$PROGRAM" "$example" --search-width 100 1< out 2> err || code=$?
test "$code" = 3
grep -qF 'the output is incomplete' err

# A search with a hundredth of the usual width comes within 1% of the exact land value.
land_value() { sed -n 's/^Land value, replanting forever *//p' "$1" | tr -d ,; }
"$PROGRAM" "$example" --search-width 10000 > narrow
grep -qF 'too many schedules' narrow
test "$(land_value narrow)" -le "$(land_value out)"
test "$(($(land_value narrow) * 100))" -ge "$(($(land_value out) * 99))"
