#!/bin/sh
# Runs the built program, $PROGRAM, on the example plot. It starts in an empty folder.
set -eu
example="$(dirname "$0")/../examples/plot.json"

"$PROGRAM" "$example" > out
grep -qxF 'Thin at ages 10, 13 and 21. Fell at age 30.' out
grep -qxF '393 thinned + 61 lost + 96 felled = 550 planted' out

code=0
"$PROGRAM" missing.json 2> err || code=$?
test "$code" = 2
grep -qF 'no such file or folder' err
