#!/bin/sh
# Checks that the built program, $PROGRAM, prints just what README.md shows for its example. That
# pins the defaults and the whole report. Other tests say why those numbers are right.
set -eu

top=$(dirname "$0")/..
sed -n '/^    Run the loop at /,/^    Simulated /p' "$top/README.md" | sed 's/^    //' > expected
"$PROGRAM" "$top/examples/paranal.json" > printed
diff expected printed
