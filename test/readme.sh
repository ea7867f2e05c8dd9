#!/bin/sh
# Checks that the built program, $PROGRAM, prints just what README.md shows for its examples. That
# pins the defaults and the whole report. Other tests say why those numbers are right.
set -eu

top=$(dirname "$0")/..

# Takes an example's name, and how its report begins.
check() {
  sed -n "/^    $2 /,/^    Simulated /p" "$top/README.md" | sed 's/^    //' > expected
  "$PROGRAM" "$top/examples/$1.json" > printed
  diff expected printed
}

check paranal 'Run the loop at'
check neighbors 'Guide on'
