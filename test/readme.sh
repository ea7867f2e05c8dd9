#!/bin/sh
# Checks that the built program, $PROGRAM, prints just what README.md shows for its examples. That
# pins the defaults and the whole report. Other tests say why those numbers are right.
set -eu

top=$(dirname "$0")/..

# Takes an example's name, and how its report begins.
check() {
  sed -n "/^    $2 /,/^    Simulated /p" "$top/README.md" | sed 's/^    //' > expected
  "$PROGRAM" "$top/examples/$1.json" > printed
  diff expected printed
}

check paranal 'Run the loop at'
check neighbors 'Guide on'

# For the first example with a current setting, README.md shows how the report begins.
current=$(grep '^    "current": ' "$top/README.md")
sed "s/\"delay_frames\"/$current, &/" "$top/examples/paranal.json" | "$PROGRAM" - > printed
sed -n '/^    Keep the loop at /,/^    That leaves /p' "$top/README.md" | sed 's/^    //' > expected
head -n 3 printed | diff expected -
