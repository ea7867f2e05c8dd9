#!/bin/sh
# Checks that the built program, $PROGRAM, prints just what README.md shows for its examples. That
# pins the defaults and the whole report. Other tests say why those numbers are right.
set -eu
. "$(dirname "$0")/helpers.sh"

top=$(dirname "$0")/..

# Prints the indented lines of README.md, given how the first and the last of them begin.
shown() {
  sed -n "/^    $1 /,/^    $2 /p" "$top/README.md" | sed 's/^    //'
}

shown 'Run the loop at' Simulated | check 0 "$top/examples/paranal.json"
shown 'Guide on' Simulated | check 0 "$top/examples/neighbors.json"

# For the first example with a current setting, README.md shows how the report begins.
current=$(grep '^    "current": ' "$top/README.md")
sed "s/\"delay_frames\"/$current, &/" "$top/examples/paranal.json" | "$PROGRAM" - > printed
shown 'Keep the loop at' 'That leaves' > expected
head -n 3 printed | diff expected -
