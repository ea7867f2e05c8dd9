#!/bin/sh
# Checks that the built program, $PROGRAM, exits with 3 and says why if its output's disk is full.
set -eu

[ -c /dev/full ] || { echo "there's no /dev/full" > "$SKIP_FILE"; exit 0; }

for argument in "$(dirname "$0")/../examples/paranal.json" --help -h; do
  code=0
  "$PROGRAM" "$argument" > /dev/full 2> message || code=$?
  [ "$code" = 3 ] || { echo "$argument exited with $code"; exit 1; }
  echo 'mirrortune: the output is incomplete: "standard output": the disk is full' | diff - message
done
