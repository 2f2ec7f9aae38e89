#!/bin/sh
# Runs the built program, $PROGRAM, on two of the examples. It runs in an empty folder.
set -eu
here=$(dirname "$0")

for example in limpopo three-days; do
  "$PROGRAM" "$here/../examples/$example.plan" > out
  diff "$here/$example.out" out
done

"$PROGRAM" --help | grep -q usage
"$PROGRAM" --help | grep -q -- '--priority MEDICINE  *rank by'

code=0
"$PROGRAM" --no-such-option 2> err || code=$?
[ "$code" = 2 ]
