#!/bin/sh
# Runs the built program, $PROGRAM, on the example. It runs in an empty folder.
set -eu
here=$(dirname "$0")

"$PROGRAM" "$here/../examples/limpopo.plan" > out
diff "$here/limpopo.out" out

"$PROGRAM" --help | grep -q usage

code=0
"$PROGRAM" --no-such-option 2> err || code=$?
[ "$code" = 2 ]
