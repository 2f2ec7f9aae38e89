#!/bin/sh
# Runs a layout that's large enough to be split into bands, on real threads. The other tests step
# the bands one after another. The heat in cores.out is from the first, untuned program.
set -eu
here=$(dirname "$0")

# Ten minutes of the outreach trip, in 5 mm cells, for a layout with no mirror.
sed -e 's/cell 10/cell 5/' -e '/^air/d' -e '/^open/d' "$here/../examples/outreach.plan" |
  awk '/^layout/ { skip = !/one hard pack/ } !skip' > plan
printf 'air 09:00 30\nair 09:10 37\nopen 09:04 for 2 min\n' >> plan

for cores in 1 3 4; do
  STET_CORES=$cores "$PROGRAM" plan | diff "$here/cores.out" -
done
