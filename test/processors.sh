#!/bin/sh
# A build has a version of the vector code for each kind of processor, and $PROGRAM only runs the
# widest that this one has. So this builds the program without AVX-512, and with no vectors at all,
# and expects the same reports from each.
set -eu
here=$(cd "$(dirname "$0")" && pwd)

# cores.sh is running too, and its bands are very slow if they have to wait for a core.
export STET_CORES=1
renice -n 19 -p $$ > /dev/null || true

stet build "$here/../src/main.stet" --no-avx512 -o narrow
stet build "$here/../src/main.stet" --dev -o scalar

# Rows of two vectors and no mirror, with the hardest ice and the hottest water that a plan allows.
cat > plan <<PLAN
box 330x310x60 wall 10 cardboard at -40 cell 10
ice hot 100x100x20 200 g at 60
ice cold 200x100x20 100 g at -40
ice melting 300x50x10 40 g at -0.1
carton vaccine 320x30x30 20 g at 5 freezes 0 warm 8
air 00:00 60
air 01:00 -40
open 00:10 for 5 min every 20 min until 01:00
layout extremes
put hot at 0,0,0
put cold at 100,10,0
put vaccine at 10,50,20
put melting at 30,250,0
PLAN

"$PROGRAM" plan > expected || [ $? = 1 ]
grep -q 'vaccine FREEZES' expected
for build in narrow scalar; do
  ./$build plan | diff expected -
done

PROGRAM=$PWD/narrow "$here/run.sh"
./narrow "$here/../examples/outreach.plan" | diff "$here/../slow/outreach.out" -
