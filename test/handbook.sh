#!/bin/sh
# Checks the heat that a box full of melting ice gains against a formula from a handbook.
#
# Langmuir's shape factor for a box is area / wall + 0.54 edges + 1.2 wall. The film of air outside
# is worth 2.5 mm more foam, so that's 1.64 m here. At 0.025 W/(m K) and 30 degrees, the box gains
# 1.23 W, or 44.3 kJ in ten hours. Cells of 10 mm, two to a wall, come out 7% under that.
set -eu

# Prints the kJ gained by the given time.
gained() {
  "$PROGRAM" <<PLAN | awk '/^The box gains/ { print $4 }'
box 70x70x60 wall 20 polyurethane at 0 cell 5
ice pack 70x70x50 245 g at 0
ice slab 70x60x10 42 g at 0
carton strip 70x10x10 7 g at 0 freezes 0 warm 8
air 00:00 30
air $1 30
layout full
put pack at 0,0,0
put slab at 0,0,50
put strip at 0,60,50
PLAN
}

# The first hour is left out, since the walls are still warming up.
awk -v early="$(gained 01:00)" -v late="$(gained 11:00)" 'BEGIN {
  print "gained", late - early, "kJ"
  exit !(0.95 * 44.3 < late - early && late - early < 1.05 * 44.3)
}'
