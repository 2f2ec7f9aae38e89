#!/bin/sh
# Runs the built program, $PROGRAM, at the limits of a plan. It runs in an empty folder.
set -eu

# Runs the plan on standard input, and checks the exit code and some of the report. A third
# argument is the priority.
check() {
  code=0
  "$PROGRAM" ${3:+--priority "$3"} > out || code=$?
  if [ "$code" != "$1" ] || ! grep -qF -- "$2" out; then
    echo "expected exit code $1 and '$2', but got $code and:"
    cat out
    exit 1
  fi
}

# The most cells: 250 x 250 x 256.
check 0 'safe throughout' <<PLAN
box 1920x1920x1968 wall 40 polystyrene at 5 cell 8
ice pack 1920x1920x1920 7077888 g at 0
carton vaccine 1920x1920x48 100000 g at 5 freezes 0 warm 8
air 00:00 60
air 00:01 60
layout huge
put pack at 0,0,0
put vaccine at 0,0,1920
PLAN

# The same box, with no mirror, and nearly all of it a carton whose faces are watched.
check 1 'vaccine FREEZES at 00:00' <<PLAN
box 1920x1920x1968 wall 40 polystyrene at 5 cell 8
ice cube 8x8x16 1 g at -2
carton vaccine 1912x1912x1968 3000000 g at 5 freezes 0 warm 8
air 00:00 60
air 00:01 60
layout huge
put vaccine at 0,0,0
put cube at 1912,1904,0
PLAN
grep -qF 'surface there falls to -1.6 °C' out

# The largest box again, with ice that meets just one corner of that carton.
check 1 'vaccine FREEZES at 00:00' <<PLAN
box 1920x1920x1968 wall 40 polystyrene at 5 cell 8
ice cube 8x8x16 1 g at -2
spacer pad 1912x1912x16 bubblewrap at 5
carton vaccine 1912x1912x1952 3000000 g at 5 freezes 0 warm 60
air 00:00 5
air 00:01 5
layout huge
put pad at 0,0,0
put vaccine at 0,0,16
put cube at 1912,1912,0
PLAN
grep -qF 'at its bottom back right corner' out

# And with all of its top under a lid that's open to a frost, which its cells don't reach.
check 1 'vaccine FREEZES at 00:00' <<PLAN
box 1920x1920x1968 wall 40 polystyrene at 5 cell 8
carton vaccine 1912x1912x1968 3000000 g at 5 freezes 0 warm 8
air 00:00 -12
air 00:01 -12
open 00:00 for 1 min
layout huge
put vaccine at 0,0,0
PLAN
grep -q '^Its lowest should be [0-9]' out

# The same box, with a swap that freezes that carton, which is then taken out.
check 1 'vaccine FREEZES at 00:01' <<PLAN
box 1920x1920x1968 wall 40 polystyrene at 5 cell 8
ice cube 8x8x16 1 g at 0
ice hard 8x8x16 1 g at -2
carton vaccine 1912x1912x1968 3000000 g at 5 freezes 0 warm 60
carton vial 8x8x16 1 g at 5 freezes 0 warm 60
air 00:00 60
air 00:03 60
open 00:01 for 2 min
layout huge
put vaccine at 0,0,0
put cube at 1912,1904,0
put vial at 1912,0,0
swap 00:01 cube for hard
take 00:02 vaccine
PLAN
grep -qF 'It comes out with vaccine at 00:02.' out

# A stop in every minute of the longest day, from the last to the first. The last ice is hard.
awk 'BEGIN {
  print "box 60x60x60 wall 20 polyurethane at 5 cell 20"
  print "ice soft 60x60x20 70 g at 0\nice hard 60x60x20 70 g at -20"
  print "carton vial 20x20x20 4 g at 5 freezes 0 warm 8"
  print "air 00:00 6\nair 99:59 6\nopen 00:00 for 5999 min"
  print "layout busy\nput soft at 0,0,0\nput vial at 0,0,20\nswap 99:58 soft for hard"
  for (at = 5997; at > 0; at--) printf "swap %d:%02d soft for soft\n", at / 60, at % 60
}' > busy
check 1 'vial FREEZES at 03:58 on day 5' < busy
[ "$(grep -c '^At .*, swap soft (99% ice left)' out)" -eq 5998 ]
check 1 'busy      99 h 58   99 h 58' vial < busy

# The longest day, with the widest swings in temperature, and the fullest pack at its warmest.
check 1 'vaccine FREEZES at' <<PLAN
box 100x100x100 wall 10 cardboard at -40 cell 10
ice hot 100x100x40 400 g at 60
ice cold 100x100x40 100 g at -40
carton vaccine 100x100x10 5 g at 5 freezes 0 warm 8
air 00:00 60
air 24:00 60
air 24:01 -40
air 60:00 -40
air 60:01 60
air 99:59 60
open 00:00 for 1 min every 2 min until 99:59
layout extremes
put hot at 0,0,0
put cold at 0,0,40
put vaccine at 0,0,80
PLAN
grep -qF '03:59 on day 5   60.0 °C' out

# Many layouts of many pieces. They're all alike, so they have to stay in the plan's order.
awk 'BEGIN {
  print "box 100x100x100 wall 10 polyurethane at 5 cell 10"
  print "carton vial 10x10x10 1 g at 5 freezes 0 warm 8\nair 00:00 6\nair 00:10 6"
  for (layout = 1; layout <= 200; layout++) {
    print "layout " layout
    for (at = 0; at < 1000; at++) {
      print "put vial at " at % 10 * 10 "," int(at / 10) % 10 * 10 "," int(at / 100) * 10
    }
  }
}' > many
check 0 'To check "1"' < many
[ "$(awk '/safe throughout/ && $1 == $2' out | wc -l)" -eq 200 ]
check 0 'vial safe' vial < many
[ "$(awk '/0 h 10 +0 h 10 .* safe throughout/ && $1 == $2' out | wc -l)" -eq 200 ]
