#!/bin/sh
# Times the outreach trip, and checks its reports, whose heat is the first, untuned program's.
# The gate doesn't run this. From the project's top:
#
#     stet build -o tmp/coolbox && PROGRAM=tmp/coolbox slow/outreach.sh
set -eu
here=$(dirname "$0")
plan=$here/../examples/outreach.plan

# Runs the plan on standard input, and compares the report with a file.
check() {
  command time -f "$1: %e s, %M kB" "$PROGRAM" | diff "$here/$1.out" -
}

check outreach < "$plan"

# The best layout again in 5 mm cells, with one that isn't the same on any two sides.
sed 's/cell 10/cell 5/' "$plan" |
  awk '/^layout/ { skip = !/ice all around|one hard pack/ } !skip' |
  check close
