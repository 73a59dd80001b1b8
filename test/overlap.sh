#!/bin/sh
# Runs the built program, $PROGRAM, with its full search, on doodles that run on or nearly do.
set -eu

# Takes the checksum of the report that the owner asked for, the doodle's points, and any options.
expect_report() {
  expected=$1
  echo "$2" | tr ' ' '\n' > doodle
  shift 2
  "$PROGRAM" doodle toy "$@" > out
  [ "$(cksum < out)" = "$expected" ] || { echo "expected '$expected', but got: $(cat out)"; exit 1; }
}

lap='96,1 75,0 50,0 25,0 6,1 0,5 3,12 13,20 28,27 46,31 64,31 80,26 93,17 100,7'

# These run on: for part of a lap, for two more laps, and between two points.
expect_report '2873540368 1655' "$lap 96,1 75,0 50,0"
expect_report '505384548 1717' "$lap $lap $lap" --size 90 --cross-check
expect_report '2090685165 1727' '64,0 0,0 32,40 96,40 128,2 -4,2'

# These are kept whole: a figure of eight, a pen that leaves the other way, and a slight overshoot.
expect_report '1098148533 1608' '0,0 30,15 50,0 30,-15 0,0 -30,15 -50,0 -30,-15'
expect_report '2968682697 1395' '94,0 0,0 50,20 96,2 100,0'
expect_report '1857207351 1587' "$lap 96,1 93,1"

# A miss of 1.00 mm gets no warning. One of 1.01 does, and that doodle runs on too.
expect_report '417584157 1748' '0,0 49,46 100,0' --size 20
expect_report '2625387621 1890' '0,0 54,44 100,0 0,0 54,44' --size 20

# A million points in one pass, and then half a million passes that don't run on. Going back over the
# points for each of them would take far more than a minute.
awk 'BEGIN {
  print "0 0\n50 0\n50 40\n-50 40\n-50 0"
  for (i = 1000000; i > 0; i--) print -i / 250000, 1
  for (i = 0; i < 500000; i++) print "0 1\n-10 2"
}' > laps
{ cat laps; echo '0 2'; } > lifted
{ cat laps; echo '53 2'; } > ran_on
timeout 60 "$PROGRAM" lifted one > lifted_out
timeout 60 "$PROGRAM" ran_on two > out
grep -q 'runs on past its start' out
grep -v 'runs on past its start' out | diff lifted_out -
diff one two
