#!/bin/sh
# Runs the built program, $PROGRAM, on a doodle of two million points that runs on past its start.
set -eu

# A million points in one pass, and then half a million passes that don't run on. Going back over the
# points for each of them would take far more than a minute.
awk 'BEGIN {
  print "0 0\n50 0\n50 40\n-50 40\n-50 0"
  for (i = 1000000; i > 0; i--) print -i / 250000, 1
  for (i = 0; i < 500000; i++) print "0 1\n-10 2"
}' > laps
{ cat laps; echo '0 2'; } > lifted
{ cat laps; echo '53 2'; } > ran_on
timeout 60 "$PROGRAM" lifted one > lifted_out
timeout 60 "$PROGRAM" ran_on two > out
grep -q 'runs on past its start' out
grep -v 'runs on past its start' out | diff lifted_out -
diff one two
