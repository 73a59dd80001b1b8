#!/bin/sh
# Runs the built program, $PROGRAM, with its full search and this processor's vector instructions.
set -eu

example="$(dirname "$0")/../examples/stride.txt"

expect_text() {
  grep -qF -- "$2" "$1" || { echo "expected '$2' in $1, but got: $(cat "$1")"; exit 1; }
}

# All of the half a million scores have the plain version's bits, and checking changes nothing.
"$PROGRAM" "$example" toy --cross-check > checked
"$PROGRAM" "$example" toy > out
diff checked out
expect_text out 'Tried 524,288 linkages at 64 crank angles each.'
expect_text out 'misses the stride by 0.'

# A toymaker may have noted a size and a seed, so these go on giving the same report and drawings,
# on any number of cores.
expect_checksum() {
  expected=$1
  shift
  for cores in 1 3 16; do
    STET_CORES=$cores "$PROGRAM" "$example" toy "$@" > out
    found=$(cat out toy/templates.svg toy/assembly.svg | cksum)
    [ "$found" = "$expected" ] || { echo "'$*' on $cores cores now gives: $(cat out)"; exit 1; }
  done
}

expect_checksum '29324050 40013'
expect_checksum '4287080841 37686' --size 20 --seed -7
expect_checksum '3057025053 42064' --size 150 --seed 9223372036854775807

# The ends of --size's range, and a scribble of a million points.
"$PROGRAM" "$example" toy --size 20 --cross-check > out
"$PROGRAM" "$example" toy --size 150 --cross-check > out
awk 'BEGIN { for (i = 0; i < 1000000; i++) print sin(i), cos(1.7 * i) }' > scribble
"$PROGRAM" scribble toy --cross-check > out
expect_text out 'Saved templates.svg'

# A folder may end in /., whether it has other files, doesn't exist yet or holds the doodle.
mkdir horse && echo 'A horse.' > horse/note.txt
[ "$("$PROGRAM" "$example" horse/. | cksum)" = '1843839209 1593' ]
expect_text horse/templates.svg 'Drilling templates'
expect_text horse/note.txt 'A horse.'

printf '0 0\n0 30\n100 30\n100 0\n' > box
[ "$("$PROGRAM" box new/toy/. --size 45 | cksum)" = '1793109165 1584' ]
expect_text new/toy/templates.svg 'Drilling templates'

cp "$example" horse/templates.svg
code=0
"$PROGRAM" horse/templates.svg horse/. 2> err || code=$?
[ "$code" = 2 ]
expect_text err 'doodle'
cmp "$example" horse/templates.svg

# However the folder is spelled, links in it are treated the same.
for ending in '' / /. /./ //. /./.; do
  rm -rf linked && mkdir linked && touch linked/sheet && ln -s sheet linked/templates.svg
  "$PROGRAM" "$example" "linked$ending" > out
  expect_text linked/templates.svg 'Drilling templates'

  cp "$example" linked/doodle && ln -sf doodle linked/assembly.svg
  code=0
  "$PROGRAM" linked/doodle "linked$ending" 2> err || code=$?
  [ "$code" = 2 ]
  expect_text err 'would replace the doodle'
done

code=0
"$PROGRAM" missing toy 2> err || code=$?
[ "$code" = 2 ]
expect_text err 'no such file or folder'
