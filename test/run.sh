#!/bin/sh
# Runs the built program, $PROGRAM, with its full search and this processor's vector instructions.
set -eu

example="$(dirname "$0")/../examples/stride.txt"
reports="$(dirname "$0")/reports"

expect_text() {
  grep -qF -- "$2" "$1" || { echo "expected '$2' in $1, but got: $(cat "$1")"; exit 1; }
}

# Takes the name of a report in reports/, and the program's arguments.
expect_report() {
  expected="$reports/$1.txt"
  shift
  "$PROGRAM" "$@" > out
  diff -u "$expected" out
}

# Takes some words of the message, and the program's arguments.
expect_bad_input() {
  words=$1
  shift
  code=0
  "$PROGRAM" "$@" 2> err || code=$?
  [ "$code" = 2 ] || { echo "expected exit code 2, but got $code"; exit 1; }
  expect_text err "$words"
}

# Takes the name of a report, the checksum of it and both drawings, and any options. The drawings
# are 40 KB of coordinates, so they aren't kept in full.
expect_toy_on_any_cores() {
  name=$1 checksum=$2
  shift 2
  for cores in 1 3 16; do
    (export STET_CORES=$cores; expect_report "$name" "$example" toy "$@")
    found=$(cat out toy/templates.svg toy/assembly.svg | cksum)
    [ "$found" = "$checksum" ] || { echo "the drawings of $name changed on $cores cores"; exit 1; }
  done
}

# A toymaker may have noted a size and a seed.
the_same_options_go_on_giving_the_same_toy() {
  expect_toy_on_any_cores example '29324050 40013'
  expect_toy_on_any_cores example-smallest '4287080841 37686' --size 20 --seed -7
  expect_toy_on_any_cores example-largest '3057025053 42064' --size 150 --seed 9223372036854775807
}

every_score_has_the_plain_bits_and_checking_changes_nothing() {
  expect_report example "$example" toy --cross-check
}

so_they_do_at_the_smallest_and_largest_sizes_and_for_a_million_points() {
  "$PROGRAM" "$example" toy --size 20 --cross-check > out
  "$PROGRAM" "$example" toy --size 150 --cross-check > out
  awk 'BEGIN { for (i = 0; i < 1000000; i++) print sin(i), cos(1.7 * i) }' > scribble
  "$PROGRAM" scribble toy --cross-check > out
  expect_text out 'Saved templates.svg'
}

a_folder_that_ends_in_a_dot_keeps_its_other_files() {
  mkdir horse && echo 'A horse.' > horse/note.txt
  expect_report example "$example" horse/.
  expect_text horse/templates.svg 'Drilling templates'
  expect_text horse/note.txt 'A horse.'
}

a_folder_that_ends_in_a_dot_is_made_if_it_is_missing() {
  printf '0 0\n0 30\n100 30\n100 0\n' > box
  expect_report box box new/toy/. --size 45
  expect_text new/toy/templates.svg 'Drilling templates'
}

a_doodle_in_a_folder_that_ends_in_a_dot_is_not_saved_over() {
  mkdir held && cp "$example" held/templates.svg
  expect_bad_input 'doodle' held/templates.svg held/.
  cmp "$example" held/templates.svg
}

links_are_treated_the_same_however_the_folder_is_spelled() {
  for ending in '' / /. /./ //. /./.; do
    rm -rf linked && mkdir linked && touch linked/sheet && ln -s sheet linked/templates.svg
    "$PROGRAM" "$example" "linked$ending" > out
    expect_text linked/templates.svg 'Drilling templates'

    cp "$example" linked/doodle && ln -sf doodle linked/assembly.svg
    expect_bad_input 'would replace the doodle' linked/doodle "linked$ending"
  done
}

a_missing_doodle_is_bad_input() {
  expect_bad_input 'no such file or folder' missing toy
}

for check in \
  the_same_options_go_on_giving_the_same_toy \
  every_score_has_the_plain_bits_and_checking_changes_nothing \
  so_they_do_at_the_smallest_and_largest_sizes_and_for_a_million_points \
  a_folder_that_ends_in_a_dot_keeps_its_other_files \
  a_folder_that_ends_in_a_dot_is_made_if_it_is_missing \
  a_doodle_in_a_folder_that_ends_in_a_dot_is_not_saved_over \
  links_are_treated_the_same_however_the_folder_is_spelled \
  a_missing_doodle_is_bad_input
do
  echo "$check"
  "$check"
done
