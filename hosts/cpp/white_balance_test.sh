#!/bin/sh
# Tests both callers' --white-balance. Its argument is the folder that has them and make_sample.
. "$(dirname "$0")/test_helpers.sh"

# These run the callers as README.md does. Each takes its options, and writes to out/.
photo() { restore_photo "$@" reef1.pfm reef1.map.pfm out/reef1.pfm out/reef1.pgm; }
dive() { restore_dive "$@" dive.txt; }

for name in reef1 reef2 reef3; do make_sample $name.pfm $name.map.pfm; done
make_sample sand.pfm sand.map.pfm --bare-sand
for name in reef1 reef2 reef3 sand; do
  printf '%s\t%s\t%s\t%s\t%s\n' $name.pfm $name.map.pfm 1 out/$name.pfm out/$name.pgm
done >dive.txt

# Runs a command, and keeps what it wrote and printed in this folder.
run_into() {
  folder=$1
  shift
  mkdir out
  "$@" >out/report
  mv out "$folder"
}

# Prints the bits of the nearest fish's orange. The rows go upward, after a header of 16 bytes.
fish_bits() { od -An -tu4 -j $((16 + ((599 - 432) * 900 + 180) * 12)) -N12 "$1"; }

# Doubling a float adds 1 to its exponent.
expect_twice_the_red_and_half_the_blue() {
  set -- $(fish_bits "$1") $(fish_bits "$2")
  doubling=$((1 << 23))
  expect_equal "$4 $5 $6" "$(($1 + doubling)) $2 $(($3 - doubling))"
}

for caller in photo dive; do
  run_into usual $caller
  run_into neutral $caller --white-balance 1,1,1
  diff -r usual neutral

  run_into warm $caller --white-balance 2,1,0.5
  cmp usual/report warm/report
  for picture in usual/*.pfm; do
    expect_twice_the_red_and_half_the_blue "$picture" "warm/${picture#usual/}"
  done

  rm -r usual neutral warm
done

mkdir out

# A mistake in the arguments is found before any picture is reported on.
expect_silent_failure() {
  expect_failure "$@"
  expect_equal "$(cat "$report")" ""
}

complaint="isn't three positive, finite numbers between commas"
for caller in photo dive; do
  for value in 2,1 2,1,1,1 2,0,1 2,nan,1 red '' 2,,1 2,1, 2,1,1, 2,1,1x '2 1 1' -2,1,1 2,1,inf 1e39,1,1 1,1,1e-50; do
    expect_silent_failure 1 "restore_$caller: the white balance '$value' $complaint" $caller --white-balance "$value"
  done

  expect_silent_failure 1 "restore_$caller: the white balance '' $complaint" restore_$caller --white-balance
done

expect_silent_failure 2 "usage: restore_dive [--white-balance R,G,B] LIST
Each line of LIST has PHOTO.pfm, DISTANCES.pfm, EXPOSURE, RESTORED.pfm and MASK.pgm, between tabs." \
  restore_dive --white-balance 2,1,1
expect_silent_failure 2 "usage: restore_photo [--white-balance R,G,B] PHOTO.pfm DISTANCES.pfm RESTORED.pfm MASK.pgm" \
  restore_photo reef1.pfm reef1.map.pfm out/reef1.pfm out/reef1.pgm --white-balance 2,1,1
