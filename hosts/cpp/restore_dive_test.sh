#!/bin/sh
# Tests the dive's caller. Its argument is the folder that has it, restore_photo and make_sample.
. "$(dirname "$0")/test_helpers.sh"

line() { printf '%s\t%s\t%s\t%s\t%s\n' "$@"; }

# Prints the usual line for a sample, at this exposure or else at 1.
sample() { line "$1.pfm" "$1_map.pfm" "${2:-1}" "out/$1.pfm" "out/$1.pgm"; }

reefs() { for name in a b c; do sample $name "${1:-1}"; done; }

# Takes the list from its input.
expect_refused() {
  cat >list
  expect_failure 1 "restore_dive: $1" restore_dive list
}

mkdir out
for name in a b c; do make_sample $name.pfm ${name}_map.pfm; done
make_sample sand.pfm sand_map.pfm --bare-sand

{ reefs; sample sand; } >list
restore_dive list >"$report"
expect_equal "$(cat "$report")" "a.pfm: measured
b.pfm: measured
c.pfm: measured
sand.pfm: not measured: too few shadows to tell the veil from the sea floor
$(restore_photo a.pfm a_map.pfm alone.pfm alone.pgm)
reach: 24.2
a.pfm: corrected
b.pfm: corrected
c.pfm: corrected
sand.pfm: corrected"
expect_equal "$(echo out/*)" "out/a.pfm out/a.pgm out/b.pfm out/b.pgm out/c.pfm out/c.pgm out/sand.pfm out/sand.pgm"

# The reefs are alike, so the dive's water is that of each.
cmp alone.pfm out/a.pfm
cmp alone.pgm out/c.pgm
expect_equal "$(water_and_fish_marks out/sand.pgm)" "192 0"
expect_different sand.pfm out/sand.pfm

# Exposures count both ways. The last picture is half as bright as its line says.
{ reefs 2; line a.pfm a_map.pfm 4 out/dark.pfm out/dark.pgm; } >list
restore_dive list >"$report"
expect_equal "$(grep -c '^green: veil 0.099 ' "$report")" 1
expect_equal "$(tail -n 2 "$report")" "c.pfm: corrected
a.pfm: left alone: it's darker than the water allows"
cmp alone.pfm out/a.pfm
cmp a.pfm out/dark.pfm
expect_equal "$(water_and_fish_marks out/dark.pgm)" "192 128"

# A list may have CR LF, empty lines, spaces in its names and no last newline, and may discard outputs.
rm out/*
{ reefs | sed 's/$/\r/'; printf '\nsand.pfm\tsand_map.pfm\t1\t/dev/null\tout/bare sand.pgm'; } >list
restore_dive list >"$report"
cmp alone.pgm out/c.pgm
test -f 'out/bare sand.pgm'
rm out/*

{ sample a; sample b; sample sand; } | expect_refused "too few pictures gave a water: 2, and it takes 3"
expect_equal "$(tail -n 1 "$report")" "sand.pfm: not measured: too few shadows to tell the veil from the sea floor"
expect_refused "too few pictures gave a water: 0, and it takes 3" </dev/null

# Each of these has three good reefs, which mustn't be written before the mistake is found.
expect_last_refused() {
  message=$1
  shift
  { reefs; line "$@"; } | expect_refused "line 4: $message"
}

printf 'Pf\n1 1\n-1.0\n@@@@' >tiny.pfm
expect_last_refused "can't open missing.pfm" sand.pfm missing.pfm 1 out/x.pfm out/x.pgm
expect_last_refused "the photograph and its distance map differ in size" sand.pfm tiny.pfm 1 out/x.pfm out/x.pgm
expect_last_refused "can't write none/x.pgm" sand.pfm sand_map.pfm 1 out/x.pfm none/x.pgm
expect_last_refused "can't write out" sand.pfm sand_map.pfm 1 out out/x.pgm

for exposure in 0 -1 nan inf 1e39 1e-50 1,5 bright; do
  { reefs; sample sand $exposure; } | expect_refused "line 4: the exposure $exposure isn't a positive, finite number"
done

{ reefs 0.01; sample sand 1e38; } | expect_refused "line 4: the exposure makes the dive's veil overflow"
expect_last_refused "the water of a.pfm is out of range, or overflows at its exposure" a.pfm a_map.pfm 1e-44 out/x.pfm out/x.pgm

for bad in 'a b 1 c d' 'a\tb\t1\tc' 'a\tb\t1\tc\t' 'a\tb\t1\tc\td\t' 'a\tb\t1\tc\td\te' 'a\t\t1\tc\td'; do
  { reefs; printf "$bad\n"; } |
    expect_refused "line 4: expected a photograph, a map, an exposure, a restored picture and a mask, between tabs"
done

{ reefs; printf 'sand.pfm\tsand_map.pfm\t1\tout/x\0.pfm\tout/x.pgm\n'; } | expect_refused "line 4: it has a zero byte"

# No output may replace the list or an input of any line, by whatever name it's reached.
for target in sand.pfm sand_map.pfm list; do
  ln -sf $target soft
  ln -f $target hard
  for name in $target out/../$target soft hard; do
    for outputs in "$name out/x.pgm" "out/x.pfm $name"; do
      { line a.pfm a_map.pfm 1 $outputs; reefs; sample sand; } | expect_refused "line 1: $name would replace $target"
    done
  done
done

# Nor may it replace another output, though that isn't there yet.
ln -s out linked_folder
ln -s a.pgm out/dangling
for name in out/a.pgm ./out/a.pgm linked_folder/a.pgm out/dangling; do
  expect_last_refused "$name would replace out/a.pgm" sand.pfm sand_map.pfm 1 $name out/x.pgm
done

expect_last_refused "out/x would replace out/x" sand.pfm sand_map.pfm 1 out/x out/x
