#!/bin/sh
# Tests the caller. Its argument is the folder that has restore_photo and make_sample.
. "$(dirname "$0")/test_helpers.sh"

# Takes the error, the photograph and its map, and then the two outputs if they matter.
expect_refused() {
  expect_failure 1 "restore_photo: $1" restore_photo "$2" "$3" "${4:-refused.pfm}" "${5:-refused.pgm}"
}

# The sample's water fades red at a rate of 0.4, which the fit finds to within 2%.
make_sample reef.pfm distances.pfm
restore_photo reef.pfm distances.pfm restored.pfm mask.pgm >"$report"
expect_equal "$(grep -c '^red: .* fades at rate 0.40$' "$report")" 1
expect_equal "$(water_and_fish_marks mask.pgm)" "192 0"
expect_different reef.pfm restored.pfm

# Four @ signs are the float 3.004, in either byte order.
{ printf 'Pf\n900 600\n1.0\n'; head -c $((900 * 600 * 4)) /dev/zero | tr '\0' @; } >wall.pfm
restore_photo reef.pfm wall.pfm restored.pfm mask.pgm >"$report"
expect_equal "$(cat "$report")" "left alone: the scene spans too little distance"
expect_equal "$(mark_at mask.pgm 180 432)" 128
cmp reef.pfm restored.pfm

make_sample sand.pfm sand_distances.pfm --bare-sand
restore_photo sand.pfm sand_distances.pfm restored.pfm mask.pgm >"$report"
expect_equal "$(cat "$report")" "left alone: too few shadows to tell the veil from the sea floor"
expect_equal "$(water_and_fish_marks mask.pgm)" "192 128"
cmp sand.pfm restored.pfm

# Prints 101 pixels from every fourth of a sample's lowest rows, which have no open water. It takes
# the file, its type and the bytes in a pixel.
crop_to_101_by_99() {
  printf '%s\n101 99\n-1.0\n' "$2"
  for row in $(seq 0 4 392); do tail -c +$((17 + row * 900 * $3)) "$1" | head -c $((101 * $3)); done
}

# That's one pixel too few.
crop_to_101_by_99 reef.pfm PF 12 >small.pfm
crop_to_101_by_99 distances.pfm Pf 4 >small_distances.pfm
restore_photo small.pfm small_distances.pfm restored.pfm mask.pgm >"$report"
expect_equal "$(cat "$report")" "left alone: too few pixels have a known distance"
cmp small.pfm restored.pfm
{ printf 'P5\n101 99\n255\n'; head -c 9999 /dev/zero | tr '\0' '\200'; } | cmp - mask.pgm

printf 'Pf\n1 1\n-1.0\n@@@@' >tiny.pfm
printf 'PF\n4000000000 4000000000\n-1.0\n@@@@' >huge.pfm
expect_refused "the photograph and its distance map differ in size" reef.pfm tiny.pfm
expect_refused "huge.pfm is cut short" huge.pfm distances.pfm
expect_refused "distances.pfm isn't a PFM file of type PF" distances.pfm reef.pfm
expect_refused "can't open missing.pfm" missing.pfm distances.pfm

# A run that fails mustn't have cost the original.
expect_refused "reef.pfm would replace reef.pfm" reef.pfm distances.pfm reef.pfm no_folder/mask.pgm

# No output may replace another of the files, by whatever name it's reached.
for target in reef.pfm distances.pfm; do
  ln -sf $target soft
  ln -f $target hard
  for name in $target ./$target soft hard; do
    for outputs in "$name refused.pgm" "refused.pfm $name"; do
      expect_refused "$name would replace $target" reef.pfm distances.pfm $outputs
    done
  done
done

ln -s refused.pfm dangling
for name in ./refused.pfm dangling; do
  expect_refused "$name would replace refused.pfm" reef.pfm distances.pfm refused.pfm $name
done

restore_photo reef.pfm distances.pfm /dev/null /dev/null >"$report"

# The samples follow a header of 16 bytes.
with_header() { printf "$1"; tail -c +17 "$2"; }

with_header 'PF\r\n900 600\r\n-1.0\r\n' reef.pfm >odd.pfm
expect_refused "odd.pfm is longer than its header says" odd.pfm distances.pfm

# Whatever else makes a header disagree with its samples is refused too, in either file.
for header in '900 600\n-1.0 \n' '900 600\n-1.0\n\n' '900 600\n-1.0\n# A comment\n' '899 600\n-1.0\n' '900 300\n-1.0\n'; do
  with_header "PF\n$header" reef.pfm >odd.pfm
  expect_refused "odd.pfm is longer than its header says" odd.pfm distances.pfm
  with_header "Pf\n$header" distances.pfm >odd.pfm
  expect_refused "odd.pfm is longer than its header says" reef.pfm odd.pfm
done

# A picture that's left alone keeps its scale, which says what its samples stand for.
for scale in -4.0 -0.001953125 -65535.0; do
  with_header "PF\n900 600\n$scale\n" reef.pfm >scaled.pfm
  restore_photo scaled.pfm wall.pfm restored.pfm mask.pgm >"$report"
  cmp scaled.pfm restored.pfm
done
