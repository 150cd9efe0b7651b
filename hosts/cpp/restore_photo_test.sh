#!/bin/sh
# Tests the caller. Its argument is the folder that has restore_photo and make_sample.
set -eu

PATH=$(cd "$1" && pwd):$PATH
work=$(mktemp -d)
trap 'rm -r "$work"' EXIT
cd "$work"

expect_equal() {
  if [ "$1" != "$2" ]; then
    echo "expected '$2', but got '$1'" >&2
    exit 1
  fi
}

expect_refused() {
  status=0
  restore_photo "$1" "$2" refused.pfm refused.pgm 2>errors || status=$?
  expect_equal "$status $(cat errors)" "1 restore_photo: $3"
  test ! -e refused.pfm
}

# The mask follows a header of 15 bytes.
mark_at() { od -An -tu1 -j $((15 + $2 * 900 + $1)) -N1 mask.pgm | tr -d ' '; }

# The sample's water fades red at a rate of 0.4, which the fit finds to within 2%.
# It has open water at the top, and a near fish below.
make_sample reef.pfm distances.pfm
restore_photo reef.pfm distances.pfm restored.pfm mask.pgm >report
expect_equal "$(grep -c '^red: .* fades at rate 0.40$' report)" 1
expect_equal "$(mark_at 0 0) $(mark_at 180 432)" "192 0"
if cmp -s reef.pfm restored.pfm; then
  echo "the photograph wasn't changed" >&2
  exit 1
fi

# Four @ signs are the float 3.004, in either byte order.
{ printf 'Pf\n900 600\n1.0\n'; head -c $((900 * 600 * 4)) /dev/zero | tr '\0' @; } >wall.pfm
restore_photo reef.pfm wall.pfm restored.pfm mask.pgm >report
expect_equal "$(cat report)" "left alone: the scene spans too little distance"
expect_equal "$(mark_at 180 432)" 128
cmp reef.pfm restored.pfm

make_sample sand.pfm sand_distances.pfm --bare-sand
restore_photo sand.pfm sand_distances.pfm restored.pfm mask.pgm >report
expect_equal "$(cat report)" "left alone: too few shadows to tell the veil from the sea floor"
expect_equal "$(mark_at 0 0) $(mark_at 180 432)" "192 128"
cmp sand.pfm restored.pfm

# Prints 101 pixels from every fourth of a sample's lowest rows, which have no open water. It takes
# the file, its type and the bytes in a pixel.
crop_to_101_by_99() {
  printf '%s\n101 99\n-1.0\n' "$2"
  for row in $(seq 0 4 392); do tail -c +$((17 + row * 900 * $3)) "$1" | head -c $((101 * $3)); done
}

# That's one pixel too few.
crop_to_101_by_99 reef.pfm PF 12 >small.pfm
crop_to_101_by_99 distances.pfm Pf 4 >small_distances.pfm
restore_photo small.pfm small_distances.pfm restored.pfm mask.pgm >report
expect_equal "$(cat report)" "left alone: too few pixels have a known distance"
cmp small.pfm restored.pfm
{ printf 'P5\n101 99\n255\n'; head -c 9999 /dev/zero | tr '\0' '\200'; } | cmp - mask.pgm

printf 'Pf\n1 1\n-1.0\n@@@@' >tiny.pfm
printf 'PF\n4000000000 4000000000\n-1.0\n@@@@' >huge.pfm
expect_refused reef.pfm tiny.pfm "the photograph and its distance map differ in size"
expect_refused huge.pfm distances.pfm "huge.pfm is cut short"
expect_refused distances.pfm reef.pfm "distances.pfm isn't a PFM file of type PF"
expect_refused missing.pfm distances.pfm "can't open missing.pfm"

# A run that fails mustn't have cost the original.
cp reef.pfm original.pfm
if restore_photo original.pfm distances.pfm original.pfm no_folder/mask.pgm 2>errors; then exit 1; fi
cmp reef.pfm original.pfm

# No output may replace another of the files, by whatever name it's reached.
cp distances.pfm map.pfm
for target in original.pfm map.pfm; do
  ln -sf $target soft
  ln -f $target hard
  for name in $target ./$target soft hard; do
    for outputs in "$name refused.pgm" "refused.pfm $name"; do
      status=0
      restore_photo original.pfm map.pfm $outputs >report 2>errors || status=$?
      expect_equal "$status $(cat errors)" "1 restore_photo: $name would replace $target"
      cmp reef.pfm original.pfm
      cmp distances.pfm map.pfm
    done
  done
done

status=0
restore_photo reef.pfm distances.pfm refused.pfm ./refused.pfm >report 2>errors || status=$?
expect_equal "$status $(cat errors)" "1 restore_photo: ./refused.pfm would replace refused.pfm"
test ! -e refused.pfm

ln -s refused.pfm dangling
status=0
restore_photo reef.pfm distances.pfm refused.pfm dangling >report 2>errors || status=$?
expect_equal "$status $(cat errors)" "1 restore_photo: dangling would replace refused.pfm"
test ! -e refused.pfm

restore_photo reef.pfm distances.pfm /dev/null /dev/null >report

# The samples follow a header of 16 bytes.
with_header() { printf "$1"; tail -c +17 "$2"; }

with_header 'PF\r\n900 600\r\n-1.0\r\n' reef.pfm >odd.pfm
expect_refused odd.pfm distances.pfm "odd.pfm is longer than its header says"

# Whatever else makes a header disagree with its samples is refused too, in either file.
for header in '900 600\n-1.0 \n' '900 600\n-1.0\n\n' '900 600\n-1.0\n# A comment\n' '899 600\n-1.0\n' '900 300\n-1.0\n'; do
  with_header "PF\n$header" reef.pfm >odd.pfm
  expect_refused odd.pfm distances.pfm "odd.pfm is longer than its header says"
  with_header "Pf\n$header" distances.pfm >odd.pfm
  expect_refused reef.pfm odd.pfm "odd.pfm is longer than its header says"
done

# A picture that's left alone keeps its scale, which says what its samples stand for.
for scale in -4.0 -0.001953125 -65535.0; do
  with_header "PF\n900 600\n$scale\n" reef.pfm >scaled.pfm
  restore_photo scaled.pfm wall.pfm restored.pfm mask.pgm >report
  cmp scaled.pfm restored.pfm
done
