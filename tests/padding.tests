// Pixels that aren't usable have no say in the fit, and nearly black ones don't pass for shadows.

import ../picture { Rgb, unknown_distance, untouched }
import ./calls { expect_left_alone, restored }
import ./drawn { Reef, SandFloor }
import ./helpers { Tenths, gray }
import ./judging { expect_fish_right, expect_row_restored, expect_school_restored }
import ./scenes { Photo, Scene, clear_water, garden, lagoon, river_mouth, sand_flat }

test "pixels of unknown distance are unchanged, and have no say in the fit" {
  photo = Scene {}.photograph()
  glare = List.filled(5000, Rgb { red: 9.0, green: -1.0, blue: 0.5 })
  misses = List.filled_by(glare.size, i => [F32(0), -1.0, F32.nan(), F32.infinity()][i % 4])
  result =
    restored(Photo { ..photo, pixels: glare + photo.pixels, distances: misses + photo.distances })

  without = restored(photo)
  expect result.pixels == glare + without.pixels
  expect result.mask == List.filled(glare.size, untouched | unknown_distance) + without.mask
}

test "a pixel with a color that isn't finite is marked, and has no say in the fit" {
  photo = Scene {}.photograph()
  broken = Rgb { red: 0.0, green: each(F32.nan(), F32.infinity(), -F32.infinity()), blue: 0.0 }
  result =
    restored(photo.followed_by(Photo { ..photo, pixels: List.filled(photo.pixels.size, broken) }))

  without = restored(photo)
  expect result.outcome == without.outcome
  expect result.mask == without.mask + List.filled(photo.pixels.size, untouched)
}

table Filler | value: F32 {
  black      | 0.0
  minus_zero | -0.0
  missing    | F32.nan()
}

test "filler in a picture doesn't change the water that's found, wherever the map puts it" (
  sand: SandFloor,
  filler: Filler,
  amount: Tenths,
  start: Tenths,
  depth: Tenths,
) {
  photo = sand.scene(1.5, 12.0).photograph()
  color = gray(filler.value)
  count = 200 * amount * amount
  border = Photo {
    pixels: List.filled(count, color),
    distances: List.filled_by(count, i => F32(1 + start) + F32(depth * i) / F32(count)),
    truth: [],
  }

  expect restored(border.followed_by(photo)).outcome == restored(photo).outcome
}

test "a black border down the side of a picture isn't taken for its shadows" {
  scene = Scene { ..sand_flat, sea: each(lagoon, river_mouth) }
  var photo = scene.photograph()
  for i in 0..photo.pixels.size by 60 { photo.pixels[i] = gray(0.0) }
  expect_school_restored(scene, restored(scene.school().followed_by(photo)))
}

// Puts the same pixel of `others` in place of one in every `step`. The map stays as it was.
fn Photo.mixed_with(self, others: [Rgb], step: Int) -> Photo {
  var photo = copy self
  for i in 0..photo.pixels.size by step { photo.pixels[i] = others[i] }
  photo
}

fn Scene.with_near_black(self, step: Int) -> Photo {
  @photograph().mixed_with(@surface(0.0, 0.3, @size), step)
}

fn Scene.with_border(self, value: F32, step: Int) -> Photo {
  @photograph().mixed_with(List.filled(@size, gray(value)), step)
}

test "one nearly black pixel in 150 does no harm, and nor do many that are exactly black" {
  scene = Scene { ..garden, sea: each(lagoon, clear_water, river_mouth), seed: each(0..10) }
  for photo in [scene.with_near_black(150), scene.with_border(0.0, 20)] {
    expect_row_restored(restored(scene.orange_row().followed_by(photo)))
  }
}

test "a few nearly black pixels get a picture left alone, and not corrected with its haze left in" {
  scene = Scene { ..garden, sea: each(lagoon, clear_water, river_mouth), seed: each(0..10) }
  for photo in [
    scene.with_near_black(100),
    scene.with_border(0.001, 100),
    scene.with_border(0.001, 20),
  ] {
    expect_left_alone(photo, :too_few_shadows)
  }
}

test "nearly black pixels of unknown distance are unchanged, and do no harm" {
  var reef = garden.with_border(0.001, 20)
  for i in 0..garden.size by 20 { reef.distances[i] = 0.0 }
  photo = garden.fish(4.0).followed_by(reef)
  result = restored(photo)
  expect result.outcome is :restored(_)
  for i in 1..photo.pixels.size by 20 {
    expect result.pixels[i] == photo.pixels[i] and result.mask[i] == 192
  }

  expect_fish_right(result, 0.02)
}

// A border with a black level of up to 0.01, or a black surface up to half a meter from the camera.
// A border that's paler than the nearest shadows can't be told from a weak veil, as README.md says.
type NearBlack = border(Tenths) | surface(Tenths)

type NearBlackStep = Int where 3 <= it <= 200

test "however many pixels are nearly black, a picture is corrected properly or left alone" (
  reef: Reef,
  kind: NearBlack,
  step: NearBlackStep,
) {
  scene = reef.scene(:everywhere)
  dark_pixels = match kind {
    :border(tenths) => List.filled(scene.size, gray(F32(tenths) / 1000.0))
    :surface(tenths) => scene.surface(0.0, F64(tenths) / 20.0, scene.size)
  }

  result = restored(scene.school().followed_by(scene.photograph().mixed_with(dark_pixels, step)))
  if result.outcome != :too_few_shadows { expect_school_restored(scene, result, 0.08) }
}
