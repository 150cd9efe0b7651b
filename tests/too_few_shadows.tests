// A picture whose shadows don't show its veil is left alone, and one whose shadows do is corrected.

import ../reefcolor { Settings, default_settings }
import ./calls { applied, expect_left_alone, restored }
import ./drawn { Reef }
import ./helpers { Tenths, is_near }
import ./judging { expect_floor_restored, mean_error }
import ./scenes { Scene, bare_sand, clear_water, garden, lagoon, river_mouth, sand_flat }

test "bare sand is left alone" {
  scene = each(
    bare_sand,
    Scene { ..bare_sand, floor: :sand(0.0) },
    Scene { ..bare_sand, floor: :sand(0.25) },
    Scene { ..bare_sand, sea: clear_water },
    Scene { ..bare_sand, sea: river_mouth },
    Scene { ..bare_sand, nearest: 1.0, farthest: 4.0 },
  )

  expect_left_alone(scene.photograph(), :too_few_shadows)
}

test "bare sand's pixels of unknown distance are still marked so" {
  var photo = bare_sand.photograph()
  for i in 0..photo.distances.size by 7 { photo.distances[i] = F32.nan() }
  expect_left_alone(photo, :too_few_shadows)
}

test "a floor of sand with no shadows is always left alone" (reef: Reef) {
  scene = Scene { ..reef.scene(:nowhere), floor: :sand(each(0.0, 0.25)) }
  expect_left_alone(scene.photograph(), :too_few_shadows)
}

test "a scene with shadows at only two ranges is left alone" {
  near = Scene { ..bare_sand, nearest: 2.0, farthest: 2.0, size: 4000 }.photograph()
  middle = Scene { ..sand_flat, nearest: 6.0, farthest: 6.0, size: 4000 }.photograph()
  far = Scene { ..sand_flat, nearest: 10.0, farthest: 10.0, size: 4000 }.photograph()
  expect_left_alone(near.followed_by(middle).followed_by(far), :too_few_shadows)
}

test "the ranges with shadows have to be far enough apart to show the fading" {
  photo =
    Scene { ..sand_flat, sea: river_mouth, farthest: 40.0, shaded: :outside(0.0, 4.5) }.photograph()
  expect restored(photo).outcome is :restored(_)
  expect restored(photo, Settings { ..default_settings(), min_span: 32.0 }).outcome
    == :too_few_shadows
}

test "a sparse map of sand whose shadows end at 7.5 m of 12 is left alone, as a dense one is" {
  scene = Scene {
    ..sand_flat,
    sea: each(lagoon, clear_water),
    // From this near, so few of 10,000 pixels are far that their ranges are well over 3% deep.
    nearest: 1.0,
    size: each(60_000, 10_000),
    has_perspective: true,
    shaded: :between(0.0, 7.5),
  }

  expect_left_alone(scene.photograph(), :too_few_shadows)
}

test "a reef in water with no veil is left alone, but applying that water corrects it" {
  var scene = garden
  scene.sea.red.veil_level = 0.0
  scene.sea.green.veil_level = 0.0
  scene.sea.blue.veil_level = 0.0
  water = scene.sea.given()

  photo = scene.fish(4.0).followed_by(scene.photograph())
  expect_left_alone(photo, :too_few_shadows)

  result = applied(photo, water)
  expect result.outcome == :restored(water)
  expect is_near(result.pixels[0], (0.75, 0.45, 0.08), 0.001) and result.mask[0] == 0
}

test "sand whose shadows end at 5 m doesn't turn orange" {
  photo = Scene { ..sand_flat, shaded: :between(0.0, 5.0) }.photograph()
  result = restored(photo)
  expect result.outcome is :too_few_shadows | :restored(_)
  if result.outcome is :restored(_) { expect_floor_restored(photo, result) }
}

test "wherever its shadows are, a picture is corrected properly or left alone" (
  reef: Reef,
  a: Tenths,
  b: Tenths,
  is_bare_between: Bool,
) {
  (near, far) = (reef.span.at(min(a, b)), reef.span.at(max(a, b)))
  scene = reef.scene(if is_bare_between { :outside(near, far) } else { :between(near, far) })
  photo = scene.photograph_with_fish()
  result = restored(photo)
  if result.outcome != :too_few_shadows { reef.expect_restored(scene, photo, result) }
}

test "sand with a few shadows at every distance is corrected" {
  sea = each(lagoon, clear_water, river_mouth)
  photo = Scene { ..sand_flat, sea, shadow_share: each(0.01, 0.05) }.photograph()
  expect_floor_restored(photo, restored(photo))
}

test "sand with no shadows in the foreground is corrected" {
  photo = Scene { ..sand_flat, shaded: :outside(0.0, 3.0) }.photograph()
  expect_floor_restored(photo, restored(photo))
}

test "a few near ranges don't decide red's fading alone, where the next have no shadows" {
  scene = Scene {
    ..sand_flat,
    sea: river_mouth,
    floor: :coral,
    farthest: 25.0,
    shaded: :outside(3.85, 6.2),
    seed: 1,
  }

  photo = scene.photograph_with_fish()
  expect_floor_restored(photo, restored(photo))
}

test "a short stretch of bare sand doesn't tilt the fit" {
  scene = Scene {
    ..sand_flat,
    nearest: 1.0,
    farthest: 4.0,
    shadow_share: 0.3,
    shaded: :between(0.0, 3.5),
  }

  photo = scene.photograph()
  expect_floor_restored(photo, restored(photo))
}

test "murky water is corrected, though its shadows are pale with haze" {
  photo = Scene { ..sand_flat, floor: :coral, sea: river_mouth, farthest: 25.0 }.photograph()
  expect_floor_restored(photo, restored(photo))
}

test "murky water is corrected even if no shadow is near enough to look dark" {
  photo = Scene { sea: river_mouth, nearest: 6.0, farthest: 20.0 }.photograph()
  expect mean_error(restored(photo), :green) < 0.05
}
