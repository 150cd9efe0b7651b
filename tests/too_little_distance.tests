// A scene has to span enough. open_water.tests and fish_in_front.tests have what can't add to that.

import ./calls { expect_left_alone, restored }
import ./drawn { OpenWater, SandFloor }
import ./helpers { Tenths }
import ./judging { expect_colors_back }
import ./scenes { Scene, bare_sand }

test "a scene that spans too little distance is left alone" {
  (nearest, farthest) = each((3.0, 3.0), (3.0, 3.9), (0.5, 1.5), (10.0, 13.0))
  photo = Scene { nearest, farthest }.photograph()
  expect_left_alone(photo, :too_little_distance)
}

test "a scene that spans just enough is corrected" {
  // Over one meter, a smaller reef's random colors vary by a good part of what the water takes.
  photo = Scene { nearest: 3.0, farthest: 4.1, size: 100_000 }.photograph()
  expect_colors_back(photo, 0.04)
}

test "a few wrong distances don't make a flat wall look deep" {
  var photo = Scene { nearest: 3.0, farthest: 3.2 }.photograph()
  for i in 0..photo.distances.size by 60 { photo.distances[i] = 4.0 + F32(i) / 100.0 }
  expect_left_alone(photo, :too_little_distance)
}

test "a scene with only two ranges is left alone" {
  var photo = Scene {}.photograph()
  for edit distance in photo.distances {
    distance = if distance < 6.0 { 3.0 } else { 9.0 }
  }

  expect_left_alone(photo, :too_little_distance)
}

test "bare sand that spans too little distance is left alone for that reason" {
  photo = Scene { ..bare_sand, nearest: 3.0, farthest: 3.5 }.photograph()
  expect_left_alone(photo, :too_little_distance)
}

test "haze behind a flat wall is too little distance, but bare floor there is too few shadows" {
  wall = Scene { nearest: 5.0, farthest: 5.8, size: 30_000 }
  haze = Scene { nearest: 5.8, farthest: 12.0, shadow_share: 1.0 }
  photo = wall.photograph().followed_by(haze.photograph())
  expect_left_alone(photo, :too_little_distance)

  // This is too little of the distance to be the reason by itself.
  bare = Scene { nearest: 4.85, farthest: 4.85, size: 2000, shaded: :nowhere }
  expect_left_alone(bare.photograph().followed_by(photo), :too_few_shadows)
}

test "a flat wall is left alone, whatever else is in the picture" (
  sand: SandFloor,
  start: Tenths,
  depth: Tenths,
  is_coral: Bool,
  open_water: OpenWater?,
  fish_at: Tenths?,
) {
  nearest = 2.0 + F64(start)
  scene = Scene {
    ..sand.scene(nearest, nearest + max(0.6, nearest / 5.0) * F64(depth) / 10.0),
    floor: if is_coral { :coral } else { :sand(0.1) },
    // In ordinary light, a far wall in murky water would be left alone just for being faint.
    light: each(1.0, 3.0),
  }

  var photo = scene.photograph()
  if open_water is some(water) { photo = photo.followed_by(water.behind(scene)) }
  if fish_at is some(tenths) {
    photo = photo.followed_by(scene.grouper(0.5 + 2.0 * F64(tenths)))
  }

  expect restored(photo).outcome is not :restored(_)
}
