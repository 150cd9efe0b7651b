// Open water that the map gives a distance is left out of the fit, and a reef isn't taken for it.

import ../dive { Measurement }
import ../picture { Channel, Rgb }
import ../reefcolor { combine }
import ./calls { applied, expect_left_alone, measured, restored }
import ./drawn { FaintSand, OpenWater, SandFloor }
import ./helpers { Tenths }
import ./judging {
  expect_colors_back, expect_fish_right, expect_row_restored, expect_school_restored,
}
import ./scenes {
  Photo, Scene, clear_water, garden, lagoon, plain, river_mouth, sand_flat, sea_floor, shaded_sand,
  spotted, wall,
}

test "open water behind a flat wall doesn't make it look deep" {
  photo = wall.photograph().followed_by(wall.open_water(1000.0))
  expect_left_alone(photo, :too_little_distance)
}

const garden_wall = Scene { ..garden, nearest: 4.7, farthest: 5.3 }

test "a wall is left alone, though the open water behind it is uneven or holds a diver" {
  scene = Scene { ..garden_wall, sea: each(lagoon, clear_water), seed: each(0..10) }
  for water in [
    scene.open_water(dimmest: 0.8, brightest: 1.2),
    scene.open_water(brightest: 1.5),
    scene.open_water(diver_percent: 3),
  ] {
    photo = scene.photograph().followed_by(water)
    expect_left_alone(photo, :too_little_distance)
  }
}

test "two walls before uneven open water don't spoil a dive of 20 good pictures" {
  seed = 100 * each(0..10)
  var outcomes = List.filled_by(20, i => measured(Scene { ..garden, seed: seed + i }.photograph()))
  for i in 20..22 {
    scene = Scene { ..garden_wall, seed: seed + i }
    outcomes.push(measured(scene.photograph().followed_by(scene.open_water(brightest: 1.5))))
  }

  dive = outcomes.filter_map(outcome => {
    if outcome is :restored(water) { Measurement { water, exposure: 1.0 } } else { none }
  })

  result = applied(garden.fish(4.0), combine(dive))
  expect_fish_right(result, 0.02)
}

test "no open water makes a wall deep enough, or a dim reef bright enough" (
  sand: SandFloor,
  open_water: OpenWater,
  start: Tenths,
) {
  nearest = 2.0 + F64(start)
  scene = each(sand.scene(nearest, nearest + 0.6), Scene {
    ..sand.scene(nearest, nearest + 6.0),
    light: 0.05,
  })

  expect measured(scene.photograph().followed_by(open_water.behind(scene))) is not :restored(_)
}

test "open water that the map puts very far away doesn't spoil the fit" (seed: u32) {
  photo = Scene { ..sea_floor, seed }.photograph()
  open_water = List.filled_by(photo.pixels.size, i => {
    sunlight = F32(i % 50) / 1000.0
    Rgb { red: 0.03 + sunlight, green: 0.2 + sunlight, blue: 0.35 + sunlight }
  })

  far_away = List.filled(open_water.size, each(F32(1000), F32.max_value()))
  expect_colors_back(
    Photo {
      pixels: photo.pixels + open_water,
      distances: photo.distances + far_away,
      truth: photo.truth + open_water,
    },
    0.02,
  )
}

test "sunlit open water behind a short reef doesn't hide the fading" {
  scene = Scene { ..sand_flat, sea: each(lagoon, river_mouth), nearest: 5.0, farthest: 7.0 }
  photo = scene.photograph_with_fish().followed_by(scene.open_water(1000.0, brightest: 1.2))
  expect_school_restored(scene, restored(photo))
}

test "a reef is corrected, though the open water behind it is uneven" {
  scene = Scene { ..garden, sea: each(lagoon, clear_water), seed: each(0..10) }
  photo = scene.photograph().followed_by(scene.open_water(dimmest: 0.78, brightest: 1.22))
  result = restored(scene.orange_row().followed_by(photo))
  expect_row_restored(result)
  expect result.water().reach < 25.0
}

test "no open water changes a reef's colors or its reach" (
  sand: SandFloor,
  open_water: OpenWater,
  start: Tenths,
  depth: Tenths,
) {
  nearest = 1.0 + F64(start) / 2.0
  scene = sand.scene(nearest, nearest + 2.5 + F64(depth))
  water = each(open_water, OpenWater { ..open_water, diver_percent: 0 })
  result = restored(scene.photograph_with_fish().followed_by(water.behind(scene)))
  expect_school_restored(scene, result)
  expect scene.farthest < F64(result.water().reach) < 2.0 * scene.farthest
}

test "murky open water at only 30 m doesn't stretch the reach" {
  scene = Scene { ..shaded_sand, sea: river_mouth, nearest: 1.0, farthest: 4.0 }
  open_water = scene.open_water(30.0, dimmest: 0.93, brightest: 1.07)
  result = restored(scene.fish(9.0).followed_by(scene.photograph()).followed_by(open_water))
  expect 6.0 <= result.water().reach <= 7.0
  expect not Channel.all.any(channel => result.is_reliable(0, channel))
}

test "a diver in the open water doesn't stretch the reach" {
  scene = Scene { ..garden, farthest: 8.0, seed: each(0..10) }
  photo = scene.photograph().followed_by(scene.open_water(diver_percent: 3))
  result = restored(scene.fish(20.0).followed_by(photo))
  expect result.water().reach < 15.0
  expect not Channel.all.any(channel => result.is_reliable(0, channel))
}

test "a reef behind a large, close fish isn't taken for open water" {
  scene = Scene { ..sand_flat, sea: each(lagoon, clear_water, river_mouth), nearest: 6.0 }
  photo = scene.photograph_with_fish().followed_by(scene.grouper(0.5))
  expect_school_restored(scene, restored(photo))
}

// The fish shares its one range with the first of the reef, whose shadows are that range's darkest.
test "a small fish doesn't make a murky reef pass for open water" {
  sand = FaintSand { waters: :murky, weakest: :blue, shade: :heavy, fish: :absent, seed: 1 }
  scene = sand.faded_to(each(1.0, 2.5))
  fish = scene.big_fish(each(plain, spotted), scene.nearest / 5.0, size: 580)
  expect measured(scene.photograph().followed_by(fish)) is :restored(_)
}
