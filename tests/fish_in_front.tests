// A fish in front of a gap adds no depth or brightness, and the reef isn't taken for one.

import ../picture { Channel }
import ../reefcolor { Settings, default_settings }
import ./calls { expect_left_alone, measured, restored }
import ./drawn { FaintSand, SandFloor }
import ./helpers { Tenths }
import ./judging { expect_fish_right, expect_row_restored }
import ./scenes {
  Photo, Scene, clear_water, garden, lagoon, plain, river_mouth, spotted, striped, wall,
}

type DarkStep = Int where 2 <= it <= 150

// A fish of any size in front of a reef, which may have another like it halfway to the camera.
data FishInFront { dark_step: DarkStep?, along: Tenths, size: Tenths, has_mate: Bool }

fn FishInFront.before(self, scene: Scene) -> Photo {
  distance = scene.nearest * (0.2 + F64(@along) / 20.0)

  // Of the smallest, under 100 pixels are left without the strays.
  size = 500 + 10 * @size * @size * @size
  fish = scene.big_fish(@dark_step, distance, size)
  if @has_mate {
    fish.followed_by(scene.big_fish(@dark_step, distance / 2.0, size))
  } else {
    fish
  }
}

test "a fish in front of a flat wall doesn't make it look deep" {
  expect_left_alone(wall.photograph().followed_by(wall.grouper(3.0)), :too_few_shadows)
}

test "a flat wall is left alone, though the fish in front of it has dark markings" {
  sea = each(lagoon, clear_water, river_mouth)
  scene = Scene { ..garden, sea, nearest: 5.0, farthest: 5.0, seed: each(0..10) }
  for markings in [plain, spotted, 50, striped] {
    photo = scene.photograph().followed_by(scene.big_fish(markings))
    expect_left_alone(photo, :too_few_shadows)
  }
}

test "no fish in front makes a wall deep enough, or a dim reef bright enough" (
  sand: SandFloor,
  fish: FishInFront,
  start: Tenths,
) {
  nearest = 3.0 + F64(start)
  scene = each(sand.scene(nearest, nearest + 0.6), Scene {
    ..sand.scene(nearest, nearest + 6.0),
    light: 0.07,
  })

  expect measured(scene.photograph().followed_by(fish.before(scene))) is not :restored(_)
}

test "a faint reef has too little signal, though a small fish is far in front of it" {
  sand = FaintSand { waters: :murky, weakest: :green, shade: :usual, fish: :absent, seed: 0 }
  scene = Scene { ..sand.scene(8.0), light: 0.5 }
  photo = sand.photograph(scene)
  expect_left_alone(photo, :too_little_signal)
  expect_left_alone(photo.followed_by(scene.fish(2.0, size: 585)), :too_little_signal)
}

test "a fish with dark markings doesn't get a dim reef corrected" {
  scene = Scene { ..garden, sea: clear_water, light: 0.1, nearest: 4.0, seed: each(0..10) }
  photo = scene.photograph().followed_by(scene.big_fish(each(spotted, striped)))
  expect_left_alone(photo, :too_little_signal)
}

test "a fish with dark markings doesn't get a faint red measured" {
  scene = Scene { ..garden, nearest: 10.0, farthest: 22.0, seed: each(0..10) }
  photo = scene.photograph().followed_by(scene.big_fish(each(spotted, striped)))
  result = restored(scene.fish(4.0).followed_by(photo))
  expect result.water().red.fade_rate is none
  expect every i in 0..result.mask.size { not result.is_reliable(i, :red) }
  expect_fish_right(result, 0.05, [:green, :blue])
}

test "no fish in front changes a reef's colors, or gets a faint channel measured" (
  sand: FaintSand,
  fish: FishInFront,
) {
  (times, is_measured) = each((2.5, false), (8.0, true))
  scene = sand.faded_to(times)
  result = restored(scene.fish(2.0).followed_by(scene.photograph()).followed_by(fish.before(scene)))
  expect (result.water().get(sand.weakest).fade_rate is not none) == is_measured
  expect_fish_right(
    result,
    0.05,
    Channel.all.filter(channel => is_measured or channel != sand.weakest),
  )
}

test "a reef in full light is corrected properly, whatever markings a big fish has" {
  sea = each(lagoon, clear_water, river_mouth)
  scene = Scene { ..garden, sea, nearest: each(1.0, 4.0), seed: each(0..10) }
  reef = scene.orange_row().followed_by(scene.photograph())
  for markings in [plain, spotted, striped] {
    expect_row_restored(restored(reef.followed_by(scene.big_fish(markings))))
  }
}

test "a map in steps of half a meter doesn't make the near reef pass for fish" {
  scene = Scene { ..garden, sea: each(lagoon, clear_water, river_mouth) }
  var photo = scene.photograph()
  for edit distance in photo.distances { distance = (2.0 * distance).round() / 2.0 }
  expect_row_restored(restored(scene.orange_row().followed_by(photo)))
}

test "a map in whole meters is left alone, unless the least span is twice that step" {
  var photo = garden.fish(4.0).followed_by(garden.photograph())
  for edit distance in photo.distances { distance = distance.round() }
  expect_left_alone(photo, :too_few_shadows)

  result = restored(photo, Settings { ..default_settings(), min_span: 2.0 })
  expect_fish_right(result, 0.03)
}

test "a reef that's deep in front of a gap is fitted on both sides of it" {
  far = Scene { ..garden, nearest: 9.0, farthest: each(9.5, 12.0) }.photograph()
  photo = Scene { ..garden, farthest: 4.0 }.photograph().followed_by(far)
  result = restored(garden.orange_row().followed_by(photo))
  expect_row_restored(result)
  expect result.is_reliable(11, :green)
}
