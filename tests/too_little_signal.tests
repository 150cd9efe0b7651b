// The lit floor has to be ten times the noise floor for a picture, and three times for a channel.

import ../picture { Channel, red_undercorrected }
import ../reefcolor { Settings, default_settings }
import ./calls { expect_left_alone, restored }
import ./drawn { FaintSand }
import ./helpers { Tenths }
import ./judging { expect_fish_right }
import ./scenes { Scene, Stretch, garden }

test "a picture of nothing but haze is left alone" {
  expect_left_alone(Scene { nearest: 100.0, farthest: 200.0 }.photograph(), :too_little_signal)
}

test "coral in a tenth of the light is left alone, with or without shadows" {
  scene = Scene { ..garden, light: 0.1, shaded: each(Stretch.nowhere, :everywhere) }
  expect_left_alone(scene.photograph(), :too_little_signal)
}

test "bare sand in a tenth of the light is still left alone for its lack of shadows" {
  scene = Scene { ..garden, floor: :sand(0.1), light: 0.1, shaded: :nowhere }
  expect_left_alone(scene.photograph(), :too_few_shadows)
}

test "a dim picture is corrected if it's well above its own noise" {
  (light, noise, noise_floor) = each((0.3, 0.001, F32(0.004)), (0.1, 0.0001, F32(0.0004)))
  scene = Scene { ..garden, light, noise }
  photo = scene.fish(4.0).followed_by(scene.photograph())
  expect_fish_right(
    restored(photo, Settings { ..default_settings(), noise_floor }),
    0.05,
    light: light,
  )
}

test "a picture is corrected exactly if its floor is somewhere ten times the noise floor" (
  sand: FaintSand,
  start: Tenths,
  margin: Tenths,
) {
  sunny = sand.scene(1.0 + F64(start))
  signals = Channel.all.map(channel => sunny.sand_signal(channel, sunny.nearest))
  light_for_ten = 0.04 / (signals.max() else panic("there are no channels"))

  dim = Scene { ..sunny, light: light_for_ten * (0.95 - F64(margin) / 25.0) }
  expect_left_alone(sand.photograph(dim), :too_little_signal)

  // The fit doesn't see the very nearest of the floor, which is a little brighter than the rest.
  bright = Scene { ..sunny, light: light_for_ten * (1.15 + F64(margin) / 5.0) }
  expect restored(sand.photograph(bright)).outcome is :restored(_)
}

test "red isn't boosted or trusted on a fish in front of a reef that shows too little of it" {
  scene = Scene { ..garden, nearest: 10.0, farthest: 22.0 }

  // The larger fish is just over 2% of the picture, so a little of it shares the reef's first
  // range.
  result = restored(scene.fish(4.0, size: each(1, 1300)).followed_by(scene.photograph()))
  expect result.water().red.fade_rate is none
  expect result.mask[0] == red_undercorrected
  expect result.pixels[0].red.is_near(0.15, 0.01)
  expect_fish_right(result, 0.05, [:green, :blue])
}

test "a fish in front of a nearer reef gets all of its colors back" {
  scene = Scene { ..garden, nearest: 5.0, farthest: 17.0 }
  expect_fish_right(restored(scene.fish(4.0).followed_by(scene.photograph())), 0.05)
}

test "a channel that's nowhere three times the noise floor is never boosted or called reliable" (
  sand: FaintSand,
  margin: Tenths,
) {
  scene = sand.faded_to(2.7 - F64(margin) / 6.0)
  photo = scene.fish(2.0).followed_by(sand.photograph(scene))
  result = restored(photo)
  for channel in Channel.all {
    expect (result.water().get(channel).fade_rate is none) == (channel == sand.weakest)
  }

  for i, color in photo.pixels {
    expect result.pixels[i].get(sand.weakest) <= max(color.get(sand.weakest), 0.0)
    expect not result.is_reliable(i, sand.weakest)
  }
}

test "a channel that's well over three times the noise floor is measured, and restores a near fish" (
  sand: FaintSand,
  margin: Tenths,
) {
  // The fit doesn't see the very nearest of the floor, which in murky water is an eighth brighter.
  times = 3.7 + F64(margin)
  scene = sand.faded_to(times)
  result = restored(scene.fish(2.0).followed_by(sand.photograph(scene)))
  expect result.mask[0] == 0

  // A channel that only just counts as measured can be off by more, as README.md says.
  if times > 6.0 { expect_fish_right(result, 0.05) }
}
