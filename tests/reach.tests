// A fish behind the reef is right as far as the fit reaches, and marked beyond that.

import ./calls { restored }
import ./drawn { SandFloor }
import ./helpers { Tenths }
import ./judging { expect_school_restored }
import ./scenes { Scene, clear_water, sand_flat, shaded_sand }

test "the reach behind a far, short reef goes by its span, and not by its distance" {
  scene = Scene { ..shaded_sand, sea: clear_water, nearest: 6.0, farthest: 9.0 }
  result = restored(scene.fish(10.0).followed_by(scene.fish(14.0)).followed_by(scene.photograph()))
  expect 11.0 <= result.water().reach <= 12.0
  expect result.is_reliable(0, :green) and result.is_reliable(0, :blue)
  expect result.mask[1] == 56
}

test "a fish far behind a short reef isn't called reliable with the wrong color" {
  scene = Scene { ..sand_flat, nearest: 1.0, farthest: 4.0, fish_beyond: 12.0 }
  expect_school_restored(scene, restored(scene.photograph_with_fish()))
}

test "however far behind the reef a fish is, it's right or it's marked, and its noise isn't boosted" (
  sand: SandFloor,
  start: Tenths,
  depth: Tenths,
  beyond: Tenths,
) {
  nearest = 1.0 + F64(start) / 5.0
  scene = Scene {
    ..sand.scene(nearest, nearest + 1.2 + F64(depth)),
    fish_beyond: 3.0 * F64(beyond),
  }

  expect_school_restored(scene, restored(scene.photograph_with_fish()))
}
