// A reef with shadows at every range gets its colors back, and so do the fish over it.

import ./calls { restored }
import ./drawn { Reef, ShadowShare, Waters }
import ./helpers { Tenths }
import ./judging { expect_colors_back, expect_row_restored, expect_school_restored }
import ./scenes {
  Floor, Photo, Scene, clear_water, garden, lagoon, river_mouth, sand_flat, sea_floor,
}

test "a reef gets its colors back, in blue water and in green" {
  photo = Scene { sea: each(lagoon, river_mouth) }.photograph()
  expect_colors_back(photo, 0.02)
}

test "any reef that's large enough for its random colors to average out gets them back" (
  seed: u32,
) {
  photo = Scene { sea: each(lagoon, river_mouth), size: 60_000, seed }.photograph()
  expect_colors_back(photo, 0.02)
}

test "the water that's reported is the water that was there" (seed: u32) {
  // A smaller reef's random colors can tilt blue's slow fading by more than a twentieth.
  :restored(water) =
    restored(Scene { size: 150_000, seed }.photograph()).outcome else panic("it was left alone")
  for (found, truth) in [
    (water.red, lagoon.red),
    (water.green, lagoon.green),
    (water.blue, lagoon.blue),
  ] {
    expect F64(found.veil.level).is_near(truth.veil_level, truth.veil_level / 20.0)
    expect F64(found.veil.rate).is_near(truth.veil_rate, truth.veil_rate / 20.0)
    expect found.fade_rate is some(rate)
      and F64(rate).is_near(truth.fade_rate, truth.fade_rate / 20.0)
  }
}

test "far red that holds only noise isn't boosted, however many pixels are near" (seed: u32) {
  photo = Scene { ..sea_floor, sea: each(lagoon, river_mouth), seed }.photograph()
  result = restored(photo)
  far = List.filled_by(photo.pixels.size, i => i).filter(i => photo.distances[i] > 17.0)
  marked = far.count(i => result.is_unrecoverable(i, :red))
  expect far.size > 200 and marked >= far.size * 95 / 100
}

fn with_wrong_distances(scene: Scene) -> Photo {
  var photo = scene.photograph()
  for i in 0..photo.distances.size by 100 { photo.distances[i] = 0.3 + F32(i * 7 % 4001) / 100.0 }
  photo
}

test "wrong distances for one pixel in a hundred don't spoil the fit" (seed: u32) {
  expect_colors_back(with_wrong_distances(Scene { ..sea_floor, seed }), 0.03)
}

// With the first two seeds, they're the darkest pixels at several far ranges.
test "near shadows that the map puts far away don't lower the veil" {
  expect_colors_back(
    with_wrong_distances(Scene { ..sea_floor, seed: each(2_786_695_112, 2_082_184_447, 7) }),
    0.03,
  )
}

test "a fish has its own color at every distance, or else the mask warns of it" {
  scene = Scene {
    ..sand_flat,
    sea: each(lagoon, clear_water, river_mouth),
    floor: each(Floor.coral, :sand(0.25)),
    farthest: 25.0,
  }

  expect_school_restored(scene, restored(scene.photograph_with_fish()))
}

test "shadows that cover half of the floor don't change a far fish's color" {
  sea = each(lagoon, clear_water, river_mouth)
  scene = Scene {
    ..sand_flat,
    sea,
    floor: each(Floor.coral, :sand(0.25)),
    farthest: 25.0,
    shadow_share: 0.5,
  }

  expect_school_restored(scene, restored(scene.photograph_with_fish()))
}

test "murky coral with very few shadows doesn't make a fish too bright" {
  scene = Scene {
    ..sand_flat,
    sea: river_mouth,
    floor: :coral,
    farthest: 25.0,
    shadow_share: 0.01,
    seed: each(0..5),
  }

  expect_school_restored(scene, restored(scene.photograph_with_fish()), 0.08)
}

test "coral that's mostly in shadow doesn't make a far fish too bright" {
  scene = Scene { ..sand_flat, sea: clear_water, floor: :coral, farthest: 25.0, shadow_share: 0.7 }
  expect_school_restored(scene, restored(scene.photograph_with_fish()), 0.08)
}

test "shadows that aren't black don't make a far fish too bright" {
  scene = Scene {
    ..sand_flat,
    sea: each(lagoon, clear_water, river_mouth),
    floor: each(Floor.coral, :sand(0.25)),
    farthest: 25.0,
    shadow: 0.05,
    has_perspective: true,
  }

  expect_school_restored(scene, restored(scene.photograph_with_fish()))
}

test "a picture with shadows at every range is corrected properly" (reef: Reef) {
  scene = reef.scene(:everywhere)
  photo = scene.photograph_with_fish()
  reef.expect_restored(scene, photo, restored(photo))
}

test "white sand with dark coral is corrected properly, though its share of shadow changes" {
  (shadow_share, far_share) = each((0.05, 0.3), (0.3, 0.05), (0.15, 0.15))
  scene = Scene {
    ..garden,
    sea: each(lagoon, clear_water),
    floor: :mixed(0.55),
    shadow_share,
    far_shadow_share: far_share,
    seed: each(0..10),
  }

  expect_row_restored(restored(scene.orange_row().followed_by(scene.photograph())))
}

test "any mix of sand and dark coral is corrected properly, however its shadows are spread" (
  waters: Waters,
  sand: Tenths,
  near: ShadowShare,
  far: ShadowShare,
  seed: u32,
) {
  scene = Scene {
    ..garden,
    sea: waters.sea,
    floor: :mixed(F64(sand) / 10.0),
    shadow_share: near.share,
    far_shadow_share: far.share,
    // With a third of it sand, a smaller reef's random mix can put a fish off by 0.09.
    size: 150_000,
    seed,
  }

  expect_row_restored(restored(scene.orange_row().followed_by(scene.photograph())))
}

test "green isn't called reliable if pale sand behind the coral hides its fading" {
  coral = Scene { sea: clear_water, nearest: 1.0, farthest: 2.5 }
  sand = Scene { ..coral, floor: :sand(0.1), nearest: 2.5, farthest: 4.0 }
  result = restored(coral.photograph().followed_by(sand.photograph()))
  expect result.outcome is :restored(_)

  expect every i in 0..result.mask.size { not result.is_reliable(i, :green) }
}
