// `combine` makes one water of a dive's, and that corrects the pictures that can't be fitted.

import ../dive { Measurement }
import ../picture { Channel }
import ../reefcolor { combine }
import ../water { Water }
import ./calls { applied, expect_wrong_water, measured, restored }
import ./judging { expect_fish_right }
import ./scenes { Scene, garden, sparse_garden }
import ./waters { bad_exposures, bad_waters, lagoon_with }

fn green_water(level: F32, fade_rate: F32?, reach: F32, exposure: F32 = 1.0) -> Measurement {
  Measurement {
    water: Water { ..lagoon_with(:green, level, fade_rate: fade_rate), reach },
    exposure,
  }
}

const water_a = green_water(0.2, 0.1, 20.0)
const water_b = green_water(0.44, 0.12, 16.0, exposure: 2.0)
const water_c = green_water(0.09, 0.3, 4.0, exposure: 0.5)
const water_d = green_water(0.9, none, 1000.0)

test "four waters combine to their weighted medians, in any order" {
  var waters = [water_a, water_b, water_c, water_d]
  for i in 1..4 { waters.swap(i, each(0..=i)) }
  expect combine(waters) == lagoon_with(:green, level: 0.22, fade_rate: 0.12)
}

test "a fading that only two waters measured is unmeasured" {
  expect combine([water_a, water_b, water_d]) == lagoon_with(:green, level: 0.22, fade_rate: none)
}

test "of waters with the same reach, the lower of the middle two is the median" {
  waters = [F32(0.1), 0.2, 0.3, 0.4].map(fade_rate => green_water(0.2, fade_rate, 20.0))
  expect combine(waters).green.fade_rate == 0.2
}

test "a fading's greatest weight is cut among just the waters that measured it" {
  longest = green_water(0.2, 0.05, 500.0)
  expect combine([longest, water_a, water_b, water_d]).green.fade_rate == 0.1
}

test "fewer than three waters are refused, before any other mistake" {
  bad = green_water(-0.1, 0.1, 20.0, exposure: 0.0)
  waters = [water_a, each(water_b, bad)]
  expect combine(waters[..each(0..=2)]) fails :too_few_pictures
}

test "a water that makes no sense isn't combined, though an earlier exposure is bad too" {
  first = Measurement { ..water_a, exposure: each(F32(1), 0.0) }
  bad = Measurement { water: each(bad_waters()), exposure: 1.0 }
  expect combine([first, water_b, bad]) fails :bad_water
}

test "a water isn't combined if its exposure makes no sense, or makes a level overflow" {
  expect combine([
    water_a,
    water_b,
    Measurement { ..water_c, exposure: each(bad_exposures) },
  ]) fails :bad_exposure

  bright = Measurement { water: lagoon_with(each(Channel.all), level: 4.0), exposure: 1e-38 }
  expect combine([bright, water_a, water_b]) fails :bad_exposure
}

// Returns the water of five reefs, which were taken at different exposures.
fn dive_water(seed: Int) -> Water {
  exposures = [1.0, 2.0, 0.5, 1.0, 1.5]
  combine(List.filled_by(exposures.size, i => {
    reef = Scene { ..garden, light: exposures[i], seed: seed + i }.photograph()
    :restored(water) = measured(reef) else panic("a reef gave no water")
    Measurement { water, exposure: F32(exposures[i]) }
  }))
}

fn expect_dive_corrected(seed: Int) {
  water = dive_water(seed)
  reef = Scene { ..garden, seed: seed + 5 }
  for (photo, light) in [
    (Scene { ..reef, floor: :sand(0.1), shaded: :nowhere }.photograph(), 1.0),
    (Scene { ..reef, nearest: 4.0, farthest: 4.0 }.photograph(), 1.0),
    (sparse_garden(399), 1.0),
    (Scene { ..reef, light: 0.1 }.photograph(), 0.1),
  ] {
    with_fish = Scene { light }.fish(4.0).followed_by(photo)
    expect restored(with_fish).outcome is not :restored(_)

    expect_fish_right(applied(with_fish, water, F32(light)), 0.02, light: light)
  }

  expect_wrong_water(Scene { ..reef, light: 0.5 }.photograph(), water)
}

test "a dive's water corrects bare sand, a wall, a sparse map and a dim reef" {
  expect_dive_corrected(each(0, 10, 20, 30, 40))
}
