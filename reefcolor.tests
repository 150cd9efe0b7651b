import ./picture { Channel, red_undercorrected, red_unrecoverable }
import ./tests/calls { applied, expect_wrong_water, measured, restored, with_balance }
import ./tests/helpers { is_near }
import ./tests/judging { expect_fish_right }
import ./tests/scenes {
  Color, Optics, Photo, Scene, Sea, bare_sand, dimmed_school, garden, lagoon, lagoon_water,
  river_mouth, sea_floor, sparse_garden, wall,
}
import ./tests/waters { bad_exposures, bad_waters, lagoon_with }

fn Rgb.times(self, scale: F32) -> Rgb {
  Rgb { red: @red * scale, green: @green * scale, blue: @blue * scale }
}

// The proofs follow the settings only through the correction, so this follows them through the fit.
// Scaling by a power of two rounds nothing.
test "the pixels' scale and the unit of distance change nothing, if the settings are in them too" {
  (scale, unit) = each((F32(65_536), F32(1024)), (F32(1.0 / 256.0), F32(1.0 / 1024.0)))
  photo = each(sea_floor, Scene { sea: river_mouth, farthest: 25.0 }, bare_sand).photograph()
  usual = default_settings()
  result = restored(
    Photo {
      ..photo,
      pixels: photo.pixels.map(color => color.times(scale)),
      distances: photo.distances.map(distance => distance * unit),
    },
    Settings { ..usual, noise_floor: usual.noise_floor * scale, min_span: usual.min_span * unit },
  )

  unscaled = restored(photo)
  expect result.mask == unscaled.mask
  expect result.pixels == unscaled.pixels.map(color => color.times(scale))
}

// README.md gives these.
expect default_settings() == Settings {
  noise_floor: 0.004,
  max_gain: 10.0,
  min_span: 1.0,
  white_balance: WhiteBalance { red: 1.0, green: 1.0, blue: 1.0 },
}

fn expect_refused(distance_count: Size, mask_size: Size, settings: Settings, problem: BadInput) {
  photo = Scene { size: 12_000 }.photograph()
  distances = List.filled_by(distance_count, i => 1.0 + F32(i) / 1200.0)
  var pixels = copy photo.pixels, mask = List.filled(mask_size, u8(0xff))
  expect restore(edit pixels, distances, edit mask, settings) fails found and found == problem

  // These mistakes come before a bad water or a bad exposure.
  for water in [lagoon_water, Water { ..lagoon_water, reach: 0.0 }] {
    for exposure in [F32(1), 0.0] {
      expect apply(edit pixels, distances, edit mask, settings, water, exposure) fails first
        and first == problem
    }
  }

  expect pixels == photo.pixels
  expect mask.all(mark => mark == 0xff)

  if mask_size == pixels.size {
    expect measure(pixels, distances, settings) fails same and same == problem
  }
}

test "buffers of different sizes are refused" {
  expect_refused(each(11_999, 12_001), 12_000, default_settings(), :sizes_differ)
  expect_refused(12_000, each(11_999, 12_001), default_settings(), :sizes_differ)
}

test "a setting that's out of range is refused" {
  good = default_settings()
  bad = each(F32(0), -1.0, F32.nan(), F32.infinity())
  expect_refused(12_000, 12_000, Settings { ..good, noise_floor: bad }, :bad_noise_floor)
  expect_refused(12_000, 12_000, Settings { ..good, max_gain: bad }, :bad_max_gain)
  expect_refused(12_000, 12_000, Settings { ..good, max_gain: 0.99 }, :bad_max_gain)
  expect_refused(12_000, 12_000, Settings { ..good, min_span: bad }, :bad_min_span)
}

test "of several mistakes, the sizes are refused first, and then each setting in its order" {
  good = default_settings()
  var settings = Settings {
    ..with_balance(0.0, 1.0, 1.0),
    noise_floor: 0.0,
    max_gain: 0.5,
    min_span: 0.0,
  }

  expect_refused(11_999, 12_000, settings, :sizes_differ)
  expect_refused(12_000, 12_000, settings, :bad_noise_floor)

  settings.noise_floor = good.noise_floor
  expect_refused(12_000, 12_000, settings, :bad_max_gain)

  settings.max_gain = good.max_gain
  expect_refused(12_000, 12_000, settings, :bad_min_span)

  settings.min_span = good.min_span
  expect_refused(12_000, 12_000, settings, :bad_white_balance)
}

test "measuring a picture gives the water or the reason that restoring it does" {
  expect measured(garden.photograph()) is :restored(_)
  expect measured(bare_sand.photograph()) == :too_few_shadows

  scene = each(garden, bare_sand, wall, Scene { ..garden, light: 0.1 }, Scene { size: 400 })
  expect measured(scene.photograph()) == restored(scene.photograph()).outcome
}

fn green_water(level: F32, fade_rate: F32?, reach: F32, exposure: F32 = 1.0) -> Measurement {
  Measurement {
    water: Water { ..lagoon_with(:green, level, fade_rate: fade_rate), reach },
    exposure,
  }
}

const water_a = green_water(0.2, 0.1, 20.0)
const water_b = green_water(0.44, 0.12, 16.0, exposure: 2.0)
const water_c = green_water(0.09, 0.3, 4.0, exposure: 0.5)
const water_d = green_water(0.9, none, 1000.0)

test "four waters combine to their weighted medians, in any order" {
  var waters = [water_a, water_b, water_c, water_d]
  for i in 1..4 { waters.swap(i, each(0..=i)) }
  expect combine(waters) == lagoon_with(:green, level: 0.22, fade_rate: 0.12)
}

test "a fading that only two waters measured is unmeasured" {
  expect combine([water_a, water_b, water_d]) == lagoon_with(:green, level: 0.22, fade_rate: none)
}

test "of waters with the same reach, the lower of the middle two is the median" {
  waters = [F32(0.1), 0.2, 0.3, 0.4].map(fade_rate => green_water(0.2, fade_rate, 20.0))
  expect combine(waters).green.fade_rate == 0.2
}

test "a fading's greatest weight is cut among just the waters that measured it" {
  longest = green_water(0.2, 0.05, 500.0)
  expect combine([longest, water_a, water_b, water_d]).green.fade_rate == 0.1
}

test "fewer than three waters are refused, before any other mistake" {
  bad = green_water(-0.1, 0.1, 20.0, exposure: 0.0)
  waters = [water_a, each(water_b, bad)]
  expect combine(waters[..each(0..=2)]) fails :too_few_pictures
}

test "a water that makes no sense isn't combined, though an earlier exposure is bad too" {
  first = Measurement { ..water_a, exposure: each(F32(1), 0.0) }
  bad = Measurement { water: each(bad_waters()), exposure: 1.0 }
  expect combine([first, water_b, bad]) fails :bad_water
}

test "a water isn't combined if its exposure makes no sense, or makes a level overflow" {
  expect combine([
    water_a,
    water_b,
    Measurement { ..water_c, exposure: each(bad_exposures) },
  ]) fails :bad_exposure

  bright = Measurement { water: lagoon_with(each(Channel.all), level: 4.0), exposure: 1e-38 }
  expect combine([bright, water_a, water_b]) fails :bad_exposure
}

// Returns the water of five reefs, which were taken at different exposures.
fn dive_water(seed: Int) -> Water {
  exposures = [1.0, 2.0, 0.5, 1.0, 1.5]
  combine(List.filled_by(exposures.size, i => {
    reef = Scene { ..garden, light: exposures[i], seed: seed + i }.photograph()
    :restored(water) = measured(reef) else panic("a reef gave no water")
    Measurement { water, exposure: F32(exposures[i]) }
  }))
}

fn expect_dive_corrected(seed: Int) {
  water = dive_water(seed)
  reef = Scene { ..garden, seed: seed + 5 }
  for (photo, light) in [
    (Scene { ..reef, floor: :sand(0.1), shaded: :nowhere }.photograph(), 1.0),
    (Scene { ..reef, nearest: 4.0, farthest: 4.0 }.photograph(), 1.0),
    (sparse_garden(399), 1.0),
    (Scene { ..reef, light: 0.1 }.photograph(), 0.1),
  ] {
    with_fish = Scene { light }.fish(4.0).followed_by(photo)
    expect restored(with_fish).outcome is not :restored(_)

    expect_fish_right(applied(with_fish, water, F32(light)), 0.02, light: light)
  }

  expect_wrong_water(Scene { ..reef, light: 0.5 }.photograph(), water)
}

test "a dive's water corrects bare sand, a wall, a sparse map and a dim reef" {
  expect_dive_corrected(each(0, 10, 20, 30, 40))
}

test "a white balance multiplies each channel, and bright results aren't clipped" {
  result = applied(garden.fish(2.0), settings: with_balance(2.0, 1.0, 0.5))
  expect is_near(result.pixels[0], (1.5, 0.45, 0.04), 0.001) and result.mask == [0]
}

test "a white balance takes out the cast of deep daylight" {
  sea = Sea {
    red: Optics { ..lagoon.red, veil_level: 0.0075 },
    green: Optics { ..lagoon.green, veil_level: 0.1 },
    blue: Optics { ..lagoon.blue, veil_level: 0.28 },
  }

  // The orange fish, in a quarter of the red daylight, half of the green and 0.8 of the blue.
  (scene, color) = (Scene { sea }, Color(0.1875, 0.225, 0.064))
  photo = scene.fish(1.0, color: color).followed_by(scene.fish(2.0, color: color))
  water = sea.given()

  olive = applied(photo, water)
  expect olive.pixels.all(pixel => is_near(pixel, (0.1875, 0.225, 0.064), 0.001))
    and olive.mask == [0, 0]

  orange = applied(photo, water, settings: with_balance(4.0, 2.0, 1.25))
  expect orange.pixels.all(pixel => is_near(pixel, (0.75, 0.45, 0.08), 0.001))
    and orange.mask == [0, 0]
}

test "a balanced picture stays on the scale of its own exposure" {
  photo = Scene { light: 2.0 }.fish(4.0)
  result = applied(photo, exposure: 2.0, settings: with_balance(1.5, 1.0, 1.0))
  expect is_near(result.pixels[0], (2.25, 0.9, 0.16), 0.001) and result.mask == [0]
}

fn Water.bits(self) -> List<u32?> {
  var bits: List<u32?> = [@reach.bits()]
  for channel in [@red, @green, @blue] {
    bits.push(channel.veil.level.bits())
    bits.push(channel.veil.rate.bits())
    bits.push(channel.fade_rate.map(rate => rate.bits()))
  }

  bits
}

test "a fitted picture is balanced too, and its water stays the same" {
  settings = with_balance(2.0, 1.0, 0.5)
  photo = garden.fish(2.0).followed_by(garden.photograph())
  result = restored(photo, settings)
  expect is_near(result.pixels[0], (1.5, 0.45, 0.04), 0.02) and result.mask[0] == 0

  usual = restored(photo).water()
  expect result.water().bits() == usual.bits()
  expect measured(photo, settings) is :restored(water) and water.bits() == usual.bits()
}

test "a picture that's left alone isn't balanced" {
  settings = with_balance(2.0, 1.0, 0.5)
  sand = bare_sand.photograph()
  expect measured(sand, settings) == :too_few_shadows
  expect restored(sand, settings) == restored(sand)

  dark = dimmed_school(31, 0.06)
  expect applied(dark, settings: settings).outcome == :wrong_water
  expect applied(dark, settings: settings) == applied(dark)
}

test "a bad multiplier is refused, after the sizes and the other settings" {
  bad = each(F32(0), -1.0, F32.nan(), F32.infinity())
  settings =
    each(with_balance(bad, 1.0, 1.0), with_balance(1.0, bad, 1.0), with_balance(1.0, 1.0, bad))
  expect_refused(12_000, 12_000, settings, :bad_white_balance)
  expect_refused(12_000, 12_000, Settings { ..settings, min_span: 0.0 }, :bad_min_span)
}

test "a white balance stops at the limit, and the mask says so" {
  // At 4 m, red's fading already calls for a gain of 4.95.
  result = applied(garden.fish(4.0), settings: with_balance(4.0, 2.0, 1.25))
  expect is_near(result.pixels[0], (0.151422 * 10.0, 0.9, 0.1), 0.001)
  expect result.mask == [red_undercorrected]
}

test "a white balance that's divided by its greatest multiplier has nothing held back" {
  result = applied(garden.fish(4.0), settings: with_balance(1.0, 0.5, 0.3125))
  expect is_near(result.pixels[0], (0.75, 0.225, 0.025), 0.001) and result.mask == [0]
}

test "a white balance doesn't brighten red that has sunk below the noise floor" {
  result = applied(garden.fish(14.0), settings: with_balance(4.0, 2.0, 1.25))
  expect result.pixels[0].red == applied(garden.fish(14.0)).pixels[0].red
  expect is_near(result.pixels[0], (0.003, 0.9, 0.1), 0.001) and result.mask == [red_unrecoverable]
}

test "a white balance doesn't brighten red whose fading couldn't be measured" {
  scene = Scene { ..garden, nearest: 10.0, farthest: 22.0 }
  photo = scene.fish(4.0).followed_by(scene.photograph())
  expect restored(photo).water().red.fade_rate is none
  expect restored(photo, with_balance(4.0, 1.0, 1.0)) == restored(photo)
}
