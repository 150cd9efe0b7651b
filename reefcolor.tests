// Tests the settings and the refusals, which the calls share. tests/ has a file for each other
// rule.

import ./tests/calls { measured, restored, with_balance }
import ./tests/scenes {
  Photo, Scene, bare_sand, garden, lagoon_water, river_mouth, sea_floor, wall,
}

// README.md gives these.
expect default_settings() == Settings {
  noise_floor: 0.004,
  max_gain: 10.0,
  min_span: 1.0,
  white_balance: WhiteBalance { red: 1.0, green: 1.0, blue: 1.0 },
}

fn expect_refused(distance_count: Size, mask_size: Size, settings: Settings, problem: BadInput) {
  photo = Scene { size: 12_000 }.photograph()
  distances = List.filled_by(distance_count, i => 1.0 + F32(i) / 1200.0)
  var pixels = copy photo.pixels, mask = List.filled(mask_size, u8(0xff))
  expect restore(edit pixels, distances, edit mask, settings) fails found and found == problem

  // These mistakes come before a bad water or a bad exposure.
  for water in [lagoon_water, Water { ..lagoon_water, reach: 0.0 }] {
    for exposure in [F32(1), 0.0] {
      expect apply(edit pixels, distances, edit mask, settings, water, exposure) fails first
        and first == problem
    }
  }

  expect pixels == photo.pixels
  expect mask.all(mark => mark == 0xff)

  if mask_size == pixels.size {
    expect measure(pixels, distances, settings) fails same and same == problem
  }
}

test "buffers of different sizes are refused" {
  expect_refused(each(11_999, 12_001), 12_000, default_settings(), :sizes_differ)
  expect_refused(12_000, each(11_999, 12_001), default_settings(), :sizes_differ)
}

test "a setting that's out of range is refused" {
  good = default_settings()
  bad = each(F32(0), -1.0, F32.nan(), F32.infinity())
  expect_refused(12_000, 12_000, Settings { ..good, noise_floor: bad }, :bad_noise_floor)
  expect_refused(12_000, 12_000, Settings { ..good, max_gain: bad }, :bad_max_gain)
  expect_refused(12_000, 12_000, Settings { ..good, max_gain: 0.99 }, :bad_max_gain)
  expect_refused(12_000, 12_000, Settings { ..good, min_span: bad }, :bad_min_span)
}

test "a bad multiplier is refused, after the sizes and the other settings" {
  bad = each(F32(0), -1.0, F32.nan(), F32.infinity())
  settings =
    each(with_balance(bad, 1.0, 1.0), with_balance(1.0, bad, 1.0), with_balance(1.0, 1.0, bad))
  expect_refused(12_000, 12_000, settings, :bad_white_balance)
  expect_refused(12_000, 12_000, Settings { ..settings, min_span: 0.0 }, :bad_min_span)
}

test "of several mistakes, the sizes are refused first, and then each setting in its order" {
  good = default_settings()
  var settings = Settings {
    ..with_balance(0.0, 1.0, 1.0),
    noise_floor: 0.0,
    max_gain: 0.5,
    min_span: 0.0,
  }

  expect_refused(11_999, 12_000, settings, :sizes_differ)
  expect_refused(12_000, 12_000, settings, :bad_noise_floor)

  settings.noise_floor = good.noise_floor
  expect_refused(12_000, 12_000, settings, :bad_max_gain)

  settings.max_gain = good.max_gain
  expect_refused(12_000, 12_000, settings, :bad_min_span)

  settings.min_span = good.min_span
  expect_refused(12_000, 12_000, settings, :bad_white_balance)
}

fn Rgb.times(self, scale: F32) -> Rgb {
  Rgb { red: @red * scale, green: @green * scale, blue: @blue * scale }
}

// The proofs follow the settings only through the correction, so this follows them through the fit.
// Scaling by a power of two rounds nothing.
test "the pixels' scale and the unit of distance change nothing, if the settings are in them too" {
  (scale, unit) = each((F32(65_536), F32(1024)), (F32(1.0 / 256.0), F32(1.0 / 1024.0)))
  photo = each(sea_floor, Scene { sea: river_mouth, farthest: 25.0 }, bare_sand).photograph()
  usual = default_settings()
  result = restored(
    Photo {
      ..photo,
      pixels: photo.pixels.map(color => color.times(scale)),
      distances: photo.distances.map(distance => distance * unit),
    },
    Settings { ..usual, noise_floor: usual.noise_floor * scale, min_span: usual.min_span * unit },
  )

  unscaled = restored(photo)
  expect result.mask == unscaled.mask
  expect result.pixels == unscaled.pixels.map(color => color.times(scale))
}

test "measuring a picture gives the water or the reason that restoring it does" {
  expect measured(garden.photograph()) is :restored(_)
  expect measured(bare_sand.photograph()) == :too_few_shadows

  scene = each(garden, bare_sand, wall, Scene { ..garden, light: 0.1 }, Scene { size: 400 })
  expect measured(scene.photograph()) == restored(scene.photograph()).outcome
}
