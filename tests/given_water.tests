// `apply` corrects a picture for any water that makes sense.

import ../picture { Channel }
import ../reefcolor { BadInput, Settings, apply, default_settings }
import ../water { Veil, Water, WaterChannel }
import ./calls { applied, measured, restored }
import ./helpers { bits_of, is_near }
import ./scenes { Photo, Scene, garden, lagoon_water }
import ./waters { bad_exposures, bad_waters, lagoon_with }

test "applying a picture's own water gives what restoring it does, bit for bit" {
  settings = each(default_settings(), Settings {
    ..default_settings(),
    noise_floor: 0.006,
    max_gain: 4.0,
    min_span: 2.0,
  })

  photo = garden.photograph()
  :restored(water) = measured(photo, settings) else panic("it has no water")
  (result, expected) = (applied(photo, water, settings: settings), restored(photo, settings))
  expect result.outcome == expected.outcome and result.mask == expected.mask
  expect result.pixels.map(color => bits_of(color)) == expected.pixels.map(color => bits_of(color))
}

test "a given water corrects and marks just four pixels" {
  var photo = garden.fish(4.0).followed_by(garden.fish(14.0)).followed_by(garden.fish(25.0))
  photo = photo.followed_by(Photo { ..garden.fish(4.0), distances: [0.0] })
  result = applied(photo)
  expect result.mask == [0, 1, 49, 192]
  expect is_near(result.pixels[0], (0.75, 0.45, 0.08), 0.001)
  expect is_near(result.pixels[1], (0.003, 0.45, 0.08), 0.001)
  expect result.pixels[3] == photo.pixels[3]
}

test "with a limit of exactly 1, a fish only loses its veil" {
  result = applied(garden.fish(4.0), settings: Settings { ..default_settings(), max_gain: 1.0 })
  expect is_near(result.pixels[0], (0.151, 0.302, 0.06), 0.001) and result.mask == [56]
}

test "a corrected picture stays on the scale of its own exposure" {
  result = applied(Scene { light: 2.0 }.fish(4.0), exposure: 2.0)
  expect is_near(result.pixels[0], (1.5, 0.9, 0.16), 0.001) and result.mask == [0]
  expect result.water().green
    == WaterChannel { ..lagoon_water.green, veil: Veil { level: 0.4, rate: 0.15 } }
}

test "an empty picture counts as corrected by a given water" {
  expect applied(garden.fish(4.0, size: 0)).outcome == :restored(lagoon_water)
}

test "a water may have no veil, or no measured fading" {
  water = lagoon_with(each(Channel.all), level: 0.0, rate: 0.0, fade_rate: none)
  expect applied(garden.fish(4.0), water).outcome == :restored(water)
}

fn expect_not_applied(water: Water, exposure: F32, problem: BadInput) {
  photo = garden.fish(4.0, size: 3)
  var pixels = copy photo.pixels, mask = List.filled(3, u8(0xff))
  expect apply(
    edit pixels,
    photo.distances,
    edit mask,
    default_settings(),
    water,
    exposure,
  ) fails found and found == problem
  expect pixels == photo.pixels and mask == [0xff, 0xff, 0xff]
}

test "a water that makes no sense isn't applied, whatever the exposure" {
  expect_not_applied(each(bad_waters()), each(F32(1), 0.0), :bad_water)
}

test "a water isn't applied at an exposure that makes no sense, or makes a level overflow" {
  expect_not_applied(lagoon_water, each(bad_exposures), :bad_exposure)
  expect_not_applied(lagoon_with(each(Channel.all), level: 4.0), 1e38, :bad_exposure)
}
