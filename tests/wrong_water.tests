// `apply` leaves a picture alone if it's darker than the water allows.

import ../picture { Channel, Rgb }
import ../reefcolor { Settings, default_settings }
import ../water { Water }
import ./calls { applied, expect_wrong_water }
import ./helpers { gray }
import ./scenes { Photo, Scene, dimmed_school, garden, lagoon_water }

test "a picture is left alone if over 3% of it is too dark for the water, in any channel" {
  // At 4 m the limits are 0.0117, 0.0637 and 0.0961.
  (channel, dark, bright) = each(
    (Channel.red, F32(0.011), F32(0.012)),
    (Channel.green, F32(0.06), F32(0.065)),
    (Channel.blue, F32(0.095), F32(0.097)),
  )

  expect applied(dimmed_school(30, dark, channel)).outcome is :restored(_)
  expect_wrong_water(dimmed_school(31, dark, channel))
  expect applied(dimmed_school(31, bright, channel)).outcome is :restored(_)
}

test "pixels that are beyond the reach or aren't usable don't make up for dark ones" {
  fish = garden.fish(4.0, size: 1000)
  others = each(
    garden.fish(25.0, size: 1000),
    Photo { ..fish, distances: List.filled(1000, F32(0)) },
    Photo { ..fish, pixels: List.filled(1000, gray(0.0)) },
    dimmed_school(1000, F32.nan()),
  )

  expect_wrong_water(dimmed_school(31, 0.06).followed_by(others))
}

test "pixels that are beyond the reach or aren't usable don't count as too dark for the water" {
  var photo = dimmed_school(31, 0.06)
  (color, distance) = each(
    (photo.pixels[0], F32(25)),
    (photo.pixels[0], F32.infinity()),
    (gray(0.0), F32(4)),
    (Rgb { ..photo.pixels[0], red: -F32.infinity() }, F32(4)),
  )

  for i in 0..31 {
    photo.pixels[i] = color
    photo.distances[i] = distance
  }

  expect applied(photo).outcome is :restored(_)
}

test "a pixel that's just at the reach can count as too dark for the water" {
  expect_wrong_water(dimmed_school(31, 0.06), Water { ..lagoon_water, reach: 4.0 })
}

test "darkness is judged at the picture's exposure, and by the caller's noise floor" {
  photo = Scene { ..garden, light: 0.5 }.photograph()
  expect_wrong_water(photo)
  expect applied(photo, exposure: 0.5).outcome is :restored(_)

  noisy = Settings { ..default_settings(), noise_floor: 0.01 }
  expect applied(dimmed_school(31, 0.06), settings: noisy).outcome is :restored(_)
}
