// A white balance multiplies each corrected channel, and keeps the rules on boosts.

import ../picture { red_undercorrected, red_unrecoverable }
import ../water { Water }
import ./calls { applied, measured, restored, with_balance }
import ./helpers { is_near }
import ./scenes { Color, Optics, Scene, Sea, bare_sand, dimmed_school, garden, lagoon }

test "a white balance multiplies each channel, and bright results aren't clipped" {
  result = applied(garden.fish(2.0), settings: with_balance(2.0, 1.0, 0.5))
  expect is_near(result.pixels[0], (1.5, 0.45, 0.04), 0.001) and result.mask == [0]
}

test "a white balance takes out the cast of deep daylight" {
  sea = Sea {
    red: Optics { ..lagoon.red, veil_level: 0.0075 },
    green: Optics { ..lagoon.green, veil_level: 0.1 },
    blue: Optics { ..lagoon.blue, veil_level: 0.28 },
  }

  // The orange fish, in a quarter of the red daylight, half of the green and 0.8 of the blue.
  (scene, color) = (Scene { sea }, Color(0.1875, 0.225, 0.064))
  photo = scene.fish(1.0, color: color).followed_by(scene.fish(2.0, color: color))
  water = sea.given()

  olive = applied(photo, water)
  expect olive.pixels.all(pixel => is_near(pixel, (0.1875, 0.225, 0.064), 0.001))
    and olive.mask == [0, 0]

  orange = applied(photo, water, settings: with_balance(4.0, 2.0, 1.25))
  expect orange.pixels.all(pixel => is_near(pixel, (0.75, 0.45, 0.08), 0.001))
    and orange.mask == [0, 0]
}

test "a balanced picture stays on the scale of its own exposure" {
  photo = Scene { light: 2.0 }.fish(4.0)
  result = applied(photo, exposure: 2.0, settings: with_balance(1.5, 1.0, 1.0))
  expect is_near(result.pixels[0], (2.25, 0.9, 0.16), 0.001) and result.mask == [0]
}

fn Water.bits(self) -> List<u32?> {
  var bits: List<u32?> = [@reach.bits()]
  for channel in [@red, @green, @blue] {
    bits.push(channel.veil.level.bits())
    bits.push(channel.veil.rate.bits())
    bits.push(channel.fade_rate.map(rate => rate.bits()))
  }

  bits
}

test "a fitted picture is balanced too, and its water stays the same" {
  settings = with_balance(2.0, 1.0, 0.5)
  photo = garden.fish(2.0).followed_by(garden.photograph())
  result = restored(photo, settings)
  expect is_near(result.pixels[0], (1.5, 0.45, 0.04), 0.02) and result.mask[0] == 0

  usual = restored(photo).water()
  expect result.water().bits() == usual.bits()
  expect measured(photo, settings) is :restored(water) and water.bits() == usual.bits()
}

test "a picture that's left alone isn't balanced" {
  settings = with_balance(2.0, 1.0, 0.5)
  sand = bare_sand.photograph()
  expect measured(sand, settings) == :too_few_shadows
  expect restored(sand, settings) == restored(sand)

  dark = dimmed_school(31, 0.06)
  expect applied(dark, settings: settings).outcome == :wrong_water
  expect applied(dark, settings: settings) == applied(dark)
}

test "a white balance stops at the limit, and the mask says so" {
  // At 4 m, red's fading already calls for a gain of 4.95.
  result = applied(garden.fish(4.0), settings: with_balance(4.0, 2.0, 1.25))
  expect is_near(result.pixels[0], (0.151422 * 10.0, 0.9, 0.1), 0.001)
  expect result.mask == [red_undercorrected]
}

test "a white balance that's divided by its greatest multiplier has nothing held back" {
  result = applied(garden.fish(4.0), settings: with_balance(1.0, 0.5, 0.3125))
  expect is_near(result.pixels[0], (0.75, 0.225, 0.025), 0.001) and result.mask == [0]
}

test "a white balance doesn't brighten red that has sunk below the noise floor" {
  result = applied(garden.fish(14.0), settings: with_balance(4.0, 2.0, 1.25))
  expect result.pixels[0].red == applied(garden.fish(14.0)).pixels[0].red
  expect is_near(result.pixels[0], (0.003, 0.9, 0.1), 0.001) and result.mask == [red_unrecoverable]
}

test "a white balance doesn't brighten red whose fading couldn't be measured" {
  scene = Scene { ..garden, nearest: 10.0, farthest: 22.0 }
  photo = scene.fish(4.0).followed_by(scene.photograph())
  expect restored(photo).water().red.fade_rate is none
  expect restored(photo, with_balance(4.0, 1.0, 1.0)) == restored(photo)
}
