import ./tests/helpers { bits_of, is_near }
import ./tests/scenes { lagoon_water }

const limits = Limits { noise_floor: 0.004, max_gain: 8.0 }

fn corrected(color: Rgb, distance: F32, water: Water = lagoon_water) -> (Rgb, u8) {
  var pixels = [color], mask = [u8(0xff)]
  correct(edit pixels, [distance], edit mask, water, limits, white_balance.neutral)
  (pixels[0], mask[0])
}

// These are a color of (0.6, 0.4, 0.2) as it's seen through the lagoon, worked out by hand.
const at_3_m = Rgb { red: 0.198519, green: 0.368802, blue: 0.267930 }
const at_8_m = Rgb { red: 0.051736, green: 0.319493, blue: 0.330229 }
const at_15_m = Rgb { red: 0.031154, green: 0.268172, blue: 0.362133 }

test "a near pixel gets its color back" {
  (color, mark) = corrected(at_3_m, 3.0)
  expect is_near(color, (0.6, 0.4, 0.2), 1e-4)
  expect mark == 0
}

test "red that needs more than the limit gets the limit" {
  (color, mark) = corrected(at_8_m, 8.0)
  expect is_near(color, (0.024457 * 8.0, 0.4, 0.2), 1e-4)
  expect mark == picture.red_undercorrected
}

test "red that has sunk below the noise floor only loses its veil" {
  (color, mark) = corrected(at_15_m, 15.0)
  expect is_near(color, (0.001487, 0.4, 0.2), 1e-4)
  expect mark == picture.red_unrecoverable
}

test "a channel whose fading isn't known only loses its veil, and is marked" {
  water = Water { ..lagoon_water, green: WaterChannel { ..lagoon_water.green, fade_rate: none } }
  (color, mark) = corrected(at_3_m, 3.0, water)
  expect is_near(color, (0.6, 0.296327, 0.2), 1e-4)
  expect mark == picture.green_undercorrected
}

test "beyond the fit's reach the gain falls back to 1, and the pixel is marked" {
  all_undercorrected =
    picture.red_undercorrected | picture.green_undercorrected | picture.blue_undercorrected
  expect corrected(at_3_m, 3.0, Water { ..lagoon_water, reach: 3.0 }).1 == 0

  // A meter past a reach of 2, it gets the gain for 1 m.
  (color, mark) = corrected(at_3_m, 3.0, Water { ..lagoon_water, reach: 2.0 })
  expect is_near(color, (0.269597, 0.327492, 0.173872), 1e-4) and mark == all_undercorrected

  (far_color, far_mark) =
    corrected(at_3_m, 3.0, Water { ..lagoon_water, reach: each(F32(1.5), 0.5) })
  expect is_near(far_color, (0.180717, 0.296327, 0.162117), 1e-4) and far_mark == all_undercorrected
}

test "a pixel of unknown distance is untouched" {
  distance = each(F32(0), -0.0, -3.0, F32.nan(), F32.infinity(), -F32.infinity())
  expect corrected(at_3_m, distance) == (at_3_m, picture.untouched | picture.unknown_distance)
}

test "a pixel with a channel that isn't finite is untouched" {
  broken = Rgb { ..at_3_m, green: each(F32.nan(), F32.infinity(), -F32.infinity()) }
  (color, mark) = corrected(broken, 3.0)
  expect bits_of(color) == bits_of(broken)
  expect mark == picture.untouched
}

fn plain_signal(value: F32, distance: F64, water: WaterChannel) -> F64 {
  F64(value) - F64(water.veil.level) * (1.0 - (-F64(water.veil.rate) * distance).exp())
}

// The model and the mask as README.md gives them, in double precision.
fn plain_channel(value: F32, distance: F64, water: WaterChannel) -> (F64, u8) {
  signal = plain_signal(value, distance, water)
  floor = F64(limits.noise_floor)
  if signal < floor { return (max(signal, 0.0), 1) }

  fade_rate = water.fade_rate else return (signal, 8)
  reach = F64(lagoon_water.reach)
  path = if distance <= reach { distance } else { max(2.0 * reach - distance, 0.0) }
  needed = (F64(fade_rate) * path).exp()
  allowed = 1.0 + (F64(limits.max_gain) - 1.0) * min(signal / floor - 1.0, 1.0)
  (signal * min(needed, allowed), if needed > allowed or distance > reach { 8 } else { 0 })
}

// The same with a white balance, which multiplies the channel unless rule 2, 3 or 4 forbids it.
fn plain_balanced(value: F32, distance: F64, water: WaterChannel, multiplier: F64) -> (F64, u8) {
  (restored, mark) = plain_channel(value, distance, water)
  if multiplier <= 1.0 { return (restored * multiplier, mark) }
  if mark == 1 or water.fade_rate is none { return (restored, mark) }

  most = plain_signal(value, distance, water) * F64(limits.max_gain)
  if restored * multiplier > most { (most, 8) } else { (restored * multiplier, mark) }
}

fn expect_as_plain_version(samples: [(u8, u8, u8, u8)], water: Water, balance: WhiteBalance) {
  before = samples.map(((red, green, blue, _)) => Rgb {
    red: F32(red) / 2000.0,
    green: F32(green) / 500.0,
    blue: F32(blue) / 255.0,
  })

  distances = samples.map(sample => 0.3 + F32(sample.3) / 8.0)
  var pixels = copy before, mask = List.filled(samples.size, u8(0xff))
  correct(edit pixels, distances, edit mask, water, limits, balance)

  for i, color in before {
    (red, red_mark) = plain_balanced(color.red, distances[i], water.red, balance.red)
    (green, green_mark) = plain_balanced(color.green, distances[i], water.green, balance.green)
    (blue, blue_mark) = plain_balanced(color.blue, distances[i], water.blue, balance.blue)
    expect is_near(pixels[i], (F32(red), F32(green), F32(blue)), 1e-4)
    expect mask[i] == red_mark | (green_mark << 1) | (blue_mark << 2)
  }
}

test "a picture is corrected as a plain version would" (samples: List<(u8, u8, u8, u8)>) {
  expect_as_plain_version(samples, lagoon_water, white_balance.neutral)
}

test "a picture is balanced as a plain version would, whether or not green's fading is known" (
  samples: List<(u8, u8, u8, u8)>,
  steps: [u8; 3],
  is_fade_known: Bool,
) {
  // These run from 1/16 to 16, which is twice the limit.
  multipliers = steps.map(step => F32(2).pow(F32(step) / 32.0 - 4.0))
  balance = WhiteBalance { red: multipliers[0], green: multipliers[1], blue: multipliers[2] }
  var water = lagoon_water
  if not is_fade_known { water.green.fade_rate = none }
  expect_as_plain_version(samples, water, balance)
}
