// The terms in which the rules of NOTES.md are claimed. They're written apart from the code that
// they judge, down to the mask's bits, so that one slip can't change both.

import ./boost { Limits }
import ./picture { Rgb }
import ./water { Veil, Water, WaterChannel }
import ./white_balance { WhiteBalance }

pub spec fn has_distance(distance: F32) -> Bool { distance.is_finite() and distance > 0.0 }

pub spec fn can_be_corrected(color: Rgb, distance: F32) -> Bool {
  has_distance(distance)
    and color.red.is_finite()
    and color.green.is_finite()
    and color.blue.is_finite()
}

// How many pixels have a known distance, and a color that's finite and not exactly black.
pub spec fn usable_count(pixels: [Rgb], distances: [F32]) -> Int {
  require distances.size == pixels.size

  usable_before(pixels.size, pixels, distances)
}

// How many of those are among the first `end` pixels.
pub spec fn usable_before(end: Size, pixels: [Rgb], distances: [F32]) -> Int {
  require distances.size == pixels.size, end <= pixels.size

  if end == 0 { return 0 }

  is_usable = counts_as_usable(pixels[end - 1], distances[end - 1])
  usable_before(end - 1, pixels, distances) + if is_usable { 1 } else { 0 }
}

spec fn counts_as_usable(color: Rgb, distance: F32) -> Bool {
  is_black = color.red == 0.0 and color.green == 0.0 and color.blue == 0.0
  can_be_corrected(color, distance) and not is_black
}

// No two known distances are apart by both `min_span` and a quarter of the farther one.
pub spec fn is_flat(distances: [F32], min_span: F32) -> Bool {
  every near in distances {
    every far in distances {
      if has_distance(near) and has_distance(far) {
        far - near < min_span or far - near < far / 4.0
      }
    }
  }
}

pub spec fn fades_wherever_measured(water: Water) -> Bool {
  (if water.red.fade_rate is some(rate) { rate > 0.0 })
    and (if water.green.fade_rate is some(rate) { rate > 0.0 })
    and (if water.blue.fade_rate is some(rate) { rate > 0.0 })
}

// The pixel is as it was, and its mark says so, and whether its distance was known.
pub spec fn is_left_alone(before: Rgb, after: Rgb, mark: u8, distance: F32) -> Bool {
  identical(after, before) and mark == if has_distance(distance) { 128 } else { 192 }
}

// The pixel isn't marked as untouched, and each of its channels keeps the rules below.
pub spec fn is_safely_corrected(
  before: Rgb,
  after: Rgb,
  mark: u8,
  distance: F32,
  water: Water,
  limits: Limits,
  balance: WhiteBalance,
) -> Bool {
  mark < 64
    and keeps_rules(
      before.red,
      after.red,
      (mark & 1) != 0,
      (mark & 8) != 0,
      distance,
      water.red,
      water.reach,
      limits,
      balance.red,
    )
    and keeps_rules(
      before.green,
      after.green,
      (mark & 2) != 0,
      (mark & 16) != 0,
      distance,
      water.green,
      water.reach,
      limits,
      balance.green,
    )
    and keeps_rules(
      before.blue,
      after.blue,
      (mark & 4) != 0,
      (mark & 32) != 0,
      distance,
      water.blue,
      water.reach,
      limits,
      balance.blue,
    )
}

// The veil as README.md gives it. One that comes out negative or a NaN adds no light.
pub spec fn veil_light(veil: Veil, distance: F32) -> F32 {
  share_of_level = 1.0 - (-veil.rate * distance).exp()
  if veil.level * share_of_level > 0.0 { veil.level * share_of_level } else { 0.0 }
}

// The rules for one channel of a corrected pixel.
pub spec fn keeps_rules(
  before: F32,
  after: F32,
  is_unrecoverable: Bool,
  is_undercorrected: Bool,
  distance: F32,
  water: WaterChannel,
  reach: F32,
  limits: Limits,
  multiplier: F32,
) -> Bool {
  opaque

  signal = before - veil_light(water.veil, distance)
  is_valid = after.is_finite() and after >= 0.0
  is_within_limit = after == 0.0 or after <= before * limits.max_gain
  is_noise_marked = is_unrecoverable == (signal < limits.noise_floor)
  is_noise_not_amplified = not is_unrecoverable or after == 0.0 or after <= before
  is_unmeasured_not_boosted = water.fade_rate is not none or after == 0.0 or after <= before
  unbalanced = due_value(signal, due_path(distance, reach), water.fade_rate, limits)
  is_fully_corrected = distance <= reach
    and water.fade_rate is some(rate)
    and unbalanced == signal * (rate * distance).exp()
    and after == unbalanced * multiplier
  is_mask_honest = is_unrecoverable or is_undercorrected or is_fully_corrected

  // The rules above could be kept by turning the channel black and marking it. These can't.
  is_value_due =
    after == balanced_value(unbalanced, multiplier, signal, water.fade_rate is not none, limits)
  is_warning_earned = not is_undercorrected or (not is_unrecoverable and not is_fully_corrected)

  is_valid
    and is_within_limit
    and is_noise_marked
    and is_noise_not_amplified
    and is_unmeasured_not_boosted
    and is_mask_honest
    and is_value_due
    and is_warning_earned
}

// How much water a pixel is corrected for. Past the reach, that falls as fast as the distance
// grows.
pub spec fn due_path(distance: F32, reach: F32) -> F32 {
  if distance <= reach { return distance }

  excess = distance - reach
  if reach - excess > 0.0 { reach - excess } else { 0.0 }
}

// What a channel has to be before its white balance, if `signal` is left of it without the veil.
pub spec fn due_value(signal: F32, path: F32, fade_rate: F32?, limits: Limits) -> F32 {
  if signal <= 0.0 { return 0.0 }
  if signal < limits.noise_floor { return signal }

  rate = fade_rate else return signal
  boosted_value(signal, (rate * path).exp(), limits)
}

// A signal that's above the noise floor gets the gain that it needs, or else all that's allowed.
pub spec fn boosted_value(signal: F32, needed_gain: F32, limits: Limits) -> F32 {
  min(signal * due_gain(signal, needed_gain, limits), F32.max_value())
}

pub spec fn due_gain(signal: F32, needed_gain: F32, limits: Limits) -> F32 {
  rising = rising_gain(signal, limits)
  allowed = if rising < limits.max_gain { rising } else { limits.max_gain }
  gain = if needed_gain < allowed { needed_gain } else { allowed }
  if gain > 1.0 { gain } else { 1.0 }
}

// This is 1 at the noise floor, and the limit at twice the floor.
pub spec fn rising_gain(signal: F32, limits: Limits) -> F32 {
  1.0 + (limits.max_gain - 1.0) * (signal / limits.noise_floor - 1.0)
}

// A channel is multiplied by its white balance, except where that would be a forbidden boost.
pub spec fn balanced_value(
  unbalanced: F32,
  multiplier: F32,
  signal: F32,
  is_measured: Bool,
  limits: Limits,
) -> F32 {
  if multiplier <= 1.0 { return unbalanced * multiplier }
  if signal < limits.noise_floor or not is_measured { return unbalanced }

  min(unbalanced * multiplier, min(signal * limits.max_gain, F32.max_value()))
}

pub spec fn is_possible_balance(balance: WhiteBalance) -> Bool {
  is_possible_multiplier(balance.red)
    and is_possible_multiplier(balance.green)
    and is_possible_multiplier(balance.blue)
}

pub spec fn is_possible_multiplier(multiplier: F32) -> Bool {
  multiplier.is_finite() and multiplier > 0.0
}

// What a picture that was fitted has to have done with each of its pixels.
pub spec fn is_handled(
  before: Rgb,
  after: Rgb,
  mark: u8,
  distance: F32,
  water: Water,
  limits: Limits,
  balance: WhiteBalance,
) -> Bool {
  if can_be_corrected(before, distance) {
    is_safely_corrected(before, after, mark, distance, water, limits, balance)
  } else {
    is_left_alone(before, after, mark, distance)
  }
}

// No number is negative or not finite, and neither a fading nor the reach is 0.
pub spec fn is_possible_water(water: Water) -> Bool {
  is_possible_channel(water.red)
    and is_possible_channel(water.green)
    and is_possible_channel(water.blue)
    and water.reach.is_finite()
    and water.reach > 0.0
}

spec fn is_possible_channel(water: WaterChannel) -> Bool {
  water.veil.level.is_finite()
    and water.veil.level >= 0.0
    and water.veil.rate.is_finite()
    and water.veil.rate >= 0.0
    and if water.fade_rate is some(rate) { rate.is_finite() and rate > 0.0 }
}

// The exposure is positive and finite, and no level overflows when it's multiplied by that.
pub spec fn can_expose(water: Water, exposure: F32) -> Bool {
  exposure.is_finite() and exposure > 0.0 and has_finite_levels(exposed_water(water, exposure))
}

pub spec fn has_finite_levels(water: Water) -> Bool {
  water.red.veil.level.is_finite()
    and water.green.veil.level.is_finite()
    and water.blue.veil.level.is_finite()
}

// An exposure scales the levels, and nothing else.
pub spec fn exposed_water(water: Water, exposure: F32) -> Water {
  var exposed = water
  exposed.red.veil.level = water.red.veil.level * exposure
  exposed.green.veil.level = water.green.veil.level * exposure
  exposed.blue.veil.level = water.blue.veil.level * exposure
  exposed
}

// Over 3% of the usable pixels within the reach are too dark for the water.
pub spec fn is_too_dark_for(
  pixels: [Rgb],
  distances: [F32],
  water: Water,
  noise_floor: F32,
) -> Bool {
  require distances.size == pixels.size

  100 * dark_before(pixels.size, pixels, distances, water, noise_floor)
    > 3 * judged_before(pixels.size, pixels, distances, water.reach)
}

// How many of the first `end` pixels are usable, and within the reach.
pub spec fn judged_before(end: Size, pixels: [Rgb], distances: [F32], reach: F32) -> Int {
  require distances.size == pixels.size, end <= pixels.size

  if end == 0 { return 0 }

  is_judged = counts_as_usable(pixels[end - 1], distances[end - 1]) and distances[end - 1] <= reach
  judged_before(end - 1, pixels, distances, reach) + if is_judged { 1 } else { 0 }
}

// How many of those are below three quarters of their veil, less the noise floor, in some channel.
pub spec fn dark_before(
  end: Size,
  pixels: [Rgb],
  distances: [F32],
  water: Water,
  noise_floor: F32,
) -> Int {
  require distances.size == pixels.size, end <= pixels.size

  if end == 0 { return 0 }

  (color, distance) = (pixels[end - 1], distances[end - 1])
  is_dark = counts_as_usable(color, distance)
    and distance <= water.reach
    and (color.red < 0.75 * veil_light(water.red.veil, distance) - noise_floor
      or color.green < 0.75 * veil_light(water.green.veil, distance) - noise_floor
      or color.blue < 0.75 * veil_light(water.blue.veil, distance) - noise_floor)
  dark_before(end - 1, pixels, distances, water, noise_floor) + if is_dark { 1 } else { 0 }
}
