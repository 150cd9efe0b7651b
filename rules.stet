// The terms in which the rules of NOTES.md are claimed. They're written apart from the code that
// they judge, down to the mask's bits, so that one slip can't change both.

import ./boost { Limits }
import ./picture { Rgb }
import ./water { Veil, Water, WaterChannel }

pub spec fn has_distance(distance: F32) -> Bool { distance.is_finite() and distance > 0.0 }

pub spec fn can_be_corrected(color: Rgb, distance: F32) -> Bool {
  has_distance(distance)
    and color.red.is_finite()
    and color.green.is_finite()
    and color.blue.is_finite()
}

// No two known distances are as much as `min_span` apart.
pub spec fn is_flat(distances: [F32], min_span: F32) -> Bool {
  every near in distances {
    every far in distances {
      if has_distance(near) and has_distance(far) { far - near < min_span }
    }
  }
}

// The pixel is as it was, and its mark says so, and whether its distance was known.
pub spec fn is_left_alone(before: Rgb, after: Rgb, mark: u8, distance: F32) -> Bool {
  identical(after, before) and mark == if has_distance(distance) { 128 } else { 192 }
}

// The pixel isn't marked as untouched, and each of its channels keeps the rules below.
pub spec fn is_safely_corrected(
  before: Rgb,
  after: Rgb,
  mark: u8,
  distance: F32,
  water: Water,
  limits: Limits,
) -> Bool {
  mark < 64
    and keeps_rules(
      before.red,
      after.red,
      (mark & 1) != 0,
      (mark & 8) != 0,
      distance,
      water.red,
      limits,
    )
    and keeps_rules(
      before.green,
      after.green,
      (mark & 2) != 0,
      (mark & 16) != 0,
      distance,
      water.green,
      limits,
    )
    and keeps_rules(
      before.blue,
      after.blue,
      (mark & 4) != 0,
      (mark & 32) != 0,
      distance,
      water.blue,
      limits,
    )
}

// The veil as README.md gives it. One that comes out negative or a NaN adds no light.
pub spec fn veil_light(veil: Veil, distance: F32) -> F32 {
  share_of_level = 1.0 - (-veil.rate * distance).exp()
  if veil.level * share_of_level > 0.0 { veil.level * share_of_level } else { 0.0 }
}

// The rules for one channel of a corrected pixel.
pub spec fn keeps_rules(
  before: F32,
  after: F32,
  is_unrecoverable: Bool,
  is_undercorrected: Bool,
  distance: F32,
  water: WaterChannel,
  limits: Limits,
) -> Bool {
  opaque

  signal = before - veil_light(water.veil, distance)
  is_valid = after.is_finite() and after >= 0.0
  is_within_limit = after == 0.0 or after <= before * limits.max_gain
  is_noise_marked = is_unrecoverable == (signal < limits.noise_floor)
  is_noise_not_amplified = not is_unrecoverable or after == 0.0 or after <= before
  is_mask_honest = is_unrecoverable
    or is_undercorrected
    or (water.fade_rate is some(rate) and after == signal * (rate * distance).exp())

  is_valid and is_within_limit and is_noise_marked and is_noise_not_amplified and is_mask_honest
}

// What a picture that was fitted has to have done with each of its pixels.
pub spec fn is_handled(
  before: Rgb,
  after: Rgb,
  mark: u8,
  distance: F32,
  water: Water,
  limits: Limits,
) -> Bool {
  if can_be_corrected(before, distance) {
    is_safely_corrected(before, after, mark, distance, water, limits)
  } else {
    is_left_alone(before, after, mark, distance)
  }
}
