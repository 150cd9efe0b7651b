// Decides how far one channel of one pixel may be boosted. The rules about noise and the limit are
// all here, and hold whatever the fit has come up with.

import ./rules { balanced_value, boosted_value, is_possible_multiplier }

pub type NoiseFloor = F32 where 0.0 < it <= F32.max_value()
pub type MaxGain = F32 where 1.0 <= it <= F32.max_value()

pub data Limits { noise_floor: NoiseFloor, max_gain: MaxGain }

// A channel's new value, and what the mask has to say about it.
pub data Boosted { value: F32, is_unrecoverable: Bool, is_undercorrected: Bool }

// Multiplies `signal`, which is a channel without its veil, by as much of `needed_gain` as is safe.
pub inline fn boost(signal: F32, needed_gain: F32, limits: Limits) -> Boosted {
  claim 0.0 <= result.value <= F32.max_value()
  claim result.is_unrecoverable == not signal >= limits.noise_floor
  claim if result.is_unrecoverable and signal > 0.0 { result.value == signal }
  claim if needed_gain == 1.0 and 0.0 < signal <= F32.max_value() { result.value == signal }
  claim if signal <= 0.0 { result.value == 0.0 }
  claim if signal > 0.0 { result.value <= signal * limits.max_gain }

  claim if limits.noise_floor <= signal <= F32.max_value() {
    result.value == boosted_value(signal, needed_gain, limits)
  }

  // A channel that's above the noise floor is marked exactly when it didn't get what it needed.
  claim result.is_undercorrected
    == (not result.is_unrecoverable and result.value != signal * needed_gain)

  is_unrecoverable = not signal >= limits.noise_floor
  safe_gain = lesser(needed_gain, allowed_gain(signal, limits))

  // A fitted fading never calls for a gain below 1. The test is there so that no fit, however
  // wrong, can dim a pixel.
  gain = if not is_unrecoverable and safe_gain > 1.0 { safe_gain } else { 1.0 }
  prove 1.0 <= gain <= limits.max_gain
  product = signal * gain
  prove if signal > 0.0 { signal <= product <= signal * limits.max_gain }
  value = if product > 0.0 { lesser(product, F32.max_value()) } else { 0.0 }
  is_undercorrected = not is_unrecoverable and value != signal * needed_gain
  Boosted { value, is_unrecoverable, is_undercorrected }
}

// Multiplies what `boost` made of `signal` by the channel's white balance, as far as is safe. A
// channel that `boost` had to leave without any gain may be dimmed, but not brightened.
pub inline fn balanced(
  boosted: Boosted,
  multiplier: F32,
  signal: F32,
  is_fade_known: Bool,
  limits: Limits,
) -> Boosted {
  // This is true of what `boost` returns for any signal but a NaN.
  spec is_safe = 0.0 <= boosted.value <= F32.max_value()
    and boosted.is_unrecoverable == (signal < limits.noise_floor)
    and (boosted.is_unrecoverable or boosted.value <= signal * limits.max_gain)
  claim if is_safe and is_possible_multiplier(multiplier) {
    result.value == balanced_value(boosted.value, multiplier, signal, is_fade_known, limits)
      and 0.0 <= result.value <= F32.max_value()
      and (result.value <= boosted.value
        or (is_fade_known
          and not boosted.is_unrecoverable
          and result.value <= signal * limits.max_gain))
      and result.is_undercorrected
        == (boosted.is_undercorrected
          or (not boosted.is_unrecoverable and result.value != boosted.value * multiplier))
  }

  claim result.is_unrecoverable == boosted.is_unrecoverable

  ceiling = if is_fade_known and not boosted.is_unrecoverable {
    lesser(signal * limits.max_gain, F32.max_value())
  } else {
    boosted.value
  }

  wanted = boosted.value * multiplier
  proof dims_or_brightens(boosted.value, multiplier)
  is_held_back = not boosted.is_unrecoverable and wanted > ceiling
  Boosted {
    ..boosted,
    value: lesser(wanted, ceiling),
    is_undercorrected: boosted.is_undercorrected or is_held_back,
  }
}

proof fn dims_or_brightens(value: F32, multiplier: F32) {
  claim if 0.0 <= value <= F32.max_value() and 0.0 < multiplier <= 1.0 {
    0.0 <= value * multiplier <= value
  }

  claim if 0.0 <= value <= F32.max_value() and 1.0 <= multiplier <= F32.max_value() {
    value * multiplier >= value
  }
}

// Rises from 1 at the noise floor to the limit at twice the floor. With a step in its place, each
// grain of noise that just cleared the floor would become a bright speck.
inline fn allowed_gain(signal: F32, limits: Limits) -> F32 {
  clearance = signal / limits.noise_floor - 1.0
  lesser(1.0 + (limits.max_gain - 1.0) * clearance, limits.max_gain)
}

// Unlike `min`, this is one vector instruction, and it returns `bound` if `x` is a NaN.
inline fn lesser(x: F32, bound: F32) -> F32 {
  if x < bound { x } else { bound }
}
