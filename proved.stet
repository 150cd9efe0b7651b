// What follows from the value that `restore` is proved to give a channel above the noise floor.
// These don't repeat its formula, so they'd catch a slip that's in both the code and the rule.

import ./boost { Limits }
import ./rules { boosted_value, due_gain, rising_gain }

// A channel loses nothing but its veil, and gets no more than the water took.
pub proof fn neither_dimmed_nor_overcorrected(signal: F32, needed_gain: F32, limits: Limits) {
  require limits.noise_floor <= signal <= F32.max_value()

  spec value = boosted_value(signal, needed_gain, limits)
  claim value >= signal
  claim if needed_gain >= 1.0 { value <= signal * needed_gain }

  products_keep_order(signal, signal, due_gain(signal, needed_gain, limits), needed_gain)
}

// Noise that has only just cleared the floor doesn't become a bright speck.
pub proof fn noise_makes_no_specks(signal: F32, needed_gain: F32, limits: Limits) {
  require 1e-12 <= limits.noise_floor <= 1e12, limits.max_gain <= 1e6
  require limits.noise_floor <= signal <= 1.1 * limits.noise_floor

  claim boosted_value(signal, needed_gain, limits)
    <= signal * (1.001 + 0.101 * (limits.max_gain - 1.0))
}

// From just over twice the noise floor, only the limit holds a channel back.
pub proof fn clear_signal_gets_its_gain(signal: F32, needed_gain: F32, limits: Limits) {
  require 1e-12 <= limits.noise_floor <= 1e12, limits.max_gain <= 1e6
  require 2.01 * limits.noise_floor <= signal <= 1e12, needed_gain >= 1.0

  claim boosted_value(signal, needed_gain, limits) == signal * min(needed_gain, limits.max_gain)

  prove signal / limits.noise_floor - 1.0 >= 1.009
  prove rising_gain(signal, limits) >= limits.max_gain by { cases limits.max_gain == 1.0 }
  prove signal * due_gain(signal, needed_gain, limits) <= 1e19
}

// A fish's markings keep their order, so the rise in gain can't turn light and dark around.
pub proof fn brighter_stays_brighter(dim: F32, bright: F32, needed_gain: F32, limits: Limits) {
  require limits.noise_floor <= dim <= bright <= F32.max_value()

  claim boosted_value(dim, needed_gain, limits) <= boosted_value(bright, needed_gain, limits)

  spec low = dim / limits.noise_floor - 1.0
  spec high = bright / limits.noise_floor - 1.0
  prove 1.0 <= dim / limits.noise_floor <= bright / limits.noise_floor
  prove 0.0 <= low <= high
  prove not (limits.max_gain - 1.0) * low > (limits.max_gain - 1.0) * high
  prove not rising_gain(dim, limits) > rising_gain(bright, limits)
  prove due_gain(dim, needed_gain, limits) <= due_gain(bright, needed_gain, limits)
  products_keep_order(
    dim,
    bright,
    due_gain(dim, needed_gain, limits),
    due_gain(bright, needed_gain, limits),
  )
}

proof fn products_keep_order(a: F32, b: F32, gain_a: F32, gain_b: F32) {
  claim if 0.0 < a <= b and 1.0 <= gain_a <= gain_b { a * gain_a <= b * gain_b }

  prove if 0.0 < a <= b and 1.0 <= gain_a { a * gain_a <= b * gain_a }
  prove if 0.0 < b and 1.0 <= gain_a <= gain_b { b * gain_a <= b * gain_b }
}
