// What follows from the value that `restore` is proved to give a channel above the noise floor,
// before its white balance, and from the medians that `combine` is proved to give.
// These don't repeat the formulas, so they'd catch a slip that's in both the code and the rule.

part proofs/dive

import ./boost { Limits }
import ./dive { Measurement }
import ./dive_rules {
  Cap, Number, cut_weight, estimates_of, exact_weight, is_median, is_second_greatest, is_settled,
  number_of, splits_weight, unexposed_water,
}
import ./median { Estimate }
import ./picture { Rgb }
import ./reefcolor { Settings, combine, measure }
import ./rules {
  balanced_value, boosted_value, due_gain, is_possible_balance, is_possible_water, rising_gain,
}
import ./water { Water }
import ./white_balance { WhiteBalance }

// A channel loses nothing but its veil, and gets no more than the water took.
pub proof fn neither_dimmed_nor_overcorrected(signal: F32, needed_gain: F32, limits: Limits) {
  require limits.noise_floor <= signal <= F32.max_value()

  spec value = boosted_value(signal, needed_gain, limits)
  claim value >= signal
  claim if needed_gain >= 1.0 { value <= signal * needed_gain }

  products_keep_order(signal, signal, due_gain(signal, needed_gain, limits), needed_gain)
}

// Noise that has only just cleared the floor doesn't become a bright speck.
pub proof fn noise_makes_no_specks(signal: F32, needed_gain: F32, limits: Limits) {
  require 1e-12 <= limits.noise_floor <= 1e12, limits.max_gain <= 1e6
  require limits.noise_floor <= signal <= 1.1 * limits.noise_floor

  claim boosted_value(signal, needed_gain, limits)
    <= signal * (1.001 + 0.101 * (limits.max_gain - 1.0))
}

// From just over twice the noise floor, only the limit holds a channel back.
pub proof fn clear_signal_gets_its_gain(signal: F32, needed_gain: F32, limits: Limits) {
  require 1e-12 <= limits.noise_floor <= 1e12, limits.max_gain <= 1e6
  require 2.01 * limits.noise_floor <= signal <= 1e12, needed_gain >= 1.0

  claim boosted_value(signal, needed_gain, limits) == signal * min(needed_gain, limits.max_gain)

  prove signal / limits.noise_floor - 1.0 >= 1.009
  prove rising_gain(signal, limits) >= limits.max_gain by { cases limits.max_gain == 1.0 }
  prove signal * due_gain(signal, needed_gain, limits) <= 1e19
}

// A fish's markings keep their order, so the rise in gain can't turn light and dark around.
pub proof fn brighter_stays_brighter(dim: F32, bright: F32, needed_gain: F32, limits: Limits) {
  require limits.noise_floor <= dim <= bright <= F32.max_value()

  claim boosted_value(dim, needed_gain, limits) <= boosted_value(bright, needed_gain, limits)

  spec low = dim / limits.noise_floor - 1.0
  spec high = bright / limits.noise_floor - 1.0
  prove 1.0 <= dim / limits.noise_floor <= bright / limits.noise_floor
  prove 0.0 <= low <= high
  prove not (limits.max_gain - 1.0) * low > (limits.max_gain - 1.0) * high
  prove not rising_gain(dim, limits) > rising_gain(bright, limits)
  prove due_gain(dim, needed_gain, limits) <= due_gain(bright, needed_gain, limits)
  products_keep_order(
    dim,
    bright,
    due_gain(dim, needed_gain, limits),
    due_gain(bright, needed_gain, limits),
  )
}

proof fn products_keep_order(a: F32, b: F32, gain_a: F32, gain_b: F32) {
  claim if 0.0 < a <= b and 1.0 <= gain_a <= gain_b { a * gain_a <= b * gain_b }

  prove if 0.0 < a <= b and 1.0 <= gain_a { a * gain_a <= b * gain_a }
  prove if 0.0 < b and 1.0 <= gain_a <= gain_b { b * gain_a <= b * gain_b }
}

// A multiplier of 1 changes no channel, whatever else is true of it.
pub proof fn default_balance_changes_nothing(
  unbalanced: F32,
  signal: F32,
  is_measured: Bool,
  limits: Limits,
) {
  require unbalanced.is_finite()

  claim balanced_value(unbalanced, 1.0, signal, is_measured, limits) == unbalanced
}

// A valid balance changes neither the water that's measured nor the reason why there's none. And
// `restore` claims to return what `measure` does.
pub proof fn balance_has_no_say_in_measuring(
  pixels: [Rgb],
  distances: [F32],
  settings: Settings,
  white_balance: WhiteBalance,
) {
  require is_possible_balance(white_balance)

  claim if measure(pixels, distances, settings) returns outcome {
    measure(pixels, distances, Settings { ..settings, white_balance }) returns other
      and identical(other, outcome)
  }
}

// Whichever water is left out, each of the dive's numbers lies within those of the others.
pub proof fn no_one_picture_decides(measurements: [Measurement], left_out: Size, number: Number) {
  require left_out < measurements.size

  spec waters = measurements.map(each => unexposed_water(each))
  spec others = waters.without(left_out)
  claim if combine(measurements) returns dive and number_of(dive, number) is some(value) {
    (any other in others { number_of(other, number) is some(own) and own <= value })
      and (any other in others { number_of(other, number) is some(own) and own >= value })
  }

  if combine(measurements) returns dive and number_of(dive, number) is some(value) {
    prove is_settled(value, estimates_of(waters, number))
    prove every water in waters { is_possible_water(water) }
    estimates_are_valid(waters, number)
    two_on_each_side(value, estimates_of(waters, number))
    counts_agree(waters, number, value)
    prove others.count(water => number_of(water, number) is some(own) and own <= value) >= 1
    prove others.count(water => number_of(water, number) is some(own) and own >= value) >= 1
  }
}

// The order of a dive's pictures changes none of its numbers.
pub proof fn order_changes_nothing(a: [Measurement], b: [Measurement], number: Number) {
  require is_permutation(a, b)

  claim if combine(a) returns one and combine(b) returns other {
    number_of(one, number) == number_of(other, number)
  }

  spec waters_a = a.map(each => unexposed_water(each))
  spec waters_b = b.map(each => unexposed_water(each))
  if combine(a) returns one and combine(b) returns other {
    estimates_follow_order(waters_a, waters_b, number)
    if number_of(one, number) is some(x) and number_of(other, number) is some(y) {
      median_is_unique(estimates_of(waters_a, number), estimates_of(waters_b, number), x, y)
    }
  }
}
