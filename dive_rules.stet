// The terms in which the rules for combining a dive's waters are claimed. As in rules.stet, they're
// written apart from the code that they judge.

import big
import ./dive { Measurement }
import ./median { Estimate }
import ./picture { Channel }
import ./rules { has_finite_levels }
import ./water { Water, WaterChannel }

// A reach times 2^149, as IEEE 754 defines it, so that sums of reaches are exact.
pub spec fn exact_weight(reach: F32) -> Int {
  claim result >= 0
  claim if reach > 0.0 { result > 0 }

  (exponent, fraction) = (Int(reach.bits()) / 0x80_0000, Int(reach.bits()) % 0x80_0000)
  if exponent == 0 { fraction } else { (0x80_0000 + fraction) * big.power(2, exponent - 1) }
}

pub spec fn is_second_greatest(cap: Int, estimates: [Estimate]) -> Bool {
  estimates.count(estimate => exact_weight(estimate.reach) > cap) <= 1
    and estimates.count(estimate => exact_weight(estimate.reach) >= cap) >= 2
}

pub spec fn cut_weight(estimate: Estimate, cap: Int) -> Int {
  min(exact_weight(estimate.reach), cap)
}

// At least half of the weight is at or below `number`, and less than half is below it.
pub spec fn splits_weight(number: F32, estimates: [Estimate], cap: Int) -> Bool {
  total = estimates.sum(each => cut_weight(each, cap))
  at_or_below = estimates.sum(each => if each.value <= number { cut_weight(each, cap) } else { 0 })
  below = estimates.sum(each => if each.value < number { cut_weight(each, cap) } else { 0 })
  2 * below < total <= 2 * at_or_below
}

pub spec data Cap { weight: Int }

// `number` is the weighted median, once the greatest weight is cut to the second greatest.
pub spec fn is_median(number: F32, estimates: [Estimate]) -> Bool {
  opaque

  any cap: Cap {
    is_second_greatest(cap.weight, estimates) and splits_weight(number, estimates, cap.weight)
  }
}

// Each of a water's ten numbers.
pub type Number = level(Channel) | rate(Channel) | fading(Channel) | reach

// It's none for a fading that wasn't measured.
pub spec fn number_of(water: Water, number: Number) -> F32? {
  match number {
    :level(channel) => channel_of(water, channel).veil.level
    :rate(channel) => channel_of(water, channel).veil.rate
    :fading(channel) => channel_of(water, channel).fade_rate
    :reach => water.reach
  }
}

spec fn channel_of(water: Water, channel: Channel) -> WaterChannel {
  if channel is :red { water.red } else if channel is :green { water.green } else { water.blue }
}

// This has an estimate for each water that measured the number.
pub spec fn estimates_of(waters: [Water], number: Number) -> [Estimate] {
  waters.filter_map(water => number_of(water, number)
    .map(value => Estimate { value, reach: water.reach }))
}

// The number is the median of the waters that measured it, or unmeasured if fewer than three did.
pub spec fn is_settled(found: F32?, estimates: [Estimate]) -> Bool {
  if found is some(value) {
    estimates.size >= 3 and is_median(value, estimates)
  } else {
    estimates.size < 3
  }
}

pub spec fn is_combined(dive: Water, waters: [Water]) -> Bool {
  every number: Number {
    is_settled(number_of(dive, number), estimates_of(waters, number))
  }
}

// The measured water with its levels divided by its exposure.
pub spec fn unexposed_water(measurement: Measurement) -> Water {
  var water = measurement.water
  water.red.veil.level = water.red.veil.level / measurement.exposure
  water.green.veil.level = water.green.veil.level / measurement.exposure
  water.blue.veil.level = water.blue.veil.level / measurement.exposure
  water
}

// The exposure is positive and finite, and no level overflows when it's divided by that.
pub spec fn can_unexpose(measurement: Measurement) -> Bool {
  measurement.exposure.is_finite()
    and measurement.exposure > 0.0
    and has_finite_levels(unexposed_water(measurement))
}
