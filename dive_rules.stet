// The terms in which the rules for combining a dive's waters are claimed. As in rules.stet, they're
// written apart from the code that they judge.

import big
import ./median { Estimate }

// A reach times 2^149, as IEEE 754 defines it, so that sums of reaches are exact.
pub spec fn exact_weight(reach: F32) -> Int {
  claim result >= 0
  claim if reach > 0.0 { result > 0 }

  (exponent, fraction) = (Int(reach.bits()) / 0x80_0000, Int(reach.bits()) % 0x80_0000)
  if exponent == 0 { fraction } else { (0x80_0000 + fraction) * big.power(2, exponent - 1) }
}

pub spec fn is_second_greatest(cap: Int, estimates: [Estimate]) -> Bool {
  estimates.count(estimate => exact_weight(estimate.reach) > cap) <= 1
    and estimates.count(estimate => exact_weight(estimate.reach) >= cap) >= 2
}

pub spec fn cut_weight(estimate: Estimate, cap: Int) -> Int {
  min(exact_weight(estimate.reach), cap)
}

// At least half of the weight is at or below `number`, and less than half is below it.
pub spec fn splits_weight(number: F32, estimates: [Estimate], cap: Int) -> Bool {
  total = estimates.sum(each => cut_weight(each, cap))
  at_or_below = estimates.sum(each => if each.value <= number { cut_weight(each, cap) } else { 0 })
  below = estimates.sum(each => if each.value < number { cut_weight(each, cap) } else { 0 })
  2 * below < total <= 2 * at_or_below
}

pub spec data Cap { weight: Int }

// `number` is the weighted median, once the greatest weight is cut to the second greatest.
pub spec fn is_median(number: F32, estimates: [Estimate]) -> Bool {
  any cap: Cap {
    is_second_greatest(cap.weight, estimates) and splits_weight(number, estimates, cap.weight)
  }
}
