// Settles on one number for a dive, from what each of its pictures measured.
//
// Unlike votes.stet, this adds up its weights exactly. In floats, two huge reaches would round the
// rest away, and then one picture could have half of the weight.

part proofs/median

import big { Nat }
import ./dive_rules { cut_weight, exact_weight, is_median, is_second_greatest, splits_weight, Cap }

// A number that one picture measured, and the reach of that picture's water.
pub data Estimate { value: F32, reach: F32 }

// Of two, one would always have half of the weight.
pub const min_estimates = 3

// Returns the least value that has at least half of the weight at or below it. An estimate's weight
// is its reach, except that the greatest is cut to the second greatest.
pub fn weighted_median(estimates: [Estimate]) -> F32 {
  require estimates.size >= min_estimates
  require estimates.all(each => each.value >= 0.0 and each.reach > 0.0)

  claim is_median(result, estimates)

  cap = second_greatest_weight(estimates)
  var by_value = copy estimates
  by_value.sort_by(estimate => estimate.value)

  var total = Nat.zero()
  for i, estimate in by_value {
    invariant total.value() == by_value[..i].sum(each => cut_weight(each, cap.value()))

    total = total.add(weight_up_to(cap, estimate))
  }

  var so_far = Nat.zero()
  for i, estimate in by_value {
    invariant so_far.value() == by_value[..i].sum(each => cut_weight(each, cap.value()))
    invariant 2 * so_far.value() < total.value()

    so_far = so_far.add(weight_up_to(cap, estimate))

    // 0 and -0 tie, so without `abs` their order would pick the sign.
    if so_far.add(so_far).compare(total) >= 0 {
      proof splits_at(i, by_value, cap.value())
      prove splits_weight(estimate.value, estimates, cap.value())
      proof median_by_cap(estimate.value.abs(), estimates, Cap { weight: cap.value() })
      return estimate.value.abs()
    }
  }

  panic("all of the weight is less than half of it")
}

fn second_greatest_weight(estimates: [Estimate]) -> Nat {
  require estimates.size >= 2

  claim is_second_greatest(result.value(), estimates)

  var greatest = Nat.zero(), second = Nat.zero()
  for i, estimate in estimates {
    invariant every each in estimates[..i] { exact_weight(each.reach) <= greatest.value() }
    invariant estimates[..i].count(each => exact_weight(each.reach) > second.value()) <= 1
    invariant estimates[..i].count(each => exact_weight(each.reach) >= greatest.value())
      >= min(i, 1)
    invariant estimates[..i].count(each => exact_weight(each.reach) >= second.value()) >= min(i, 2)
    invariant if i < 2 { second.value() == 0 }
    invariant if i < 1 { greatest.value() == 0 }

    next = weight(estimate.reach)
    if next.compare(greatest) > 0 {
      second = replace(edit greatest, next)
    } else if next.compare(second) > 0 {
      second = next
    }
  }

  second
}

fn weight_up_to(cap: Nat, estimate: Estimate) -> Nat {
  claim result.value() == cut_weight(estimate, cap.value())

  full = weight(estimate.reach)
  if full.compare(cap) > 0 { cap } else { full }
}

// Returns the reach as a whole number of 2^-149, which is the least step between two F32s.
fn weight(reach: F32) -> Nat {
  claim result.value() == exact_weight(reach)

  exponent = Int(reach.bits() >> 23)
  fraction = u64(reach.bits() & 0x7f_ffff)
  if exponent == 0 {
    Nat.from_u64(fraction)
  } else {
    Nat.from_u64(fraction + 0x80_0000).shl(exponent - 1)
  }
}
