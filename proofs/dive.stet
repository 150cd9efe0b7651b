// The steps behind what proved.stet says of `combine`.

part of proved

// One estimate never has half of the weight, since another has at least as much, and a third has
// some too.
proof fn one_is_outweighed(estimates: [Estimate], at: Int, cap: Int) {
  require estimates.size >= 3, 0 <= at < estimates.size, is_second_greatest(cap, estimates)
  require every each in estimates { each.reach > 0.0 }

  claim 2 * cut_weight(estimates[at], cap) < estimates.sum(each => cut_weight(each, cap))

  spec others = estimates.without(at)
  prove cap > 0
  if others.find_where(each => exact_weight(each.reach) >= cap) is some(heavy) {
    sum_without(others, heavy, each => cut_weight(each, cap))
    prove every each in others.without(heavy) { cut_weight(each, cap) >= 1 }
  }
}

// So it takes two estimates to make up the half on either side of a median.
proof fn two_on_each_side(value: F32, estimates: [Estimate]) {
  require estimates.size >= 3, is_median(value, estimates)
  require every each in estimates { each.value >= 0.0 and each.reach > 0.0 }

  claim estimates.count(each => each.value <= value) >= 2
  claim estimates.count(each => each.value >= value) >= 2

  prove every cap: Cap {
    if is_second_greatest(cap.weight, estimates) and splits_weight(value, estimates, cap.weight) {
      estimates.count(each => each.value <= value) >= 2
        and estimates.count(each => each.value >= value) >= 2
    }
  } by {
    two_on_each_side_for(cap.weight, value, estimates)
  }
}

proof fn two_on_each_side_for(cap: Int, value: F32, estimates: [Estimate]) {
  require estimates.size >= 3,
    is_second_greatest(cap, estimates),
    splits_weight(value, estimates, cap)
  require every each in estimates { each.value >= 0.0 and each.reach > 0.0 }

  claim estimates.count(each => each.value <= value) >= 2
  claim estimates.count(each => each.value >= value) >= 2

  prove cap > 0
  prove not value.is_nan()

  spec low = estimates.find_where(each => each.value <= value) else 0
  one_is_outweighed(estimates, low, cap)
  sum_without(estimates, low, each => if each.value <= value { cut_weight(each, cap) } else { 0 })
  prove estimates.without(low)
      .sum(each => if each.value <= value { cut_weight(each, cap) } else { 0 })
    > 0
  prove any each in estimates.without(low) { each.value <= value }
  counts_two(estimates, low, each => each.value <= value)

  spec high = estimates.find_where(each => each.value >= value) else 0
  one_is_outweighed(estimates, high, cap)
  sum_without(estimates, high, each => cut_weight(each, cap))
  sum_without(estimates, high, each => if each.value < value { cut_weight(each, cap) } else { 0 })
  prove estimates.without(high)
      .sum(each => if each.value < value { cut_weight(each, cap) } else { 0 })
    < estimates.without(high).sum(each => cut_weight(each, cap))
  prove any each in estimates.without(high) { each.value >= value }
  counts_two(estimates, high, each => each.value >= value)
}

proof fn counts_two(estimates: [Estimate], at: Int, passes: fn(Estimate) -> Bool) {
  require 0 <= at < estimates.size, passes(estimates[at])
  require any each in estimates.without(at) { passes(each) }

  claim estimates.count(passes) >= 2
}

proof fn estimates_are_valid(waters: [Water], number: Number) {
  require every water in waters { is_possible_water(water) }

  claim every each in estimates_of(waters, number) { each.value >= 0.0 and each.reach > 0.0 }
}

proof fn counts_agree(waters: [Water], number: Number, value: F32) {
  claim estimates_of(waters, number).count(each => each.value <= value)
    == waters.count(water => number_of(water, number) is some(own) and own <= value)
  claim estimates_of(waters, number).count(each => each.value >= value)
    == waters.count(water => number_of(water, number) is some(own) and own >= value)
}

// The same estimates have only one second greatest weight, and only one median.
proof fn median_is_unique(a: [Estimate], b: [Estimate], of_a: F32, of_b: F32) {
  require is_permutation(a, b), is_median(of_a, a), is_median(of_b, b)

  claim of_a == of_b

  prove every cap: Cap {
    if is_second_greatest(cap.weight, a) and splits_weight(of_a, a, cap.weight) { of_a == of_b }
  } by {
    prove every other: Cap {
      if is_second_greatest(other.weight, b) and splits_weight(of_b, b, other.weight) {
        of_a == of_b
      }
    } by {
      cap_is_unique(a, cap.weight, other.weight)

      // Neither median is below the other.
      split_is_unique(a, cap.weight, of_a, of_b)
      split_is_unique(a, cap.weight, of_b, of_a)
    }
  }
}

proof fn cap_is_unique(estimates: [Estimate], a: Int, b: Int) {
  require is_second_greatest(a, estimates), is_second_greatest(b, estimates)

  claim a == b and a >= 0
}

proof fn split_is_unique(estimates: [Estimate], cap: Int, a: F32, b: F32) {
  require cap >= 0, splits_weight(a, estimates, cap), splits_weight(b, estimates, cap)

  claim not a < b and not a.is_nan()
}

proof fn estimates_follow_order(a: [Water], b: [Water], number: Number) {
  require is_permutation(a, b)

  claim is_permutation(estimates_of(a, number), estimates_of(b, number))

  estimates_by_filter(a, number)
}

// The prover follows a permutation through `filter` and `map`, but not through `filter_map`.
proof fn estimates_by_filter(waters: [Water], number: Number) {
  claim identical(
    estimates_of(waters, number),
    waters
      .filter(water => number_of(water, number) is not none)
      .map(water => Estimate { value: number_of(water, number) else 0.0, reach: water.reach }),
  )
}
