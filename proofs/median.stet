part of median

// In a sorted list, the median is the estimate that takes the running total to half of the weight.
proof fn splits_at(at: Int, by_value: [Estimate], cap: Int) {
  require 0 <= at < by_value.size, cap >= 0, by_value.sorted((a, b) => a.value < b.value)
  require every each in by_value { each.value >= 0.0 }
  require 2 * by_value[..at].sum(each => cut_weight(each, cap))
    < by_value.sum(each => cut_weight(each, cap))
  require 2 * by_value[..at + 1].sum(each => cut_weight(each, cap))
    >= by_value.sum(each => cut_weight(each, cap))

  claim splits_weight(by_value[at].value, by_value, cap)

  spec number = by_value[at].value

  // All the weight up to and including `at` is at or below the number.
  prove every each in by_value[..at + 1] { each.value <= number }

  // None from `at` on is below it.
  prove every each in by_value[at..] { each.value >= number }
}

// This names the cap that `is_median` says there is.
proof fn median_by_cap(number: F32, estimates: [Estimate], cap: Cap) {
  require is_second_greatest(cap.weight, estimates), splits_weight(number, estimates, cap.weight)

  claim is_median(number, estimates)
}
