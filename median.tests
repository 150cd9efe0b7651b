fn median_of(pairs: [(F32, F32)]) -> F32 {
  weighted_median(pairs.map(((value, reach)) => Estimate { value, reach }))
}

test "the median goes by weight, and is the lower value if the weight splits evenly" {
  expect median_of([(0.1, 2.0), (0.2, 3.0), (0.3, 6.0), (0.4, 6.0)]) == 0.3
  expect median_of([(0.4, 5.0), (0.3, 5.0), (0.2, 5.0), (0.1, 5.0)]) == 0.2
}

test "the greatest weight is cut to the second greatest, and no further" {
  expect median_of([(0.1, 20.0), (0.2, 16.0), (0.9, 1000.0)]) == 0.2
  expect median_of([(0.1, 1000.0), (0.2, 4.0), (0.3, 4.0), (0.4, 4.0), (0.5, 20.0)]) == 0.3
  expect median_of([(0.1, 1000.0), (0.2, 20.0), (0.3, 4.0), (0.4, 4.0), (0.5, 4.0)]) == 0.2
}

test "a reach that's tiny beside two others still keeps either from deciding" {
  (huge, tiny) =
    each((F32.max_value(), F32(20)), (F32(20), F32(1e-20)), (F32.max_value(), F32(1e-45)))
  expect median_of([(0.1, huge), (0.2, tiny), (0.3, huge)]) == 0.2
}

test "the order of 0 and -0 changes nothing" {
  (first, second) = each((F32(0), F32(-0.0)), (F32(-0.0), F32(0)))
  expect median_of([(first, 1.0), (second, 1.0), (0.5, 1.0)]).bits() == 0
}

// The proofs take a float's bits as they find them, so this shows that they're read rightly.
test "a weight is exactly its reach times 2^149" (bits: u32) {
  reach = each(
    F32(1e-45),
    F32.smallest_normal(),
    20.0,
    F32.max_value(),
    F32.from_bits(bits % 0x7f7f_ffff + 1),
  )
  expect big.Integer.from_float(F64(reach).ldexp(149)) == weight(reach).to_integer()
}

// Few values and reaches, so that they often tie.
type Small = Int where 1 <= it <= 6

// The rule as README.md gives it, in whole numbers.
fn plain_median(pairs: [(Small, Small)]) -> Int? {
  cap = pairs.map(pair => Int(pair.1)).sorted()[pairs.size - 2]
  total = pairs.sum(((_, reach)) => min(reach, cap))
  pairs
    .map(pair => Int(pair.0))
    .filter(
      limit => 2 * pairs.sum(((value, reach)) => if value <= limit { min(reach, cap) } else { 0 })
        >= total
    )
    .min()
}

test "the median is what a plain version gives, in any unit of distance" (
  first: [(Small, Small); 3],
  rest: List<(Small, Small)>,
) {
  pairs = rest + first
  unit = each(F32(1), F32.smallest_normal() / 4.0, F32(1).ldexp(120))
  found = median_of(pairs.map(((value, reach)) => (F32(value), F32(reach) * unit)))
  expect found.to_int() == plain_median(pairs)
}
