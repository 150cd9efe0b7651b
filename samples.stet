// Picks the pixels that the water is fitted to.

import random
import ./picture { Rgb, is_known, is_usable }
import ./rules { usable_before, usable_count }

pub data Sample { color: Rgb, distance: F32 }

// Returns about `wanted` of the usable pixels, or all of them if there are no more, nearest first.
// No others count, so a sparse distance map gives as many samples as a dense one.
pub fn pick(pixels: [Rgb], distances: [F32], wanted: Int) -> List<Sample> {
  require distances.size == pixels.size, wanted > 0

  claim every sample in result {
    is_known(sample.distance) and any distance in distances { identical(distance, sample.distance) }
  }

  // Usable pixels are left out only if there are plenty, so few samples mean few pixels.
  claim result.size <= usable_count(pixels, distances)
  claim result.size == usable_count(pixels, distances) or 3 * result.size >= wanted

  mean_skip = max(count_usable(pixels, distances).ceil_div(wanted) - 1, 0)

  // Even skips could line up with the rows, and see only a few columns. The seed is fixed so that
  // the same picture always gets the same correction.
  var skips = random.new(0), to_skip = 0, samples = List<Sample>()
  for i, distance in distances {
    // Each sample stands for itself and the pixels that are skipped after it.
    invariant 0 <= to_skip <= 2 * mean_skip
    invariant usable_before(i, pixels, distances) + to_skip <= samples.size * (2 * mean_skip + 1)

    if not is_usable(pixels[i], distance) { continue }
    if to_skip > 0 {
      to_skip -= 1
    } else {
      samples.push(Sample { color: pixels[i], distance })
      to_skip = skips.between(0, 2 * mean_skip)
    }
  }

  samples.sort_by_int(sample => sample.distance.ordered_bits())
  samples
}

simd fn count_usable(pixels: [Rgb], distances: [F32]) -> Size {
  require distances.size == pixels.size

  claim result == usable_count(pixels, distances)

  var count = 0
  for i in 0..pixels.size {
    count += if is_usable(pixels[i], distances[i]) { 1 } else { 0 }
  }

  count
}

// Leaves out the nearest and the farthest 2% of the samples, so that a few wrong distances neither
// make a flat wall look deep nor bend the fit.
pub fn without_strays(nearest_first: [Sample]) -> [Sample] {
  strays = nearest_first.size / 50
  nearest_first[strays..nearest_first.size - strays]
}
