// Checks a picture against a water that wasn't fitted to it. Even a black shadow has the whole veil
// over it, so a picture that's darker than that was taken in other water, or at another exposure.

import ./picture { Rgb, is_usable }
import ./rules { dark_before, is_too_dark_for, judged_before }
import ./water { Veil, Water }

// A fitted veil is a little off, and the light changes from one picture to the next.
const min_share_of_veil: F32 = 0.75

// A few pixels have a wrong distance, and so seem to be darker than their veil.
const max_dark_percent = 3

// Whether too many of the usable pixels within the water's reach are darker than its veil.
pub simd fn is_too_dark(pixels: [Rgb], distances: [F32], water: Water, noise_floor: F32) -> Bool {
  require distances.size == pixels.size

  claim result == is_too_dark_for(pixels, distances, water, noise_floor)

  var judged = 0, dark = 0
  for i in 0..pixels.size {
    invariant judged == judged_before(i, pixels, distances, water.reach)
    invariant dark == dark_before(i, pixels, distances, water, noise_floor)

    (color, distance) = (pixels[i], distances[i])
    red = is_below_veil(color.red, distance, water.red.veil, noise_floor)
    green = is_below_veil(color.green, distance, water.green.veil, noise_floor)
    blue = is_below_veil(color.blue, distance, water.blue.veil, noise_floor)
    is_judged = is_usable(color, distance) and distance <= water.reach
    judged += if is_judged { 1 } else { 0 }
    dark += if is_judged and (red or green or blue) { 1 } else { 0 }
  }

  100 * dark > max_dark_percent * judged
}

inline fn is_below_veil(value: F32, distance: F32, veil: Veil, noise_floor: F32) -> Bool {
  value < min_share_of_veil * veil.at(distance) - noise_floor
}
