// Decides over which distances the reef itself was seen.

import ./bands { Band, brightness }
import ./picture { Channel }
import ./veil

// Open water lies behind a gap, at least this many times as far as the range before it.
const min_gap_ratio: F32 = 2.0

// Where a veil's rate times the distance is over this, it's within 0.04% of its level. The reef's
// light fades about as quickly as the veil grows, so next to none of it is left.
const complete_veil: F32 = 8.0

// Open water's typical pixel is at most this many times as bright as its darkest.
const max_open_water_contrast: F32 = 1.25

// Returns the bands that are nearer than open water. Sunlight gives that lighter and darker pixels,
// which would pass for a reef that never fades.
pub fn before_open_water(nearest_first: [Band], noise_floor: F32) -> [Band] {
  for i in 1..nearest_first.size {
    gap_end = min_gap_ratio * nearest_first[i - 1].typical.distance
    distance = nearest_first[i].typical.distance
    if distance < gap_end { continue }

    // The first band behind a gap may also hold the last few samples before it.
    if nearest_first[i..].any(band => band.darkest.distance >= gap_end and has_contrast(band)) {
      continue
    }

    // The other bands behind it are left out, since open water would outvote the reef.
    is_veil_complete = Channel.all.all(channel => {
      veil.fit(nearest_first[..i + 1], channel, noise_floor).rate * distance > complete_veil
    })

    if is_veil_complete { return nearest_first[..i] }
  }

  nearest_first
}

fn has_contrast(band: Band) -> Bool {
  brightness(band.typical) > max_open_water_contrast * brightness(band.darkest)
}
