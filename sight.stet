// Decides over which distances the reef itself was seen.

import ./bands { Band, brightness }
import ./samples { Sample }

// Open water lies behind a gap, at least this many times as far as the range before it.
const min_gap_ratio: F32 = 2.0

// Open water's typical pixel is at most this many times as bright as its darkest.
const max_open_water_contrast: F32 = 1.2

// A shadow is at most this many times as bright as open water, if it's pale with haze.
const max_shadow_brightness: F32 = 1.05

// Where a veil's rate times the distance is over this, it's within 0.04% of its level. The reef's
// light fades about as quickly as the veil grows, so next to none of it is left.
const complete_veil: F32 = 8.0

// Returns the bands that are nearer than open water. Sunlight gives that lighter and darker pixels,
// which would pass for a reef that never fades.
pub fn before_open_water(nearest_first: [Band]) -> [Band] {
  for i in 1..nearest_first.size {
    gap_end = min_gap_ratio * nearest_first[i - 1].typical.distance
    if nearest_first[i].typical.distance < gap_end { continue }

    // The first band behind a gap may also hold the last few samples before it. So it's judged only
    // if there's no other, and if those aren't its darkest.
    behind = nearest_first[min(i + 1, nearest_first.size - 1)..]
    if behind.any(band => band.darkest.distance >= gap_end and has_contrast(band)) { continue }
    if is_veil_complete_at(behind[0].typical, nearest_first[..i]) { return nearest_first[..i] }
  }

  nearest_first
}

fn has_contrast(band: Band) -> Bool {
  brightness(band.typical) > max_open_water_contrast * brightness(band.darkest)
}

// Whether most shadows in front are as pale as they'd be under a veil that's complete at `far`.
// A fit can't say, since open water would outvote them.
fn is_veil_complete_at(far: Sample, front: [Band]) -> Bool {
  level = brightness(far)
  shadows = front
    .map(band => band.darkest)
    .filter(dark => brightness(dark) <= max_shadow_brightness * level)
  pale = shadows.count(dark => {
    brightness(dark) >= level * (1.0 - (-complete_veil * (dark.distance / far.distance)).exp())
  })

  pale > shadows.size / 2
}

pub data Extent { nearest: F32, farthest: F32 }

// Returns the distances between which lit reef was seen beside its shadows, or none if it never
// was. A range of haze, or a fish in midwater, tells nothing of how the reef's light fades.
pub fn reef_extent(nearest_first: [Band]) -> Extent? {
  near = try nearest_first.first_where(band => band.is_darkest_shadow)
  far = try nearest_first.last_where(band => band.is_darkest_shadow)

  // A band that reaches across a gap can have its shadows on one side, and the rest on the other.
  // Both distances are medians, so the band goes on a little past them.
  Extent {
    nearest: max(near.typical.distance, near.darkest.distance) / bands.min_depth,
    farthest: min(far.typical.distance, far.darkest.distance) * bands.min_depth,
  }
}

// Returns the farthest distance that a fit to this much reef holds for. Over a short span, a high,
// slow veil looks just like a low, quick one, and they soon part ways behind it.
pub fn Extent.reach(self) -> F32 { @farthest + 0.75 * (@farthest - @nearest) }
