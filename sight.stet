// Decides over which distances the reef itself was seen.

import ./bands { Band, brightness }
import ./picture { Channel }
import ./samples { Sample }

// Open water is at least this many times as far as the band before it.
const min_open_water_ratio: F32 = 2.0

// If it has contrast, it has to be this many times as far.
const min_uneven_water_ratio: F32 = 4.0

// A band has contrast if its typical pixel is over this many times as bright as its darkest.
const max_even_contrast: F32 = 1.2

// From open water's nearest band to its farthest, no channel's share of the light changes by more.
const max_hue_change: F32 = 0.01

// A shadow is at most this many times as bright as open water, if it's pale with haze.
const max_shadow_brightness: F32 = 1.05

// Where a veil's rate times the distance is over this, it's within 0.04% of its level. The reef's
// light fades about as quickly as the veil grows, so next to none of it is left.
const complete_veil: F32 = 8.0

// The fading that's seen across the scene has to be carried all the way back to the camera, which
// multiplies its error. So a far scene needs a longer span than a near one.
pub fn spans_enough(nearest: F32, farthest: F32, min_span: F32) -> Bool {
  span = farthest - nearest
  span >= min_span and span >= farthest / 4.0
}

// Whether the bands span enough. Their distances are medians, so they go on a little past them.
pub fn are_deep(nearest_first: [Band], min_span: F32) -> Bool {
  require nearest_first.size > 0

  spans_enough(
    nearest_first[0].typical.distance / bands.min_depth,
    nearest_first[nearest_first.size - 1].typical.distance * bands.min_depth,
    min_span,
  )
}

// Returns the bands that are nearer than open water. Sunlight gives that lighter and darker pixels,
// which would pass for a reef that never fades.
pub fn before_open_water(nearest_first: [Band]) -> [Band] {
  for i in 1..nearest_first.size {
    (before, after) = (nearest_first[i - 1].typical.distance, nearest_first[i].typical.distance)
    if after < min_open_water_ratio * before { continue }

    // The first far band may also hold the last few near samples. So it's judged only if there's no
    // other.
    behind = nearest_first[min(i + 1, nearest_first.size - 1)..]

    // A dim fish can pass for pale shadows, so the veil alone can't tell. Nor can contrast, which
    // sunlight or a diver gives to open water too.
    may_be_reef = after < min_uneven_water_ratio * before or changes_hue(behind)
    if may_be_reef and behind.any(has_contrast) { continue }
    if is_veil_complete_at(behind[0].typical, nearest_first[..i]) { return nearest_first[..i] }
  }

  nearest_first
}

fn has_contrast(band: Band) -> Bool {
  brightness(band.typical) > max_even_contrast * brightness(band.darkest)
}

// A reef loses one color before another, while open water is only lighter or darker.
fn changes_hue(nearest_first: [Band]) -> Bool {
  require nearest_first.size > 0

  (near, far) = (nearest_first[0].typical, nearest_first[nearest_first.size - 1].typical)
  Channel.all.any(channel => {
    change = near.color.get(channel) / brightness(near) - far.color.get(channel) / brightness(far)
    change.abs() > max_hue_change
  })
}

// Whether most shadows in front are as pale as they'd be under a veil that's complete at `far`.
// A fit can't say, since open water would outvote them. The last band in front may hold some far
// samples too, and its darkest tell nothing if they're among those.
fn is_veil_complete_at(far: Sample, front: [Band]) -> Bool {
  level = brightness(far)
  shadows = front
    .map(band => band.darkest)
    .filter(dark => min_open_water_ratio * dark.distance <= far.distance)
    .filter(dark => brightness(dark) <= max_shadow_brightness * level)
  pale = shadows.count(dark => {
    brightness(dark) >= level * (1.0 - (-complete_veil * (dark.distance / far.distance)).exp())
  })

  pale > shadows.size / 2
}

// Returns the bands without the nearest, which are taken for fish. Dark markings look just like
// shadows, so only depth can tell: gaps cut the scene into layers, and the reef begins with the
// first that's deep by itself, or else with the last.
pub fn behind_fish(nearest_first: [Band], min_span: F32) -> [Band] {
  require nearest_first.size > 0

  var start = 0
  for i in 1..nearest_first.size {
    if not is_gap(nearest_first[i - 1], nearest_first[i], min_span) { continue }
    if are_deep(nearest_first[start..i], min_span) { break }
    start = i
  }

  // The reef's first band may also hold the last of a fish.
  if nearest_first[start].has_jump { start += 1 }
  nearest_first[start..]
}

// A gap is a jump from one band to the next, of over half of `min_span`. That keeps the steps of a
// coarse map from cutting up the near reef. Bands are compared, and not samples, which a few wrong
// distances would join up.
fn is_gap(near: Band, far: Band, min_span: F32) -> Bool {
  bands.is_jump(near.typical, far.typical)
    and far.typical.distance - near.typical.distance > min_span / 2.0
}

pub data Extent { nearest: F32, farthest: F32 }

// Returns the distances between which lit floor was seen beside its shadows, or none unless they
// span enough. A band of haze, or a fish in midwater, tells nothing of how the reef's light fades.
pub fn deep_lit_floor(nearest_first: [Band], min_span: F32) -> Extent? {
  near = try nearest_first.first_where(band => band.shows_lit_floor)
  far = try nearest_first.last_where(band => band.shows_lit_floor)

  // A band with a jump in it can have its shadows on one side, and the rest on the other.
  // Both distances are medians, so the band goes on a little past them.
  nearest = max(near.typical.distance, near.darkest.distance) / bands.min_depth
  farthest = min(far.typical.distance, far.darkest.distance) * bands.min_depth
  if spans_enough(nearest, farthest, min_span) { Extent { nearest, farthest } } else { none }
}

// Returns the farthest distance that a fit to this much reef holds for. Over a short span, a high,
// slow veil looks just like a low, quick one, and they soon part ways behind it.
pub fn Extent.reach(self) -> F32 { @farthest + 0.75 * (@farthest - @nearest) }
