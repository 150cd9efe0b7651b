// Fits the water to a picture, or says why that can't be done.

import ./bands { Band, distance_cap, split }
import ./fading
import ./faintness
import ./picture { Channel, Rgb }
import ./reefcolor { Outcome }
import ./rules { fades_wherever_measured, is_flat, usable_count }
import ./samples
import ./shadows
import ./sight { spans_enough }
import ./veil
import ./water { Fit, Water, WaterChannel }

// The model has only three numbers for each channel, so more samples would just take longer.
const wanted_samples = 200_000

// With fewer usable pixels, the reef's own colors don't average out at each range.
const min_pixels = 10_000

// Any two bands fit some veil, so it takes a third to tell anything.
const min_bands = 3

pub fn fit_water(pixels: [Rgb], distances: [F32], noise_floor: F32, min_span: F32) -> Outcome {
  require distances.size == pixels.size, min_span > 0.0

  claim if result is :restored(water) { fades_wherever_measured(water) }
  claim (result is :too_few_pixels) == (usable_count(pixels, distances) < 10_000)
  claim if is_flat(distances, min_span) { result is not :restored(_) }
  claim result is not :wrong_water

  picked = samples.pick(pixels, distances, wanted_samples)
  if picked.size < min_pixels { return :too_few_pixels }

  kept = samples.without_strays(picked)
  if not spans_enough(kept[0].distance, kept[kept.size - 1].distance, min_span) {
    return :too_little_distance
  }

  all_bands = split(kept, noise_floor)
  bands = sight.before_open_water(all_bands)
  if bands.size < min_bands or not sight.are_deep(bands, min_span) { return :too_little_distance }

  first_fit = fit_bands(bands, noise_floor, min_span) else return :too_little_signal
  reef_bands = sight.behind_fish(bands, min_span)
  shaded = shadows.shaded_bands(reef_bands, distance_cap(bands), first_fit, noise_floor)
    else return :too_few_shadows
  if shaded.size < min_bands { return :too_few_shadows }

  // The first fit only served to find the shadows. A band with none is paler than the rest, and
  // one with many is darker, and either would have tilted it.
  fit = fit_bands(shaded, noise_floor, min_span) else return :too_few_shadows
  if sight.reef_extent(shaded) is some(reef)
      and spans_enough(reef.nearest, reef.farthest, min_span) {
    if not shadows.pale_with_distance(shaded, fit) { return :too_few_shadows }
    if not faintness.is_bright_enough(shaded, fit, noise_floor) { return :too_little_signal }

    return :restored(trusted_water(fit, shaded, reef.reach(), noise_floor))
  }

  if shaded.size < bands.size { :too_few_shadows } else { :too_little_distance }
}

// Returns none if no channel is above the noise floor in bands that are far enough apart.
fn fit_bands(bands: [Band], noise_floor: F32, min_span: F32) -> Fit? {
  require bands.size > 0, min_span > 0.0

  red = fit_channel(bands, :red, noise_floor, min_span)
  green = fit_channel(bands, :green, noise_floor, min_span)
  blue = fit_channel(bands, :blue, noise_floor, min_span)
  if [red, green, blue].all(channel => channel.fade_rate is none) { return none }

  Fit { red, green, blue }
}

fn fit_channel(bands: [Band], channel: Channel, noise_floor: F32, min_span: F32) -> WaterChannel {
  require bands.size > 0, min_span > 0.0

  fitted_veil = veil.fit(bands, channel, noise_floor)

  // If bands had to be the whole span apart, a scene that barely passed would have one pair at
  // most.
  prove F64(min_span) >= 1e-45  // So half of it is still above 0.
  fade_rate =
    fading.fit(bands, channel, fitted_veil, noise_floor, min_separation: F64(min_span) / 2.0)
  WaterChannel { veil: fitted_veil, fade_rate }
}

// Returns what can be trusted of a fit to these bands, which holds out to `reach`.
pub fn trusted_water(fit: Fit, bands: [Band], reach: F32, noise_floor: F32) -> Water {
  claim fades_wherever_measured(result)

  Water {
    red: trusted_channel(fit, bands, :red, noise_floor),
    green: trusted_channel(fit, bands, :green, noise_floor),
    blue: trusted_channel(fit, bands, :blue, noise_floor),
    reach,
  }
}

// A channel always keeps its veil, but its fading only if that was really measured.
fn trusted_channel(fit: Fit, bands: [Band], channel: Channel, noise_floor: F32) -> WaterChannel {
  found = fit.get(channel)

  // All water takes some light. If none seems to be lost, the reef is paler far away, and hides it.
  fades = found.fade_rate is some(rate) and rate > 0.0
  if fades and faintness.is_channel_bright_enough(bands, channel, fit, noise_floor) {
    found
  } else {
    WaterChannel { ..found, fade_rate: none }
  }
}
