// Fits the water to a picture, or says why that can't be done.

import ./bands { Band, distance_cap, split }
import ./fading
import ./faintness
import ./picture { Channel, Rgb }
import ./reefcolor { Outcome }
import ./rules { fades_wherever_measured, is_flat, usable_count }
import ./samples { Sample }
import ./shadows
import ./sight
import ./veil
import ./water { Fit, Water, WaterChannel }

// The model has only three numbers for each channel, so more samples would just take longer.
const wanted_samples = 200_000

// With fewer usable pixels, the reef's own colors don't average out at each range.
const min_pixels = 10_000

// Any two bands fit some veil, so it takes a third to tell anything.
const min_bands = 3

// The first step that fails gives the reason.
pub fn fit_water(pixels: [Rgb], distances: [F32], noise_floor: F32, min_span: F32) -> Outcome {
  require distances.size == pixels.size, min_span > 0.0

  claim if result is :restored(water) { fades_wherever_measured(water) }
  claim (result is :too_few_pixels) == (usable_count(pixels, distances) < 10_000)
  claim if is_flat(distances, min_span) { result is not :restored(_) }
  claim result is not :wrong_water

  picked = samples.pick(pixels, distances, wanted_samples)
  if picked.size < min_pixels { return :too_few_pixels }

  scene = deep_scene(samples.without_strays(picked), noise_floor, min_span)
    else return :too_little_distance

  // The first fit only serves to find the shadows. A band with none is paler than the rest, and one
  // with many is darker, and either would tilt it.
  first_fit = fit_bands(scene, noise_floor, min_span) else return :too_little_signal
  reef = shaded_reef(scene, first_fit, noise_floor, min_span) else return :too_few_shadows

  // The scene as a whole had enough signal, so what's lacking here is signal among shadows.
  fit = fit_bands(reef, noise_floor, min_span) else return :too_few_shadows

  floor = sight.deep_lit_floor(reef, min_span) else return reason_for_shallow_floor(scene, reef)
  if not shadows.pale_with_distance(reef, fit) { return :too_few_shadows }
  if not faintness.is_bright_enough(reef, fit, noise_floor) { return :too_little_signal }

  :restored(trusted_water(fit, reef, floor.reach(), noise_floor))
}

// Returns the bands in front of any open water, or none if they're too few or span too little.
fn deep_scene(nearest_first: [Sample], noise_floor: F32, min_span: F32) -> List<Band>? {
  require nearest_first.size > 0

  // Bands are taken to go on a little past their medians, so only the samples show exactly whether
  // the whole map is flat.
  (nearest, farthest) = (nearest_first[0], nearest_first[nearest_first.size - 1])
  if not sight.spans_enough(nearest.distance, farthest.distance, min_span) { return none }

  var bands = split(nearest_first, noise_floor)
  bands.truncate(sight.before_open_water(bands).size)
  if bands.size >= min_bands and sight.are_deep(bands, min_span) { bands } else { none }
}

// Returns the scene without any fish in front, and without the bands that lack shadows. Returns
// none if too much of it lacks them, or too few bands are left.
fn shaded_reef(scene: [Band], first_fit: Fit, noise_floor: F32, min_span: F32) -> List<Band>? {
  require scene.size > 0

  behind_fish = sight.behind_fish(scene, min_span)
  reef = try shadows.shaded_bands(behind_fish, distance_cap(scene), first_fit, noise_floor)
  if reef.size >= min_bands { reef } else { none }
}

// Says why a scene that was deep enough has a lit floor that isn't. If bands were left out, as fish
// or as bare floor, the missing depth may lie where no shadows were found. If none was, the rest of
// the scene shows no lit floor, as haze doesn't, so there's just too little reef to see.
fn reason_for_shallow_floor(scene: [Band], reef: [Band]) -> Outcome {
  were_bands_left_out = reef.size < scene.size
  if were_bands_left_out { :too_few_shadows } else { :too_little_distance }
}

// Returns none if no channel is above the noise floor in bands that are far enough apart.
fn fit_bands(bands: [Band], noise_floor: F32, min_span: F32) -> Fit? {
  require bands.size > 0, min_span > 0.0

  red = fit_channel(bands, :red, noise_floor, min_span)
  green = fit_channel(bands, :green, noise_floor, min_span)
  blue = fit_channel(bands, :blue, noise_floor, min_span)
  if [red, green, blue].all(channel => channel.fade_rate is none) { return none }

  Fit { red, green, blue }
}

fn fit_channel(bands: [Band], channel: Channel, noise_floor: F32, min_span: F32) -> WaterChannel {
  require bands.size > 0, min_span > 0.0

  fitted_veil = veil.fit(bands, channel, noise_floor)

  // If bands had to be the whole span apart, a scene that barely passed would have one pair at
  // most.
  prove F64(min_span) >= 1e-45  // So half of it is still above 0.
  fade_rate =
    fading.fit(bands, channel, fitted_veil, noise_floor, min_separation: F64(min_span) / 2.0)
  WaterChannel { veil: fitted_veil, fade_rate }
}

// Returns what can be trusted of a fit to these bands, which holds out to `reach`.
pub fn trusted_water(fit: Fit, bands: [Band], reach: F32, noise_floor: F32) -> Water {
  claim fades_wherever_measured(result)

  Water {
    red: trusted_channel(fit, bands, :red, noise_floor),
    green: trusted_channel(fit, bands, :green, noise_floor),
    blue: trusted_channel(fit, bands, :blue, noise_floor),
    reach,
  }
}

// A channel always keeps its veil, but its fading only if that was really measured.
fn trusted_channel(fit: Fit, bands: [Band], channel: Channel, noise_floor: F32) -> WaterChannel {
  found = fit.get(channel)

  // All water takes some light. If none seems to be lost, the reef is paler far away, and hides it.
  fades = found.fade_rate is some(rate) and rate > 0.0
  if fades and faintness.is_channel_bright_enough(bands, channel, fit, noise_floor) {
    found
  } else {
    WaterChannel { ..found, fade_rate: none }
  }
}
