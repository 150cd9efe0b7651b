// Removes haze and color loss from a reef photograph, given the distance to each pixel.

import ./boost { Limits, MaxGain, NoiseFloor }
import ./correction
import ./dive { Measurement }
import ./dive_rules { can_unexpose, is_combined, unexposed_water }
import ./fitting { fit_water }
import ./median
import ./numbers { is_positive_and_finite }
import ./picture { Rgb, untouched_mark }
import ./rules {
  can_be_corrected, can_expose, exposed_water, fades_wherever_measured, is_flat, is_handled,
  is_left_alone, is_possible_balance, is_possible_water, is_safely_corrected, is_too_dark_for,
  usable_count,
}
import ./water { Water }
import ./white_balance { WhiteBalance }
import ./wrong_water

// Each of these has to be finite.
pub data Settings {
  // The least signal that isn't noise, on the pixels' own scale. About three standard deviations
  // of the camera's noise on open water is right. It has to be above 0.
  noise_floor: F32,
  // The most that any channel may be multiplied by, its white balance included. It has to be at
  // least 1.
  max_gain: F32,
  // The least distance that a scene has to span, in the map's own unit. It has to be above 0.
  min_span: F32,
  // Takes the daylight's cast out of a corrected picture. Each multiplier has to be above 0.
  white_balance: WhiteBalance,
}

pub spec fn Settings.are_in_range(self) -> Bool {
  @are_others_in_range() and is_possible_balance(@white_balance)
}

spec fn Settings.is_only_balance_wrong(self) -> Bool {
  @are_others_in_range() and not is_possible_balance(@white_balance)
}

// Whether all but the white balance are in range.
spec fn Settings.are_others_in_range(self) -> Bool {
  @noise_floor.is_finite()
    and @noise_floor > 0.0
    and @max_gain.is_finite()
    and @max_gain >= 1.0
    and @min_span.is_finite()
    and @min_span > 0.0
}

// In every case but the first, the picture is left alone and its whole mask says `untouched`.
pub type Outcome =
  // The picture was corrected for this water.
  | restored(Water)
  // Fewer than 10,000 pixels have a known distance and a color that's finite and not exactly black.
  | too_few_pixels
  // What can be seen of the reef spans less than `min_span` or a quarter of its farthest distance,
  // or it has fewer than three ranges to compare.
  | too_little_distance
  // No channel is above the noise floor over even half of `min_span`. Or else no other reason
  // applies, but the lit floor without its veil is nowhere ten times the noise floor.
  | too_little_signal
  // Over a fifth of the visible distance has no shadows that match the fitted veil, so the veil
  // can't be told from the sea floor. Or else the darkest pixels are nearly black at every range,
  // so they aren't shadows. Only the test for ten times the noise floor comes later.
  | too_few_shadows
  // Over 3% of the usable pixels within the reach are below three quarters of their veil, less the
  // noise floor, in some channel. Only `apply` gives this reason, and it gives no other.
  | wrong_water

// A mistake in the call. Neither the picture nor the mask has been changed.
pub type BadInput =
  | sizes_differ
  | bad_noise_floor
  | bad_max_gain
  | bad_min_span
  // A water has a number that's negative or not finite, or a fading or a reach of 0.
  | bad_water
  // An exposure isn't positive and finite, or makes a veil's level overflow.
  | bad_exposure
  // There are fewer than three waters to combine.
  | too_few_pictures
  // One of the white balance's multipliers isn't positive and finite.
  | bad_white_balance

// Returns settings that suit pixels from 0 to 1, and distances in meters.
export fn default_settings() -> Settings {
  Settings {
    noise_floor: 0.004,
    max_gain: 10.0,
    min_span: 1.0,
    white_balance: white_balance.neutral,
  }
}

// Fits the water to the picture, corrects the picture in place, and says in `mask` how reliable
// each pixel is. All three have one item for each pixel, in the same order.
export fn restore(
  edit pixels: [Rgb],
  distances: [F32],
  edit mask: [u8],
  settings: Settings,
) -> Outcome fails BadInput {
  // A call is refused only for a mistake in it, and then nothing changes.
  claim succeeds
    == (distances.size == pixels.size and mask.size == pixels.size and settings.are_in_range())
  claim (fails :bad_white_balance)
    == (distances.size == pixels.size
      and mask.size == pixels.size
      and settings.is_only_balance_wrong())
  claim if fails { identical(pixels, old pixels) and mask == old mask }

  // A pixel is corrected, within the noise floor and the limit, only if the scene was fitted and
  // the pixel has a distance. Any other is left alone.
  claim if succeeds {
    every i in 0..pixels.size {
      if result is :restored(water) and can_be_corrected((old pixels)[i], distances[i]) {
        is_safely_corrected(
          (old pixels)[i],
          pixels[i],
          mask[i],
          distances[i],
          water,
          Limits { noise_floor: settings.noise_floor, max_gain: settings.max_gain },
          settings.white_balance,
        )
      } else {
        is_left_alone((old pixels)[i], pixels[i], mask[i], distances[i])
      }
    }
  }

  // All water takes some light, so a channel never counts as measured unless it was seen to fade.
  claim if succeeds and result is :restored(water) { fades_wherever_measured(water) }

  // A sparse picture is always left alone for that reason, and no other picture is.
  claim if succeeds {
    (result is :too_few_pixels) == (usable_count(old pixels, distances) < 10_000)
  }

  claim if succeeds and is_flat(distances, settings.min_span) { result is not :restored(_) }
  claim if succeeds { result is not :wrong_water }
  claim if succeeds { identical(result, measure(old pixels, distances, settings)) }
  claim never panics
  claim terminates

  if distances.size != pixels.size or mask.size != pixels.size { fail :sizes_differ }
  limits = checked_limits(settings)

  outcome = fit_water(pixels, distances, limits.noise_floor, settings.min_span)
  if outcome is :restored(water) {
    correction.correct(edit pixels, distances, edit mask, water, limits, settings.white_balance)
  } else {
    for i, distance in distances { mask[i] = untouched_mark(distance) }
  }

  outcome
}

// Returns what `restore` would, but changes nothing. So `restored` only holds the picture's water.
export fn measure(pixels: [Rgb], distances: [F32], settings: Settings) -> Outcome fails BadInput {
  claim succeeds == (distances.size == pixels.size and settings.are_in_range())
  claim (fails :bad_white_balance)
    == (distances.size == pixels.size and settings.is_only_balance_wrong())
  claim never panics
  claim terminates

  if distances.size != pixels.size { fail :sizes_differ }
  limits = checked_limits(settings)

  fit_water(pixels, distances, limits.noise_floor, settings.min_span)
}

// Returns a dive's water at an exposure of 1, from those that `measure` found in its pictures. Each
// number is a median that's weighted by the waters' reaches, so no one picture decides it. A fading
// is none unless three of them measured it.
export fn combine(measurements: [Measurement]) -> Water fails BadInput {
  spec are_enough = measurements.size >= 3
  spec are_waters_right = every each in measurements { is_possible_water(each.water) }
  spec are_exposures_right = every each in measurements { can_unexpose(each) }
  claim succeeds == (are_enough and are_waters_right and are_exposures_right)
  claim (fails :too_few_pictures) == not are_enough
  claim (fails :bad_water) == (are_enough and not are_waters_right)
  claim (fails :bad_exposure) == (are_enough and are_waters_right and not are_exposures_right)

  claim if succeeds {
    is_combined(result, measurements.map(each => unexposed_water(each)))
  }

  claim never panics
  claim terminates

  if measurements.size < median.min_estimates { fail :too_few_pictures }
  if not measurements.all(each => each.water.is_valid()) { fail :bad_water }

  var waters = List<Water>()
  for i, each in measurements {
    invariant identical(waters, measurements[..i].map(done => unexposed_water(done)))

    waters.push(each.water.without_exposure(each.exposure) else fail :bad_exposure)
  }

  dive.combined(waters)
}

// Corrects the picture in place and writes `mask` as `restore` does, but for a given water, so the
// picture may be one that can't be fitted. `water` is at an exposure of 1, and an exposure of 2
// doubles every pixel. The result, and the water in `restored`, are on the picture's own scale.
export fn apply(
  edit pixels: [Rgb],
  distances: [F32],
  edit mask: [u8],
  settings: Settings,
  water: Water,
  exposure: F32,
) -> Outcome fails BadInput {
  // A call is refused only for a mistake in it, and then nothing changes.
  spec is_call_right =
    distances.size == pixels.size and mask.size == pixels.size and settings.are_in_range()
  claim succeeds == (is_call_right and is_possible_water(water) and can_expose(water, exposure))
  claim (fails :bad_white_balance)
    == (distances.size == pixels.size
      and mask.size == pixels.size
      and settings.is_only_balance_wrong())
  claim (fails :bad_water) == (is_call_right and not is_possible_water(water))
  claim (fails :bad_exposure)
    == (is_call_right and is_possible_water(water) and not can_expose(water, exposure))
  claim if fails { identical(pixels, old pixels) and mask == old mask }

  // A picture that's darker than the water allows is left alone, and the call says why.
  spec is_too_dark = is_call_right
    and is_too_dark_for(old pixels, distances, exposed_water(water, exposure), settings.noise_floor)
  claim if succeeds and is_too_dark {
    result is :wrong_water and every i in 0..pixels.size {
      is_left_alone((old pixels)[i], pixels[i], mask[i], distances[i])
    }
  }

  // Any other is corrected. Whatever the water is, each pixel keeps the rules of `restore`.
  claim if succeeds and not is_too_dark {
    result is :restored(used)
      and identical(used, exposed_water(water, exposure))
      and every i in 0..pixels.size {
        is_handled(
          (old pixels)[i],
          pixels[i],
          mask[i],
          distances[i],
          used,
          Limits { noise_floor: settings.noise_floor, max_gain: settings.max_gain },
          settings.white_balance,
        )
      }
  }

  claim never panics
  claim terminates

  if distances.size != pixels.size or mask.size != pixels.size { fail :sizes_differ }
  limits = checked_limits(settings)
  if not water.is_valid() { fail :bad_water }
  exposed = water.at_exposure(exposure) else fail :bad_exposure

  if wrong_water.is_too_dark(pixels, distances, exposed, limits.noise_floor) {
    for i, distance in distances { mask[i] = untouched_mark(distance) }
    return :wrong_water
  }

  correction.correct(edit pixels, distances, edit mask, exposed, limits, settings.white_balance)
  :restored(exposed)
}

// Returns the limits on a correction, or fails if any of the settings is out of range.
fn checked_limits(settings: Settings) -> Limits fails BadInput {
  noise_floor = NoiseFloor.of(settings.noise_floor) else fail :bad_noise_floor
  max_gain = MaxGain.of(settings.max_gain) else fail :bad_max_gain
  if not is_positive_and_finite(settings.min_span) { fail :bad_min_span }
  if not settings.white_balance.is_valid() { fail :bad_white_balance }

  Limits { noise_floor, max_gain }
}
