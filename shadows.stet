// Checks that the veil was fitted to shadows, and not to the sea floor.
//
// The fit takes the darkest pixels at each range for shadows. If they are, then at every range they
// show nothing but the veil. Bare sand loses red with distance while a veil only grows, so no veil
// runs through it in all three channels. Being pale says nothing, since murky shadows are pale too.

import ./bands { Band, brightness, median_sample, min_depth, min_samples }
import ./picture { Channel, Rgb }
import ./samples { Sample }
import ./water { Fit }

// A shadow is at least this many times nearer to the veil than the typical color at its range is.
const min_contrast: F32 = 6.0

// A band has shadows if one sample in this many is one.
const samples_per_shadow = 200

// The share of the visible distance that has to have shadows.
const min_share = 0.8

// Over the far half of the distance, a faint veil grows by at least one part in this many of the
// lit floor's light. That's several times what noise does to a level that's really flat.
const light_per_growth: F32 = 100.0

// Returns the bands without those that lack shadows, or none if too much of the scene does. Those
// that have shadows are measured again, apart from them.
// `fit` and `distance_cap` are those of the whole scene, with any fish that are in front of these.
pub fn shaded_bands(bands: [Band], distance_cap: F64, fit: Fit, noise_floor: F32) -> List<Band>? {
  var kept = List<Band>(), visible = 0.0, shaded = 0.0
  for band in bands {
    // Where only haze is left, sand and shadow look alike, so the band counts neither way.
    typical = without_veil(band.typical, fit)
    if Channel.all.all(channel => typical.get(channel).abs() < noise_floor) {
      kept.push(band)
      continue
    }

    depth = relative_depth(band.samples) * band.distance_up_to(distance_cap)
    visible += depth
    shadows =
      band.samples.filter(sample => is_shadow(without_veil(sample, fit), typical, noise_floor))
    if shadows.size >= band.samples.size.ceil_div(samples_per_shadow) {
      // The darkest samples may be floor, if shadows are rare, or nearer ones with a wrong
      // distance.
      shadow = if is_shadow(without_veil(band.darkest, fit), typical, noise_floor) {
        band.darkest
      } else {
        median_sample(shadows)
      }

      kept.push(band.apart_from(shadow, noise_floor))
      shaded += depth
    }
  }

  if shaded >= min_share * visible { kept } else { none }
}

// Whether the shadows get paler with distance. Pixels that are nearly black at every range, as in a
// border, fit a faint veil that's complete at once. A bright veil may really be complete.
// `shaded` is what `shaded_bands` returned, and `fit` is of those.
pub fn pale_with_distance(shaded: [Band], fit: Fit) -> Bool {
  farthest = shaded.last_where(band => band.shows_lit_floor) else return false
  haze = veil_brightness(fit, farthest.typical.distance)
  growth = haze - veil_brightness(fit, farthest.typical.distance / 2.0)
  floor_light = brightness(farthest.typical) - haze
  haze >= floor_light or growth >= floor_light / light_per_growth
}

fn veil_brightness(fit: Fit, distance: F32) -> F32 {
  fit.red.veil.at(distance) + fit.green.veil.at(distance) + fit.blue.veil.at(distance)
}

// Returns a band's depth as a share of its distance, with the least that a band has as 1. It's more
// where samples are scarce. The shallower of its two middle quarters tells, since a band may have a
// jump in it, and there's no scene in that.
fn relative_depth(nearest_first: [Sample]) -> F64 {
  require nearest_first.size >= min_samples

  quarter = nearest_first.size / 4
  near = nearest_first[quarter].distance
  middle = nearest_first[2 * quarter].distance
  far = nearest_first[3 * quarter].distance
  max(4.0 * F64(min(middle - near, far - middle) / middle) / F64(min_depth - 1.0), 1.0)
}

// Both colors are without their veil. One that's well below 0 isn't a shadow that fits, but a sign
// that the veil is too bright.
fn is_shadow(color: Rgb, typical: Rgb, noise_floor: F32) -> Bool {
  Channel.all.all(channel => {
    color.get(channel).abs() <= max(typical.get(channel) / min_contrast, noise_floor)
  })
}

fn without_veil(sample: Sample, fit: Fit) -> Rgb {
  Rgb {
    red: sample.color.red - fit.red.veil.at(sample.distance),
    green: sample.color.green - fit.green.veil.at(sample.distance),
    blue: sample.color.blue - fit.blue.veil.at(sample.distance),
  }
}
