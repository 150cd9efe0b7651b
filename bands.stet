// Groups the samples by distance, and measures the darkest and the typical color at each range.

import sorted
import ./picture { Channel, Rgb }
import ./samples { Sample }

// With fewer samples than this, a band is unlikely to hold a shadow.
pub const min_samples = 100

// A band reaches at least 3% past its nearest sample. The veil hardly changes over that distance.
pub const min_depth: F32 = 1.03

// The distance jumps wherever it's over this many times the one before it.
const max_step: F32 = 1.1

// The darkest fiftieth of a band is taken to be black.
const samples_per_dark_one = 50

// A small band takes this many, or two near shadows with a wrong distance could pass for its veil.
const min_dark_samples = 4

// What has no more than this share of the floor's typical light is shadow. A lower share would
// count pale shadows among coral as lit, and a higher one would count dark coral among sand as
// shadow.
const max_shadow_light: F32 = 0.18

// A typical color is the mean of the two middle quarters of its samples.
const min_typical_samples = 4

// What was seen at one range, which is a thin slice of distance.
pub data Band {
  // These are nearest first.
  samples: [Sample],
  // The mean color without its extremes, at the median distance.
  typical: Sample,
  // The color and the distance of the darkest pixels, which show nothing but the veil.
  darkest: Sample,
  // Whether its lit floor has been told from its shadows. Then `typical` is of the lit floor alone,
  // and `darkest` is a shadow.
  shows_lit_floor: Bool = false,
  // Whether the distance jumps between two of its samples, as from the last of a fish to the reef.
  has_jump: Bool = false,
} where samples.size >= min_samples

// Returns the bands, nearest first. Samples at the same distance are always in the same band.
pub fn split(nearest_first: [Sample], noise_floor: F32) -> List<Band> {
  claim result.sum(band => band.samples.size) <= nearest_first.size

  var bands = List<Band>(), start = 0
  while nearest_first.size - start >= min_samples {
    rest = nearest_first[start..]
    size = first_band_size(rest)
    bands.push(measure(rest[..size], noise_floor))
    start += size
  }

  bands
}

// Returns the band with `shadow` as its darkest color, and the typical color of its lit samples
// alone. Otherwise a band with more shadows than the next would seem to have faded more.
pub fn Band.apart_from(self, shadow: Sample, noise_floor: F32) -> Band {
  lights = @samples
    .map(sample => brightness(sample) - brightness(shadow))
    .filter(light => light > noise_floor)
  if lights.size < min_typical_samples { return self }

  // If this went by `@typical`, the number of shadows would decide how much dark coral is lit.
  edge = brightness(shadow) + max(max_shadow_light * middle_mean(lights), noise_floor)
  lit = @samples.filter(sample => brightness(sample) > edge)
  if lit.size < min_typical_samples { return self }

  Band { ..self, typical: typical(lit), darkest: shadow, shows_lit_floor: true }
}

// Returns how much say each band has in a fit. That grows as this power of its distance, because a
// near pixel covers less of the reef than a far one, and there are more of them.
//
// Size and distance count only up to a point. Otherwise a wall, or open water that the map puts a
// kilometer away, would outvote all the other bands together.
pub fn weights_of(bands: [Band], distance_power: Int) -> List<F64> {
  require bands.size > 0

  max_count = median(bands.map(band => F32(band.samples.size)))
  cap = distance_cap(bands)
  bands.map(band => {
    count = min(F32(band.samples.size), max_count)
    F64(count) * band.distance_up_to(cap).powi(distance_power)
  })
}

// Returns the greatest distance that a band counts for, which is five times that of the middle one.
pub fn distance_cap(bands: [Band]) -> F64 {
  require bands.size > 0

  5.0 * F64(bands[bands.size / 2].typical.distance)
}

pub fn Band.distance_up_to(self, cap: F64) -> F64 { min(F64(@typical.distance), cap) }

fn first_band_size(samples: [Sample]) -> Size {
  require samples.size >= min_samples

  claim min_samples <= result <= samples.size

  far_edge = max(samples[0].distance * min_depth, samples[min_samples - 1].distance)
  var size = min_samples
  while size < samples.size and samples[size].distance <= far_edge { size += 1 }

  // What's left joins this band if it's too little for one of its own.
  if samples.size - size < min_samples { samples.size } else { size }
}

fn measure(samples: [Sample], noise_floor: F32) -> Band {
  require samples.size >= min_samples

  Band {
    samples,
    typical: typical(samples),
    darkest: darkest(samples, noise_floor),
    has_jump: has_jump(samples),
  }
}

fn has_jump(nearest_first: [Sample]) -> Bool {
  for i in 1..nearest_first.size {
    if is_jump(nearest_first[i - 1], nearest_first[i]) { return true }
  }

  false
}

pub fn is_jump(near: Sample, far: Sample) -> Bool { far.distance > max_step * near.distance }

fn typical(nearest_first: [Sample]) -> Sample {
  require nearest_first.size >= min_typical_samples

  color = Rgb {
    red: middle_mean(nearest_first.map(sample => sample.color.red)),
    green: middle_mean(nearest_first.map(sample => sample.color.green)),
    blue: middle_mean(nearest_first.map(sample => sample.color.blue)),
  }

  Sample { color, distance: nearest_first[nearest_first.size / 2].distance }
}

// Leaves out the brightest and the darkest quarter. Otherwise a glint, or a few near pixels with
// the wrong distance, would outweigh all the red that's left at a far range.
fn middle_mean(take values: List<F32>) -> F32 {
  require values.size >= min_typical_samples

  quarter = values.size / 4
  var total = 0.0
  sorted.select_nth(edit values, quarter, (a, b) => a < b)
  sorted.select_nth(edit values[quarter..], 2 * quarter, (a, b) => a < b)
  for value in values[quarter..3 * quarter] { total += value }
  F32(total / F64(2 * quarter))
}

fn darkest(samples: [Sample], noise_floor: F32) -> Sample {
  require samples.size >= min_samples

  dark_count = max(samples.size / samples_per_dark_one, min_dark_samples)
  var by_brightness = copy samples
  sorted.select_nth(edit by_brightness, dark_count, (a, b) => brightness(a) < brightness(b))
  estimate = median_sample(by_brightness[..dark_count])

  // Those samples were picked partly because their noise was negative, so they're darker than the
  // veil, and the difference would pass for signal. The samples that look like them aren't.
  alike = samples.filter(sample => are_alike(sample.color, estimate.color, noise_floor))
  if alike.size > dark_count { median_sample(alike) } else { estimate }
}

pub fn brightness(sample: Sample) -> F32 {
  sample.color.red + sample.color.green + sample.color.blue
}

fn are_alike(a: Rgb, b: Rgb, noise_floor: F32) -> Bool {
  Channel.all.all(channel => a.get(channel).is_near(b.get(channel), noise_floor))
}

// A median, unlike a mean, isn't moved by a dead pixel or by one with the wrong distance.
pub fn median_sample(samples: [Sample]) -> Sample {
  require samples.size > 0

  color = Rgb {
    red: median(samples.map(sample => sample.color.red)),
    green: median(samples.map(sample => sample.color.green)),
    blue: median(samples.map(sample => sample.color.blue)),
  }

  Sample { color, distance: median(samples.map(sample => sample.distance)) }
}

fn median(take values: List<F32>) -> F32 {
  require values.size > 0

  middle = values.size / 2
  sorted.select_nth(edit values, middle, (a, b) => a < b)
  values[middle]
}
