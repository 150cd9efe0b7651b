import ./bands { distance_cap, split }
import ./tests/helpers { Tenths, band_of, gray }
import ./water { Veil, WaterChannel }

// The veil is 0.25 at every distance here.
const haze = WaterChannel { veil: Veil { level: 0.25, rate: 100.0 }, fade_rate: 0.0 }
const sea = Fit { red: haze, green: haze, blue: haze }

// 400 samples at one distance, some of which are dark.
data Strip { dark: Rgb = gray(0.25), dark_count: Size = 40, rest: Rgb = gray(1.0) }

const shaded = Strip {}
const bare = Strip { dark_count: 0 }
const hazy = Strip { dark_count: 0, rest: gray(0.253) }

// The strips are at 1 m, 2 m and so on.
fn samples_of(strips: [Strip]) -> List<Sample> {
  var all = List<Sample>()
  for i, strip in strips {
    for n in 0..400 {
      color = if n < strip.dark_count { strip.dark } else { strip.rest }
      all.push(Sample { color, distance: F32(i + 1) })
    }
  }

  all
}

// The first `fish_count` bands are left out beforehand, as those of a fish are.
fn shaded_among(all: [Band], fish_count: Size = 0) -> List<Band>? {
  shaded_bands(all[fish_count..], distance_cap(all), sea, noise_floor: 0.004)
}

// Returns the distances of the bands that are kept.
fn kept_of(strips: [Strip], fish_count: Size = 0) -> List<F32>? {
  (try shaded_among(split(samples_of(strips), 0.004), fish_count)).map(
    band => band.typical.distance
  )
}

fn has_shadows(strip: Strip) -> Bool { kept_of([strip]) is not none }

test "a shadow is within a sixth of the way from the veil to the typical color, on either side" {
  expect has_shadows(Strip { dark: gray(each(F32(0.13), 0.25, 0.37)) })
  expect not has_shadows(Strip { dark: gray(each(F32(0.12), 0.38)) })
}

test "a shadow matches the veil in every channel" {
  veil = gray(0.25)
  dark = each(Rgb { ..veil, red: 0.5 }, Rgb { ..veil, green: 0.5 }, Rgb { ..veil, blue: 0.5 })
  expect not has_shadows(Strip { dark })
}

test "a faint band's shadows may be off by the noise floor" {
  expect has_shadows(Strip { dark: gray(0.253), rest: gray(0.26) })
  expect not has_shadows(Strip { dark: gray(0.255), rest: gray(0.26) })
}

test "a band needs one shadow in 200 samples" {
  expect has_shadows(Strip { dark_count: 2 })
  expect not has_shadows(Strip { dark_count: 1 })
}

test "a band's shadows become its darkest color, however rare they are" {
  samples = samples_of([Strip { dark_count: each(2, 40) }])
  expect shaded_among(split(samples, 0.004)) is some([band])
    and band.darkest.color == gray(0.25)
    and band.shows_lit_floor
}

test "up to a fifth of the distance may lack shadows, and is left out" {
  expect kept_of([bare, shaded, shaded, shaded]) == [2.0, 3.0, 4.0]
  expect kept_of([shaded, bare, shaded, shaded]) == [1.0, 3.0, 4.0]
  expect kept_of([shaded, shaded, bare, shaded]) is none
  expect kept_of([bare, bare, shaded, shaded]) is none
}

test "exactly a fifth of the distance may lack shadows, and no more" {
  // The distances come to 45 m, of which 9 lack shadows in the first scene, and 10 in the second.
  expect kept_of(List.filled(8, shaded) + [bare]) is not none
  expect kept_of([bare] + List.filled(7, shaded) + [bare]) is none
}

// The scene goes from 2 to 12 m, and the lower `evenness` is, the more of its samples are near.
test "the share that has shadows is one of distance, however the samples are spread" (
  size: Tenths,
  evenness: Tenths,
) {
  count = 3000 + 30 * size * size
  even = F32(evenness) / 10.0

  // A band counts whole if any part of it has shadows, so these stay well clear of four fifths.
  shaded_share = each(F32(0.5), 0.68, 0.85)
  all = List.filled_by(count, i => {
    along = F32(i) / F32(count)
    distance = even * (2.0 + 10.0 * along) + (1.0 - even) * 12.0 / (6.0 - 5.0 * along)
    is_dark = i % 10 == 0 and distance < 2.0 + 10.0 * shaded_share
    Sample { color: gray(if is_dark { 0.25 } else { 1.0 }), distance }
  })

  expect (shaded_among(split(all, 0.004)) is not none) == (shaded_share > 0.8)
}

test "bands that show only haze are kept, and count neither way" {
  expect kept_of([shaded, hazy, hazy]) == [1.0, 2.0, 3.0]
  expect kept_of([bare, hazy, hazy, hazy, hazy]) is none
}

test "a fish is left out whatever its markings are, and counts neither way" {
  fish = each(bare, shaded)
  expect kept_of([fish, fish, shaded], fish_count: 2) == [3.0]
  expect kept_of([fish, shaded, bare, shaded, shaded], fish_count: 1) is none
}

test "a band that's darker than the veil isn't haze" {
  expect kept_of([shaded, Strip { dark_count: 0, rest: gray(0.1) }]) is none
}

// The lit floor's own light is 0.75 at 10 m, and the veil there is `level * (1 - exp(-10 * rate))`.
fn pales(level: F32, rate: F32) -> Bool {
  channel = WaterChannel { ..haze, veil: Veil { level, rate } }
  darkest = Sample { color: gray(channel.veil.at(10.0)), distance: 10.0 }
  typical = Sample { ..darkest, color: gray(darkest.color.red + 0.75) }
  pale_with_distance([Band { ..band_of(typical, darkest), shows_lit_floor: true }], Fit {
    red: channel,
    green: channel,
    blue: channel,
  })
}

test "over the far half of the distance, a veil has to grow by a hundredth of the floor's light" {
  // At this rate it grows by a quarter of its level, from 5 m to 10 m.
  expect pales(0.0301, 0.138629)
  expect not pales(0.0299, 0.138629)
}

test "a veil that's as bright as the floor's light doesn't have to grow" {
  expect pales(0.75, 100.0)
  expect not pales(each(F32(0), 0.74), 100.0)
}
