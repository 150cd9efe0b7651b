import random
import ./tests/helpers { Tenths, gray, gray_at }

fn band_sizes(distances: [F32]) -> List<Int> {
  split(distances.map(distance => gray_at(0.5, distance)), 0.01).map(band => band.samples.size)
}

fn repeated(count: Size, distance: F32) -> List<F32> { List.filled(count, distance) }

test "a band has at least 100 samples, and is at least 3% deep" {
  expect band_sizes(repeated(99, 2.0)) == []
  expect band_sizes(repeated(100, 2.0) + repeated(100, 2.05)) == [200]
  expect band_sizes(repeated(100, 2.0) + repeated(100, 2.07)) == [100, 100]
  expect band_sizes(repeated(99, 2.0) + repeated(150, 3.0) + repeated(100, 4.0)) == [249, 100]
  expect band_sizes(repeated(100, 2.0) + repeated(100, 3.0) + repeated(99, 4.0)) == [100, 199]
}

test "a band has a jump if any sample is over a tenth farther than the one before" {
  near_count = each(1, 50, 99)
  (far, is_jump) = each((F32(2.19), false), (F32(2.21), true))
  samples = List.filled(near_count, gray_at(0.5, 2.0)) + List.filled(100, gray_at(0.5, far))
  expect split(samples, 0.01).map(band => band.has_jump) == [is_jump]
}

test "every sample is in one band" (runs: List<(u8, u8)>) {
  distances = runs.flat_map(((count, step)) => repeated(count, 1.0 + F32(step) / 16.0)).sorted()
  sizes = band_sizes(distances)
  expect sizes.sum() == if distances.size < 100 { 0 } else { distances.size }
  expect sizes.all(size => size >= 100)
}

test "a band's typical and darkest colors aren't moved by a dead pixel or a glint" {
  shadows = List.filled(99, gray_at(0.25, 4.0))
  sand = List.filled(99, gray_at(0.5, 4.1))
  samples = [gray_at(0.0, 4.0)] + shadows + sand + [gray_at(90.0, 4.1)]
  expect split(samples, 0.01)
    == [Band { samples, typical: gray_at(0.375, 4.1), darkest: gray_at(0.25, 4.0) }]
}

test "two pixels that are too dark don't move a small band's darkest color" {
  samples = List.filled(2, gray_at(0.0, 4.0))
    + List.filled(10, gray_at(0.25, 4.0))
    + List.filled(88, gray_at(0.5, 4.0))
  expect split(samples, 0.01)[0].darkest == gray_at(0.25, 4.0)
}

test "apart from its shadows, a band's typical color is the floor's, however many there are" {
  count = each(10, 40, 70)
  shadows = List.filled_by(count, i => gray_at(0.25 + F32(i % 2) / 256.0, 4.0))
  samples = shadows + List.filled(100 - count, gray_at(0.75, 4.0))
  expect split(samples, 0.001)[0].apart_from(shadows[0], 0.001).typical == gray_at(0.75, 4.0)
}

// The floor has any kinds of surface, from just above the noise floor to white.
test "whatever the floor is, more shadows don't change its typical color" (
  kinds: List<u8>,
  count: u8,
) {
  surfaces = [u8(255)] + kinds
  floor = List.filled_by(200, i => gray_at(0.26 + F32(surfaces[i % surfaces.size]) / 256.0, 4.0))
  shadow = gray_at(0.25, 4.0)
  typicals = [4, 4 + Int(count)].map(shadow_count => {
    samples = List.filled(shadow_count, shadow) + floor
    split(samples, 0.004)[0].apart_from(shadow, 0.004).typical
  })

  expect typicals[0] == typicals[1]
}

test "noise doesn't make shadows pass for lit floor, however many there are, and however faint it is" (
  share: Tenths,
  light: Tenths,
  seed: u32,
) {
  floor = 0.26 + F32(light) / 100.0
  var rng = random.new(seed)
  samples = List.filled_by(1000, i => {
    (red, green) = rng.normal32_pair()
    (blue, _) = rng.normal32_pair()
    value = if i < 100 + 65 * share { F32(0.25) } else { floor }
    color = Rgb {
      red: value + red / 1000.0,
      green: value + green / 1000.0,
      blue: value + blue / 1000.0,
    }

    Sample { color, distance: 4.0 }
  })

  lit = split(samples, 0.004)[0].apart_from(gray_at(0.25, 4.0), 0.004).typical
  expect are_alike(lit.color, gray(floor), 0.001)
}

test "a band that's all shadow keeps its typical color" {
  samples = List.filled(100, gray_at(0.25, 4.0))
  expect split(samples, 0.01)[0].apart_from(samples[0], 0.01).typical == gray_at(0.25, 4.0)
}

test "noise doesn't make the darkest color too dark" {
  var rng = random.new(1), samples = List<Sample>()
  for _ in 0..2000 {
    (red, green) = rng.normal32_pair()
    (blue, _) = rng.normal32_pair()
    color = Rgb { red: 0.1 + red * 0.01, green: 0.2 + green * 0.01, blue: 0.3 + blue * 0.01 }
    samples.push(Sample { color, distance: 5.0 })
  }

  // The darkest 2% alone are about 0.015 too dark.
  expect are_alike(
    split(samples, 0.03)[0].darkest.color,
    Rgb { red: 0.1, green: 0.2, blue: 0.3 },
    0.003,
  )
}
