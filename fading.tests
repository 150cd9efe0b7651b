import ./picture { Rgb }
import ./samples { Sample }
import ./tests/helpers { Tenths, band_of }

const sea = Veil { level: 0.05, rate: 0.2 }

// Fits 24 bands, from 1 to 12.5 m away, whose mean red is the veil and `signal`.
fn rate_of(signal: fn(F32) -> F32) -> F32? {
  bands = List.filled_by(24, i => {
    distance = 1.0 + F32(i) / 2.0
    color = Rgb { red: sea.at(distance) + signal(distance), green: 0.0, blue: 0.0 }
    typical = Sample { color, distance }
    band_of(typical, typical)
  })

  fit(bands, :red, sea, noise_floor: 0.004, min_separation: 1.0)
}

fn faded(rate: F32, distance: F32) -> F32 { 0.4 * (-rate * distance).exp() }

test "the fading is found in clear and in murky water" {
  truth = each(F32(0.02), 0.3, 1.5)
  expect rate_of(distance => faded(truth, distance)) is some(rate) and rate.is_near(truth, 1e-4)
}

test "bright sand in the foreground doesn't tilt the fading" {
  found = rate_of(distance => faded(0.3, distance) * if distance < 3.0 { 2.5 } else { 1.0 })
  expect found is some(rate) and rate.is_near(0.3, 1e-4)
}

test "bands that hold only noise don't flatten the fading" {
  found = rate_of(distance => max(faded(1.0, distance), 0.003))
  expect found is some(rate) and rate.is_near(1.0, 1e-4)
}

test "an error of up to half the noise floor in every band hardly tilts the fading" (
  speed: Tenths,
  size: Tenths,
) {
  truth = 0.3 + F32(speed) / 40.0
  error = each(F32(-0.002), 0.002) * F32(size) / 10.0
  found = rate_of(distance => faded(truth, distance) + error)
  expect found is some(rate) and rate.is_near(truth, truth / 14.0)
}

test "where the shadows are known, a veil that's a little off doesn't tilt the fading" {
  bands = List.filled_by(24, i => {
    distance = 1.0 + F32(i) / 2.0
    shadow = Rgb { red: sea.at(distance) + faded(0.3, distance) / 10.0, green: 0.0, blue: 0.0 }
    lit = Rgb { ..shadow, red: sea.at(distance) + faded(0.3, distance) }
    Band {
      ..band_of(Sample { color: lit, distance }, Sample { color: shadow, distance }),
      shows_lit_floor: true,
    }
  })

  veil = Veil { ..sea, level: each(F32(0.045), 0.055) }
  found = fit(bands, :red, veil, noise_floor: 0.004, min_separation: 1.0)
  expect found is some(rate) and rate.is_near(0.3, 1e-4)
}

test "there's no rate unless the channel clears the noise in bands that are far enough apart" {
  expect rate_of(_ => 0.003) is none
  expect rate_of(distance => if distance <= 1.5 { 0.1 } else { 0.0 }) is none
  expect rate_of(distance => if distance <= 2.0 { 0.1 } else { 0.0 }) is not none
}

test "a reef that's brighter far away isn't darkened" {
  expect rate_of(distance => 0.05 * distance) == 0.0
}
