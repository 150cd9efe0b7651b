import ./picture { Rgb }
import ./samples { Sample }
import ./tests/helpers { band_of }

// Returns 24 bands, from 1 to 12.5 units of distance away, whose darkest blue is given by `blue`.
fn bands_with(unit: F32, blue: fn(F32) -> F32) -> List<Band> {
  List.filled_by(24, i => {
    distance = (1.0 + F32(i) / 2.0) * unit
    darkest = Sample { color: Rgb { red: 0.0, green: 0.0, blue: blue(distance) }, distance }
    band_of(darkest, darkest)
  })
}

fn Veil.is_near(self, other: Veil) -> Bool {
  @level.is_near(other.level, other.level / 100.0) and @rate.is_near(other.rate, other.rate / 100.0)
}

const sea = Veil { level: 0.3, rate: 0.15 }

test "the veil is found in clear and in murky water, in any unit of distance" {
  unit = each(F32(1), 1000.0)
  truth = Veil { level: each(F32(0.02), 0.4), rate: each(F32(0.03), 0.2, 1.5) / unit }
  expect fit(bands_with(unit, distance => truth.at(distance)), :blue, noise_floor: 0.004)
    .is_near(truth)
}

test "bands with no shadows don't lift the veil" {
  bands =
    bands_with(1.0, distance => sea.at(distance) + if 3.0 < distance < 9.0 { 0.2 } else { 0.0 })
  expect fit(bands, :blue, noise_floor: 0.004).is_near(sea)
}

test "a band that's too dark doesn't lower the veil" {
  bands = bands_with(1.0, distance => if distance == 7.0 { 0.0 } else { sea.at(distance) })
  expect fit(bands, :blue, noise_floor: 0.004).is_near(sea)
}

test "shadows that are black or below it mean that there's no veil" {
  shadow = each(F32(0), -0.01)
  expect fit(bands_with(1.0, _ => shadow), :blue, noise_floor: 0.004).level == 0.0
}
