import ./picture { Rgb }

test "the reach is behind the reef by three quarters of its span" (start: u8, quarter_span: u8) {
  nearest = 1.0 + F32(start)
  reef = Extent { nearest, farthest: nearest + 4.0 * F32(quarter_span) }
  expect reef.reach() == reef.farthest + 3.0 * F32(quarter_span)
}

fn gray(value: F32, distance: F32) -> Sample {
  Sample { color: Rgb { red: value, green: value, blue: value }, distance }
}

test "open water is left out if it's at least twice as far as the range before it" {
  // The veil is complete at every distance here, so only the gap decides.
  reef = List.filled_by(4, i => {
    Band { sample_count: 500, typical: gray(0.5, F32(i + 1)), darkest: gray(0.25, F32(i + 1)) }
  })

  (distance, kept_count) = each((F32(7.99), 5), (F32(8), 4), (F32(30), 4))
  haze = gray(0.25, distance)
  all = reef + [Band { sample_count: 500, typical: haze, darkest: haze }]
  expect before_open_water(all).size == kept_count
}
