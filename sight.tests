import ./tests/helpers { band_of, gray_at }

test "the reach is behind the reef by three quarters of its span" (start: u8, quarter_span: u8) {
  nearest = 1.0 + F32(start)
  reef = Extent { nearest, farthest: nearest + 4.0 * F32(quarter_span) }
  expect reef.reach() == reef.farthest + 3.0 * F32(quarter_span)
}

fn band_at(distance: F32, typical: F32 = 0.5, darkest: F32 = 0.25) -> Band {
  band_of(gray_at(typical, distance), gray_at(darkest, distance))
}

test "open water is left out if it's at least twice as far as the band before it" {
  // The veil is complete at every distance here, so only the distance decides.
  reef = List.filled_by(4, i => band_at(F32(i + 1)))
  (distance, kept_count) = each((F32(7.99), 5), (F32(8), 4), (F32(30), 4))
  expect before_open_water(reef + [band_at(distance, 0.25, 0.25)]).size == kept_count
}

test "open water may have contrast, unless its hue changes with distance" {
  (red, kept_count) = each((F32(0.25), 1), (F32(0.24), 1), (F32(0.23), 4))
  var farthest = band_at(400.0, 0.25, 0.1)
  farthest.typical.color.red = red
  all = [band_at(5.0), band_at(200.0, 0.3, 0.1), band_at(300.0, 0.3, 0.1), farthest]
  expect before_open_water(all).size == kept_count
}

test "open water that has contrast has to be four times as far as the band before it" {
  (distance, kept_count) = each((F32(19.9), 2), (F32(20), 1))
  expect before_open_water([band_at(5.0), band_at(distance, 0.25, 0.1)]).size == kept_count
}

// Returns how many of the bands at these distances are taken for fish.
fn fish_among(distances: [F32]) -> Int {
  distances.size - behind_fish(distances.map(distance => band_at(distance)), min_span: 1.0).size
}

test "a fish is in front of a gap of over a tenth of its distance, and over half of the least span" {
  expect fish_among([2.0, 2.5, 2.6]) == 0
  expect fish_among([2.0, 2.51, 2.6]) == 1
  expect fish_among([10.0, 10.99, 11.5]) == 0
  expect fish_among([10.0, 11.01, 11.5]) == 1
}

test "the reef begins with the first layer that's deep by itself, or else with the last" {
  expect fish_among([1.0, 1.5, 2.0, 4.0, 8.0]) == 0
  expect fish_among([1.0, 1.4, 1.8, 4.0, 8.0]) == 4
  expect fish_among([1.0, 2.0, 2.1, 3.0, 3.5, 4.0, 8.0]) == 3
}

test "the reef's first band is taken for fish too if it has a jump in it" {
  bands = [band_at(2.0), Band { ..band_at(5.0), has_jump: true }, band_at(5.2)]
  expect behind_fish(bands, min_span: 1.0) == bands[2..]
  expect behind_fish(bands[1..], min_span: 1.0) == bands[2..]
}
