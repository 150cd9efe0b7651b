import ./tests/helpers

const plain = helpers.gray(0.5)

fn pick_plain(distances: [F32], wanted: Int) -> List<Sample> {
  pick(List.filled(distances.size, plain), distances, wanted)
}

test "a small picture gives all of its usable pixels, nearest first" {
  pixels = [plain, plain, Rgb { ..plain, red: F32.nan() }, plain, plain, plain]
  samples = pick(pixels, [7.0, 0.0, 3.0, F32.nan(), 2.0, 4.5], 10)
  expect samples.map(sample => sample.distance) == [2.0, 4.5, 7.0]
}

test "a large picture is sampled in every column, even if its width is the mean step" {
  width = 20
  samples = pick_plain(List.filled_by(width * 500, i => F32(1 + i % width)), 500)
  expect 450 <= samples.size <= 550
  expect Set.of(samples.map(sample => sample.distance.bits())).size == width
}

test "a sparse distance map gives every pixel that it knows" {
  distances = List.filled_by(10_000, i => if i % 100 == 7 { F32(i) } else { 0.0 })
  expect pick_plain(distances, 100).size == 100
}

// Pixels that tell nothing of the water.
table Dud     | color: Rgb                            | distance: F32 {
  no_distance | plain                                 | 0.0
  no_color    | Rgb { ..plain, red: F32.nan() }       | 3.0
  overflowed  | Rgb { ..plain, blue: F32.infinity() } | 3.0
}

test "pixels that can't be sampled don't change which are, however many there are" (
  runs: List<(u8, Dud, u8)>,
  wanted: u8,
) {
  var pixels = List<Rgb>(), distances = List<F32>(), good_distances = List<F32>()
  for (good_count, dud, dud_count) in runs {
    for _ in 0..good_count {
      distance = F32(good_distances.size + 1)
      good_distances.push(distance)
      distances.push(distance)
      pixels.push(plain)
    }

    pixels.grow_by(dud_count, dud.color)
    distances.grow_by(dud_count, dud.distance)
  }

  expect pick(pixels, distances, Int(wanted) + 1) == pick_plain(good_distances, Int(wanted) + 1)
}

test "2% of the samples are left out at each end" {
  distances = List.filled_by(100, i => F32(i + 1))
  kept = without_strays(pick_plain(distances, 100)).map(sample => sample.distance)
  expect kept == distances[2..98]
}

expect without_strays([]).is_empty()
