const gray = Rgb { red: 0.5, green: 0.5, blue: 0.5 }

fn pick_gray(distances: [F32], wanted: Int) -> List<Sample> {
  pick(List.filled(distances.size, gray), distances, wanted)
}

test "a small picture gives all of its usable pixels, nearest first" {
  pixels = [gray, gray, Rgb { ..gray, red: F32.nan() }, gray, gray, gray]
  samples = pick(pixels, [7.0, 0.0, 3.0, F32.nan(), 2.0, 4.5], 10)
  expect samples.map(sample => sample.distance) == [2.0, 4.5, 7.0]
}

test "a large picture is sampled in every column, even if its width is the mean step" {
  width = 20
  samples = pick_gray(List.filled_by(width * 500, i => F32(1 + i % width)), 500)
  expect 450 <= samples.size <= 550
  expect Set.of(samples.map(sample => sample.distance.bits())).size == width
}

test "a sparse distance map gives every pixel that it knows" {
  distances = List.filled_by(10_000, i => if i % 100 == 7 { F32(i) } else { 0.0 })
  expect pick_gray(distances, 100).size == 100
}

test "2% of the samples are left out at each end" {
  distances = List.filled_by(100, i => F32(i + 1))
  kept = without_strays(pick_gray(distances, 100)).map(sample => sample.distance)
  expect kept == distances[2..98]
}

expect without_strays([]).is_empty()
