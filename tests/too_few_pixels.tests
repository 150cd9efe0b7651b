// A picture needs 10,000 usable pixels.

import ../picture { Rgb }
import ./calls { expect_left_alone, restored }
import ./helpers { gray }
import ./scenes { Photo, Scene, garden, sparse_garden }

test "a picture with too few pixels is left alone" {
  expect_left_alone(Scene { size: each(0, 1, 311, 9999) }.photograph(), :too_few_pixels)
  expect restored(Scene { size: 10_000 }.photograph()).outcome is :restored(_)
}

test "a map with fewer than 10,000 known pixels is left alone" {
  count = each(400, 9999)
  photo = sparse_garden(count)
  expect photo.distances.count(distance => distance > 0.0) == count
  expect_left_alone(photo, :too_few_pixels)
}

test "10,000 known pixels are enough, unless one of them has a NaN or is exactly black" {
  var photo = sparse_garden(10_000)
  expect restored(photo).outcome is :restored(_)

  edit last = photo.pixels[garden.size - 1]
  last = each(Rgb { ..last, green: F32.nan() }, gray(0.0))
  expect restored(photo).outcome == :too_few_pixels
}

test "a small reef in a large picture of NaNs has enough pixels" {
  photo = Scene { size: 10_000 }.photograph()
  cut_out = List.filled(1_000_000, gray(F32.nan()))
  surroundings = Photo { pixels: cut_out, distances: List.filled(cut_out.size, F32(5)), truth: [] }
  expect restored(photo).outcome is :restored(_)
  expect restored(photo.followed_by(surroundings)).outcome == restored(photo).outcome
}
