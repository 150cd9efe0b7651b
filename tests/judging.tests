// Judges the colors that a call gave against the true ones. A picture's fish are its first pixels.

import ../picture { Channel }
import ./calls { Restored, restored }
import ./scenes { Photo, Scene }

// The first fish is called reliable in these channels, and is within the tolerance.
pub fn expect_fish_right(
  result: Restored,
  tolerance: F64,
  channels: [Channel] = Channel.all,
  light: F64 = 1.0,
) {
  for channel in channels {
    expect result.is_reliable(0, channel)
    expect result.error(0, channel, light).abs() <= tolerance
  }
}

// Each channel of the first `count` pixels is within the tolerance, unless the mask warns of it.
// The light that shadows reflect is taken for veil, so a fish may lose that much besides.
fn expect_right_or_marked(result: Restored, count: Size, tolerance: F64, shadow: F64) {
  expect result.outcome is :restored(_)
  for i in 0..count {
    for channel in Channel.all {
      if result.is_reliable(i, channel) {
        expect -shadow - tolerance < result.error(i, channel) < tolerance
      }
    }
  }
}

// For a picture that begins with `Scene.orange_row`. The fish at 2 m may not be marked.
pub fn expect_row_restored(result: Restored) {
  expect_right_or_marked(result, count: 12, tolerance: 0.08, shadow: 0.0)
  expect result.mask[1] == 0
}

// For a picture that begins with `scene.school()`. The marks are judged too, by the water that was
// really there. That leaves room on each side of the noise floor of 0.004, and under the limit
// of 10.
pub fn expect_school_restored(scene: Scene, result: Restored, tolerance: F64 = 0.05) {
  school = scene.school()
  expect_right_or_marked(result, school.pixels.size, tolerance, scene.shadow)

  for i, distance in school.distances {
    is_over_reef = distance <= F32(scene.farthest)
    is_near_reef = F64(distance) < scene.farthest + (scene.farthest - scene.nearest) / 3.0
    for channel in Channel.all {
      truth = F64(school.truth[i].get(channel))
      share_left = (-scene.sea.get(channel).fade_rate * F64(distance)).exp()
      is_noise = truth * share_left < 0.001
      is_clear = (truth - scene.shadow) * share_left > 0.016 and share_left > 1.0 / 7.0

      if is_noise {
        expect result.pixels[i].get(channel) <= school.pixels[i].get(channel)
      }

      if is_over_reef {
        expect result.error(i, channel) < tolerance
        if is_noise { expect result.is_unrecoverable(i, channel) }
      }

      // Marking every fish wouldn't do. One that's a little way behind the reef is still restored.
      if is_near_reef and is_clear { expect result.is_reliable(i, channel) }
    }
  }
}

// Returns the mean error in a channel, over the pixels that the mask doesn't warn about.
pub fn mean_error(result: Restored, channel: Channel) -> F64 {
  var total = 0.0, count = 0
  for i in 0..result.pixels.size {
    if not result.is_reliable(i, channel) { continue }
    total += result.error(i, channel).abs()
    count += 1
  }

  expect count >= result.pixels.size / 10
  total / F64(count)
}

pub fn expect_colors_back(photo: Photo, tolerance: F64) {
  result = restored(photo)
  for channel in Channel.all { expect mean_error(result, channel) < tolerance }
}

// Around 2 m and around 3 m, the mean color of what isn't in shadow has to be within 0.05 of the
// truth, whatever the mask says. Light that the shadows reflect is taken for veil, so if they
// reflect over 0.01, the floor may be darker by the rest.
pub fn expect_floor_restored(photo: Photo, result: Restored, shadow: F64 = 0.0) {
  expect result.outcome is :restored(_)
  for distance in [F32(2), 3.0] {
    lit = List
      .filled_by(photo.pixels.size, i => i)
      .filter(i => photo.distances[i].is_near(distance, 0.25) and photo.truth[i].red > 0.05)
    for channel in Channel.all {
      var total = 0.0
      for i in lit { total += result.error(i, channel) }
      expect -0.05 - max(shadow - 0.01, 0.0) < total / F64(lit.size) < 0.05
    }
  }
}
