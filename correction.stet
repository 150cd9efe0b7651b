// Takes the water out of a picture, once it's known what the water did.

import ./boost { Boosted, Limits, boost }
import ./picture { Rgb, is_usable, untouched_mark }
import ./water { Water, WaterChannel }

// Corrects each usable pixel in place, and writes every byte of the mask.
pub simd fn correct(
  edit pixels: [Rgb],
  distances: [F32],
  edit mask: [u8],
  water: Water,
  limits: Limits,
) {
  require distances.size == pixels.size, mask.size == pixels.size

  for i in 0..pixels.size {
    (color, mark) = correct_pixel(pixels[i], distances[i], water, limits)
    pixels[i] = color
    mask[i] = mark
  }
}

// Returns the pixel's new color, and its byte of the mask.
inline fn correct_pixel(color: Rgb, distance: F32, water: Water, limits: Limits) -> (Rgb, u8) {
  if not is_usable(color, distance) { return (color, untouched_mark(distance)) }

  red = correct_channel(color.red, distance, water.red, limits)
  green = correct_channel(color.green, distance, water.green, limits)
  blue = correct_channel(color.blue, distance, water.blue, limits)
  mark = channel_mark(red, picture.red_unrecoverable, picture.red_undercorrected)
    | channel_mark(green, picture.green_unrecoverable, picture.green_undercorrected)
    | channel_mark(blue, picture.blue_unrecoverable, picture.blue_undercorrected)

  (Rgb { red: red.value, green: green.value, blue: blue.value }, mark)
}

inline fn correct_channel(
  value: F32,
  distance: F32,
  water: WaterChannel,
  limits: Limits,
) -> Boosted {
  boosted = boost(value - water.veil.at(distance), water.needed_gain(distance), limits)
  Boosted { ..boosted, is_undercorrected: boosted.is_undercorrected or water.fade_rate is none }
}

inline fn channel_mark(channel: Boosted, unrecoverable: u8, undercorrected: u8) -> u8 {
  if channel.is_unrecoverable {
    unrecoverable
  } else if channel.is_undercorrected {
    undercorrected
  } else {
    0
  }
}
