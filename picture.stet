// What the caller passes in and gets back: pixels, their distances and the reliability mask.

import ./numbers { is_positive_and_finite }

// A pixel in linear light, on any scale on which 0 is black.
pub data Rgb { red: F32, green: F32, blue: F32 }

// The bits of a pixel's byte in the mask, which is 0 if the pixel was fully corrected.

// Red is below the noise floor once the veil is removed, so it wasn't boosted.
export const red_unrecoverable: u8 = 1

// The same for green.
export const green_unrecoverable: u8 = 2

// The same for blue.
export const blue_unrecoverable: u8 = 4

// Red is above the noise floor, but may have lost more than it was given back.
export const red_undercorrected: u8 = 8

// The same for green.
export const green_undercorrected: u8 = 16

// The same for blue.
export const blue_undercorrected: u8 = 32

// The pixel's distance isn't a positive, finite number. It's also marked as untouched.
export const unknown_distance: u8 = 64

// The pixel is exactly as it was passed in.
export const untouched: u8 = 128

// Range finders report a miss as 0, a negative number, an infinity or a NaN.
pub inline fn is_known(distance: F32) -> Bool { is_positive_and_finite(distance) }

pub inline fn Rgb.is_finite(self) -> Bool {
  @red.is_finite() and @green.is_finite() and @blue.is_finite()
}

pub inline fn is_correctable(color: Rgb, distance: F32) -> Bool {
  is_known(distance) and color.is_finite()
}

// Whether a pixel tells anything of the water. Even a shadow has a veil over it, so one that's
// exactly black is padding, or dead.
pub inline fn is_usable(color: Rgb, distance: F32) -> Bool {
  is_correctable(color, distance) and (color.red != 0.0 or color.green != 0.0 or color.blue != 0.0)
}

// Returns the mask's byte for a pixel that isn't corrected.
pub inline fn untouched_mark(distance: F32) -> u8 {
  if is_known(distance) { untouched } else { untouched | unknown_distance }
}

pub type Channel = red | green | blue

pub fn Rgb.get(self, channel: Channel) -> F32 {
  match channel {
    :red => @red
    :green => @green
    :blue => @blue
  }
}
