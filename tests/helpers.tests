// Small things that the tests of several modules share.

import ../bands { Band }
import ../picture { Rgb }
import ../samples { Sample }

// For a test to draw one of eleven even steps.
pub type Tenths = Int where 0 <= it <= 10

pub fn gray(value: F32) -> Rgb { Rgb { red: value, green: value, blue: value } }

pub fn gray_at(value: F32, distance: F32) -> Sample { Sample { color: gray(value), distance } }

const unread_samples: List<Sample> = List.filled(500, gray_at(0.5, 1.0))

// Returns a band for a test of code that counts its samples, but doesn't look at them.
pub fn band_of(typical: Sample, darkest: Sample) -> Band {
  Band { samples: unread_samples, typical, darkest }
}

// Unlike the colors themselves, these compare a NaN as equal to itself, and tell 0 from -0.
pub fn bits_of(color: Rgb) -> [u32; 3] { [color.red.bits(), color.green.bits(), color.blue.bits()] }

pub fn is_near(color: Rgb, expected: (F32, F32, F32), tolerance: F32) -> Bool {
  (red, green, blue) = expected
  color.red.is_near(red, tolerance)
    and color.green.is_near(green, tolerance)
    and color.blue.is_near(blue, tolerance)
}
