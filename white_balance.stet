// Daylight has lost much of its red before it reaches a deep reef. The fit can't see that, since it
// only follows the light from the reef to the camera, so the caller has to say how much.

import ./numbers { is_positive_and_finite }

// What each channel of a corrected pixel is multiplied by. One below 1 dims its channel. One above
// 1 is a boost, so it stops at `max_gain`, and isn't given to a channel that's below the noise
// floor or has no measured fading. The mask marks a channel that's held back.
pub data WhiteBalance { red: F32, green: F32, blue: F32 }

pub const neutral = WhiteBalance { red: 1.0, green: 1.0, blue: 1.0 }

pub fn WhiteBalance.is_valid(self) -> Bool {
  is_positive_and_finite(@red) and is_positive_and_finite(@green) and is_positive_and_finite(@blue)
}
