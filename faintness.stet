// Decides whether the reef stood far enough above the noise for its fit to be trusted.

import ./bands { Band }
import ./picture { Channel }
import ./water { Fit }

// In a picture with less than this many times the noise floor, dark coral passes for shadow.
const min_picture_signal: F32 = 10.0

// In a channel with less than this, a small error in the veil tilts the fading, and that grows on
// the way back to a fish in front of the reef.
const min_channel_signal: F32 = 3.0

// Whether the lit floor is bright enough at some range, in some channel.
pub fn is_bright_enough(bands: [Band], fit: Fit, noise_floor: F32) -> Bool {
  Channel.all.any(channel => {
    lit_floor_reaches(min_picture_signal * noise_floor, bands, channel, fit)
  })
}

// Whether the lit floor is bright enough at some range for this channel's fading to be measured.
pub fn is_channel_bright_enough(
  bands: [Band],
  channel: Channel,
  fit: Fit,
  noise_floor: F32,
) -> Bool {
  lit_floor_reaches(min_channel_signal * noise_floor, bands, channel, fit)
}

// Whether, at some range, the lit floor's typical color without its veil is at least `signal`. Only
// a band with shadows and no jump counts. What's lit in any other may be a fish.
fn lit_floor_reaches(signal: F32, bands: [Band], channel: Channel, fit: Fit) -> Bool {
  veil = fit.get(channel).veil
  bands.any(band => {
    band.shows_lit_floor
      and not band.has_jump
      and band.typical.color.get(channel) - veil.at(band.typical.distance) >= signal
  })
}
