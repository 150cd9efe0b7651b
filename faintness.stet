// Decides whether the reef stood far enough above the noise for its fit to be trusted.

import ./bands { Band }
import ./picture { Channel }
import ./water { Water, WaterChannel }

// In a picture with less than this many times the noise floor, dark coral passes for shadow.
const min_picture_signal: F32 = 10.0

// In a channel with less than this, a small error in the veil tilts the fading, and that grows on
// the way back to a fish in front of the reef.
const min_channel_signal: F32 = 3.0

// Whether the lit floor is bright enough at some range, in some channel.
pub fn is_bright_enough(bands: [Band], water: Water, noise_floor: F32) -> Bool {
  Channel.all.any(channel => {
    lit_floor_reaches(min_picture_signal * noise_floor, bands, channel, water)
  })
}

// Returns the water with no fading for any channel that was too faint to measure.
pub fn without_faint_fading(bands: [Band], water: Water, noise_floor: F32) -> Water {
  Water {
    ..water,
    red: as_measured(bands, :red, water, noise_floor),
    green: as_measured(bands, :green, water, noise_floor),
    blue: as_measured(bands, :blue, water, noise_floor),
  }
}

fn as_measured(bands: [Band], channel: Channel, water: Water, noise_floor: F32) -> WaterChannel {
  fitted = water.get(channel)
  if lit_floor_reaches(min_channel_signal * noise_floor, bands, channel, water) { return fitted }

  WaterChannel { ..fitted, fade_rate: none }
}

// Whether, at some range, the lit floor's typical color without its veil is at least `signal`. Only
// a band with shadows and no jump counts. What's lit in any other may be a fish.
fn lit_floor_reaches(signal: F32, bands: [Band], channel: Channel, water: Water) -> Bool {
  veil = water.get(channel).veil
  bands.any(band => {
    band.shows_lit_floor
      and not band.has_jump
      and band.typical.color.get(channel) - veil.at(band.typical.distance) >= signal
  })
}
