// The model of the water. For each channel, at a distance of z, the camera sees
//
//     color * exp(-fade_rate * z) + level * (1 - exp(-rate * z))
//
// The first term is the fading light of the reef, and the second is the veil. They have separate
// rates, as Akkaynak and Treibitz showed that they do in the sea (CVPR 2018).

import ./numbers { is_positive_and_finite }
import ./picture { Channel }
import ./rules { veil_light }

// Light that the water scatters toward the camera.
pub data Veil {
  // The channel's value in open water, where the veil is all that there is to see.
  level: F32,
  // How quickly the veil approaches that level, per unit of distance.
  rate: F32,
}

// What the water does to one channel.
pub data WaterChannel {
  veil: Veil,
  // How quickly the reef's light fades, per unit of distance. It's none if too little of the
  // channel was above the noise floor to tell, if the lit floor nowhere had three times that floor,
  // or if the reef's own colors hid the fading. Then the channel isn't boosted.
  fade_rate: F32?,
}

// What the water does to each channel.
pub data Water {
  red: WaterChannel,
  green: WaterChannel,
  blue: WaterChannel,
  // The farthest distance at which this can be trusted. No pixel beyond it is called reliable, and
  // the gain falls back to 1 at twice this distance.
  reach: F32,
}

pub fn Water.get(self, channel: Channel) -> WaterChannel {
  match channel {
    :red => @red
    :green => @green
    :blue => @blue
  }
}

// What a fit found for each channel. It becomes a Water once it's known what can be trusted of it,
// and how far.
pub data Fit { red: WaterChannel, green: WaterChannel, blue: WaterChannel }

pub fn Fit.get(self, channel: Channel) -> WaterChannel { [@red, @green, @blue][Int(channel)] }

// Whether a water that a caller gave makes sense. Clear water has no veil, but all water takes some
// light.
pub fn Water.is_valid(self) -> Bool {
  @red.is_valid() and @green.is_valid() and @blue.is_valid() and is_positive_and_finite(@reach)
}

fn WaterChannel.is_valid(self) -> Bool {
  if @fade_rate is some(rate) and not is_positive_and_finite(rate) { return false }
  0.0 <= @veil.level <= F32.max_value() and 0.0 <= @veil.rate <= F32.max_value()
}

// Returns how this water, which is at an exposure of 1, looks at another. Returns none if the
// exposure isn't positive and finite, or makes a level overflow.
pub fn Water.at_exposure(self, exposure: F32) -> Water? {
  if not is_positive_and_finite(exposure) { return none }
  @with_levels(level => level * exposure)
}

// The reverse: returns how this water, which was seen at `exposure`, looks at an exposure of 1.
pub fn Water.without_exposure(self, exposure: F32) -> Water? {
  if not is_positive_and_finite(exposure) { return none }
  @with_levels(level => level / exposure)
}

// Returns none if a new level isn't finite.
fn Water.with_levels(self, new_level: fn(F32) -> F32) -> Water? {
  Water {
    red: try @red.with_level(new_level(@red.veil.level)),
    green: try @green.with_level(new_level(@green.veil.level)),
    blue: try @blue.with_level(new_level(@blue.veil.level)),
    reach: @reach,
  }
}

fn WaterChannel.with_level(self, level: F32) -> WaterChannel? {
  if level.is_finite() { WaterChannel { ..self, veil: Veil { ..@veil, level } } } else { none }
}

// Returns the light that the veil adds to a pixel at this distance. The clamp changes nothing for
// a fitted veil. It's there so that no fit, however wrong, can brighten a pixel.
pub inline fn Veil.at(self, distance: F32) -> F32 {
  claim result >= 0.0
  claim result == veil_light(self, distance)

  light = @level * (1.0 - (-@rate * distance).exp())
  if light > 0.0 { light } else { 0.0 }
}
