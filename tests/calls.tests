// Calls the library on a copy of a drawn photograph.

import ../picture { Channel, Rgb, unknown_distance, untouched }
import ../reefcolor { Outcome, Settings, apply, default_settings, measure, restore }
import ../water { Water }
import ../white_balance { WhiteBalance }
import ./helpers { bits_of }
import ./scenes { Photo, lagoon_water }

// What a call made of a photograph, beside that photograph's true colors.
pub data Restored { outcome: Outcome, pixels: List<Rgb>, mask: List<u8>, truth: List<Rgb> }

pub fn restored(photo: Photo, settings: Settings = default_settings()) -> Restored {
  var pixels = copy photo.pixels, mask = List.filled(pixels.size, u8(0xff))
  outcome = restore(edit pixels, photo.distances, edit mask, settings)
  Restored { outcome, pixels, mask, truth: photo.truth }
}

pub fn measured(photo: Photo, settings: Settings = default_settings()) -> Outcome {
  measure(photo.pixels, photo.distances, settings)
}

pub fn applied(
  photo: Photo,
  water: Water = lagoon_water,
  exposure: F32 = 1.0,
  settings: Settings = default_settings(),
) -> Restored {
  var pixels = copy photo.pixels, mask = List.filled(pixels.size, u8(0xff))
  outcome = apply(edit pixels, photo.distances, edit mask, settings, water, exposure)
  Restored { outcome, pixels, mask, truth: photo.truth }
}

pub fn with_balance(red: F32, green: F32, blue: F32) -> Settings {
  Settings { ..default_settings(), white_balance: WhiteBalance { red, green, blue } }
}

pub fn Restored.water(self) -> Water {
  :restored(water) = @outcome else panic("it was left alone")
  water
}

// These are red's bits in the mask. Green's are one place to the left, and blue's two.
const unrecoverable_bit: u8 = 1
const undercorrected_bit: u8 = 8

pub fn Restored.is_unrecoverable(self, pixel: Size, channel: Channel) -> Bool {
  (@mask[pixel] & (unrecoverable_bit << Int(channel))) != 0
}

// Whether the mask has no warning that bears on this channel.
pub fn Restored.is_reliable(self, pixel: Size, channel: Channel) -> Bool {
  own_warnings = (unrecoverable_bit | undercorrected_bit) << Int(channel)
  (@mask[pixel] & (own_warnings | unknown_distance | untouched)) == 0
}

// Returns how much too bright a channel came out, if the scene had this much light.
pub fn Restored.error(self, pixel: Size, channel: Channel, light: F64 = 1.0) -> F64 {
  F64(@pixels[pixel].get(channel)) / light - F64(@truth[pixel].get(channel))
}

// Both calls that fit have to give this reason.
pub fn expect_left_alone(photo: Photo, reason: Outcome) {
  expect_unchanged(photo, restored(photo), reason)
  expect measured(photo) == reason
}

pub fn expect_wrong_water(photo: Photo, water: Water = lagoon_water) {
  expect_unchanged(photo, applied(photo, water), :wrong_water)
}

fn expect_unchanged(photo: Photo, result: Restored, reason: Outcome) {
  expect result.outcome == reason
  expect every i, color in photo.pixels { bits_of(result.pixels[i]) == bits_of(color) }
  expect result.mask == photo.distances.map(distance => u8(if distance > 0.0 { 128 } else { 192 }))
}
