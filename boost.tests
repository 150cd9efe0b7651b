const limits = Limits { noise_floor: 0.125, max_gain: 5.0 }

fn reliable(value: F32) -> Boosted {
  Boosted { value, is_unrecoverable: false, is_undercorrected: false }
}

fn undercorrected(value: F32) -> Boosted { Boosted { ..reliable(value), is_undercorrected: true } }
fn unrecoverable(value: F32) -> Boosted { Boosted { ..reliable(value), is_unrecoverable: true } }

test "a strong signal gets the gain that it needs, up to the limit" {
  expect boost(0.5, 3.0, limits) == reliable(1.5)
  expect boost(0.5, 5.0, limits) == reliable(2.5)
  expect boost(0.5, each(F32(5.5), F32.infinity()), limits) == undercorrected(2.5)
}

test "a signal below the noise floor isn't boosted, and stops at black" {
  expect boost(0.124, 3.0, limits) == unrecoverable(0.124)
  expect boost(each(F32(0), -0.5, -F32.infinity()), 3.0, limits) == unrecoverable(0.0)
}

test "the gain rises gradually between the noise floor and twice the floor" {
  expect boost(0.125, 5.0, limits) == undercorrected(0.125)
  expect boost(0.1875, 5.0, limits) == undercorrected(0.1875 * 3.0)
  expect boost(0.1875, 2.0, limits) == reliable(0.1875 * 2.0)
  expect boost(0.25, 5.0, limits) == reliable(1.25)
}

test "a gain below 1 dims nothing, and is marked" {
  expect boost(0.5, each(F32(0), 0.9), limits) == undercorrected(0.5)
}

test "a product that's too large for a float stays finite" {
  expect boost(3e38, 2.0, limits) == undercorrected(F32.max_value())
}

test "a brighter signal never comes out darker" (a: u8, b: u8, gain: u8) {
  needed_gain = 1.0 + F32(gain) / 16.0
  dimmer = boost(F32(min(a, b)) / 512.0, needed_gain, limits)
  brighter = boost(F32(max(a, b)) / 512.0, needed_gain, limits)
  expect dimmer.value <= brighter.value
}

fn with_balance(
  signal: F32,
  needed_gain: F32,
  multiplier: F32,
  is_fade_known: Bool = true,
) -> Boosted {
  balanced(boost(signal, needed_gain, limits), multiplier, signal, is_fade_known, limits)
}

test "the gain and the white balance share the limit" {
  expect with_balance(0.5, 2.0, 2.5) == reliable(2.5)
  expect with_balance(0.5, 2.0, each(F32(2.51), F32.max_value())) == undercorrected(2.5)
}

test "dimming a channel doesn't make up for gain that it missed" {
  expect with_balance(0.5, 8.0, 0.5) == undercorrected(1.25)
}

test "a channel that's just above the noise floor gets its whole multiplier" {
  expect with_balance(0.1875, 2.0, 2.5) == reliable(0.1875 * 5.0)
}

test "a white balance dims noise, but doesn't brighten it" {
  expect with_balance(0.0625, 3.0, 0.5) == unrecoverable(0.03125)
  expect with_balance(0.0625, 3.0, 2.0) == unrecoverable(0.0625)
  expect with_balance(-0.5, 3.0, each(F32(0.5), 2.0)) == unrecoverable(0.0)
}

test "a white balance dims a channel whose fading isn't known, but doesn't brighten it" {
  expect with_balance(0.5, 1.0, 0.5, is_fade_known: false).value == 0.25
  expect with_balance(0.5, 1.0, 2.0, is_fade_known: false) == undercorrected(0.5)
}

test "a balanced value that's too large for a float stays finite" {
  expect with_balance(3e38, 1.0, 2.0) == undercorrected(F32.max_value())
}
