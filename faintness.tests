import ./fitting { trusted_water }
import ./picture { Rgb }
import ./samples { Sample }
import ./tests/helpers { band_of }
import ./water { Veil, WaterChannel }

// These are powers of two, so that nothing rounds. The veil is complete at every distance here.
const noise_floor = F32(1.0 / 256.0)

fn hazy(level: F32) -> WaterChannel {
  WaterChannel { veil: Veil { level, rate: 100.0 }, fade_rate: 0.1 }
}

const sea = Fit { red: hazy(0.125), green: hazy(0.25), blue: hazy(0.5) }

// Returns a band whose lit floor has this many times the noise floor in one channel, and twice the
// floor in the others. Its shadows aren't quite black, which takes nothing from that.
fn band_with(channel: Channel, times: F32) -> Band {
  levels = Channel.all.map(other => {
    sea.get(other).veil.level + noise_floor * if other == channel { times } else { 2.0 }
  })

  lit = Sample { color: Rgb { red: levels[0], green: levels[1], blue: levels[2] }, distance: 4.0 }
  shadow = Sample { ..lit, color: Rgb { red: 0.127, green: 0.252, blue: 0.502 } }
  Band { ..band_of(lit, shadow), shows_lit_floor: true }
}

const faint = band_with(:red, 2.0)

test "ten times the noise floor is enough for a picture, at any one range and in any one channel" {
  channel = each(Channel.all)
  (times, is_enough) = each((F32(9.99), false), (F32(10), true))
  var bands = List.filled(3, faint)
  bands[each(0..3)] = band_with(channel, times)
  expect is_bright_enough(bands, sea, noise_floor) == is_enough
}

test "three times the noise floor is enough for a fading, and a fainter channel keeps only its veil" {
  bright = each(Channel.all)
  (times, is_enough) = each((F32(2.99), false), (F32(3), true))
  water = trusted_water(sea, [faint, band_with(bright, times), faint], reach: 100.0, noise_floor)
  for channel in Channel.all {
    expect water.get(channel).veil == sea.get(channel).veil
    expect water.get(channel).fade_rate
      == if is_enough and channel == bright { sea.get(channel).fade_rate } else { none }
  }
}

test "a band with no shadows, or with a jump, never makes a picture or a channel bright enough" {
  bright = band_with(:red, 100.0)
  bands = [
    each(Band { ..bright, shows_lit_floor: false }, Band { ..bright, has_jump: true }),
    faint,
  ]
  expect not is_bright_enough(bands, sea, noise_floor)
  expect trusted_water(sea, bands, reach: 100.0, noise_floor).red.fade_rate is none
}
