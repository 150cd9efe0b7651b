// Variations on the lagoon's water, for the tests of `apply` and `combine`.

import ../picture { Channel }
import ../water { Veil, Water, WaterChannel }
import ./scenes { lagoon_water }

fn Water.with_channel(self, channel: Channel, changed: WaterChannel) -> Water {
  match channel {
    :red => Water { ..self, red: changed }
    :green => Water { ..self, green: changed }
    :blue => Water { ..self, blue: changed }
  }
}

pub fn lagoon_with(
  channel: Channel,
  level: F32 = 0.2,
  rate: F32 = 0.15,
  fade_rate: F32? = 0.1,
) -> Water {
  lagoon_water.with_channel(channel, WaterChannel { veil: Veil { level, rate }, fade_rate })
}

// Returns the lagoon with each of its numbers spoiled in each way.
pub fn bad_waters() -> List<Water> {
  var waters: List<Water> = [Water { ..lagoon_water, reach: 0.0 }]
  for bad in [F32(-0.1), F32.nan(), F32.infinity()] {
    waters.push(Water { ..lagoon_water, reach: bad })
    for channel in Channel.all {
      waters.push(lagoon_with(channel, level: bad))
      waters.push(lagoon_with(channel, rate: bad))
      waters.push(lagoon_with(channel, fade_rate: bad))
    }
  }

  waters + Channel.all.map(channel => lagoon_with(channel, fade_rate: 0.0))
}

pub const bad_exposures: List<F32> = [0.0, -1.0, F32.nan(), F32.infinity()]
