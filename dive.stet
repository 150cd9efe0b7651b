// Combines the waters of a dive's pictures, one number at a time.

import ./dive_rules { estimates_of, is_combined, is_settled }
import ./median { Estimate, min_estimates, weighted_median }
import ./picture { Channel }
import ./water { Veil, Water, WaterChannel }

// A water that was measured, and the exposure of its picture. An exposure of 2 doubles every pixel.
pub data Measurement { water: Water, exposure: F32 }

// The waters have to be at the same exposure.
pub fn combined(waters: [Water]) -> Water {
  require waters.size >= min_estimates, waters.all(water => water.is_valid())

  claim is_combined(result, waters)

  reaches = waters.map(water => Estimate { value: water.reach, reach: water.reach })
  prove identical(reaches, estimates_of(waters, :reach))

  Water {
    red: combined_channel(waters, :red),
    green: combined_channel(waters, :green),
    blue: combined_channel(waters, :blue),
    reach: weighted_median(reaches),
  }
}

fn combined_channel(waters: [Water], channel: Channel) -> WaterChannel {
  require waters.size >= min_estimates, waters.all(water => water.is_valid())

  claim is_settled(result.veil.level, estimates_of(waters, :level(channel)))
  claim is_settled(result.veil.rate, estimates_of(waters, :rate(channel)))
  claim is_settled(result.fade_rate, estimates_of(waters, :fading(channel)))

  levels =
    waters.map(water => Estimate { value: water.get(channel).veil.level, reach: water.reach })
  rates = waters.map(water => Estimate { value: water.get(channel).veil.rate, reach: water.reach })
  fadings = waters.filter_map(water => {
    water.get(channel).fade_rate.map(value => Estimate { value, reach: water.reach })
  })

  prove identical(levels, estimates_of(waters, :level(channel)))
  prove identical(rates, estimates_of(waters, :rate(channel)))
  prove identical(fadings, estimates_of(waters, :fading(channel)))

  WaterChannel {
    veil: Veil { level: weighted_median(levels), rate: weighted_median(rates) },
    fade_rate: if fadings.size >= min_estimates { weighted_median(fadings) } else { none },
  }
}
