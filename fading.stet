// Estimates how quickly a channel fades.
//
// It assumes that the reef has about the same typical color at every range, so that what's left of
// that color once the veil is removed shows the fading.

import ./bands { Band, weights_of }
import ./picture { Channel }
import ./votes { Vote }
import ./water { Veil }

// A band has less say if its signal is under this many times the noise floor. There dark reef
// passes for shadow, and any error in the veil is a large share of what's left.
const clear_signal = 20.0

data Point { distance: F64, log_signal: F64, weight: F64 }

// Returns the rate per unit of distance, or none unless the channel is above the noise floor in two
// bands that are at least `min_separation` apart.
//
// Each such pair of bands gives a rate, and the answer is their median (the Theil-Sen estimator),
// so a patch of white sand or a dark cave at one range doesn't tilt it.
pub fn fit(
  nearest_first: [Band],
  channel: Channel,
  veil: Veil,
  noise_floor: F32,
  min_separation: F64,
) -> F32? {
  require nearest_first.size > 0, min_separation > 0.0

  weights = weights_of(nearest_first, distance_power: 1)
  var points = List<Point>()
  for i, band in nearest_first {
    signal = signal_of(band, channel, veil)
    if signal >= noise_floor {
      points.push(Point {
        distance: band.typical.distance,
        log_signal: F64(signal).ln(),
        weight: weights[i] * min(F64(signal / noise_floor) / clear_signal, 1.0),
      })
    }
  }

  var rates = List<Vote>()
  for i, near in points {
    for far in points[i + 1..] {
      separation = far.distance - near.distance
      if separation < min_separation { continue }
      rates.push(Vote {
        value: (near.log_signal - far.log_signal) / separation,
        weight: near.weight * far.weight,
      })
    }
  }

  // Water never adds to the reef's light, so a reef that's brighter far away is just paler there.
  F32(max(try votes.quantile(rates, 0.5), 0.0))
}

// Returns how much of the reef's own light is left at this range.
//
// Shadows are seldom quite black. The veil takes in their light far away, but it can't close up,
// where it has to start from 0, so the reef would seem to fade too fast. The difference between the
// reef and its shadows fades at the true rate, wherever the veil lies.
fn signal_of(band: Band, channel: Channel, veil: Veil) -> F32 {
  above_veil = band.typical.color.get(channel) - veil.at(band.typical.distance)
  if not band.shows_lit_floor { return above_veil }

  above_veil - (band.darkest.color.get(channel) - veil.at(band.darkest.distance))
}
