// Fits the veil to the darkest pixels at each range.
//
// A band with no shadow in it looks brighter than the veil, but no band looks much darker. So the
// curve is fitted along the bottom of the points, and not through their middle.

import ./bands { Band, weights_of }
import ./picture { Channel }
import ./votes { Vote }
import ./water { Veil }

// The share of the points, by weight, that may lie below the curve.
const share_below = 0.25

// The search for the rate tries this many steps each way, and then again around the best of them.
const search_steps = 8
const search_rounds = 4

// It first reaches this factor each way from one over the scene's middle distance. That goes from a
// veil that grows in a straight line to one that's complete at once.
const search_reach = 100.0

data Point { distance: F64, value: F64, weight: F64 }
data Curve { level: F64, rate: F64, error: F64 }

pub fn fit(bands: [Band], channel: Channel, noise_floor: F32) -> Veil {
  require bands.size > 0

  // The far bands count most. Their shadows are nearest to black, and there a small error in the
  // veil is enough to pass noise off as signal.
  weights = weights_of(bands, distance_power: 2)
  points = List.filled_by(bands.size, i => Point {
    distance: bands[i].darkest.distance,
    value: bands[i].darkest.color.get(channel),
    weight: weights[i],
  })

  var best = best_curve(points, 1.0 / points[points.size / 2].distance, noise_floor)
  var step = search_reach
  for _ in 0..search_rounds {
    step = step.pow(1.0 / search_steps)
    center = best.rate
    for steps in -search_steps..=search_steps {
      curve = best_curve(points, center * step.powi(steps), noise_floor)
      if curve.error < best.error { best = curve }
    }
  }

  Veil { level: F32(best.level), rate: F32(best.rate) }
}

// Returns the best curve that has this rate. Each point votes for the level that would put the
// curve through it.
fn best_curve(points: [Point], rate: F64, noise_floor: F64) -> Curve {
  levels = points.map(point => {
    share = share_of_level(rate, point.distance)
    Vote { value: point.value / share, weight: point.weight * share }
  })

  // Noise can take a channel below 0, but a veil only adds light.
  level = max(votes.quantile(levels, share_below) else panic("there are no bands"), 0.0)

  // The logarithm makes it cheaper to miss a few points by far than to miss them all by a little.
  var error = 0.0
  for point in points {
    above = point.value - level * share_of_level(rate, point.distance)
    side = if above > 0.0 { share_below } else { 1.0 - share_below }
    error += point.weight * side * (above.abs() / noise_floor).log1p()
  }

  Curve { level, rate, error }
}

fn share_of_level(rate: F64, distance: F64) -> F64 { -(-rate * distance).expm1() }
