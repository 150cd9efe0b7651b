// Fits the veil to the darkest pixels at each range.
//
// A range with no shadow in it looks brighter than the veil, but no range looks much darker. So the
// curve is fitted along the bottom of the points, and not through their middle.

import ./bands { Band }
import ./picture { Channel }
import ./votes { Vote }
import ./water { Veil }

// The share of the samples whose band may lie below the curve.
const share_below = 0.25

// The search for the rate tries this many steps each way, and then again around the best of them.
const search_steps = 8
const search_rounds = 4

// It first reaches this factor each way from one over the scene's middle distance. That goes from a
// veil that grows in a straight line to one that's complete at once.
const search_reach = 100.0

data Point { distance: F64, value: F64, weight: F64 }
data Curve { level: F64, rate: F64, error: F64 }

pub fn fit(bands: [Band], channel: Channel) -> Veil {
  require bands.size > 0

  points = bands.map(band => Point {
    distance: band.darkest.distance,
    value: band.darkest.color.get(channel),
    weight: F64(band.sample_count),
  })

  var best = best_curve(points, 1.0 / points[points.size / 2].distance), step = search_reach
  for _ in 0..search_rounds {
    step = step.pow(1.0 / search_steps)
    center = best.rate
    for steps in -search_steps..=search_steps {
      curve = best_curve(points, center * step.powi(steps))
      if curve.error < best.error { best = curve }
    }
  }

  Veil { level: F32(best.level), rate: F32(best.rate) }
}

// Returns the best curve that has this rate. Each point votes for the level that would put the
// curve through it, and this quantile of the votes is the level with the least error.
fn best_curve(points: [Point], rate: F64) -> Curve {
  levels = points.map(point => {
    share = share_of_level(rate, point.distance)
    Vote { value: point.value / share, weight: point.weight * share }
  })

  // Noise can take a channel below 0, but a veil only adds light.
  level = max(votes.quantile(levels, share_below) else panic("there are no bands"), 0.0)

  var error = 0.0
  for point in points {
    above = point.value - level * share_of_level(rate, point.distance)
    error += point.weight * above * if above > 0.0 { share_below } else { share_below - 1.0 }
  }

  Curve { level, rate, error }
}

fn share_of_level(rate: F64, distance: F64) -> F64 { -(-rate * distance).expm1() }
