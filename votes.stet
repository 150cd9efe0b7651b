// Settles on one value from many estimates, some of which may be far off.

pub data Vote { value: F64, weight: F64 }

// Returns the least value that has at least `fraction` of all the weight at or below it, so a
// fraction of 0.5 gives the weighted median. Returns none if there are no votes.
pub fn quantile(take votes: List<Vote>, fraction: F64) -> F64? {
  require 0.0 <= fraction <= 1.0

  claim (result is none) == (old votes).is_empty()

  votes.sort_by(vote => vote.value)
  var total = 0.0, so_far = 0.0
  for vote in votes { total += vote.weight }

  for vote in votes {
    so_far += vote.weight
    if so_far >= fraction * total { return vote.value }
  }

  votes.last()?.value
}
