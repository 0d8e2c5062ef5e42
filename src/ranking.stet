// Orders layouts by improvement for their cost, and chooses one to recommend.
import ./plan { Mooring }

// `saving` is in seconds, added up over the cells. `peaks` has a current for each mooring.
pub data Score { cost: Int, saving: Int, peaks: List<F64> } where cost > 0

// Compares saving over cost, exactly.
pub fn Score.is_better_value(self, other: Score) -> Bool {
  claim result == (@saving * other.cost > other.saving * @cost)

  i128(@saving) * i128(other.cost) > i128(other.saving) * i128(@cost)
}

// More saving for its cost, or as much for less.
pub spec fn beats(a: Score, b: Score) -> Bool {
  (mine, theirs) = (a.saving * b.cost, b.saving * a.cost)
  mine > theirs or (mine == theirs and a.cost < b.cost)
}

// No three scores beat each other in a ring, so they can be sorted.
pub proof fn beats_is_an_order(a: Score, b: Score, c: Score) {
  claim not (beats(a, b) and beats(b, a))
  claim if beats(a, c) { beats(a, b) or beats(b, c) }
}

pub fn Score.ranks_before(self, other: Score) -> Bool {
  claim result == beats(self, other)

  @is_better_value(other) or (not other.is_better_value(self) and @cost < other.cost)
}

// A current that's missing, or isn't a number, doesn't keep its limit.
pub fn keeps_limit(peaks: [F64], index: Size, mooring: Mooring) -> Bool {
  peaks.get(index) is some(peak) and peak <= mooring.limit
}

pub spec fn is_safe(score: Score, moorings: [Mooring]) -> Bool {
  every i, mooring in moorings { i < score.peaks.size and score.peaks[i] <= mooring.limit }
}

fn Score.keeps_limits(self, moorings: [Mooring]) -> Bool {
  claim result == is_safe(self, moorings)

  for index, mooring in moorings {
    if not keeps_limit(@peaks, index, mooring) { return false }
  }

  true
}

// The position of the best value among the layouts that are safe and save at least `least`.
pub fn recommend(scores: [Score], moorings: [Mooring], least: Int) -> Size? {
  claim if result is some(best) {
    best < scores.size and is_safe(scores[best], moorings) and scores[best].saving >= least
  }

  claim every other in scores {
    if is_safe(other, moorings) and other.saving >= least {
      result is some(best) and not other.is_better_value(scores[best])
    }
  }

  // A tie goes to the cheaper layout.
  claim every other in scores {
    if is_safe(other, moorings) and other.saving >= least {
      result is some(best) and not beats(other, scores[best])
    }
  }

  var chosen: Size? = none
  for index, score in scores {
    if not score.keeps_limits(moorings) or score.saving < least { continue }
    if chosen is some(best) and not score.ranks_before(scores[best]) { continue }
    chosen = index
  }

  chosen
}
