// Orders layouts by value or by the frontages' targets, and chooses one to recommend.
import ./plan { Mooring }

// `saving` is in seconds, added up over the cells, and so is `overrun`, over the frontages. `peaks`
// has a current for each mooring.
pub data Score { cost: Int, saving: Int, overrun: Size, peaks: List<F64> } where cost > 0

pub type Goal = best_value(least_saving: Int) | meet_targets

// Compares saving over cost, exactly.
pub fn Score.is_better_value(self, other: Score) -> Bool {
  claim result == (@saving * other.cost > other.saving * @cost)

  i128(@saving) * i128(other.cost) > i128(other.saving) * i128(@cost)
}

// More saving for its cost, or as much for less.
spec fn beats_on_value(a: Score, b: Score) -> Bool {
  (mine, theirs) = (a.saving * b.cost, b.saving * a.cost)
  mine > theirs or (mine == theirs and a.cost < b.cost)
}

// Fewer hours over, then lower cost, then greater saving.
spec fn beats_on_targets(a: Score, b: Score) -> Bool {
  if a.overrun != b.overrun { return a.overrun < b.overrun }
  if a.cost != b.cost { a.cost < b.cost } else { a.saving > b.saving }
}

pub spec fn beats(a: Score, b: Score, goal: Goal) -> Bool {
  if goal is :meet_targets { beats_on_targets(a, b) } else { beats_on_value(a, b) }
}

// No three scores beat each other in a ring, so they can be sorted.
pub proof fn beats_is_an_order(a: Score, b: Score, c: Score, goal: Goal) {
  claim not (beats(a, b, goal) and beats(b, a, goal))
  claim if beats(a, c, goal) { beats(a, b, goal) or beats(b, c, goal) }
}

pub fn Score.ranks_before(self, other: Score, goal: Goal) -> Bool {
  claim result == beats(self, other, goal)

  match goal {
    :best_value(_) =>
      @is_better_value(other) or (not other.is_better_value(self) and @cost < other.cost)
    :meet_targets => (@overrun, @cost, other.saving) < (other.overrun, other.cost, @saving)
  }
}

fn Score.reaches(self, goal: Goal) -> Bool {
  match goal {
    :best_value(least_saving) => @saving >= least_saving
    :meet_targets => @overrun == 0
  }
}

// A current that's missing, or isn't a number, doesn't keep its limit.
pub fn keeps_limit(peaks: [F64], index: Size, mooring: Mooring) -> Bool {
  peaks.get(index) is some(peak) and peak <= mooring.limit
}

// Whether these peaks keep every mooring's limit.
pub spec fn is_safe(peaks: [F64], moorings: [Mooring]) -> Bool {
  every i, mooring in moorings { i < peaks.size and peaks[i] <= mooring.limit }
}

pub fn Score.keeps_limits(self, moorings: [Mooring]) -> Bool {
  claim result == is_safe(@peaks, moorings)

  for index, mooring in moorings {
    if not keeps_limit(@peaks, index, mooring) { return false }
  }

  true
}

// The position of the best among the layouts that are safe and reach the goal.
pub fn recommend(scores: [Score], moorings: [Mooring], goal: Goal) -> Size? {
  claim if result is some(best) {
    best < scores.size and is_safe(scores[best].peaks, moorings) and scores[best].reaches(goal)
  }

  claim every other in scores {
    if goal is :best_value(least) and is_safe(other.peaks, moorings) and other.saving >= least {
      result is some(best) and not other.is_better_value(scores[best])
    }
  }

  // A tie in value goes to the cheaper layout.
  claim every other in scores {
    if is_safe(other.peaks, moorings) and other.reaches(goal) {
      result is some(best) and not beats(other, scores[best], goal)
    }
  }

  var chosen: Size? = none
  for index, score in scores {
    if not score.keeps_limits(moorings) or not score.reaches(goal) { continue }
    if chosen is some(best) and not score.ranks_before(scores[best], goal) { continue }
    chosen = index
  }

  chosen
}
