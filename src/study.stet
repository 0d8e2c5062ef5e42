// Tries each layout, and compares it with the dock as it would be with no new opening.
import parallel
import ./clearing
import ./plan { Opening, Plan }
import ./ranking { Score }
import ./simulation { Outcome }

// A smaller fall in the average clearing time, in seconds, is about one step, and may be noise.
const least_average_saving = 360

pub type Trial {
  pub readonly built: List<Opening>,
  pub readonly outcome: Outcome,
  pub readonly score: Score,
}
  // A layout is judged by its own currents.
  claim identical(@score.peaks, @outcome.peaks)
  claim @score.cost == @built.sum(opening => opening.cost)

// Whether these are the results of simulating the culverts that this trial names, in this plan.
spec fn Trial.is_of(self, plan: Plan, baseline: Outcome) -> Bool {
  simulation.is_outcome(@outcome, plan, @built)
    and @score.saving
      == clearing.total_credit(baseline.clearings, @outcome.clearings, simulation.horizon(plan))
}

pub fn Trial.name(self) -> Text { @built.map(opening => opening.name).join(" + ") }

pub type Study {
  pub readonly plan: Plan,
  pub readonly baseline: Outcome,
  pub readonly ranked: List<Trial>,  // Best value first, safe or not.
  pub readonly recommended: Size?,   // A position in `ranked`.
}
  // A layout that exceeds the current limit at a mooring is never recommended.
  claim if @recommended is some(best) {
    best < @ranked.size and ranking.is_safe(@ranked[best].score, @plan.moorings)
  }
  claim simulation.is_outcome(@baseline, @plan, [])
  claim every trial in @ranked { trial.is_of(@plan, @baseline) }
  // A cell that a layout leaves cut off earns it nothing.
  claim every trial in @ranked {
    every cell: Size {
      if simulation.is_cut_off(@plan, trial.built, cell) {
        clearing.credit(
          @baseline.clearings,
          trial.outcome.clearings,
          cell,
          simulation.horizon(@plan),
        ) <= 0
      }
    }
  }

// Every choice of at most `most` items, starting with the empty one.
fn choices<T: Copy + Owned>(items: [T], most: Int) -> List<List<T>> {
  claim result.size > 0 and result[0].is_empty()

  var found: List<List<T>> = [[]]
  for item in items {
    for earlier in 0..found.size {
      if found[earlier].size < most { found.push(found[earlier] + [item]) }
    }
  }

  found
}

// The cells that hold water, over which times are averaged.
fn wet_cells(outcome: Outcome) -> Size { outcome.clearings.count(each => each is not :dry) }

fn least_saving(baseline: Outcome) -> Int { max(wet_cells(baseline), 1) * least_average_saving }

fn Trial.new(
  plan: Plan,
  take built: List<Opening>,
  take outcome: Outcome,
  baseline: Outcome,
) -> Trial {
  claim identical(result.built, built) and identical(result.outcome, outcome)
  claim result.score.saving
    == clearing.total_credit(baseline.clearings, outcome.clearings, simulation.horizon(plan))

  score = Score {
    cost: built.sum(opening => opening.cost),
    saving: clearing.total_saving(baseline.clearings, outcome.clearings, simulation.horizon(plan)),
    peaks: outcome.peaks,
  }

  Trial { built, outcome, score }
}

// Tries each layout of up to `together` openings.
pub fn Study.new(take plan: Plan, together: Int) -> Study {
  claim if succeeds { identical(result.plan, plan) }

  layouts = choices(plan.openings, together)
  outcomes = parallel.map(layouts, built => simulation.outcome(plan, built))
  prove every i, built in layouts { simulation.is_outcome(outcomes[i], plan, built) }
  baseline = outcomes[0]
  prove identical(layouts[0], [])
  prove simulation.is_outcome(baseline, plan, [])

  var ranked = List<Trial>()
  for i in 1..layouts.size { ranked.push(Trial(plan, layouts[i], outcomes[i], baseline)) }
  ranked.sort_with((a, b) => a.score.ranks_before(b.score))

  scores = ranked.map(trial => trial.score)
  recommended = ranking.recommend(scores, plan.moorings, least_saving(baseline))
  Study { plan, baseline, ranked, recommended }
}

// How much sooner the average cell clears than with no new opening, in seconds.
pub fn Study.average_saving(self, trial: Trial) -> F64 {
  cells = wet_cells(@baseline)
  if cells == 0 { 0.0 } else { F64(trial.score.saving) / F64(cells) }
}

pub fn Study.is_improved_by(self, trial: Trial) -> Bool {
  trial.score.saving >= least_saving(@baseline)
}

// The names of the moorings where the current is too fast.
pub fn Study.exceeded_moorings(self, outcome: Outcome) -> List<Text> {
  var names = List<Text>()
  for index, mooring in @plan.moorings {
    if not ranking.keeps_limit(outcome.peaks, index, mooring) { names.push(mooring.name) }
  }

  names
}
