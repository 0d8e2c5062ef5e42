// Tries each layout, and compares it with the dock as it would be with no new opening.
import parallel
import ./clearing
import ./frontage
import ./layouts { has_promised, is_wanted, layouts_to_try }
import ./outcome { Outcome, is_cut_off, is_outcome, keeps_limit_throughout, long_check }
import ./plan { Candidate, Plan }
import ./ranking { Goal, Score }

// A smaller fall in the average clearing time, in seconds, is about one step, and may be noise.
const least_average_saving = 360

pub type Trial {
  pub readonly built: List<Candidate>,
  pub readonly outcome: Outcome,
  pub readonly score: Score,
}
  // A layout is judged by its own currents.
  claim identical(@score.peaks, @outcome.peaks)
  claim @score.cost == @built.sum(candidate => candidate.cost)

// Whether these are the results of simulating the culverts that this trial names, in this plan.
spec fn Trial.is_of(self, plan: Plan, baseline: Outcome) -> Bool {
  @outcome.is_of(plan, @built)
    and @score.saving
      == clearing.total_credit(baseline.clearings, @outcome.clearings, plan.horizon())
    and (@score.overrun == 0) == frontage.meets_every_target(plan, @outcome.clearings)
}

spec fn Trial.earns_nothing_cut_off(self, plan: Plan, baseline: Outcome) -> Bool {
  every cell: Size {
    if is_cut_off(plan, @built, cell) {
      clearing.credit(baseline.clearings, @outcome.clearings, cell, plan.horizon()) <= 0
        and @outcome.clearings.get(cell) is not some(:cleared(_))
    }
  }
}

spec fn Trial.leaves_no_frontage_cut_off(self, plan: Plan) -> Bool {
  every each in plan.frontages {
    every cell, verdict in @outcome.clearings {
      if plan.basin.is_dock_in(cell, each.from, each.to) and is_cut_off(plan, @built, cell) {
        verdict is :dry
      }
    }
  }
}

pub fn Trial.name(self) -> Text { @built.map(candidate => candidate.name).join(" + ") }

pub type Study {
  pub readonly plan: Plan,
  pub readonly promised: Text?,  // The name of a culvert that every layout has.
  pub readonly baseline: Outcome,
  pub readonly ranked: List<Trial>,  // Best first, safe or not.
  pub readonly recommended: Size?,   // A position in `ranked`.
}
  // A layout that exceeds the current limit at a mooring is never recommended.
  claim if @recommended is some(best) {
    best < @ranked.size and ranking.is_safe(@ranked[best].score.peaks, @plan.moorings)
  }
  claim if @recommended is some(best) {
    every mooring in @plan.moorings { keeps_limit_throughout(@plan, @ranked[best].built, mooring) }
  }
  // The recommended layout is worth building, or else is the promised culvert alone.
  claim if @recommended is some(best) {
    is_worth_building(@ranked[best], @plan, @promised, @baseline)
      or is_fallback(@ranked[best], @plan, @promised)
  }
  // If a safe layout is worth building, so is the recommended one, and it isn't beaten.
  claim every other in @ranked {
    if ranking.is_safe(other.score.peaks, @plan.moorings)
        and is_worth_building(other, @plan, @promised, @baseline) {
      @recommended is some(best)
        and is_worth_building(@ranked[best], @plan, @promised, @baseline)
        and not ranking.beats(other.score, @ranked[best].score, goal_of(@plan, @baseline))
    }
  }
  // The same goes for one that would pass the long check, whether or not it was given one. With
  // frontages, no such layout is cheaper.
  claim every other in @ranked {
    if would_pass_long_check(other, @plan)
        and is_worth_building(other, @plan, @promised, @baseline) {
      @recommended is some(best)
        and is_worth_building(@ranked[best], @plan, @promised, @baseline)
        and not ranking.beats(other.score, @ranked[best].score, goal_of(@plan, @baseline))
        and (@plan.frontages.is_empty() or @ranked[best].score.cost <= other.score.cost)
    }
  }
  // Something is recommended if the promised culvert alone would pass the long check.
  claim every other in @ranked {
    if would_pass_long_check(other, @plan) and is_fallback(other, @plan, @promised) {
      @recommended is not none
    }
  }
  // No water under a frontage's windows is left cut off, whatever its target.
  claim if @recommended is some(best) { @ranked[best].leaves_no_frontage_cut_off(@plan) }
  claim is_in_order(@ranked, goal_of(@plan, @baseline))
  claim is_outcome(@baseline, @plan, [])
  claim every trial in @ranked { trial.is_of(@plan, @baseline) }
  // A cell that a layout leaves cut off earns it nothing, and doesn't count as cleared.
  claim every trial in @ranked { trial.earns_nothing_cut_off(@plan, @baseline) }

// The average cell that holds water clears at least a tenth of an hour sooner.
spec fn improves(trial: Trial, baseline: Outcome) -> Bool {
  trial.score.saving * 10 >= 3600 * max(baseline.clearings.count(each => each is not :dry), 1)
}

// With frontages, it meets every target, and the dock can't stay as it is: it misses one, or a
// culvert is promised. Without, it improves the dock.
spec fn is_worth_building(trial: Trial, plan: Plan, promised: Text?, baseline: Outcome) -> Bool {
  if plan.frontages.is_empty() { return improves(trial, baseline) }
  frontage.meets_every_target(plan, trial.outcome.clearings)
    and (promised is not none or not frontage.meets_every_target(plan, baseline.clearings))
}

// The promised culvert alone, in a plan without frontages.
spec fn is_fallback(trial: Trial, plan: Plan, promised: Text?) -> Bool {
  plan.frontages.is_empty()
    and promised is some(name)
    and trial.built.size == 1
    and trial.built[0].name == name
}

// Each `returns _` makes this false, and not meaningless, where that call would panic or never end.
spec fn would_pass_long_check(trial: Trial, plan: Plan) -> Bool {
  Outcome(plan, trial.built) returns _
    and Outcome(plan, trial.built) returns studied
    and long_check(plan, trial.built, studied) returns _
    and long_check(plan, trial.built, studied) returns checked
    and ranking.is_safe(checked.peaks, plan.moorings)
}

// The long check only raises peaks, so a layout that would pass it is safe so far.
proof fn is_safe_so_far(trial: Trial, plan: Plan) {
  require trial.outcome.is_of(plan, trial.built), would_pass_long_check(trial, plan)
  claim ranking.is_safe(trial.score.peaks, plan.moorings)
}

spec fn is_in_order(ranked: [Trial], goal: Goal) -> Bool {
  every j in 0..ranked.size {
    every i in 0..j { not ranking.beats(ranked[j].score, ranked[i].score, goal) }
  }
}

// The cells that hold water, over which times are averaged.
fn wet_cells(outcome: Outcome) -> Size { outcome.clearings.count(each => each is not :dry) }

fn least_saving(baseline: Outcome) -> Int { max(wet_cells(baseline), 1) * least_average_saving }

fn goal_of(plan: Plan, baseline: Outcome) -> Goal {
  claim (result is :meet_targets) == (plan.frontages.size > 0)

  if plan.frontages.is_empty() { :best_value(least_saving(baseline)) } else { :meet_targets }
}

// Whether the dock can stay as it is: nothing is promised, and it has targets and meets them all.
pub fn needs_no_opening(plan: Plan, promised: Text?, baseline: Outcome) -> Bool {
  promised is none
    and not plan.frontages.is_empty()
    and frontage.total_overrun(plan, baseline.clearings) == 0
}

fn Trial.new(
  plan: Plan,
  take built: List<Candidate>,
  take outcome: Outcome,
  baseline: Outcome,
) -> Trial {
  claim identical(result.built, built) and identical(result.outcome, outcome)
  claim result.score.saving
    == clearing.total_credit(baseline.clearings, outcome.clearings, plan.horizon())
  claim (result.score.overrun == 0) == frontage.meets_every_target(plan, outcome.clearings)

  score = Score {
    cost: built.sum(candidate => candidate.cost),
    saving: clearing.total_saving(baseline.clearings, outcome.clearings, plan.horizon()),
    overrun: frontage.total_overrun(plan, outcome.clearings),
    peaks: outcome.peaks,
  }

  Trial { built, outcome, score }
}

fn Trial.give_long_check(edit self, plan: Plan) {
  proved require is_outcome(@outcome, plan, @built)
  claim if succeeds { @outcome.is_of(plan, @built) }
  claim identical(@built, old @built) and @score.saving == old @score.saving
  claim @score.overrun == old @score.overrun
  claim identical(@outcome.clearings, old @outcome.clearings)

  checked = long_check(plan, @built, @outcome)
  @score.peaks = checked.peaks
  @outcome = checked
}

// Tries each layout of up to `together` candidates, or just those that include the promised one.
pub fn Study.new(take plan: Plan, together: Int, take promised: Text? = none) -> Study {
  claim if succeeds { identical(result.plan, plan) and result.promised == promised }

  // The layouts that are ranked are exactly those that are wanted.
  claim if succeeds {
    every trial in result.ranked { is_wanted(trial.built, plan.candidates, together, promised) }
  }

  claim if succeeds {
    every layout: List<Candidate> {
      if is_wanted(layout, plan.candidates, together, promised) {
        any trial in result.ranked { identical(trial.built, layout) }
      }
    }
  }

  layouts = layouts_to_try(plan.candidates, together, promised)
  outcomes = parallel.map(layouts, built => Outcome(plan, built))
  prove every i, built in layouts { is_outcome(outcomes[i], plan, built) }
  prove every i, built in layouts { outcomes[i].is_of(plan, built) }
  baseline = outcomes[0]
  prove identical(layouts[0], [])
  prove is_outcome(baseline, plan, [])

  var ranked = List<Trial>()
  for i in 1..layouts.size {
    invariant every trial in ranked { trial.earns_nothing_cut_off(plan, baseline) }

    ranked.push(Trial(plan, layouts[i], outcomes[i], baseline))
  }

  goal = goal_of(plan, baseline)
  prove every a in ranked {
    every b in ranked {
      every c in ranked {
        if ranking.beats(a.score, c.score, goal) {
          ranking.beats(a.score, b.score, goal) or ranking.beats(b.score, c.score, goal)
        }
      }
    }
  } by {
    ranking.beats_is_an_order(a.score, b.score, c.score, goal)
  }

  // No layout is lost in the sort. Without these two steps, the proof of that takes a long search.
  prove ranked.size == layouts.size - 1
    and every i in 1..layouts.size { identical(ranked[i - 1].built, layouts[i]) }
  ranked.sort_with((a, b) => a.score.ranks_before(b.score, goal))
  prove is_in_order(ranked, goal)
  prove every i in 1..layouts.size {
    any trial in ranked { identical(trial.built, layouts[i]) }
  }

  prove every trial in ranked { is_wanted(trial.built, plan.candidates, together, promised) }

  prove every layout: List<Candidate> {
    if is_wanted(layout, plan.candidates, together, promised) {
      any trial in ranked { identical(trial.built, layout) }
    }
  }

  Study.recommending(plan, promised, baseline, ranked)
}

spec fn has_same_layouts(after: [Trial], before: [Trial]) -> Bool {
  after.size == before.size and every i, trial in before { identical(after[i].built, trial.built) }
}

// The position of the promised culvert alone. It's to be built anyway, but like any other layout
// it's never recommended if it's too fast for a mooring.
fn fallback(plan: Plan, promised: Text?, ranked: [Trial]) -> Size? {
  // Every layout has the promised culvert, so a layout of one culvert is that one alone.
  proved require every trial in ranked { has_promised(trial.built, promised) }
  claim if result is some(alone) {
    alone < ranked.size and is_fallback(ranked[alone], plan, promised)
  }

  if promised is none or not plan.frontages.is_empty() { return none }
  ranked.find_where(trial => trial.built.size == 1 and trial.score.keeps_limits(plan.moorings))
}

// Gives the long check to the best layout that's safe so far, until one is still safe after it.
fn Study.recommending(
  take plan: Plan,
  take promised: Text?,
  take baseline: Outcome,
  take ranked: List<Trial>,
) -> Study {
  proved require is_outcome(baseline, plan, [])
  proved require is_in_order(ranked, goal_of(plan, baseline))
  proved require every trial in ranked { has_promised(trial.built, promised) }
  proved require every trial in ranked { trial.is_of(plan, baseline) }
  proved require every trial in ranked { trial.earns_nothing_cut_off(plan, baseline) }
  claim if succeeds { identical(result.plan, plan) and result.promised == promised }
  claim if succeeds { has_same_layouts(result.ranked, ranked) }

  if needs_no_opening(plan, promised, baseline) {
    return Study { plan, promised, baseline, ranked, recommended: none }
  }

  goal = goal_of(plan, baseline)
  loop {
    invariant has_same_layouts(ranked, old ranked) and is_in_order(ranked, goal)
    invariant every trial in ranked { trial.is_of(plan, baseline) }
    invariant every trial in ranked { trial.earns_nothing_cut_off(plan, baseline) }

    scores = ranked.map(trial => trial.score)
    recommended =
      ranking.recommend(scores, plan.moorings, goal) else fallback(plan, promised, ranked)
    if recommended is some(best) and ranked[best].outcome.needs_long_check(plan) {
      ranked[best].give_long_check(plan)
    } else {
      prove every trial in ranked {
        if would_pass_long_check(trial, plan) { ranking.is_safe(trial.score.peaks, plan.moorings) }
      } by {
        is_safe_so_far(trial, plan)
      }

      return Study { plan, promised, baseline, ranked, recommended }
    }
  }
}

// How much sooner the average cell clears than with no new opening, in seconds.
pub fn Study.average_saving(self, trial: Trial) -> F64 {
  cells = wet_cells(@baseline)
  if cells == 0 { 0.0 } else { F64(trial.score.saving) / F64(cells) }
}

pub fn Study.is_improved_by(self, trial: Trial) -> Bool {
  claim result == improves(trial, @baseline)

  trial.score.saving >= least_saving(@baseline)
}

// The names of the moorings where the current is too fast.
pub fn Study.exceeded_moorings(self, outcome: Outcome) -> List<Text> {
  claim result.is_empty() == ranking.is_safe(outcome.peaks, @plan.moorings)

  var names = List<Text>()
  for index, mooring in @plan.moorings {
    if not ranking.keeps_limit(outcome.peaks, index, mooring) { names.push(mooring.name) }
  }

  names
}
