// What one layout does: when its cells clear, its accounts, and its peaks at the moorings, from the
// study, the year's harshest tides and the long check.
import ./accounts { Account, Opening }
import ./clearing { Clearing }
import ./network { Link }
import ./plan { Candidate, Days, Mooring, Plan }
import ./reach
import ./simulation { Run, study_run }
import ./tide

pub data Outcome {
  clearings: List<Clearing>,  // One for each cell.
  cut_off: List<Size>,
  peaks: List<F64>,    // One for each mooring, in m/s.
  mooring_days: Days,  // The peaks cover every tide of this many days.
  openings: List<Opening>,
  water: Account,
  dye: Account,
}

// A bed or a culvert's floor that's this high passes nothing.
fn highest_tide(plan: Plan) -> F64 { plan.tide.highest(long_check_days(plan)) }

fn links_of(plan: Plan, built: [Candidate]) -> List<Link> {
  claim network.are_the_ways(
    result,
    plan.basin,
    built.map(candidate => candidate.culvert),
    highest_tide(plan),
  )

  culverts = built.map(candidate => candidate.culvert)
  network.links(plan.basin, plan.cell_size, culverts, highest_tide(plan))
}

pub spec fn is_cut_off(plan: Plan, built: [Candidate], cell: Int) -> Bool {
  culverts = built.map(candidate => candidate.culvert)
  plan.basin.cells.get(cell) is some(:dock(_))
    and not reach.has_way_to_sea(plan.basin, culverts, highest_tide(plan), cell)
}

pub fn Outcome.new(plan: Plan, built: [Candidate]) -> Outcome {
  // The list has exactly the dock cells that this basin and these culverts don't join to the sea.
  claim if succeeds {
    every cell: Size { result.cut_off.has(cell) == is_cut_off(plan, built, cell) }
  }

  // A cell that's listed as cut off never shows as cleared.
  claim if succeeds {
    every cell in result.cut_off { result.clearings.get(cell) is not some(:cleared(_)) }
  }

  // The accounts are those of a run along this layout's links, and its openings cover those links.
  claim if succeeds {
    ways = links_of(plan, built)
    (dyed, _) = study_run(plan, ways)
    identical(result.openings, accounts.openings(plan.basin, ways, built))
      and accounts.cover(result.openings, plan.basin, ways)
      and result.water.is_of(result.openings, dyed.contents.water)
      and result.dye.is_of(result.openings, dyed.contents.dye)
  }

  // No water or dye is unaccounted for.
  claim if succeeds {
    result.water.balances(result.openings) and result.dye.balances(result.openings)
  }

  // A limit that a mooring's peak keeps was kept in its cell at every step of the study, and of
  // each harsh tide.
  claim if succeeds {
    result.peaks.size == plan.moorings.size and every i, mooring in plan.moorings {
      if result.peaks[i] <= mooring.limit {
        ways = links_of(plan, built)
        study_run(plan, ways).0.flow.has_kept_to(mooring.cell, mooring.limit)
          and every time in plan.tide.harshest_times() {
            keeps_limit_around(plan, ways, time, mooring)
          }
      }
    }
  }

  // A study that's long enough is its own long check.
  claim if succeeds { result.mooring_days == plan.model.days }
  claim if succeeds and not result.needs_long_check(plan) { result.covers_long_check(plan, built) }

  cells = plan.basin.cells
  links = links_of(plan, built)
  reached = reach.from_sea(cells, links)
  proof reach.is_exact(
    plan.basin,
    built.map(candidate => candidate.culvert),
    highest_tide(plan),
    links,
  )

  (run, watches) = study_run(plan, links)
  openings = accounts.openings(plan.basin, links, built)
  (water, dye) = (Account(openings, run.contents.water), Account(openings, run.contents.dye))
  proof accounts.nothing_is_missed(water, openings, run.contents.water, plan.basin, links)
  proof accounts.nothing_is_missed(dye, openings, run.contents.dye, plan.basin, links)
  Outcome {
    clearings: List.filled_by(cells.size, cell => {
      watches[cell].verdict(reached.is_reached[cell], plan.horizon())
    }),
    cut_off: reached.cut_off(cells),
    peaks: peaks_of_year(plan, links, run.peaks),
    mooring_days: plan.model.days,
    openings,
    water,
    dye,
  }
}

pub spec fn is_outcome(found: Outcome, plan: Plan, built: [Candidate]) -> Bool {
  Outcome(plan, built) returns expected and identical(found, expected)
}

// The tidal day that has `time` in its middle.
fn run_around(plan: Plan, links: [Link], time: Int) -> Run {
  claim if succeeds {
    result.is_of(plan, links) and result.spans(time - tide.tidal_day / 2, time + tide.tidal_day / 2)
  }

  var run = Run.warmed_up(plan, links, time - tide.tidal_day / 2)
  run.run_until(time + tide.tidal_day / 2)
  run
}

// Whether the current in a mooring's cell keeps its limit at every step of the day around `time`.
spec fn keeps_limit_around(plan: Plan, links: [Link], time: Int, mooring: Mooring) -> Bool {
  run_around(plan, links, time) returns run and run.flow.has_kept_to(mooring.cell, mooring.limit)
}

// The study's own days may all be neaps, so the moorings also have to stand the year's harshest
// tides.
fn peaks_of_year(plan: Plan, links: [Link], studied: [F64]) -> List<F64> {
  require studied.size == plan.moorings.size
  spec times = plan.tide.harshest_times()
  claim if succeeds { result.size == plan.moorings.size }
  claim if succeeds {
    every i, mooring in plan.moorings {
      if result[i] <= mooring.limit {
        studied[i] <= mooring.limit
          and every time in times { keeps_limit_around(plan, links, time, mooring) }
      }
    }
  }

  if plan.moorings.is_empty() { return [] }
  var peaks = copy studied
  for done, time in plan.tide.harshest_times() {
    invariant peaks.size == plan.moorings.size
    invariant every i, mooring in plan.moorings {
      if peaks[i] <= mooring.limit {
        studied[i] <= mooring.limit
          and every earlier in times[..done] { keeps_limit_around(plan, links, earlier, mooring) }
      }
    }

    run = run_around(plan, links, time)
    peaks = List.filled_by(peaks.size, i => max(peaks[i], run.peaks[i]))
  }

  peaks
}

fn long_check_days(plan: Plan) -> Days { max(plan.model.days, plan.model.mooring_days) }

// The same plan, with a study that's as long as the long check.
fn lengthened(plan: Plan) -> Plan {
  claim if plan.model.mooring_days <= plan.model.days { identical(result, plan) }

  var longer = copy plan
  longer.model.days = long_check_days(plan)
  longer
}

// Whether the current in a mooring's cell keeps its limit at every step of one unbroken run, which
// covers both `days` and `mooring_days`.
pub spec fn keeps_limit_throughout(plan: Plan, built: [Candidate], mooring: Mooring) -> Bool {
  study_run(lengthened(plan), links_of(plan, built)) returns (run, _)
    and run.spans(0, plan.model.days * tide.day)
    and run.spans(0, plan.model.mooring_days * tide.day)
    and run.flow.has_kept_to(mooring.cell, mooring.limit)
}

// A limit that a mooring's peak keeps was kept at every step of the long check.
pub spec fn Outcome.covers_long_check(self, plan: Plan, built: [Candidate]) -> Bool {
  @peaks.size == plan.moorings.size and every i, mooring in plan.moorings {
    if @peaks[i] <= mooring.limit { keeps_limit_throughout(plan, built, mooring) }
  }
}

// Whether a long check would try any tide that this outcome's peaks don't cover.
pub fn Outcome.needs_long_check(self, plan: Plan) -> Bool {
  not plan.moorings.is_empty() and @mooring_days < long_check_days(plan)
}

// Tries the moorings on every tide of the long check. The study's peaks already cover the harshest
// tides, so the new ones are those that a study of that length would give.
pub fn long_check(plan: Plan, built: [Candidate], studied: Outcome) -> Outcome {
  // It changes no clearing time or account.
  claim if succeeds {
    days = max(plan.model.days, plan.model.mooring_days)
    identical(result, Outcome { ..studied, peaks: result.peaks, mooring_days: days })
  }

  claim if succeeds { result.covers_long_check(plan, built) }

  // A limit that was exceeded stays so.
  claim if succeeds {
    every i, mooring in plan.moorings {
      if result.peaks[i] <= mooring.limit { studied.peaks[i] <= mooring.limit }
    }
  }

  (run, _) = study_run(lengthened(plan), links_of(plan, built))
  Outcome {
    ..studied,
    peaks: List.filled_by(run.peaks.size, i => max(studied.peaks[i], run.peaks[i])),
    mooring_days: long_check_days(plan),
  }
}

pub spec fn is_checked_outcome(found: Outcome, plan: Plan, built: [Candidate]) -> Bool {
  Outcome(plan, built) returns studied
    and long_check(plan, built, studied) returns expected
    and identical(found, expected)
}

// Whether this is the layout's own outcome, from before or after its long check.
pub spec fn Outcome.is_of(self, plan: Plan, built: [Candidate]) -> Bool {
  if @needs_long_check(plan) { return is_outcome(self, plan, built) }
  @covers_long_check(plan, built)
    and (is_outcome(self, plan, built) or is_checked_outcome(self, plan, built))
}
