// Runs the tides through one layout: the basin, with some of its possible culverts built.
import ./accounts { Account, Opening }
import ./clearing { Clearing, Watch }
import ./contents { Contents, Transfer }
import ./drying { Berths }
import ./flow { Flow }
import ./network { Link }
import ./plan { Days, Mooring, Candidate, Plan }
import ./reach
import ./tide
import ./basin

pub type Run {
  plan: read Plan,
  links: [Link],
  flow: Flow,
  contents: Contents,
  start: Int,
  time: Int,
  pub readonly peaks: List<F64>,  // The fastest current so far at each mooring.
  berths: Berths,
}
  claim @contents.water.is_for(@plan.basin.cells, @links)
  claim identical(@flow.links, @links)
  claim are_peaks(@peaks, @plan.moorings, @flow)
  // No time is skipped.
  claim @time - @start <= @flow.history.size * @plan.model.step_s

// Each mooring has a peak, and no step has had a faster current in that mooring's cell. A peak that
// isn't a number says nothing here, and never keeps a limit.
spec fn are_peaks(peaks: [F64], moorings: [Mooring], flow: Flow) -> Bool {
  peaks.size == moorings.size and every i, mooring in moorings {
    peaks[i].is_nan() or flow.has_kept_to(mooring.cell, peaks[i])
  }
}

spec fn Run.is_of(self, plan: Plan, links: [Link]) -> Bool {
  identical(@plan, plan) and identical(@links, links)
}

spec fn Run.spans(self, from: Int, to: Int) -> Bool { @start <= from and to <= @time }

// A dock that started from rest in mid-tide would surge, so this starts at an earlier high water,
// when it really is near rest and full, and runs on to `time`.
pub fn Run.warmed_up(plan: Plan, links: [Link], time: Int) -> Run {
  claim if succeeds { result.is_of(plan, links) and result.spans(time, time) }

  cells = plan.basin.cells
  start = plan.tide.high_water_before(time, plan.model.step_s)
  depths = depths_at_rest(cells, links, plan.tide.level(F64(start)))
  var run = Run {
    plan,
    links,
    flow: Flow(cells, links, plan.cell_size, plan.model.roughness),
    contents: Contents.dyed(cells, links, depths),
    start,
    time: start,
    peaks: plan.moorings.map(_ => 0.0),
    berths: Berths(plan, links),
  }

  run.run_until(time)
  run
}

// A pond whose sill is above this high water is still full from higher tides. If it began any
// lower, the next of those would top it up, and seem to have flushed it.
fn depths_at_rest(cells: [basin.Cell], links: [Link], high_water: F64) -> List<F64> {
  spill_levels = reach.spill_levels(cells, links)
  List.filled_by(cells.size, cell => {
    :dock(depth) = cells[cell] else return 0.0
    level = if spill_levels[cell] is some(sill) { max(high_water, sill) } else { high_water }
    max(level + depth, 0.0)
  })
}

pub fn Run.run_until(edit self, time: Int) {
  claim if succeeds { @time == max(old @time, time) }

  while @time < time { @step(min(@longest_step(), time - @time)) }
}

// Fast currents shorten the step. So does a fast tide, which would otherwise be far over a dry sill
// before any water was let across.
fn Run.longest_step(self) -> Int {
  rise = @plan.tide.level(F64(@time + 1)) - @plan.tide.level(F64(@time))
  longest = min(@flow.crossing_time(), flow.wet_depth / rise.abs())
  min(longest, @berths.longest_step()).to_int_clamped(1, @plan.model.step_s)
}

// The depth over one cell that eddies swap across a link each second. A culvert has no eddies.
fn Run.mixing(self, link: Link, levels: [F64]) -> F64 {
  shared_depth = min(levels[link.from], levels[link.to]) - link.sill
  if link.kind is :culvert(_) or shared_depth < flow.wet_depth { return 0.0 }
  @plan.model.dispersion_m2_s * shared_depth / (link.length * link.length)
}

fn Run.step(edit self, seconds: Int) {
  proved require 1 <= seconds <= @plan.model.step_s
  claim if succeeds { @time == old @time + seconds }

  sea = flow.Sea {
    before: @plan.tide.level(F64(@time)),
    after: @plan.tide.level(F64(@time + seconds)),
  }

  depths = @contents.depths()
  levels = network.levels(@plan.basin.cells, depths, sea.before)
  passing = @flow.step(depths, sea, F64(seconds))
  @time += seconds
  for index, mooring in @plan.moorings {
    @peaks[index] = max(@peaks[index], @flow.current(mooring.cell, depths[mooring.cell]))
  }

  @berths.observe(depths)

  transfers = List.filled_by(@links.size, index => {
    Transfer { water: passing[index], mixed: @mixing(@links[index], levels) * F64(seconds) }
  })

  @contents.carry(@links, transfers)
}

// Dyes all of the dock's water, and watches each cell. It goes on for a tidal day past the horizon,
// so that a cell isn't called clear just because the study ends on a flood.
fn Run.follow_dye(edit self) -> List<Watch> {
  @contents = Contents.dyed(@plan.basin.cells, @links, @contents.depths())
  var watches = @plan.basin.cells.map(_ => Watch {})
  loop {
    for cell, depth in @contents.depths() {
      watches[cell].observe(@time, depth, @contents.concentration(cell) >= @plan.model.clear_below)
    }

    if @time >= @plan.horizon() + tide.tidal_day { break }
    @step(@longest_step())
  }

  clearing.extend_to_dry_ground(edit watches, @links)
  watches
}

// The study's own days, from the dye's release, with what was seen of each cell.
fn study_run(plan: Plan, links: [Link]) -> (Run, List<Watch>) {
  claim if succeeds {
    result.0.is_of(plan, links) and result.0.spans(0, plan.horizon() + tide.tidal_day)
  }

  var run = Run.warmed_up(plan, links, 0)
  watches = run.follow_dye()
  (run, watches)
}

// The tidal day that has `time` in its middle.
fn run_around(plan: Plan, links: [Link], time: Int) -> Run {
  claim if succeeds {
    result.is_of(plan, links) and result.spans(time - tide.tidal_day / 2, time + tide.tidal_day / 2)
  }

  var run = Run.warmed_up(plan, links, time - tide.tidal_day / 2)
  run.run_until(time + tide.tidal_day / 2)
  run
}

// Whether the current in a mooring's cell keeps its limit at every step of the day around `time`.
spec fn keeps_limit_around(plan: Plan, links: [Link], time: Int, mooring: Mooring) -> Bool {
  run_around(plan, links, time) returns run and run.flow.has_kept_to(mooring.cell, mooring.limit)
}

// The study's own days may all be neaps, so the moorings also have to stand the year's harshest
// tides.
fn peaks_of_year(plan: Plan, links: [Link], studied: [F64]) -> List<F64> {
  require studied.size == plan.moorings.size
  spec times = plan.tide.harshest_times()
  claim if succeeds { result.size == plan.moorings.size }
  claim if succeeds {
    every i, mooring in plan.moorings {
      if result[i] <= mooring.limit {
        studied[i] <= mooring.limit
          and every time in times { keeps_limit_around(plan, links, time, mooring) }
      }
    }
  }

  if plan.moorings.is_empty() { return [] }
  var peaks = copy studied
  for done, time in plan.tide.harshest_times() {
    invariant peaks.size == plan.moorings.size
    invariant every i, mooring in plan.moorings {
      if peaks[i] <= mooring.limit {
        studied[i] <= mooring.limit
          and every earlier in times[..done] { keeps_limit_around(plan, links, earlier, mooring) }
      }
    }

    run = run_around(plan, links, time)
    peaks = List.filled_by(peaks.size, i => max(peaks[i], run.peaks[i]))
  }

  peaks
}

fn long_check_days(plan: Plan) -> Days { max(plan.model.days, plan.model.mooring_days) }

// The same plan, with a study that's as long as the long check.
fn lengthened(plan: Plan) -> Plan {
  claim if plan.model.mooring_days <= plan.model.days { identical(result, plan) }

  var longer = copy plan
  longer.model.days = long_check_days(plan)
  longer
}

// Whether the current in a mooring's cell keeps its limit at every step of one unbroken run, which
// covers both `days` and `mooring_days`.
pub spec fn keeps_limit_throughout(plan: Plan, built: [Candidate], mooring: Mooring) -> Bool {
  study_run(lengthened(plan), links_of(plan, built)) returns (run, _)
    and run.spans(0, plan.model.days * tide.day)
    and run.spans(0, plan.model.mooring_days * tide.day)
    and run.flow.has_kept_to(mooring.cell, mooring.limit)
}

pub data Outcome {
  clearings: List<Clearing>,  // One for each cell.
  cut_off: List<Size>,
  peaks: List<F64>,    // One for each mooring, in m/s.
  mooring_days: Days,  // The peaks cover every tide of this many days.
  openings: List<Opening>,
  water: Account,
  dye: Account,
}

// A bed or a culvert's floor that's this high passes nothing.
fn highest_tide(plan: Plan) -> F64 { plan.tide.highest(long_check_days(plan)) }

pub spec fn is_cut_off(plan: Plan, built: [Candidate], cell: Int) -> Bool {
  culverts = built.map(candidate => candidate.culvert)
  plan.basin.cells.get(cell) is some(:dock(_))
    and not reach.has_way_to_sea(plan.basin, culverts, highest_tide(plan), cell)
}

// A limit that a mooring's peak keeps was kept at every step of the long check.
pub spec fn Outcome.covers_long_check(self, plan: Plan, built: [Candidate]) -> Bool {
  @peaks.size == plan.moorings.size and every i, mooring in plan.moorings {
    if @peaks[i] <= mooring.limit { keeps_limit_throughout(plan, built, mooring) }
  }
}

pub spec fn is_outcome(found: Outcome, plan: Plan, built: [Candidate]) -> Bool {
  Outcome(plan, built) returns expected and identical(found, expected)
}

fn links_of(plan: Plan, built: [Candidate]) -> List<Link> {
  claim network.are_the_ways(
    result,
    plan.basin,
    built.map(candidate => candidate.culvert),
    highest_tide(plan),
  )

  culverts = built.map(candidate => candidate.culvert)
  network.links(plan.basin, plan.cell_size, culverts, highest_tide(plan))
}

pub fn Outcome.new(plan: Plan, built: [Candidate]) -> Outcome {
  // The list has exactly the dock cells that this basin and these culverts don't join to the sea.
  claim if succeeds {
    every cell: Size { result.cut_off.has(cell) == is_cut_off(plan, built, cell) }
  }

  // A cell that's listed as cut off never shows as cleared.
  claim if succeeds {
    every cell in result.cut_off { result.clearings.get(cell) is not some(:cleared(_)) }
  }

  // The accounts are those of a run along this layout's links, and its openings cover those links.
  claim if succeeds {
    ways = links_of(plan, built)
    (dyed, _) = study_run(plan, ways)
    identical(result.openings, accounts.openings(plan.basin, ways, built))
      and accounts.cover(result.openings, plan.basin, ways)
      and result.water.is_of(result.openings, dyed.contents.water)
      and result.dye.is_of(result.openings, dyed.contents.dye)
  }

  // No water or dye is unaccounted for.
  claim if succeeds {
    result.water.balances(result.openings) and result.dye.balances(result.openings)
  }

  // A limit that a mooring's peak keeps was kept in its cell at every step of the study, and of
  // each harsh tide.
  claim if succeeds {
    result.peaks.size == plan.moorings.size and every i, mooring in plan.moorings {
      if result.peaks[i] <= mooring.limit {
        ways = links_of(plan, built)
        study_run(plan, ways).0.flow.has_kept_to(mooring.cell, mooring.limit)
          and every time in plan.tide.harshest_times() {
            keeps_limit_around(plan, ways, time, mooring)
          }
      }
    }
  }

  // A study that's long enough is its own long check.
  claim if succeeds { result.mooring_days == plan.model.days }
  claim if succeeds and not result.needs_long_check(plan) { result.covers_long_check(plan, built) }

  cells = plan.basin.cells
  links = links_of(plan, built)
  reached = reach.from_sea(cells, links)
  proof reach.is_exact(
    plan.basin,
    built.map(candidate => candidate.culvert),
    highest_tide(plan),
    links,
  )

  (run, watches) = study_run(plan, links)
  openings = accounts.openings(plan.basin, links, built)
  (water, dye) = (Account(openings, run.contents.water), Account(openings, run.contents.dye))
  proof accounts.nothing_is_missed(water, openings, run.contents.water, plan.basin, links)
  proof accounts.nothing_is_missed(dye, openings, run.contents.dye, plan.basin, links)
  Outcome {
    clearings: List.filled_by(cells.size, cell => {
      watches[cell].verdict(reached.is_reached[cell], plan.horizon())
    }),
    cut_off: reached.cut_off(cells),
    peaks: peaks_of_year(plan, links, run.peaks),
    mooring_days: plan.model.days,
    openings,
    water,
    dye,
  }
}

// Whether a long check would try any tide that this outcome's peaks don't cover.
pub fn Outcome.needs_long_check(self, plan: Plan) -> Bool {
  not plan.moorings.is_empty() and @mooring_days < long_check_days(plan)
}

// Tries the moorings on every tide of the long check. The study's peaks already cover the harshest
// tides, so the new ones are those that a study of that length would give.
pub fn long_check(plan: Plan, built: [Candidate], studied: Outcome) -> Outcome {
  // It changes no clearing time or account.
  claim if succeeds {
    days = max(plan.model.days, plan.model.mooring_days)
    identical(result, Outcome { ..studied, peaks: result.peaks, mooring_days: days })
  }

  claim if succeeds { result.covers_long_check(plan, built) }

  // A limit that was exceeded stays so.
  claim if succeeds {
    every i, mooring in plan.moorings {
      if result.peaks[i] <= mooring.limit { studied.peaks[i] <= mooring.limit }
    }
  }

  (run, _) = study_run(lengthened(plan), links_of(plan, built))
  Outcome {
    ..studied,
    peaks: List.filled_by(run.peaks.size, i => max(studied.peaks[i], run.peaks[i])),
    mooring_days: long_check_days(plan),
  }
}

pub spec fn is_checked_outcome(found: Outcome, plan: Plan, built: [Candidate]) -> Bool {
  Outcome(plan, built) returns studied
    and long_check(plan, built, studied) returns expected
    and identical(found, expected)
}

// Whether this is the layout's own outcome, from before or after its long check.
pub spec fn Outcome.is_of(self, plan: Plan, built: [Candidate]) -> Bool {
  if @needs_long_check(plan) { return is_outcome(self, plan, built) }
  @covers_long_check(plan, built)
    and (is_outcome(self, plan, built) or is_checked_outcome(self, plan, built))
}
