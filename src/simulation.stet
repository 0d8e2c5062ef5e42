// Steps the tides and the dye along one layout's links.
import ./basin
import ./clearing { Watch }
import ./contents { Contents, Transfer }
import ./drying { Berths }
import ./flow { Flow }
import ./network { Link }
import ./plan { Mooring, Plan }
import ./reach
import ./tide

pub type Run {
  plan: read Plan,
  links: [Link],
  pub readonly flow: Flow,
  pub readonly contents: Contents,
  start: Int,
  time: Int,
  pub readonly peaks: List<F64>,  // The fastest current so far at each mooring.
  berths: Berths,
}
  claim @contents.water.is_for(@plan.basin.cells, @links)
  claim identical(@flow.links, @links)
  claim are_peaks(@peaks, @plan.moorings, @flow)
  // No time is skipped.
  claim @time - @start <= @flow.history.size * @plan.model.step_s

// Each mooring has a peak, and no step has had a faster current in that mooring's cell. A peak that
// isn't a number says nothing here, and never keeps a limit.
spec fn are_peaks(peaks: [F64], moorings: [Mooring], flow: Flow) -> Bool {
  peaks.size == moorings.size and every i, mooring in moorings {
    peaks[i].is_nan() or flow.has_kept_to(mooring.cell, peaks[i])
  }
}

pub spec fn Run.is_of(self, plan: Plan, links: [Link]) -> Bool {
  identical(@plan, plan) and identical(@links, links)
}

pub spec fn Run.spans(self, from: Int, to: Int) -> Bool { @start <= from and to <= @time }

// A dock that started from rest in mid-tide would surge, so this starts at an earlier high water,
// when it really is near rest and full, and runs on to `time`.
pub fn Run.warmed_up(plan: Plan, links: [Link], time: Int) -> Run {
  claim if succeeds { result.is_of(plan, links) and result.spans(time, time) }

  cells = plan.basin.cells
  start = plan.tide.high_water_before(time, plan.model.step_s)
  depths = depths_at_rest(cells, links, plan.tide.level(F64(start)))
  var run = Run {
    plan,
    links,
    flow: Flow(cells, links, plan.cell_size, plan.model.roughness),
    contents: Contents.dyed(cells, links, depths),
    start,
    time: start,
    peaks: plan.moorings.map(_ => 0.0),
    berths: Berths(plan, links),
  }

  run.run_until(time)
  run
}

// A pond whose sill is above this high water is still full from higher tides. If it began any
// lower, the next of those would top it up, and seem to have flushed it.
fn depths_at_rest(cells: [basin.Cell], links: [Link], high_water: F64) -> List<F64> {
  spill_levels = reach.spill_levels(cells, links)
  List.filled_by(cells.size, cell => {
    :dock(depth) = cells[cell] else return 0.0
    level = if spill_levels[cell] is some(sill) { max(high_water, sill) } else { high_water }
    max(level + depth, 0.0)
  })
}

pub fn Run.run_until(edit self, time: Int) {
  claim if succeeds { @time == max(old @time, time) }

  while @time < time { @step(min(@longest_step(), time - @time)) }
}

// Fast currents shorten the step. So does a fast tide, which would otherwise be far over a dry sill
// before any water was let across.
fn Run.longest_step(self) -> Int {
  rise = @plan.tide.level(F64(@time + 1)) - @plan.tide.level(F64(@time))
  longest = min(@flow.crossing_time(), flow.wet_depth / rise.abs())
  min(longest, @berths.longest_step()).to_int_clamped(1, @plan.model.step_s)
}

// The depth over one cell that eddies swap across a link each second. A culvert has no eddies.
fn Run.mixing(self, link: Link, levels: [F64]) -> F64 {
  shared_depth = min(levels[link.from], levels[link.to]) - link.sill
  if link.kind is :culvert(_) or shared_depth < flow.wet_depth { return 0.0 }
  @plan.model.dispersion_m2_s * shared_depth / (link.length * link.length)
}

fn Run.step(edit self, seconds: Int) {
  proved require 1 <= seconds <= @plan.model.step_s
  claim if succeeds { @time == old @time + seconds }

  sea = flow.Sea {
    before: @plan.tide.level(F64(@time)),
    after: @plan.tide.level(F64(@time + seconds)),
  }

  depths = @contents.depths()
  levels = network.levels(@plan.basin.cells, depths, sea.before)
  passing = @flow.step(depths, sea, F64(seconds))
  @time += seconds
  for index, mooring in @plan.moorings {
    @peaks[index] = max(@peaks[index], @flow.current(mooring.cell, depths[mooring.cell]))
  }

  @berths.observe(depths)

  transfers = List.filled_by(@links.size, index => {
    Transfer { water: passing[index], mixed: @mixing(@links[index], levels) * F64(seconds) }
  })

  @contents.carry(@links, transfers)
}

// Dyes all of the dock's water, and watches each cell. It goes on for a tidal day past the horizon,
// so that a cell isn't called clear just because the study ends on a flood.
fn Run.follow_dye(edit self) -> List<Watch> {
  @contents = Contents.dyed(@plan.basin.cells, @links, @contents.depths())
  var watches = @plan.basin.cells.map(_ => Watch {})
  loop {
    for cell, depth in @contents.depths() {
      watches[cell].observe(@time, depth, @contents.concentration(cell) >= @plan.model.clear_below)
    }

    if @time >= @plan.horizon() + tide.tidal_day { break }
    @step(@longest_step())
  }

  clearing.extend_to_dry_ground(edit watches, @links)
  watches
}

// The study's own days, from the dye's release, with what was seen of each cell.
pub fn study_run(plan: Plan, links: [Link]) -> (Run, List<Watch>) {
  claim if succeeds {
    result.0.is_of(plan, links) and result.0.spans(0, plan.horizon() + tide.tidal_day)
  }

  var run = Run.warmed_up(plan, links, 0)
  watches = run.follow_dye()
  (run, watches)
}
