// Judges the water beside each frontage against its target, by its slowest cell.
import ./clearing { Clearing, Time }
import ./plan { Frontage, Plan }
import ./tide

// `overrun` is the seconds by which the slowest cell misses the target. A frontage that's all dry
// has no slowest cell.
pub data Finding { slowest: Size?, clearing: Clearing, overrun: Size }

pub fn Finding.is_met(self) -> Bool { @overrun == 0 }

// Every dock cell in the rectangle is dry, or really clears by the target.
pub spec fn clears_in_time(plan: Plan, frontage: Frontage, clearings: [Clearing]) -> Bool {
  every cell, each in clearings {
    if plan.basin.is_dock_in(cell, frontage.from, frontage.to) {
      each is :dry or (each is :cleared(time) and time <= frontage.target_h * 3600)
    }
  }
}

pub spec fn meets_every_target(plan: Plan, clearings: [Clearing]) -> Bool {
  every each in plan.frontages { clears_in_time(plan, each, clearings) }
}

// Greater is slower.
fn slowness(clearing: Clearing) -> (Int, Time) {
  match clearing {
    :dry => (0, 0)
    :cleared(time) => (1, time)
    :stale => (2, 0)
    :cut_off => (3, 0)
  }
}

pub fn judge(plan: Plan, frontage: Frontage, clearings: [Clearing]) -> Finding {
  // The plan has no longer target, which water that never clears would seem to meet.
  require frontage.target_h < 24 * plan.model.days
  claim result.is_met() == clears_in_time(plan, frontage, clearings)

  var slowest: Size? = none, clearing = Clearing.dry
  cells = plan.basin.dock_cells_in(frontage.from, frontage.to)
  for done, cell in cells {
    invariant every earlier in cells[..done] { slowness(clearings[earlier]) <= slowness(clearing) }

    if slowness(clearings[cell]) > slowness(clearing) {
      slowest = cell
      clearing = clearings[cell]
    }
  }

  time = clearing.time(plan.horizon()) else return Finding { slowest, clearing, overrun: 0 }
  Finding { slowest, clearing, overrun: max(time - frontage.target_h * tide.hour, 0) }
}

// The seconds by which the frontages miss their targets, added up.
pub fn total_overrun(plan: Plan, clearings: [Clearing]) -> Size {
  claim (result == 0) == meets_every_target(plan, clearings)

  plan.frontages.sum(each => judge(plan, each, clearings).overrun)
}

// The names of the frontages that miss their targets.
pub fn missed(plan: Plan, clearings: [Clearing]) -> List<Text> {
  plan.frontages
    .filter(each => not judge(plan, each, clearings).is_met())
    .map(each => "{each.name}")
}
