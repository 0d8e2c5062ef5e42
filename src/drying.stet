// The tide can rush over a berth that has dried, so a run takes short steps once one has.
import ./network { Link }
import ./plan { Plan }
import ./reach

// A berth has dried when it has less water than this, in metres.
const dry_depth = 0.1

// A rush over dry ground is over in minutes, and its peak needs steps of at most this many seconds.
// Small cells fill sooner, so the step also has to be short beside their size in metres.
const rush_step = 5.0
const rush_step_per_metre = 0.2

pub type Berths {
  cells: List<Size>,  // The moorings' cells that the sea can reach.
  short_step: F64,
  has_one_dried: Bool = false,
}

pub fn Berths.new(plan: Plan, links: [Link]) -> Berths {
  reached = reach.from_sea(plan.basin.cells, links)
  Berths {
    cells: plan.moorings.map(each => each.cell).filter(cell => reached.is_reached[cell]),
    short_step: min(rush_step, rush_step_per_metre * plan.cell_size),
  }
}

pub fn Berths.observe(edit self, depths: [F64]) {
  if @cells.any(cell => depths[cell] < dry_depth) { @has_one_dried = true }
}

// The longest step that the berths allow, in seconds. Once one has dried, the step stays short,
// since changing it as the tide returns would itself jolt the thin water there.
pub fn Berths.longest_step(self) -> F64 {
  if @has_one_dried { @short_step } else { F64.infinity() }
}
