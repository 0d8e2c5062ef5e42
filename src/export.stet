// The study as JSON, with every layout and every cell's time, for other tools to draw.
import json { Json }
import ./accounts { Account, Passage }
import ./basin { Cell, Place }
import ./clearing { Clearing }
import ./contents { cubic_metres }
import ./frontage
import ./outcome { Outcome }
import ./plan { Frontage, Plan }
import ./study { Study }
import ./tide

data Document { recommended: List<Text>?, baseline: Flushing, layouts: List<Layout> }

Document is Json { writes_null = true }

data Layout {
  culverts: List<Text>,
  cost: Int,
  sooner_by_h: F64,
  mooring_days: Int,
  flushing: Flushing,
}

data Flushing {
  states: List<List<State>>,
  clearing_h: List<List<F64?>>,
  cut_off: List<Place>,
  moorings: List<Current>,
  hours_over: F64,
  frontages: List<Target>,
  openings: List<Opening>,
  water_m3: Balance,
  dye_m3: Balance,
}

type State = wall | island | sea | dry | cut_off | stale | cleared

data Target {
  name: Text,
  state: State,
  slowest: Place?,
  clearing_h: F64?,
  target_h: Int,
  met: Bool,
}

Target is Json { writes_null = true }

data Current { name: Text, peak_m_s: F64, limit_m_s: F64, too_fast: Bool }
data Opening { name: Text, to_sea: Bool, water_m3: Volumes, dye_m3: Volumes }
data Volumes { inward: F64, outward: F64 }
data Balance { start: F64, end: F64, unaccounted: F64 }

fn state(cell: Cell, clearing: Clearing) -> State {
  match (cell, clearing) {
    (:wall, _) => :wall
    (:island, _) => :island
    (:sea, _) => :sea
    (:dock(_), :dry) => :dry
    (:dock(_), :cut_off) => :cut_off
    (:dock(_), :stale) => :stale
    (:dock(_), :cleared(_)) => :cleared
  }
}

fn hours(clearing: Clearing) -> F64? {
  if clearing is :cleared(time) { (F64(time) / F64(tide.hour)).round_to(2) } else { none }
}

fn grid<T>(plan: Plan, value_at: fn(Int) -> T) -> List<List<T>> {
  columns = plan.basin.columns
  List.filled_by(plan.basin.rows(), row => {
    List.filled_by(columns, column => value_at(row * columns + column))
  })
}

fn volumes(plan: Plan, passage: Passage) -> Volumes {
  Volumes {
    inward: cubic_metres(passage.inward, plan.cell_size),
    outward: cubic_metres(passage.outward, plan.cell_size),
  }
}

fn balance(plan: Plan, account: Account) -> Balance {
  Balance {
    start: cubic_metres(account.start, plan.cell_size),
    end: cubic_metres(account.end, plan.cell_size),
    unaccounted: cubic_metres(account.unaccounted, plan.cell_size),
  }
}

fn target(plan: Plan, each: Frontage, outcome: Outcome) -> Target {
  finding = frontage.judge(plan, each, outcome.clearings)
  Target {
    name: each.name,
    state: finding.slowest.map(cell => state(plan.basin.cells[cell], finding.clearing)) else :dry,
    slowest: finding.slowest.map(cell => plan.basin.place(cell)),
    clearing_h: hours(finding.clearing),
    target_h: each.target_h,
    met: finding.is_met(),
  }
}

fn flushing(study: Study, outcome: Outcome) -> Flushing {
  plan = study.plan
  exceeded = study.exceeded_moorings(outcome)
  Flushing {
    states: grid(plan, cell => state(plan.basin.cells[cell], outcome.clearings[cell])),
    clearing_h: grid(plan, cell => hours(outcome.clearings[cell])),
    cut_off: outcome.cut_off.map(cell => plan.basin.place(cell)),
    moorings: List.filled_by(plan.moorings.size, i => Current {
      name: plan.moorings[i].name,
      peak_m_s: outcome.peaks[i],
      limit_m_s: plan.moorings[i].limit,
      too_fast: exceeded.has(plan.moorings[i].name),
    }),
    hours_over: F64(frontage.total_overrun(plan, outcome.clearings)) / F64(tide.hour),
    frontages: plan.frontages.map(each => target(plan, each, outcome)),
    openings: List.filled_by(outcome.openings.size, i => Opening {
      name: "{outcome.openings[i].label}",
      to_sea: outcome.openings[i].is_to_sea,
      water_m3: volumes(plan, outcome.water.passages[i]),
      dye_m3: volumes(plan, outcome.dye.passages[i]),
    }),
    water_m3: balance(plan, outcome.water),
    dye_m3: balance(plan, outcome.dye),
  }
}

fn names(trial: study.Trial) -> List<Text> { trial.built.map(candidate => "{candidate.name}") }

pub fn text(study: Study) -> Text {
  document = Document {
    recommended: study.recommended.map(best => names(study.ranked[best])),
    baseline: flushing(study, study.baseline),
    layouts: study.ranked.map(trial => Layout {
      culverts: names(trial),
      cost: trial.score.cost,
      sooner_by_h: study.average_saving(trial) / F64(tide.hour),
      mooring_days: trial.outcome.mooring_days,
      flushing: flushing(study, trial.outcome),
    }),
  }

  json.encode(document) + "\n"
}
