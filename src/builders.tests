// Builds the plans, and parts of plans, that several modules' tests need.
import ./basin { Depth }
import ./network { Culvert }
import ./plan { Candidate, Plan }
import ./tide

pub fn culvert(
  from: Size,
  to: Size,
  width: F64 = 1.0,
  height: F64 = 1.0,
  length: F64? = none,
  floor_depth: Depth? = none,
) -> Culvert {
  Culvert { from, to, width, height, length, floor_depth }
}

pub fn candidate(culvert: Culvert, name: plan.Name = "Cut", cost: plan.Cost = 1) -> Candidate {
  Candidate { name, cost, culvert }
}

pub fn wave(
  amplitude_m: tide.Amplitude,
  period_h: tide.Period,
  phase_deg: tide.Phase = 0.0,
) -> tide.Constituent {
  tide.Constituent { amplitude_m, period_h, phase_deg }
}

// Two days of a 12-hour tide that rises and falls by a metre, from high water.
pub fn plan_of(rows: [Text]) -> Plan {
  Plan {
    cell_size: 20.0,
    basin: basin.parse(rows),
    tide: tide.Tide { constituents: [wave(1.0, 12.0)] },
    model: plan.Model { days: 2, step_s: 300, dispersion_m2_s: 0.0 },
  }
}

pub fn berth(cell: Size) -> plan.Mooring { plan.Mooring { name: "Berth", cell, limit: 1.0 } }

// The sea has stayed below 0.7 m for a day at the release. It reaches 2 m at 60 hours either side.
pub fn from_small_tides(rows: [Text]) -> Plan {
  waves = [wave(1.0, 12.0), wave(1.0, 120.0, 180.0)]
  var dock = Plan { ..plan_of(rows), tide: tide.Tide { constituents: waves } }
  dock.model.days = 4
  dock
}

// In tenths of a metre above the datum. A run's last tide is below some, and the highest tops all.
pub type Height = Int where -10 <= it <= 16

pub fn depth_of(height: Height) -> F64 { F64(-height) / 10.0 }

pub fn row_of(beds: [Height]) -> Text { beds.map(bed => "{depth_of(bed)}").join(" ") }
