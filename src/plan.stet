// Reads the planner's JSON file, and refuses what couldn't be built or simulated.
import json { Json }
import ./basin { Basin, Depth, Place }
import ./clearing { Time }
import ./network { Culvert }
import ./tide { Tide }

pub type Name = Text
  where not it.is_blank() and not it.chars.any(c => c.is_unsafe_to_print()),
    "must be printable and not blank"

pub type Metres = F64 where 0.01 <= it <= 100_000.0, "must be 0.01 to 100000"
pub type Cost = Int where 1 <= it <= 1_000_000_000_000_000  // So that a layout's total fits.
pub type Speed = F64 where it >= 0.0, "can't be negative"
pub type Days = Int where 1 <= it <= 36_500
pub type Hours = Int where it >= 1, "must be at least 1"
pub type Share = F64 where 0.0 < it < 1.0, "must be above 0 and below 1"
pub type Roughness = F64 where 0.0 <= it <= 1.0, "must be 0 to 1"
pub type Dispersion = F64 where 0.0 <= it <= 1000.0, "must be 0 to 1000"
pub type Step = Int where 1 <= it <= 300

pub data Model {
  days: Days = 15,
  mooring_days: Days = 365,
  clear_below: Share = 0.37,
  roughness: Roughness = 0.025,
  dispersion_m2_s: Dispersion = 0.02,
  step_s: Step = 60,
}

// A culvert that a layout may build.
pub data Candidate { name: Name, cost: Cost, culvert: Culvert }

pub data Mooring { name: Name, cell: Size, limit: Speed }
pub data Frontage { name: Name, from: Place, to: Place, target_h: Hours }

// The basin already has its islands.
pub data Plan {
  cell_size: Metres,
  basin: Basin,
  tide: Tide,
  candidates: List<Candidate> = [],
  moorings: List<Mooring> = [],
  frontages: List<Frontage> = [],
  model: Model = Model {},
}

// The time by which a cell has to clear.
pub fn Plan.horizon(self) -> Time { @model.days * tide.day }

data File is Json {
  cell_size_m: Metres,
  basin: List<Text>,
  tide: Tide,
  culverts: List<CulvertEntry> = [],
  islands: List<IslandEntry> = [],
  moorings: List<MooringEntry> = [],
  frontages: List<FrontageEntry> = [],
  model: Model = Model {},
}

data CulvertEntry {
  name: Name,
  cost: Cost,
  from: Place,
  to: Place,
  width_m: Metres,
  height_m: Metres,
  length_m: Metres?,
  floor_depth_m: Depth?,
}

data IslandEntry { name: Name, from: Place, to: Place }
data MooringEntry { name: Name, at: Place, limit_m_s: Speed }
data FrontageEntry { name: Name, from: Place, to: Place, clear_within_h: Hours }

pub data Invalid { reason: Text }

fn find(drawn: Basin, place: Place, subject: Str) -> Size {
  drawn.find(place) else fail Invalid { reason: "{subject}: {place} is off the grid" }
}

fn read_basin(file: File) -> Basin {
  // No part of any island is left as water.
  claim if succeeds {
    every island in file.islands {
      every cell, each in result.cells {
        if basin.is_in_rectangle(result.place(cell), island.from, island.to) {
          each is :island | :wall
        }
      }
    }
  }

  var drawn = basin.parse(file.basin) catch e { fail Invalid { reason: "basin: {e}" } }
  for island in file.islands {
    subject = "island \"{island.name}\""
    drawn.add_island(find(drawn, island.from, subject), find(drawn, island.to, subject))
  }

  if not drawn.cells.any(cell => cell is :dock(_)) {
    fail Invalid { reason: "basin: there's no dock to flush" }
  }

  drawn
}

fn read_candidate(drawn: Basin, entry: CulvertEntry) -> Candidate {
  claim if succeeds { result.is_as_entered(entry, drawn) }

  subject = "culvert \"{entry.name}\""
  (from, to) = (find(drawn, entry.from, subject), find(drawn, entry.to, subject))
  for end in [from, to] {
    if not drawn.cells[end].is_water() {
      fail Invalid { reason: "{subject}: {drawn.place(end)} is a wall or an island" }
    }
  }

  if from == to {
    fail Invalid { reason: "{subject}: both ends are in the same cell" }
  }

  if drawn.cells[from] is :sea and drawn.cells[to] is :sea {
    fail Invalid { reason: "{subject}: both ends are in the sea" }
  }

  culvert = Culvert {
    from,
    to,
    width: entry.width_m,
    height: entry.height_m,
    length: entry.length_m,
    floor_depth: entry.floor_depth_m,
  }

  Candidate { name: entry.name, cost: entry.cost, culvert }
}

fn read_mooring(drawn: Basin, entry: MooringEntry) -> Mooring {
  claim if succeeds { result.is_as_entered(entry, drawn) }

  subject = "mooring \"{entry.name}\""
  cell = find(drawn, entry.at, subject)
  if drawn.cells[cell] is not :dock(_) {
    fail Invalid { reason: "{subject}: {entry.at} isn't in the dock" }
  }

  Mooring { name: entry.name, cell, limit: entry.limit_m_s }
}

fn read_frontage(drawn: Basin, days: Days, entry: FrontageEntry) -> Frontage {
  claim if succeeds { result.is_as_entered(entry) }

  subject = "frontage \"{entry.name}\""
  if entry.clear_within_h >= 24 * days {
    fail Invalid { reason: "{subject}: clear_within_h must be less than the study's {24 * days} h" }
  }

  for corner in [entry.from, entry.to] { _ = find(drawn, corner, subject) }
  if drawn.dock_cells_in(entry.from, entry.to).is_empty() {
    fail Invalid { reason: "{subject}: its rectangle has no dock cell" }
  }

  Frontage { name: entry.name, from: entry.from, to: entry.to, target_h: entry.clear_within_h }
}

fn check_distinct(names: [Name], things: Str) {
  var seen = Set<Text>()
  for name in names {
    if seen.has(name) { fail Invalid { reason: "two {things} are named \"{name}\"" } }
    seen.add(name)
  }
}

spec fn Candidate.is_as_entered(self, entry: CulvertEntry, drawn: Basin) -> Bool {
  @name == entry.name
    and @cost == entry.cost
    and drawn.place(@culvert.from) == entry.from
    and drawn.place(@culvert.to) == entry.to
    and identical((@culvert.width, @culvert.height), (F64(entry.width_m), F64(entry.height_m)))
    and identical(@culvert.length, entry.length_m)
    and identical(@culvert.floor_depth, entry.floor_depth_m)
}

spec fn Mooring.is_as_entered(self, entry: MooringEntry, drawn: Basin) -> Bool {
  @name == entry.name
    and identical(@limit, entry.limit_m_s)
    and drawn.place(@cell) == entry.at
    and drawn.cells.get(@cell) is some(:dock(_))
}

spec fn Frontage.is_as_entered(self, entry: FrontageEntry) -> Bool {
  @name == entry.name
    and @from == entry.from
    and @to == entry.to
    and @target_h == entry.clear_within_h
}

fn Plan.of(file: File) -> Plan {
  claim if succeeds { identical(result.basin, read_basin(file)) }
  claim if succeeds {
    identical(
      (result.cell_size, result.tide, result.model),
      (file.cell_size_m, file.tide, file.model),
    )
  }

  // No culvert or mooring is dropped or moved, and each keeps its own cost or limit.
  claim if succeeds {
    result.candidates.size == file.culverts.size and every i, entry in file.culverts {
      result.candidates[i].is_as_entered(entry, result.basin)
    }
  }

  claim if succeeds {
    result.moorings.size == file.moorings.size
      and every i, entry in file.moorings { result.moorings[i].is_as_entered(entry, result.basin) }
  }

  // Nor is a frontage, and each keeps its own target.
  claim if succeeds {
    result.frontages.size == file.frontages.size
      and every i, entry in file.frontages { result.frontages[i].is_as_entered(entry) }
  }

  check_distinct(file.culverts.map(entry => entry.name), "culverts")
  check_distinct(file.moorings.map(entry => entry.name), "moorings")
  check_distinct(file.frontages.map(entry => entry.name), "frontages")
  drawn = read_basin(file)
  Plan {
    cell_size: file.cell_size_m,
    basin: drawn,
    tide: file.tide,
    candidates: file.culverts.map(entry => read_candidate(drawn, entry)),
    moorings: file.moorings.map(entry => read_mooring(drawn, entry)),
    frontages: file.frontages.map(entry => read_frontage(drawn, file.model.days, entry)),
    model: file.model,
  }
}

pub fn parse(source: [u8]) -> Plan {
  // An unknown key is refused, or a misspelled "moorings" would switch off the current limits.
  file = json.decode_strict<File>(source, accepts_non_finite: false) catch e {
    fail Invalid { reason: "{e}" }
  }

  Plan.of(file)
}
