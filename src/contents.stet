// The water and dye in each cell, and how the currents carry them.
import ./basin { Cell }
import ./ledger { Ledger, Tally }
import ./network { Link }

// Water is counted in nanometres of depth over one cell. Dye is counted as the dyed water that it
// came from, in the same unit, so a cell's dye over its water is the share that's still old.
pub const units_per_metre = 1e9

pub fn cubic_metres(amount: Int, cell_size: F64) -> F64 {
  F64(amount) * cell_size * cell_size / units_per_metre
}

// A film thinner than this, in metres, doesn't shorten the step. It just gives no more than it has.
const film_depth = 0.05

pub type Contents { pub readonly water: Ledger, pub readonly dye: Ledger }
  claim @dye.is_sea == @water.is_sea and @dye.start == @water.start
  claim @dye.tallies.size == @water.tallies.size
  claim every link, tally in @water.tallies {
    @dye.tallies[link].from == tally.from and @dye.tallies[link].to == tally.to
  }
  // No dock cell holds more dye than water.
  claim every cell, is_sea in @water.is_sea { is_sea or @dye.held[cell] <= @water.held[cell] }

// The solver asked for a flow that isn't a number, or is too large to count.
pub data Diverged {}

// Starts new books, with all of the dock's water dyed.
pub fn Contents.dyed(cells: [Cell], links: [Link], depths: [F64]) -> Contents {
  claim if succeeds {
    result.water.is_for(cells, links) and result.dye.held == result.water.held
  }

  amounts = depths.map(depth => whole_units(depth * units_per_metre))
  Contents { water: Ledger(cells, links, amounts), dye: Ledger(cells, links, amounts) }
}

fn whole_units(amount: F64) -> Int { amount.round_half_even().to_int() else fail Diverged {} }

// Metres of water in each dock cell, and 0 for the others.
pub fn Contents.depths(self) -> List<F64> {
  List.filled_by(@water.held.size, cell => {
    if @water.is_sea[cell] { 0.0 } else { F64(@water.held[cell]) / units_per_metre }
  })
}

// From 0 for clean to 1 for the dock's old water. The sea takes away all the dye that reaches it.
pub fn Contents.concentration(self, cell: Size) -> F64 {
  claim 0.0 <= result <= 1.0

  (water, dye) = (@water.held[cell], @dye.held[cell])
  if @water.is_sea[cell] or water == 0 { return 0.0 }
  F64(dye) / F64(water)
}

// What happens along one link in a step, in metres of depth over one cell. `water` flows from the
// link's start to its end, and eddies swap `mixed` in both directions.
pub data Transfer { water: F64, mixed: F64 }

// The metres of water that each cell gives up to these transfers, and that it gets from them.
fn turnover(cells: Size, links: [Link], transfers: [Transfer]) -> (List<F64>, List<F64>) {
  var given = List.filled(cells, 0.0), received = List.filled(cells, 0.0)
  for index, link in links {
    Transfer { water, mixed } = transfers[index]
    if not (water + mixed).is_finite() { fail Diverged {} }
    (forward, backward) = (max(water, 0.0) + mixed, max(-water, 0.0) + mixed)
    given[link.from] += forward
    received[link.to] += forward
    given[link.to] += backward
    received[link.from] += backward
  }

  (given, received)
}

// How many parts a step needs, so that no cell gives more in one part than it holds.
fn Contents.parts_needed(self, given: [F64], received: [F64]) -> Int {
  var parts = 1.0
  for cell, depth in @depths() {
    if @water.is_sea[cell] { continue }
    final_depth = depth + received[cell] - given[cell]
    parts = max(parts, given[cell] / max(depth, film_depth))
    parts = max(parts, received[cell] / max(final_depth, film_depth))
  }

  parts.ceil().to_int() else fail Diverged {}
}

// Moves water and dye along one link. They're rounded apart, which could leave either end with a
// unit or two more dye than water, so that much dye goes to the other end.
fn Contents.pass(edit self, link: Size, water: Int, dye: Int) {
  Tally { from, to, .. } = @water.tallies[link]
  @water.move(link, water)

  var moved = dye
  if not @water.is_sea[from] { moved = max(moved, @dye.held[from] - @water.held[from]) }
  if not @water.is_sea[to] { moved = min(moved, @water.held[to] - @dye.held[to]) }
  @dye.move(link, moved)
}

// Moves the water, and with it the dye of the cell that it leaves (first-order upwind).
pub fn Contents.carry(edit self, links: [Link], transfers: [Transfer]) {
  // It only adds to the books that it was given, so nothing moves except along their links.
  proved require @water.follows(links)
  claim @water.follows(links) and @water.is_sea == old @water.is_sea
  claim @water.start == old @water.start

  cells = @water.held.size
  (given, received) = turnover(cells, links, transfers)
  parts = @parts_needed(given, received)
  scale = units_per_metre / F64(parts)

  var concentrations = List.filled(cells, 0.0), allowances = List.filled(cells, 0.0)
  for _ in 0..parts {
    // These are fixed before anything moves, so the order of the links makes no difference.
    for cell in 0..cells {
      concentrations[cell] = @concentration(cell)
      held = F64(@water.held[cell])
      is_short = not @water.is_sea[cell] and held < given[cell] * scale
      allowances[cell] = if is_short { held / given[cell] } else { scale }
    }

    for index, link in links {
      transfer = transfers[index]
      source = if transfer.water > 0.0 { link.from } else { link.to }
      water = whole_units(transfer.water * allowances[source])
      mixed = transfer.mixed * min(allowances[link.from], allowances[link.to])
      contrast = concentrations[link.from] - concentrations[link.to]
      @pass(index, water, whole_units(F64(water) * concentrations[source] + mixed * contrast))
    }
  }
}
