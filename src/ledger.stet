// The books for one substance, water or dye. Amounts are whole numbers, so they balance exactly
// whatever the floating-point solver asks to move.
import ./basin { Cell }
import ./network { Link }

part proofs/ledger

// All that has passed along one link, in each direction.
pub data Tally { from: Size, to: Size, forward: Int = 0, backward: Int = 0 }

spec fn brought_to(cell: Int, tally: Tally) -> Int {
  net = tally.forward - tally.backward
  (if tally.to == cell { net } else { 0 }) - (if tally.from == cell { net } else { 0 })
}

// A sea cell never runs out, so what it holds is a balance that may go below zero.
pub type Ledger {
  pub readonly is_sea: List<Bool>,
  pub readonly start: List<Int>,
  pub readonly held: List<Int>,
  pub readonly tallies: List<Tally>,
}
  claim @start.size == @held.size and @is_sea.size == @held.size
  claim every cell, amount in @held {
    amount == @start[cell] + @tallies.sum(tally => brought_to(cell, tally))
  }
  claim @held.sum() == @start.sum()
  claim every cell, amount in @held { @is_sea[cell] or amount >= 0 }

// Whether these are the books of these cells, with a tally for each of these links and no others.
pub spec fn Ledger.is_for(self, cells: [Cell], links: [Link]) -> Bool {
  @is_sea == cells.map(cell => cell is :sea) and @follows(links)
}

pub spec fn Ledger.follows(self, links: [Link]) -> Bool {
  @tallies.size == links.size
    and every i, link in links { @tallies[i].from == link.from and @tallies[i].to == link.to }
}

pub fn Ledger.new(cells: [Cell], links: [Link], start: [Int]) -> Ledger {
  require start.size == cells.size, start.all(amount => amount >= 0)
  claim result.start == start and result.held == start
  claim result.tallies == links.map(link => Tally { from: link.from, to: link.to })

  Ledger {
    is_sea: cells.map(cell => cell is :sea),
    start,
    held: start,
    tallies: links.map(link => Tally { from: link.from, to: link.to }),
  }
}

fn Ledger.can_give(self, cell: Size, wanted: Int) -> Int {
  claim if @is_sea[cell] or wanted <= @held[cell] {
    result == wanted
  } else {
    result == @held[cell]
  }

  if @is_sea[cell] { wanted } else { min(wanted, @held[cell]) }
}

// Moves an amount along a link, backward if it's negative. A cell gives at most what it holds.
pub fn Ledger.move(edit self, link: Size, amount: Int) {
  require link < @tallies.size
  spec before = (old @tallies)[link]
  claim @start == old @start and @is_sea == old @is_sea
  claim @tallies == (old @tallies).with_item_at(link, @tallies[link])
  claim @tallies[link].from == before.from and @tallies[link].to == before.to
  claim @tallies[link].forward == before.forward + (old self).can_give(before.from, max(amount, 0))
  claim @tallies[link].backward == before.backward + (old self).can_give(before.to, max(-amount, 0))

  Tally { from, to, .. } = @tallies[link]
  moved = if amount >= 0 { @can_give(from, amount) } else { -@can_give(to, -amount) }
  @held[from] -= moved
  @held[to] += moved
  if moved >= 0 { @tallies[link].forward += moved } else { @tallies[link].backward -= moved }
}

// The sum of these amounts over every cell but the sea's.
pub spec fn Ledger.in_dock(self, amounts: [Int]) -> Int {
  range_list(0, amounts.size)
    .sum(cell => if @is_sea.get(cell) == false { amounts[cell] } else { 0 })
}

// What the dock has gained along one link. A move within the dock cancels out.
pub spec fn Ledger.gain(self, tally: Tally) -> Int {
  net = tally.forward - tally.backward
  (if @is_sea.get(tally.to) == false { net } else { 0 })
    - (if @is_sea.get(tally.from) == false { net } else { 0 })
}

// The dock as a whole changes only by what passes between it and the sea.
pub proof fn dock_balances(books: Ledger) {
  claim books.in_dock(books.held)
    == books.in_dock(books.start) + books.tallies.sum(tally => books.gain(tally))

  spec cells = range_list(0, books.held.size)
  prove every tally in books.tallies {
    books.gain(tally) == cells.sum(cell => brought_to_dock(books, cell, tally))
  } by {
    gain_by_cells(books, tally, books.held.size)
  }

  prove every cell in cells {
    change_in_dock(books, cell) == books.tallies.sum(tally => brought_to_dock(books, cell, tally))
  }

  sum_by_rows_or_columns(
    cells,
    books.tallies,
    (cell, tally) => brought_to_dock(books, cell, tally),
    cell => change_in_dock(books, cell),
    tally => books.gain(tally),
  )
  prove cells.sum(cell => change_in_dock(books, cell))
    == books.in_dock(books.held) - books.in_dock(books.start)
}
