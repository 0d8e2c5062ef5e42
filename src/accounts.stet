// Adds up the ledgers by opening: each entrance that the dock already has, and each new culvert.
import graph
import ./basin { Basin, Place }
import ./ledger { Ledger }
import ./network { Link }
import ./plan { Opening }

// An entrance is named by the first dock cell that touches it.
pub type Label = entrance(Place) | culvert(Text)

pub Label is Shown {
  fn text(self) -> Text {
    match self {
      :entrance(place) => "entrance at {place}"
      :culvert(name) => name
    }
  }
}

// A culvert between two parts of the dock isn't to the sea, so it leaves the dock's total alone.
pub data Gate { label: Label, is_to_sea: Bool, links: List<Size> }

// Sides that face the sea are one entrance if their dock cells touch, even at a corner.
fn entrances(basin: Basin, links: [Link]) -> List<Gate> {
  var mouths = List<(Size, Place)>()
  for index, link in links {
    if link.kind is not :side { continue }
    if basin.cells[link.from] is :sea { mouths.push((index, basin.place(link.to))) }
    if basin.cells[link.to] is :sea { mouths.push((index, basin.place(link.from))) }
  }

  var groups = graph.UnionFind()
  for i, (_, a) in mouths {
    for j, (_, b) in mouths[..i] {
      if a.steps_to(b) <= 1 { _ = groups.union(i, j) }
    }
  }

  var found = Map<Size, Gate>()
  for i, (link, place) in mouths {
    empty = Gate { label: :entrance(place), is_to_sea: true, links: [] }
    found.get_or_insert(groups.find(i), empty).links.push(link)
  }

  found.values()
}

pub fn gates(basin: Basin, links: [Link], openings: [Opening]) -> List<Gate> {
  var found = entrances(basin, links)
  for index, opening in openings {
    link = links.find_where(each => each.kind == :culvert(index))
    ends = [opening.culvert.from, opening.culvert.to]
    found.push(Gate {
      label: :culvert(opening.name),
      is_to_sea: ends.any(cell => basin.cells[cell] is :sea),
      links: if link is some(open) { [open] } else { [] },
    })
  }

  found
}

// Inward is away from the sea, or for a culvert inside the dock, from its `from` to its `to`.
pub data Passage { inward: Int = 0, outward: Int = 0 }

// What the dock held of one substance, with a passage for each gate, in the ledger's units.
pub data Account { start: Int, end: Int, passages: List<Passage>, unaccounted: Int }

fn passage(gate: Gate, books: Ledger) -> Passage {
  var total = Passage {}
  for link in gate.links {
    tally = books.tallies[link]
    is_reversed = books.is_sea[tally.to]
    total.inward += if is_reversed { tally.backward } else { tally.forward }
    total.outward += if is_reversed { tally.forward } else { tally.backward }
  }

  total
}

pub fn Account.new(gates: [Gate], books: Ledger) -> Account {
  var start = 0, end = 0
  for cell, is_sea in books.is_sea {
    if is_sea { continue }
    start += books.start[cell]
    end += books.held[cell]
  }

  passages = gates.map(gate => passage(gate, books))
  var gained = 0
  for index, gate in gates {
    if gate.is_to_sea { gained += passages[index].inward - passages[index].outward }
  }

  Account { start, end, passages, unaccounted: end - start - gained }
}
