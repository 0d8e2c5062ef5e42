// Adds up the ledgers by opening: each entrance that the dock already has, and each new culvert.
import graph
import ./basin { Basin, Place }
import ./ledger { Ledger }
import ./network { Link }
import ./plan { Candidate }

part proofs/accounts

// An entrance is named by the first dock cell that touches it.
pub type Label = entrance(Place) | culvert(Text)

pub Label is Shown {
  fn text(self) -> Text {
    match self {
      :entrance(place) => "entrance at {place}"
      :culvert(name) => name
    }
  }
}

// A culvert between two parts of the dock isn't to the sea, so it leaves the dock's total alone.
pub data Gate { label: Label, is_to_sea: Bool, links: List<Size> }

// How many times this link is listed, in all of the gates.
spec fn listings(gates: [Gate], link: Int) -> Int {
  gates.sum(gate => gate.links.count(each => each == link))
}

spec fn touches_sea(basin: Basin, link: Link) -> Bool {
  basin.cells.get(link.from) is some(:sea) or basin.cells.get(link.to) is some(:sea)
}

// Each culvert's link, and each link between the sea and the dock, is in exactly one gate. No other
// link is in any.
pub spec fn cover(gates: [Gate], basin: Basin, links: [Link]) -> Bool {
  (every i, link in links {
    listings(gates, i) == if link.kind is :culvert(_) or touches_sea(basin, link) { 1 } else { 0 }
  })
    and every gate in gates {
      every i in gate.links {
        i < links.size and gate.is_to_sea == touches_sea(basin, links[i])
      }
    }
}

// A side between the dock and the sea.
data Mouth { link: Size, dock: Place, sea: Place }

// Dock cells alone won't tell, since those of opposite quays touch in a narrow dock.
fn Mouth.is_one_entrance_with(self, other: Mouth) -> Bool {
  @dock == other.dock or (@dock.steps_to(other.dock) <= 1 and @sea.steps_to(other.sea) <= 1)
}

fn entrances(basin: Basin, links: [Link]) -> List<Gate> {
  proved require network.all_enter_dock(links, basin)
  claim every i, link in links {
    listings(result, i) == if link.kind is :side and touches_sea(basin, link) { 1 } else { 0 }
  }

  claim every gate in result {
    gate.label is :entrance(_) and gate.is_to_sea and every i in gate.links {
      i < links.size and links[i].kind is :side and touches_sea(basin, links[i])
    }
  }

  var mouths = List<Mouth>()
  for index, link in links {
    invariant every mouth in mouths {
      i = mouth.link
      i < index and links[i].kind is :side and touches_sea(basin, links[i])
    }

    invariant every i, each in links {
      mouths.count(mouth => mouth.link == i)
        == if i < index and each.kind is :side and touches_sea(basin, each) { 1 } else { 0 }
    }

    if link.kind is not :side { continue }
    (from, to) = (basin.place(link.from), basin.place(link.to))
    if basin.cells[link.from] is :sea { mouths.push(Mouth { link: index, dock: to, sea: from }) }
    if basin.cells[link.to] is :sea { mouths.push(Mouth { link: index, dock: from, sea: to }) }
  }

  var groups = graph.UnionFind()
  for i, a in mouths {
    for j, b in mouths[..i] {
      if a.is_one_entrance_with(b) { _ = groups.union(i, j) }
    }
  }

  var found = Map<Size, Gate>()
  for i, next in mouths {
    invariant every k in 0..links.size {
      listings(found.values(), k) == mouths[..i].count(mouth => mouth.link == k)
    }

    invariant every _, gate in found {
      gate.label is :entrance(_) and gate.is_to_sea and every k in gate.links {
        k < links.size and links[k].kind is :side and touches_sea(basin, links[k])
      }
    }

    empty = Gate { label: :entrance(next.dock), is_to_sea: true, links: [] }
    found.get_or_insert(groups.find(i), empty).links.push(next.link)
  }

  found.values()
}

pub fn gates(basin: Basin, links: [Link], candidates: [Candidate]) -> List<Gate> {
  proved require network.all_enter_dock(links, basin)
  proved require network.has_each_once(links, candidates.map(candidate => candidate.culvert))
  claim cover(result, basin, links)

  // The last gates are the culverts, each under its own name and with its own link.
  claim result.size >= candidates.size
  claim every index, candidate in candidates {
    gate = result[result.size - candidates.size + index]
    gate.label == :culvert(candidate.name)
      and every i, link in links { gate.links.has(i) == (link.kind == :culvert(index)) }
  }

  var found = entrances(basin, links)
  spec first = found.size
  for index, candidate in candidates {
    invariant found.size == first + index
    invariant every i, each in links {
      listings(found, i) == match each.kind {
        :side => if touches_sea(basin, each) { 1 } else { 0 }
        :culvert(k) => if k < index { 1 } else { 0 }
      }
    }

    invariant every gate in found {
      every i in gate.links {
        i < links.size and gate.is_to_sea == touches_sea(basin, links[i])
      }
    }

    invariant every k in 0..index {
      found[first + k].label == :culvert(candidates[k].name)
        and every i, each in links { found[first + k].links.has(i) == (each.kind == :culvert(k)) }
    }

    link = links.find_where(each => each.kind == :culvert(index))
    ends = [candidate.culvert.from, candidate.culvert.to]
    found.push(Gate {
      label: :culvert(candidate.name),
      is_to_sea: ends.any(cell => basin.cells[cell] is :sea),
      links: if link is some(open) { [open] } else { [] },
    })
  }

  found
}

// Inward is away from the sea, or for a culvert inside the dock, from its `from` to its `to`.
pub data Passage { inward: Int = 0, outward: Int = 0 }

// What the dock held of one substance, with a passage for each gate, in the ledger's units.
pub data Account { start: Int, end: Int, passages: List<Passage>, unaccounted: Int }

// All that has gone one way along a link.
spec fn tallied(books: Ledger, link: Int, is_inward: Bool) -> Int {
  tally = books.tallies.get(link) else return 0
  is_forward = if books.is_sea.get(tally.to) == true { not is_inward } else { is_inward }
  if is_forward { tally.forward } else { tally.backward }
}

spec fn Passage.is_through(self, gate: Gate, books: Ledger) -> Bool {
  @inward == gate.links.sum(link => tallied(books, link, true))
    and @outward == gate.links.sum(link => tallied(books, link, false))
}

// Whether this account's figures are those of these books.
pub spec fn Account.is_of(self, gates: [Gate], books: Ledger) -> Bool {
  @start == books.in_dock(books.start)
    and @end == books.in_dock(books.held)
    and @passages.size == gates.size
    and every i, gate in gates { @passages[i].is_through(gate, books) }
}

// The dock ends with what it began with, plus what came in at the gates to the sea, less what went
// out.
pub spec fn Account.balances(self, gates: [Gate]) -> Bool {
  @passages.size == gates.size
    and @unaccounted == 0
    and @end == @start + gained_through(gates, @passages, gates.size)
}

spec fn gained_through(gates: [Gate], passages: [Passage], count: Int) -> Int {
  range_list(0, count).sum(i => {
    if gates.get(i) is some(gate) and gate.is_to_sea and passages.get(i) is some(passed) {
      passed.inward - passed.outward
    } else {
      0
    }
  })
}

fn passage(gate: Gate, books: Ledger) -> Passage {
  claim result.is_through(gate, books)

  var total = Passage {}
  for link in gate.links {
    tally = books.tallies[link]
    is_reversed = books.is_sea[tally.to]
    total.inward += if is_reversed { tally.backward } else { tally.forward }
    total.outward += if is_reversed { tally.forward } else { tally.backward }
  }

  total
}

pub fn Account.new(gates: [Gate], books: Ledger) -> Account {
  claim result.is_of(gates, books)
  claim result.unaccounted
    == result.end - result.start - gained_through(gates, result.passages, gates.size)

  var start = 0, end = 0
  for cell, is_sea in books.is_sea {
    invariant start == books.in_dock(books.start[..cell])
      and end == books.in_dock(books.held[..cell])

    if is_sea { continue }
    start += books.start[cell]
    end += books.held[cell]
  }

  passages = gates.map(gate => passage(gate, books))
  var gained = 0
  for index, gate in gates {
    if gate.is_to_sea { gained += passages[index].inward - passages[index].outward }
  }

  Account { start, end, passages, unaccounted: end - start - gained }
}

// Gates that cover a layout's links leave nothing in its books unaccounted.
pub proof fn nothing_is_missed(
  account: Account,
  gates: [Gate],
  books: Ledger,
  basin: Basin,
  links: [Link],
) {
  require account.is_of(gates, books), books.is_for(basin.cells, links)
  require cover(gates, basin, links), network.all_enter_dock(links, basin)
  claim account.end == account.start + gained_through(gates, account.passages, gates.size)

  ledger.dock_balances(books)
  spec all = range_list(0, links.size)
  prove every i, gate in gates {
    gate_gain(gate, books)
      == if gate.is_to_sea { account.passages[i].inward - account.passages[i].outward } else { 0 }
  } by {
    gate_gain_is_net(gate, books, basin, links)
  }

  prove gained_through(gates, account.passages, gates.size)
    == gates.sum(gate => gate_gain(gate, books))
  prove every gate in gates {
    gate_gain(gate, books) == all.sum(link => listed_gain(gate.links, books, link))
  } by {
    gain_by_links(gate.links, books, links.size)
  }

  prove every link in all {
    link_gain(books, link) == gates.sum(gate => listed_gain(gate.links, books, link))
  } by {
    gain_by_gates(gates, books, link)
  }

  sum_by_rows_or_columns(
    gates,
    all,
    (gate, link) => listed_gain(gate.links, books, link),
    gate => gate_gain(gate, books),
    link => link_gain(books, link),
  )
  prove all.sum(link => link_gain(books, link)) == books.tallies.sum(tally => books.gain(tally))
}
