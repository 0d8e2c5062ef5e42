// Adds up the ledgers by opening: each entrance that the dock already has, and each new culvert.
import graph
import ./basin { Basin, Place }
import ./ledger { Ledger }
import ./network { Link }
import ./plan { Candidate }

part proofs/accounts

// An entrance is named by the first dock cell that touches it.
pub type Label = entrance(Place) | culvert(Text)

pub Label is Shown {
  fn text(self) -> Text {
    match self {
      :entrance(place) => "entrance at {place}"
      :culvert(name) => name
    }
  }
}

// An entrance or a culvert. A culvert between two parts of the dock isn't to the sea, so it leaves
// the dock's total alone.
pub data Opening { label: Label, is_to_sea: Bool, links: List<Size> }

// How many times this link is listed, in all of the openings.
spec fn listings(openings: [Opening], link: Int) -> Int {
  openings.sum(opening => opening.links.count(each => each == link))
}

spec fn touches_sea(basin: Basin, link: Link) -> Bool {
  basin.cells.get(link.from) is some(:sea) or basin.cells.get(link.to) is some(:sea)
}

// Each culvert's link, and each link between the sea and the dock, is in exactly one opening. No
// other link is in any.
pub spec fn cover(openings: [Opening], basin: Basin, links: [Link]) -> Bool {
  (every i, link in links {
    listings(openings, i)
      == if link.kind is :culvert(_) or touches_sea(basin, link) { 1 } else { 0 }
  })
    and every opening in openings {
      every i in opening.links {
        i < links.size and opening.is_to_sea == touches_sea(basin, links[i])
      }
    }
}

// A side between the dock and the sea.
data Mouth { link: Size, dock: Place, sea: Place }

// Dock cells alone won't tell, since those of opposite quays touch in a narrow dock.
fn Mouth.is_one_entrance_with(self, other: Mouth) -> Bool {
  @dock == other.dock or (@dock.steps_to(other.dock) <= 1 and @sea.steps_to(other.sea) <= 1)
}

fn entrances(basin: Basin, links: [Link]) -> List<Opening> {
  proved require network.all_enter_dock(links, basin)
  claim every i, link in links {
    listings(result, i) == if link.kind is :side and touches_sea(basin, link) { 1 } else { 0 }
  }

  claim every opening in result {
    opening.label is :entrance(_) and opening.is_to_sea and every i in opening.links {
      i < links.size and links[i].kind is :side and touches_sea(basin, links[i])
    }
  }

  var mouths = List<Mouth>()
  for index, link in links {
    invariant every mouth in mouths {
      i = mouth.link
      i < index and links[i].kind is :side and touches_sea(basin, links[i])
    }

    invariant every i, each in links {
      mouths.count(mouth => mouth.link == i)
        == if i < index and each.kind is :side and touches_sea(basin, each) { 1 } else { 0 }
    }

    if link.kind is not :side { continue }
    (from, to) = (basin.place(link.from), basin.place(link.to))
    if basin.cells[link.from] is :sea { mouths.push(Mouth { link: index, dock: to, sea: from }) }
    if basin.cells[link.to] is :sea { mouths.push(Mouth { link: index, dock: from, sea: to }) }
  }

  var groups = graph.UnionFind()
  for i, a in mouths {
    for j, b in mouths[..i] {
      if a.is_one_entrance_with(b) { _ = groups.union(i, j) }
    }
  }

  var found = Map<Size, Opening>()
  for i, next in mouths {
    invariant every k in 0..links.size {
      listings(found.values(), k) == mouths[..i].count(mouth => mouth.link == k)
    }

    invariant every _, opening in found {
      opening.label is :entrance(_) and opening.is_to_sea and every k in opening.links {
        k < links.size and links[k].kind is :side and touches_sea(basin, links[k])
      }
    }

    empty = Opening { label: :entrance(next.dock), is_to_sea: true, links: [] }
    found.get_or_insert(groups.find(i), empty).links.push(next.link)
  }

  found.values()
}

pub fn openings(basin: Basin, links: [Link], candidates: [Candidate]) -> List<Opening> {
  proved require network.all_enter_dock(links, basin)
  proved require network.has_each_once(links, candidates.map(candidate => candidate.culvert))
  claim cover(result, basin, links)

  // The last openings are the culverts, each under its own name and with its own link.
  claim result.size >= candidates.size
  claim every index, candidate in candidates {
    opening = result[result.size - candidates.size + index]
    opening.label == :culvert(candidate.name)
      and every i, link in links { opening.links.has(i) == (link.kind == :culvert(index)) }
  }

  var found = entrances(basin, links)
  spec first = found.size
  for index, candidate in candidates {
    invariant found.size == first + index
    invariant every i, each in links {
      listings(found, i) == match each.kind {
        :side => if touches_sea(basin, each) { 1 } else { 0 }
        :culvert(k) => if k < index { 1 } else { 0 }
      }
    }

    invariant every opening in found {
      every i in opening.links {
        i < links.size and opening.is_to_sea == touches_sea(basin, links[i])
      }
    }

    invariant every k in 0..index {
      found[first + k].label == :culvert(candidates[k].name)
        and every i, each in links { found[first + k].links.has(i) == (each.kind == :culvert(k)) }
    }

    link = links.find_where(each => each.kind == :culvert(index))
    ends = [candidate.culvert.from, candidate.culvert.to]
    found.push(Opening {
      label: :culvert(candidate.name),
      is_to_sea: ends.any(cell => basin.cells[cell] is :sea),
      links: if link is some(open) { [open] } else { [] },
    })
  }

  found
}

// Inward is away from the sea, or for a culvert inside the dock, from its `from` to its `to`.
pub data Passage { inward: Int = 0, outward: Int = 0 }

// What the dock held of one substance, with a passage for each opening, in the ledger's units.
pub data Account { start: Int, end: Int, passages: List<Passage>, unaccounted: Int }

// All that has gone one way along a link.
spec fn tallied(books: Ledger, link: Int, is_inward: Bool) -> Int {
  tally = books.tallies.get(link) else return 0
  is_forward = if books.is_sea.get(tally.to) == true { not is_inward } else { is_inward }
  if is_forward { tally.forward } else { tally.backward }
}

spec fn Passage.is_through(self, opening: Opening, books: Ledger) -> Bool {
  @inward == opening.links.sum(link => tallied(books, link, true))
    and @outward == opening.links.sum(link => tallied(books, link, false))
}

// Whether this account's figures are those of these books.
pub spec fn Account.is_of(self, openings: [Opening], books: Ledger) -> Bool {
  @start == books.in_dock(books.start)
    and @end == books.in_dock(books.held)
    and @passages.size == openings.size
    and every i, opening in openings { @passages[i].is_through(opening, books) }
}

// The dock ends with what it began with, plus what came in at the openings to the sea, less what
// went out.
pub spec fn Account.balances(self, openings: [Opening]) -> Bool {
  @passages.size == openings.size
    and @unaccounted == 0
    and @end == @start + gained_through(openings, @passages, openings.size)
}

spec fn gained_through(openings: [Opening], passages: [Passage], count: Int) -> Int {
  range_list(0, count).sum(i => {
    if openings.get(i) is some(opening) and opening.is_to_sea and passages.get(i) is some(passed) {
      passed.inward - passed.outward
    } else {
      0
    }
  })
}

fn passage(opening: Opening, books: Ledger) -> Passage {
  claim result.is_through(opening, books)

  var total = Passage {}
  for link in opening.links {
    tally = books.tallies[link]
    is_reversed = books.is_sea[tally.to]
    total.inward += if is_reversed { tally.backward } else { tally.forward }
    total.outward += if is_reversed { tally.forward } else { tally.backward }
  }

  total
}

pub fn Account.new(openings: [Opening], books: Ledger) -> Account {
  claim result.is_of(openings, books)
  claim result.unaccounted
    == result.end - result.start - gained_through(openings, result.passages, openings.size)

  var start = 0, end = 0
  for cell, is_sea in books.is_sea {
    invariant start == books.in_dock(books.start[..cell])
      and end == books.in_dock(books.held[..cell])

    if is_sea { continue }
    start += books.start[cell]
    end += books.held[cell]
  }

  passages = openings.map(opening => passage(opening, books))
  var gained = 0
  for index, opening in openings {
    if opening.is_to_sea { gained += passages[index].inward - passages[index].outward }
  }

  Account { start, end, passages, unaccounted: end - start - gained }
}

// Openings that cover a layout's links leave nothing in its books unaccounted.
pub proof fn nothing_is_missed(
  account: Account,
  openings: [Opening],
  books: Ledger,
  basin: Basin,
  links: [Link],
) {
  require account.is_of(openings, books), books.is_for(basin.cells, links)
  require cover(openings, basin, links), network.all_enter_dock(links, basin)
  claim account.end == account.start + gained_through(openings, account.passages, openings.size)

  ledger.dock_balances(books)
  spec all = range_list(0, links.size)
  prove every i, opening in openings {
    opening_gain(opening, books)
      == if opening.is_to_sea {
        account.passages[i].inward - account.passages[i].outward
      } else {
        0
      }
  } by {
    opening_gain_is_net(opening, books, basin, links)
  }

  prove gained_through(openings, account.passages, openings.size)
    == openings.sum(opening => opening_gain(opening, books))
  prove every opening in openings {
    opening_gain(opening, books) == all.sum(link => listed_gain(opening.links, books, link))
  } by {
    gain_by_links(opening.links, books, links.size)
  }

  prove every link in all {
    link_gain(books, link) == openings.sum(opening => listed_gain(opening.links, books, link))
  } by {
    gain_by_openings(openings, books, link)
  }

  sum_by_rows_or_columns(
    openings,
    all,
    (opening, link) => listed_gain(opening.links, books, link),
    opening => opening_gain(opening, books),
    link => link_gain(books, link),
  )
  prove all.sum(link => link_gain(books, link)) == books.tallies.sum(tally => books.gain(tally))
}
