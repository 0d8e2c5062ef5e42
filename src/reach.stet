// Which cells have a way to the sea.
import ./basin { Basin, Cell }
import ./network { Culvert, Link, are_linked, are_the_ways, is_way }

part proofs/reach

// Whether the sea can get to this cell by so many moves or fewer, each along an open way.
spec fn is_within(
  basin: Basin,
  culverts: [Culvert],
  highest_tide: F64,
  cell: Int,
  moves: Int,
) -> Bool {
  basin.cells.get(cell) is some(:sea)
    or (moves > 0 and any other in 0..basin.cells.size {
      is_way(basin, culverts, highest_tide, other, cell)
        and is_within(basin, culverts, highest_tide, other, moves - 1)
    })
}

// What "connected to the sea" means. It's about the drawing and the culverts, and not the links.
pub spec fn has_way_to_sea(
  basin: Basin,
  culverts: [Culvert],
  highest_tide: F64,
  cell: Int,
) -> Bool {
  any moves: Size { is_within(basin, culverts, highest_tide, cell, moves) }
}

// Each of these cells is the sea, or is linked to an earlier one. So each has a way to the sea.
spec fn spreads_from_sea(cells: [Cell], links: [Link], order: [Size]) -> Bool {
  every i, cell in order {
    cells.get(cell) is some(:sea) or any j in 0..i { are_linked(links, order[j], cell) }
  }
}

// The cells that the sea reaches: a flag for each cell, and the order in which they were found.
pub data Reach { is_reached: List<Bool>, order: List<Size> }

pub fn from_sea(cells: [Cell], links: [Link]) -> Reach {
  claim result.is_reached.size == cells.size

  // No cell that has a way to the sea is missed.
  claim every i, cell in cells {
    if cell is :sea { result.is_reached[i] }
  }

  claim every link in links {
    result.is_reached.get(link.from) == result.is_reached.get(link.to)
  }

  // No other cell is marked.
  claim every i in 0..cells.size {
    if result.is_reached[i] { result.order.has(i) }
  }

  claim spreads_from_sea(cells, links, result.order)

  var is_reached = cells.map(cell => cell is :sea), order = List<Size>()
  for index, cell in cells {
    invariant every i in 0..index {
      if is_reached[i] { order.has(i) }
    }

    if cell is :sea { order.push(index) }
  }

  // A sweep costs far less than one step of the tide, so there's no need for a queue.
  loop {
    invariant every i in 0..cells.size {
      if is_reached[i] { order.has(i) }
    }

    var has_spread = false
    for index, link in links {
      invariant has_spread
        or every done in links[..index] { is_reached.get(done.from) == is_reached.get(done.to) }

      if is_reached[link.from] == is_reached[link.to] { continue }
      next = if is_reached[link.from] { link.to } else { link.from }
      is_reached[next] = true
      order.push(next)
      has_spread = true
    }

    if not has_spread { return Reach { is_reached, order } }
  }
}

// A search along a layout's links marks exactly the cells that have a way to the sea.
pub proof fn is_exact(basin: Basin, culverts: [Culvert], highest_tide: F64, links: [Link]) {
  require are_the_ways(links, basin, culverts, highest_tide)
  claim if from_sea(basin.cells, links) returns found {
    every cell, is_reached in found.is_reached {
      is_reached == has_way_to_sea(basin, culverts, highest_tide, cell)
    }
  }

  if from_sea(basin.cells, links) returns found {
    prove every at, cell in found.order { is_within(basin, culverts, highest_tide, cell, at) } by {
      found_is_within(basin, culverts, highest_tide, links, found.order, at, at)
    }

    prove every cell, is_reached in found.is_reached {
      every moves: Size {
        if is_within(basin, culverts, highest_tide, cell, moves) { is_reached }
      }
    } by {
      within_is_found(basin, culverts, highest_tide, found.is_reached, cell, moves)
    }
  }
}

// The dock cells that have no way to the sea, in reading order.
pub fn Reach.cut_off(self, cells: [Cell]) -> List<Size> {
  require cells.size == @is_reached.size
  claim every i: Size {
    result.has(i) == (cells.get(i) is some(:dock(_)) and not @is_reached[i])
  }

  claim every i in 1..result.size { result[i - 1] < result[i] }

  var found = List<Size>()
  for index, cell in cells {
    if cell is :dock(_) and not @is_reached[index] { found.push(index) }
  }

  found
}

// The lowest level to which each cell can drain, which is the highest sill on its lowest way to the
// sea. It's none for a cell that has no way there.
pub fn spill_levels(cells: [Cell], links: [Link]) -> List<F64?> {
  var levels: List<F64?> = cells.map(cell => if cell is :sea { -F64.infinity() } else { none })
  loop {
    var has_fallen = false
    for link in links {
      for (outer, inner) in [(link.from, link.to), (link.to, link.from)] {
        beyond = levels[outer] else continue
        level = max(beyond, link.sill)
        if levels[inner] is some(known) and known <= level { continue }
        levels[inner] = level
        has_fallen = true
      }
    }

    if not has_fallen { return levels }
  }
}
