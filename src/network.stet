// The ways that water can pass between cells. Nothing moves except along a link, so a wall is just
// the lack of one.
import ./basin { Basin, Cell, Depth }

part proofs/network

// A box culvert between two cells, with its sizes in metres.
pub data Culvert {
  from: Size,
  to: Size,
  width: F64,
  height: F64,
  length: F64?,         // If it's none, the culvert runs straight.
  floor_depth: Depth?,  // If it's none, the culvert lies on the shallower of the two beds.
}

// A side is shared by two neighboring cells. A culvert holds its position in the layout's list.
pub type Kind = side | culvert(Size)

// Flow along a link counts as positive from `from` to `to`.
pub data Link {
  from: Size,
  to: Size,
  kind: Kind,
  sill: F64,  // The level that water has to top, to pass.
  width: F64,
  height: F64,  // From the sill to the roof. A side has no roof, so this is infinite.
  length: F64,
  east: F64,  // With `south`, the unit vector from `from` to `to`.
  south: F64,
}

// The level of a cell's bed. The sea is as deep as it needs to be, and no tide tops a wall.
pub fn bed(cell: Cell) -> F64 {
  match cell {
    :dock(depth) => -depth
    :sea => -F64.infinity()
    :wall | :island => F64.infinity()
  }
}

// The level of the water in each cell, or of its bed if it's dry.
pub fn levels(cells: [Cell], depths: [F64], sea_level: F64) -> List<F64> {
  List.filled_by(cells.size, i => if cells[i] is :sea {
    sea_level
  } else {
    bed(cells[i]) + depths[i]
  })
}

fn side_link(basin: Basin, cell_size: F64, from: Size, to: Size) -> Link {
  is_southward = to == from + basin.columns
  Link {
    from,
    to,
    kind: :side,
    sill: max(bed(basin.cells[from]), bed(basin.cells[to])),
    width: cell_size,
    height: F64.infinity(),
    length: cell_size,
    east: if is_southward { 0.0 } else { 1.0 },
    south: if is_southward { 1.0 } else { 0.0 },
  }
}

fn culvert_link(basin: Basin, cell_size: F64, index: Size, culvert: Culvert) -> Link {
  (a, b) = (basin.place(culvert.from), basin.place(culvert.to))
  (east, south) = (F64(b.column - a.column), F64(b.row - a.row))
  distance = east.hypot(south)

  // Any part of the barrel that's below the bed at either end is buried, and carries nothing.
  higher_bed = max(bed(basin.cells[culvert.from]), bed(basin.cells[culvert.to]))
  floor = culvert.floor_depth.map(depth => -depth) else higher_bed
  sill = max(floor, higher_bed)
  Link {
    from: culvert.from,
    to: culvert.to,
    kind: :culvert(index),
    sill,
    width: culvert.width,
    height: culvert.height - (sill - floor),
    length: culvert.length else (distance * cell_size),
    east: east / distance,
    south: south / distance,
  }
}

// Whether some tide can pass along this link, to or from the dock.
fn is_open(link: Link, basin: Basin, highest_tide: F64) -> Bool {
  (a, b) = (basin.cells[link.from], basin.cells[link.to])
  a.is_water()
    and b.is_water()
    and (a is :dock(_) or b is :dock(_))
    and link.sill < highest_tide
    and link.height > 0.0
}

// The rules about ways, as README.md words them. They call none of the code above, so that a slip
// there can't change them too.

// Whether two cells are next to each other in a row or in a column.
spec fn shares_side(basin: Basin, a: Int, b: Int) -> Bool {
  (a / basin.columns - b / basin.columns).abs() + (a % basin.columns - b % basin.columns).abs() == 1
}

spec fn can_flood(cell: Cell, highest_tide: F64) -> Bool {
  match cell {
    :sea => true
    :dock(depth) => -depth < highest_tide
    :wall | :island => false
  }
}

// The tide can cover both cells, and at least one of them is in the dock.
spec fn can_exchange(basin: Basin, highest_tide: F64, a: Int, b: Int) -> Bool {
  basin.cells.get(a) is some(one)
    and basin.cells.get(b) is some(other)
    and can_flood(one, highest_tide)
    and can_flood(other, highest_tide)
    and not (one is :sea and other is :sea)
}

spec fn is_open_side(basin: Basin, highest_tide: F64, a: Int, b: Int) -> Bool {
  can_exchange(basin, highest_tide, a, b) and shares_side(basin, a, b)
}

// Whether this cell's bed is at or above the culvert's roof.
spec fn buries(cell: Cell, culvert: Culvert) -> Bool {
  cell is :dock(depth) and culvert.floor_depth is some(floor) and floor - depth >= culvert.height
}

spec fn is_open_culvert(basin: Basin, highest_tide: F64, culvert: Culvert) -> Bool {
  can_exchange(basin, highest_tide, culvert.from, culvert.to)
    and culvert.height > 0.0
    and (if culvert.floor_depth is some(floor) { -floor < highest_tide } else { true })
    and not buries(basin.cells[culvert.from], culvert)
    and not buries(basin.cells[culvert.to], culvert)
}

// Whether water can pass straight between two cells, in a layout that has these culverts.
pub spec fn is_way(basin: Basin, culverts: [Culvert], highest_tide: F64, a: Int, b: Int) -> Bool {
  is_open_side(basin, highest_tide, a, b) or any culvert in culverts {
    is_open_culvert(basin, highest_tide, culvert)
      and ((culvert.from == a and culvert.to == b) or (culvert.from == b and culvert.to == a))
  }
}

pub spec fn are_linked(links: [Link], a: Int, b: Int) -> Bool {
  any link in links {
    (link.from == a and link.to == b) or (link.from == b and link.to == a)
  }
}

// Two cells are linked exactly when there's a way between them.
pub spec fn are_the_ways(
  links: [Link],
  basin: Basin,
  culverts: [Culvert],
  highest_tide: F64,
) -> Bool {
  every a: Size {
    every b: Size {
      are_linked(links, a, b) == is_way(basin, culverts, highest_tide, a, b)
    }
  }
}

spec fn crosses_no_wall(link: Link, basin: Basin, culverts: [Culvert], highest_tide: F64) -> Bool {
  match link.kind {
    :side => link.from < link.to and is_open_side(basin, highest_tide, link.from, link.to)
    :culvert(index) => culverts.get(index) is some(built)
      and built.from == link.from
      and built.to == link.to
      and is_open_culvert(basin, highest_tide, built)
  }
}

spec fn is_same_way(a: Link, b: Link) -> Bool {
  a.kind == b.kind and a.from == b.from and a.to == b.to
}

// Each link joins a dock cell to another, or to the sea.
pub spec fn all_enter_dock(links: [Link], basin: Basin) -> Bool {
  every link in links {
    link.from < basin.cells.size
      and link.to < basin.cells.size
      and (basin.cells[link.from] is :dock(_) or basin.cells[link.to] is :dock(_))
  }
}

// Each culvert's link has the ends of one of these culverts, and none of them has two links.
pub spec fn has_each_once(links: [Link], culverts: [Culvert]) -> Bool {
  every i, link in links {
    if link.kind is :culvert(index) {
      culverts.get(index) is some(built)
        and built.from == link.from
        and built.to == link.to
        and every j, other in links { j == i or other.kind != link.kind }
    }
  }
}

fn sides(basin: Basin) -> List<(Size, Size)> {
  claim every (a, b) in result { a < b < basin.cells.size and shares_side(basin, a, b) }
  claim every b in 0..basin.cells.size {
    every a in 0..b {
      if shares_side(basin, a, b) { result.has((a, b)) }
    }
  }

  claim every j in 0..result.size {
    every i in 0..j { result[i] != result[j] }
  }

  var found = List<(Size, Size)>()
  for cell in 0..basin.cells.size {
    invariant every (a, _) in found { a < cell }
    invariant every a in 0..cell {
      (if a + 1 < basin.cells.size and (a + 1) % basin.columns != 0 { found.has((a, a + 1)) })
        and (if a + basin.columns < basin.cells.size { found.has((a, a + basin.columns)) })
    }

    (east, south) = (cell + 1, cell + basin.columns)
    if east < basin.cells.size and east % basin.columns != 0 { found.push((cell, east)) }
    if south < basin.cells.size { found.push((cell, south)) }
  }

  found
}

pub fn links(basin: Basin, cell_size: F64, culverts: [Culvert], highest_tide: F64) -> List<Link> {
  claim every link in result { crosses_no_wall(link, basin, culverts, highest_tide) }

  // No open way is left out.
  claim every to in 0..basin.cells.size {
    every from in 0..to {
      if is_open_side(basin, highest_tide, from, to) {
        any kept in result { identical(kept, side_link(basin, cell_size, from, to)) }
      }
    }
  }

  claim every index, culvert in culverts {
    if is_open_culvert(basin, highest_tide, culvert) {
      any kept in result {
        identical(kept, culvert_link(basin, cell_size, index, culvert))
      }
    }
  }

  // None is there twice.
  claim every j in 0..result.size {
    every i in 0..j { not is_same_way(result[i], result[j]) }
  }

  claim are_the_ways(result, basin, culverts, highest_tide)
  claim all_enter_dock(result, basin) and has_each_once(result, culverts)

  var found = sides(basin).map(((from, to)) => side_link(basin, cell_size, from, to))
  for index, culvert in culverts { found.push(culvert_link(basin, cell_size, index, culvert)) }
  prove every link in found {
    is_open(link, basin, highest_tide) == crosses_no_wall(link, basin, culverts, highest_tide)
  } by {
    if link.kind is :culvert(index) {
      culvert_opens(basin, cell_size, highest_tide, index, culverts[index])
    } else {
      side_opens(basin, cell_size, highest_tide, link.from, link.to)
    }
  }

  found.filter(link => is_open(link, basin, highest_tide))
}
