part of network

proof fn next_east_or_south(basin: Basin, a: Int, b: Int) {
  about shares_side(basin, a, b)
  claim if 0 <= a < b {
    shares_side(basin, a, b) == ((b == a + 1 and b % basin.columns != 0) or b == a + basin.columns)
  }
}

// What's left of a culvert's height above a bed, as `culvert_link` works it out.
proof fn headroom(height: F64, floor: Depth, depth: Depth) {
  claim (height - (max(-floor, -depth) - -floor) > 0.0)
    == (height > 0.0 and not floor - depth >= height)
  prove -depth - -floor == floor - depth

  spec x = max(-floor, -depth) - -floor
  prove -2000.0 <= x <= 2000.0
  prove (height - x > 0.0) == (height > x)
  prove if floor <= depth {
    x == 0.0 and floor - depth <= 0.0
  } else {
    x == floor - depth and x >= 0.0
  }
}

proof fn culvert_opens(
  basin: Basin,
  cell_size: F64,
  highest_tide: F64,
  index: Size,
  culvert: Culvert,
) {
  require culvert.from < basin.cells.size, culvert.to < basin.cells.size
  claim is_open(culvert_link(basin, cell_size, index, culvert), basin, highest_tide)
    == is_open_culvert(basin, highest_tide, culvert)

  if culvert.floor_depth is some(floor) {
    if basin.cells[culvert.from] is :dock(depth) { headroom(culvert.height, floor, depth) }
    if basin.cells[culvert.to] is :dock(depth) { headroom(culvert.height, floor, depth) }
    if basin.cells[culvert.from] is :dock(a) and basin.cells[culvert.to] is :dock(b) {
      prove if a <= b { floor - b <= floor - a } else { floor - a <= floor - b }
    }
  }
}

proof fn side_opens(basin: Basin, cell_size: F64, highest_tide: F64, a: Size, b: Size) {
  require a < basin.cells.size, b < basin.cells.size
  claim is_open(side_link(basin, cell_size, a, b), basin, highest_tide)
    == can_exchange(basin, highest_tide, a, b)
}
