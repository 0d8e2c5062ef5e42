part of reach

// The cell that's found at position `at` is no more than that many moves from the sea.
proof fn found_is_within(
  basin: Basin,
  culverts: [Culvert],
  highest_tide: F64,
  links: [Link],
  order: [Size],
  at: Int,
  moves: Int,
) {
  require spreads_from_sea(basin.cells, links, order), 0 <= at < order.size, at <= moves
  require are_the_ways(links, basin, culverts, highest_tide)
  decreases at
  claim is_within(basin, culverts, highest_tide, order[at], moves)

  prove every j in 0..at {
    is_within(basin, culverts, highest_tide, order[j], moves - 1)
  } by {
    found_is_within(basin, culverts, highest_tide, links, order, j, moves - 1)
  }
}

// Marks that cover the sea, and that no way leads out of, cover all that the sea can get to.
proof fn within_is_found(
  basin: Basin,
  culverts: [Culvert],
  highest_tide: F64,
  is_reached: [Bool],
  cell: Int,
  moves: Int,
) {
  require is_reached.size == basin.cells.size, 0 <= cell < is_reached.size
  require every i, each in basin.cells {
    if each is :sea { is_reached[i] }
  }

  require every a in 0..is_reached.size {
    every b in 0..is_reached.size {
      if is_way(basin, culverts, highest_tide, a, b) { is_reached[a] == is_reached[b] }
    }
  }

  decreases max(moves, 0)
  claim if is_within(basin, culverts, highest_tide, cell, moves) { is_reached[cell] }

  if moves > 0 {
    prove every other in 0..is_reached.size {
      if is_within(basin, culverts, highest_tide, other, moves - 1) { is_reached[other] }
    } by {
      within_is_found(basin, culverts, highest_tide, is_reached, other, moves - 1)
    }
  }
}
