// Which cells have a way to the sea.
import ./basin { Cell }
import ./network { Link }

spec fn joins(link: Link, a: Int, b: Int) -> Bool {
  (link.from == a and link.to == b) or (link.from == b and link.to == a)
}

spec fn are_linked(links: [Link], a: Int, b: Int) -> Bool {
  any link in links { joins(link, a, b) }
}

// Each of these cells is the sea, or is linked to an earlier one. So each has a way to the sea.
spec fn spreads_from_sea(cells: [Cell], links: [Link], order: [Size]) -> Bool {
  every i, cell in order {
    cells.get(cell) is some(:sea) or any j in 0..i { are_linked(links, order[j], cell) }
  }
}

// The cells that the sea reaches: a flag for each cell, and the order in which they were found.
pub data Reach { is_reached: List<Bool>, order: List<Size> }

pub fn from_sea(cells: [Cell], links: [Link]) -> Reach {
  claim result.is_reached.size == cells.size

  // No cell that has a way to the sea is missed.
  claim every i, cell in cells {
    if cell is :sea { result.is_reached[i] }
  }

  claim every link in links {
    result.is_reached.get(link.from) == result.is_reached.get(link.to)
  }

  // No other cell is marked.
  claim every i in 0..cells.size {
    if result.is_reached[i] { result.order.has(i) }
  }

  claim spreads_from_sea(cells, links, result.order)

  var is_reached = cells.map(cell => cell is :sea), order = List<Size>()
  for index, cell in cells {
    invariant every i in 0..index {
      if is_reached[i] { order.has(i) }
    }

    if cell is :sea { order.push(index) }
  }

  // A sweep costs far less than one step of the tide, so there's no need for a queue.
  loop {
    invariant every i in 0..cells.size {
      if is_reached[i] { order.has(i) }
    }

    var has_spread = false
    for index, link in links {
      invariant has_spread
        or every done in links[..index] { is_reached.get(done.from) == is_reached.get(done.to) }

      if is_reached[link.from] == is_reached[link.to] { continue }
      next = if is_reached[link.from] { link.to } else { link.from }
      is_reached[next] = true
      order.push(next)
      has_spread = true
    }

    if not has_spread { return Reach { is_reached, order } }
  }
}

// The dock cells that have no way to the sea, in reading order.
pub fn Reach.cut_off(self, cells: [Cell]) -> List<Size> {
  require cells.size == @is_reached.size
  claim every i: Size {
    result.has(i) == (cells.get(i) is some(:dock(_)) and not @is_reached[i])
  }

  var found = List<Size>()
  for index, cell in cells {
    if cell is :dock(_) and not @is_reached[index] { found.push(index) }
  }

  found
}
