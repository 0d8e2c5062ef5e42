// Solves the linear system that couples the cells' levels. For each node n, it finds x so that
//
//   storage[n] * x[n] + (the sum over n's edges of weight * (x[n] - x[other end])) = source[n]
//
// It removes one node at a time, and joins that node's neighbors by edges that have the same
// effect. That's a sparse LDLᵀ factorization, in a form that never subtracts, so it stays accurate
// when the weights dwarf the storage. An iterative solver would need hundreds of passes there.

// A rank is a node's position in the order of removal. An edge, whether given or added, has a slot
// under its end of lower rank.
pub type Solver {
  order: List<Size>,    // The node of each rank.
  starts: List<Size>,   // Rank r has the slots starts[r]..starts[r + 1].
  far_ends: List<u32>,  // The higher rank of each slot, ascending within one rank's slots.
  // For each rank, the rank and slot of its edges to lower ones.
  earlier: List<List<(Size, Size)>>,
  slots: List<Size>,  // The slot of each given edge.
}

// Always removes a node that has the fewest neighbors, which keeps the added edges few. Returns the
// nodes in order, each with the neighbors that it had at its turn.
fn removals(nodes: Size, edges: [(Size, Size)]) -> List<(Size, List<Size>)> {
  var neighbors = List.filled(nodes, Set<Size>())
  for (a, b) in edges {
    neighbors[a].add(b)
    neighbors[b].add(a)
  }

  var waiting = Heap<(Size, Size)>()
  for node, around in neighbors { waiting.push((around.size, node), (a, b) => a < b) }

  var removed = List<(Size, List<Size>)>(), is_removed = List.filled(nodes, false)
  while waiting.pop((a, b) => a < b) is some((degree, node)) {
    if is_removed[node] or degree != neighbors[node].size { continue }
    around = neighbors[node].keys()
    for a in around {
      neighbors[a].swap_remove(node)
      for b in around {
        if a != b { neighbors[a].add(b) }
      }

      waiting.push((neighbors[a].size, a), (x, y) => x < y)
    }

    is_removed[node] = true
    removed.push((node, around))
  }

  removed
}

pub fn Solver.new(nodes: Size, edges: [(Size, Size)]) -> Solver {
  require edges.all(((a, b)) => a != b and a < nodes and b < nodes)

  removed = removals(nodes, edges)
  var ranks: List<Size> = List.filled(nodes, 0)
  for rank, (node, _) in removed { ranks[node] = rank }

  var starts: List<Size> = [0], far_ends = List<u32>()
  var earlier = List.filled(nodes, List<(Size, Size)>())
  for rank, (_, around) in removed {
    for far_end in around.map(node => ranks[node]).sorted() {
      earlier[far_end].push((rank, far_ends.size))
      far_ends.push(u32(far_end))
    }

    starts.push(far_ends.size)
  }

  var slots = List<Size>()
  for (a, b) in edges {
    (low, high) = (min(ranks[a], ranks[b]), max(ranks[a], ranks[b]))
    (_, slot) = earlier[high].first_where(((rank, _)) => rank == low)
      else panic("an edge lasts until one of its ends is removed")
    slots.push(slot)
  }

  Solver { order: removed.map(((node, _)) => node), starts, far_ends, earlier, slots }
}

fn add_scaled(edit sums: [F64], places: [u32], values: [F64], scale: F64) {
  require places.size == values.size

  for i in 0..places.size { sums[places[i]] += scale * values[i] }
}

// Each storage has to be positive, and no weight may be negative.
pub fn Solver.solve(self, storage: [F64], weights: [F64], sources: [F64]) -> List<F64> {
  require storage.size == @order.size, sources.size == @order.size, weights.size == @slots.size

  var edges = List.filled(@far_ends.size, 0.0)
  for edge, slot in @slots { edges[slot] += weights[edge] }

  var stored = @order.map(node => storage[node]), values = @order.map(node => sources[node])
  var inverse_pivots = List.filled(@order.size, 0.0), added = List.filled(@order.size, 0.0)
  for rank in 0..@order.size {
    // Each neighbor that has been removed leaves this node a share of all that it had.
    for (gone, slot) in @earlier[rank] {
      share = edges[slot] * inverse_pivots[gone]
      stored[rank] += share * stored[gone]
      values[rank] += share * values[gone]
      end = @starts[gone + 1]
      add_scaled(edit added, @far_ends[slot + 1..end], edges[slot + 1..end], share)
    }

    var pivot = stored[rank]
    for slot in @starts[rank]..@starts[rank + 1] {
      edges[slot] += replace(edit added[@far_ends[slot]], 0.0)
      pivot += edges[slot]
    }

    inverse_pivots[rank] = 1.0 / pivot
  }

  var solution = List.filled(@order.size, 0.0)
  for rank in reverse 0..@order.size {
    var sum = values[rank]
    for slot in @starts[rank]..@starts[rank + 1] { sum += edges[slot] * values[@far_ends[slot]] }
    values[rank] = sum * inverse_pivots[rank]
    solution[@order[rank]] = values[rank]
  }

  solution
}
