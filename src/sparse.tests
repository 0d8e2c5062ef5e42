type Node = Int where 0 <= it < 8

test "the solution satisfies each equation" (
  joins: List<(Node, Node, u16)>,
  sizes: [u8; 8],
  inputs: [i8; 8],
) {
  edges = joins.filter(((a, b, _)) => a != b)
  storage = sizes.map(size => F64(size) + 0.5)
  sources = inputs.map(input => F64(input))
  solver = Solver(8, edges.map(((a, b, _)) => (Size(a), Size(b))))
  x = solver.solve(storage, edges.map(((_, _, weight)) => F64(weight)), sources)

  var sums = List.filled_by(8, node => storage[node] * x[node])
  for (a, b, weight) in edges {
    sums[a] += F64(weight) * (x[a] - x[b])
    sums[b] += F64(weight) * (x[b] - x[a])
  }

  for node, sum in sums { expect sum.is_near(sources[node], 1e-6) }
}

test "huge weights don't cost accuracy" {
  solver = Solver(4, [(0, 1), (1, 2), (2, 3), (3, 0)])
  x = solver.solve([1e-9; 4], [1e12; 4], [4e-9, 0.0, 0.0, 0.0])
  expect x.all(value => value.is_near(1.0, 1e-12))
}
