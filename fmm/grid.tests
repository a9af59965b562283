// A grid of order 4 or more holds this exactly.
fn cubic(x: F64, y: F64) -> F64 { 1.0 + x * x * x - 2.0 * x * y * y + 3.0 * y * y * y * x * x }

fn Grid.sample(self, f: fn(F64, F64) -> F64) -> List<F64> {
  @nodes.flat_map(y => @nodes.map(x => f(x, y)))
}

test "a polynomial is interpolated exactly, at edges and nodes too" {
  grid = Grid.new(each(4, 7, max_order))
  (x, y) = (each(0.0, 0.3, grid.nodes[1]), each(0.8, 1.0))
  expect grid.interpolate(x, y, grid.sample(cubic)).is_near(cubic(x, y), 1e-13)
}

test "a strength that's spread over the nodes acts as it did" {
  grid = Grid.new(5)
  var strengths = List.filled(grid.size(), 0.0)
  grid.spread(0.2, 0.9, 3.0, edit strengths)
  expect math.dot(strengths, grid.sample(cubic)).is_near(3.0 * cubic(0.2, 0.9), 1e-13)
}

test "moving between a parent and a child loses nothing" {
  grid = Grid.new(5)
  quarter = Quarter { column: each(0, 1), row: each(0, 1) }
  (x, y) = (0.5 * (F64(quarter.column) + 0.2), 0.5 * (F64(quarter.row) + 0.9))
  zeros = List.filled(grid.size(), 0.0)

  var child_totals = copy zeros
  Nesting.new(grid).add_to_child(quarter, grid.sample(cubic), edit child_totals)
  expect grid.interpolate(0.2, 0.9, child_totals).is_near(cubic(x, y), 1e-13)

  var child_strengths = copy zeros, parent_strengths = copy zeros
  grid.spread(0.2, 0.9, 1.0, edit child_strengths)
  Nesting.new(grid).add_to_parent(quarter, child_strengths, edit parent_strengths)
  expect math.dot(parent_strengths, grid.sample(cubic)).is_near(cubic(x, y), 1e-13)
}
