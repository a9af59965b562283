import ./samples { Shape, points_in }

// The quarters that lead from the root down to a point's unit.
fn path_to(point: Point, scale: Scale) -> List<Int> {
  (x, y) = (scale.to_units(point.x) - cells.root.left, scale.to_units(point.y) - cells.root.bottom)
  List.filled_by(cells.root_level, depth => {
    level = cells.root_level - 1 - depth
    ((x >> level) & 1) + 2 * ((y >> level) & 1)
  })
}

fn plain_order(points: [Point], scale: Scale) -> List<Int> {
  paths = points.map(point => path_to(point, scale))
  paths.sorted_indexes((a, b) => a < b)
}

test "points are in the order of their paths down the tree" {
  points = points_in(each(Shape.all), each(0, 1, 2, 300), 1)
  scale = Scale.covering(2e12)
  expect order(points, point => point, scale) == plain_order(points, scale)
}

test "a list that's cut into parts is in order too" {
  points = points_in(each(Shape.clusters, :few_places), 2 * chunk_size + 5, 1)
  scale = Scale.covering(2.0)
  expect order(points, point => point, scale) == plain_order(points, scale)
}
