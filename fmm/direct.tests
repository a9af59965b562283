import ./samples { plain_totals, points_in, sources_in, true_error }
import ../test/common/kernels { gravity }

test "direct sums match a plain loop, however the last row, batch and group are filled" {
  sources = sources_in(:square, each(0, 1, 8, 9, capacity, capacity + 3), 1)
  targets = points_in(:square, each(0, 1, 2, group_size + 1), 2)
  expected = plain_totals(sources, targets, gravity)
  expect true_error(careful_totals(sources, targets, gravity), expected) < 1e-13
}

test "filling up a row doesn't ask the kernel about a place that has no source" {
  sources = [Source { x: 3.0, y: 4.0, strength: 10.0 }]
  targets = [Point { x: 0.0, y: 0.0 }]
  expect careful_totals(sources, targets, (dx, dy) => 1.0 / dx.hypot(dy)) == [2.0]
}
