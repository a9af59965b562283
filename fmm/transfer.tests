import ./samples { gravity, points_in }

const offset = Point { x: 3.0, y: -2.0 }

// Returns the totals from a strength of 1 at one node, which are a column of the matrix.
fn Transfer.column(self, at: Size, size: Size) -> List<F64> {
  var totals = List.filled(size, 0.0)
  @apply(List.filled_by(size, k => F64(Int(k == at))), edit totals)
  totals
}

test "a compressed transfer is within its precision at every entry" {
  nodes = points_in(:square, 64, 1)
  precision = each(1e-2, 1e-6)
  transfer = Transfer.compressed(nodes, offset, gravity, precision)
  expect transfer is :low_rank(_)
  for at, source in nodes {
    for k, total in transfer.column(at, 64) {
      (dx, dy) = (offset.x + nodes[k].x - source.x, offset.y + nodes[k].y - source.y)
      expect total.is_near(gravity(dx, dy), 0.5 * precision)
    }
  }
}

test "a kernel that has vanished leaves no terms" {
  expect Transfer.compressed(points_in(:square, 9, 1), offset, (_, _) => 0.0, 1e-6) == :low_rank([])
}

test "a matrix stays whole if it won't compress, or has a NaN" {
  nodes = points_in(:square, 16, 1)
  expect Transfer.compressed(nodes, offset, (dx, dy) => (900.0 * dx * dy).sin(), 1e-6) is :dense(_)
  expect Transfer.compressed(nodes, offset, (dx, _) => (dx - 3.0).sqrt(), 1e-6) is :dense(_)
}
