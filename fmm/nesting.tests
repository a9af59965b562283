import ./points { Point }
import ./series { Frame, Span, Tables }

const parent_frame = Frame { corner: Point { x: 0.0, y: 0.0 }, per_half_width: 1.0 }

// Returns the frame of a quarter of the parent, and a point inside it.
fn child_in(quarter: Size) -> (Frame, Point) {
  corner = Point { x: F64(quarter % 2), y: F64(quarter / 2) }
  (Frame { corner, per_half_width: 2.0 }, Point { x: corner.x + 0.2, y: corner.y + 0.9 })
}

// The moments of a strength of 1, which are also each term's value at its place.
fn Grid.moments_of(self, frame: Frame, point: Point) -> List<F64> {
  var moments = List.filled(@terms.size, 0.0), tables = Tables.new(self)
  (xs, ys) = ([point.x; lanes], [point.y; lanes])
  @spread(frame, Span { xs, ys, size: 1 }, [1.0; lanes], edit tables, edit moments)
  moments
}

test "a child's moments become its parent's" {
  (grid, quarter) = (Grid.new(each(2, 4, 7)), each(0..4))
  (frame, point) = child_in(quarter)
  var moments = List.filled(grid.terms.size, 0.0)
  Nesting.new(grid).add_to_parent(quarter, grid.moments_of(frame, point), edit moments)
  for k, expected in grid.moments_of(parent_frame, point) {
    expect moments[k].is_near(expected, 1e-13)
  }
}

test "a series that's cut short keeps its values in a child" {
  (grid, quarter, count) = (Grid.new(7), each(0..4), each(8, 16, 40, 56))
  (frame, point) = child_in(quarter)
  parent = List.filled_by(count, k => F64(k % 5) - 1.5)
  var child = List.filled(count, 0.0)
  pairs = [Pair { target: 0, source: 0 }]
  Nesting.new(grid).add_to_children(quarter, count, pairs, parent, edit child)
  expected = math.dot(parent, grid.moments_of(parent_frame, point)[..count])
  expect math.dot(child, grid.moments_of(frame, point)[..count]).is_near(expected, 1e-12)
}
