import ./samples { points_in }

// The box from (0, 0) to (1, 1).
const unit_frame = Frame { corner: Point { x: 0.0, y: 0.0 }, per_half_width: 2.0 }

fn Term.at(self, point: Point) -> F64 {
  (x, y) = (2.0 * point.x - 1.0, 2.0 * point.y - 1.0)
  (F64(@across) * x.acos()).cos() * (F64(@up) * y.acos()).cos()
}

// What follows a span belongs to other boxes, and mustn't count.
fn padded(values: [F64]) -> List<F64> { values + List.filled(lanes, 1e300) }

test "a grid has each of its terms once, with the lowest degrees first" {
  order = each(2, 5, max_order)
  terms = Grid.new(order).terms
  expect terms.size % lanes == 0 and terms.is_sorted_by(term => term.degree())
  expect Set.of(terms.filter(term => term.across < order and term.up < order)).size == order * order
}

test "fitting a polynomial's values gives its coefficients" {
  values = nodes(5).map(x => 4.0 * x * x * x - 3.0 * x + 2.0)
  for degree, expected in [2.0, 0.0, 0.0, 1.0, 0.0] {
    expect math.dot(fitting_matrix(5).chunk(degree, 5), values).is_near(expected, 1e-14)
  }
}

test "spreading and interpolating match the terms' definition, for any number of points" {
  (grid, size) = (Grid.new(each(4, 12)), each(8, 16))
  points = points_in(:square, each(1, 8, 9, 17, 24, 25, 43), 1)
  (xs, ys) = (padded(points.map(point => point.x)), padded(points.map(point => point.y)))
  span = Span { xs, ys, size: points.size }
  var tables = Tables.new(grid)

  var moments = List.filled(size, 1.0)
  grid.spread(unit_frame, span, ys, edit tables, edit moments)
  for t, moment in moments {
    expected = 1.0 + math.sum_of(points, point => point.y * grid.terms[t].at(point))
    expect moment.is_near(expected, 1e-12)
  }

  var totals = List.filled(points.size + each(0, lanes), 1.0)
  grid.interpolate(unit_frame, span, moments, edit tables, edit totals)
  for k, point in points {
    expected = math.sum_of_pairs(grid.terms[..size], moments, (term, by) => by * term.at(point))
    expect totals[k].is_near(1.0 + expected, 1e-11)
  }

  expect totals[points.size..].all(total => total == 1.0)
}
