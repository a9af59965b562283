import ./samples { Shape, gravity, plain_totals, points_in, sources_in, true_error }
import ./points { Point, Source }

// Compression at this precision drops nothing but rounding.
const rounding = 1e-15

// Any grid of order 3 holds this exactly, so a pair that's lost, repeated or misplaced shows up as
// more than rounding. It has no symmetry to hide a swapped axis or sign.
fn lopsided(dx: F64, dy: F64) -> F64 { 1.0 + 2.0 * dx - 3.0 * dy + dx * dy * (dy + 0.5 * dx * dy) }

test "a polynomial kernel is summed exactly, for any mix of shapes" {
  sources = sources_in(each(Shape.all), 300, 1)
  targets = points_in(each(Shape.all), 250, 2)
  totals =
    evaluate(Layout.new(sources, targets, 12), Accuracy { order: 3, precision: rounding }, lopsided)
  expect true_error(totals, plain_totals(sources, targets, lopsided)) < 1e-12
}

// This many points fork the pass down, and use transfers that were made for a whole level.
test "a polynomial kernel is summed exactly at the sources' own positions" {
  sources = sources_in(each(Shape.square, :clusters, :few_places), 1500, 1)
  targets = sources.map(source => source.position())
  layout = Layout.new(sources, targets, 12)
  totals = evaluate(layout, Accuracy { order: 3, precision: rounding }, lopsided)
  expect layout.target_tree().indexes == layout.source_tree.indexes
  expect true_error(totals, plain_totals(sources, targets, lopsided)) < 1e-12
}

type Spot { x: i8, y: i8, shrink: u8 }

// Spreads the spots over many scales, with many of them on the edges of boxes.
fn Spot.point(self) -> Point {
  Point { x: F64(@x).ldexp(-Int(@shrink % 16)), y: F64(@y).ldexp(-Int(@shrink % 16)) }
}

test "each target feels each source's strength once" (from: List<(Spot, u8)>, to: List<Spot>) {
  sources = from.map(((spot, strength)) => {
    Source { x: spot.point().x, y: spot.point().y, strength: F64(strength) }
  })

  totals = evaluate(
    Layout.new(sources, to.map(spot => spot.point()), 1),
    Accuracy { order: 2, precision: rounding },
    (_, _) => 1.0,
  )
  expect totals.size == to.size
  expect totals.all(total => total.is_near(F64(from.sum(((_, strength)) => Int(strength))), 1e-6))
}

test "a higher order is more accurate" {
  shape = each(Shape.square, :clusters, :far_away)
  (sources, targets) = (sources_in(shape, 1200, 1), points_in(shape, 1200, 2))
  layout = Layout.new(sources, targets, 32)
  expected = plain_totals(sources, targets, gravity)
  errors = [3, 6].map(order => {
    true_error(
      evaluate(layout, Accuracy { order, precision: method.precision_at(order) }, gravity),
      expected,
    )
  })

  expect 0.0 < errors[1] < errors[0] / 30.0 and errors[1] < 1e-5
}

test "compression costs little accuracy" {
  (sources, targets) = (sources_in(:square, 2000, 1), points_in(:square, 2000, 2))
  layout = Layout.new(sources, targets, 32)
  compressed = evaluate(layout, Accuracy { order: 5, precision: method.precision_at(5) }, gravity)
  whole = evaluate(layout, Accuracy { order: 5, precision: 0.0 }, gravity)
  loss = true_error(compressed, whole)
  expect 0.0 < loss < true_error(whole, plain_totals(sources, targets, gravity))
}
