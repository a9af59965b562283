import ./samples { Shape, plain_totals, points_in, sources_in, true_error }
import ./points { Point, Source }
import ../test/common/kernels { gravity }

// Compression at this precision drops nothing but rounding.
const rounding = 1e-15

// Any grid of order 3 holds this exactly, so a pair that's lost, repeated or misplaced shows up as
// more than rounding. It has no symmetry to hide a swapped axis or sign.
fn lopsided(dx: F64, dy: F64) -> F64 { 1.0 + 2.0 * dx - 3.0 * dy + dx * dy * (dy + 0.5 * dx * dy) }

test "a polynomial kernel is summed exactly, for any mix of shapes" {
  sources = sources_in(each(Shape.all), 300, 1)
  targets = points_in(each(Shape.all), 250, 2)
  totals =
    evaluate(Layout.new(sources, targets, 12), Accuracy { order: 3, precision: rounding }, lopsided)
  expect true_error(totals, plain_totals(sources, targets, lopsided)) < 1e-12
}

// This many points fork the pass down, and use transfers that were made for a whole level.
test "a polynomial kernel is summed exactly at the sources' own positions" {
  sources = sources_in(each(Shape.square, :clusters, :few_places), 1500, 1)
  targets = sources.map(source => source.position())
  layout = Layout.new(sources, targets, 12)
  totals = evaluate(layout, Accuracy { order: 3, precision: rounding }, lopsided)
  expect layout.target_tree().indexes == layout.source_tree.indexes
  expect true_error(totals, plain_totals(sources, targets, lopsided)) < 1e-12
}

type Spot { x: i8, y: i8, shrink: u8 }

// Spreads the spots over many scales, with many of them on the edges of boxes.
fn Spot.point(self) -> Point {
  Point { x: F64(@x).ldexp(-Int(@shrink % 16)), y: F64(@y).ldexp(-Int(@shrink % 16)) }
}

test "each target feels each source's strength once" (from: List<(Spot, u8)>, to: List<Spot>) {
  sources = from.map(((spot, strength)) => {
    Source { x: spot.point().x, y: spot.point().y, strength: F64(strength) }
  })

  totals = evaluate(
    Layout.new(sources, to.map(spot => spot.point()), 1),
    Accuracy { order: 2, precision: rounding },
    (_, _) => 1.0,
  )
  expect totals.size == to.size
  expect totals.all(total => total.is_near(F64(from.sum(((_, strength)) => Int(strength))), 1e-6))
}

test "a higher order is more accurate" {
  shape = each(Shape.square, :clusters, :far_away)
  (sources, targets) = (sources_in(shape, 1200, 1), points_in(shape, 1200, 2))
  layout = Layout.new(sources, targets, 32)
  expected = plain_totals(sources, targets, gravity)
  errors = [3, 6].map(order => {
    true_error(
      evaluate(layout, Accuracy { order, precision: method.precision_at(order) }, gravity),
      expected,
    )
  })

  expect 0.0 < errors[1] < errors[0] / 30.0 and errors[1] < 1e-5
}

test "compression costs little accuracy" {
  (sources, targets) = (sources_in(:square, 2000, 1), points_in(:square, 2000, 2))
  layout = Layout.new(sources, targets, 32)
  compressed = evaluate(layout, Accuracy { order: 5, precision: method.precision_at(5) }, gravity)
  whole = evaluate(layout, Accuracy { order: 5, precision: 0.0 }, gravity)
  loss = true_error(compressed, whole)
  expect 0.0 < loss < true_error(whole, plain_totals(sources, targets, gravity))
}

// Each of the tests below takes one route of the pass down, and checks that it did.

// Compares each total with its own size, so that a large one can't hide a slip in a small one.
fn expect_totals(totals: [F64], expected: [F64]) {
  expect totals.size == expected.size
  for at, total in totals {
    expect total.is_near(expected[at], 1e-11 * expected[at].abs())
  }
}

// No two of these strengths are alike, and none cancels another.
fn sources_at(places: [Point]) -> List<Source> {
  List.filled_by(places.size, k => {
    Source { x: places[k].x, y: places[k].y, strength: F64(k + 2).sqrt() }
  })
}

// Like `lopsided`, but it's positive.
fn bowl(dx: F64, dy: F64) -> F64 { 1.0 + (dx - 2.0 * dy + 0.3).powi(2) + 0.5 * dx * dx }

// No grid can follow this, so only direct sums get it right.
fn rough(dx: F64, dy: F64) -> F64 { 2.0 + (1e4 * dx + 3e3 * dy).sin() }

test "far boxes that have too few pairs for a transfer are summed directly" {
  shape = each(Shape.square, :ring, :lattice, :clusters)
  (sources, targets) = (sources_at(points_in(shape, 12, 1)), points_in(shape, 40, 2))
  layout = Layout.new(sources, targets, 1)
  expected = plain_totals(sources, targets, rough)

  // Transfers are cheap at a low order, which shows that some of these boxes are far apart.
  summarized = evaluate(layout, Accuracy { order: 2, precision: rounding }, rough)
  expect true_error(summarized, expected) > 1e-3
  expect_totals(evaluate(layout, Accuracy { order: 9, precision: rounding }, rough), expected)
}

// Some places, each with a pile on it. Every other pile has a point beside it that no box can part
// from it, which is in the middle of the pile in the list.
fn piles_among(others: [Point], size: Size) -> List<Point> {
  var places = copy others
  for k in 0..4 {
    pile = List.filled(size, Point { x: 0.0, y: 0.3 * F64(k) - 0.4 })
    places.extend(pile)
    if k % 2 == 0 { places.push(Point { ..pile[0], x: 1e-30 }) }
    places.extend(pile)
  }

  places
}

test "piles are summed once, whether they're held as one point or summed by place" {
  places = piles_among(points_in(:square, each(0, 150), 1), 5)
  sources = sources_at(places)
  targets = each(copy places, piles_among(points_in(:ring, 60, 2), 7))
  layout = Layout.new(sources, targets, 4)
  for boxes in [layout.source_tree.boxes, layout.target_tree().boxes] {
    expect boxes.count(box => box.is_pile) == 2
    expect boxes.count(box => box.cell.width == 1 and box.size() > 4) == 2
  }

  accuracy = Accuracy { order: each(3, 6), precision: rounding }
  expect_totals(evaluate(layout, accuracy, bowl), plain_totals(sources, targets, bowl))
}

// This tells apart displacements as small as 1e-30.
fn magnified(dx: F64, _dy: F64) -> F64 { 4.0 + (1e30 * dx).clamp(-3.0, 3.0) }

test "a target only shares the total of one at just the same place" {
  targets = [0.0, 0.0, 1e-30, 1e-30, 0.0, 2e-30, 2e-30].map(x => Point { x, y: 0.0 })

  // The last source only makes the finest boxes too large to part the others.
  sources = sources_at(targets) + [Source { x: 1.0, y: 0.0, strength: 0.0 }]
  layout = Layout.new(sources, targets, 2)
  expect layout.target_tree().boxes.any(box => box.cell.width == 1 and box.size() == 7)
  expect_totals(
    evaluate(layout, Accuracy { order: 2, precision: rounding }, magnified),
    plain_totals(sources, targets, magnified),
  )
}

// A few points at one place, and perhaps one more that's too close to part from them.
type Crowd { spot: Spot, count: u8, has_neighbor: Bool }

fn places_of(crowds: [Crowd]) -> List<Point> {
  crowds.flat_map(crowd => {
    place = Point { ..crowd.spot.point(), x: F64(crowd.spot.x % 3) }
    List.filled(crowd.count % 4 + 1, place)
      + List.filled(Int(crowd.has_neighbor), Point { ..place, x: place.x + 1e-30 })
  })
}

type Crowds = List<Crowd> where it.size <= 12

// The order decides which far boxes are summed directly.
test "any mix of routes counts each source once" (from: Crowds, to: Crowds, order: u8, leaf: u8) {
  (sources, targets) = (sources_at(places_of(from)), places_of(to))
  layout = Layout.new(sources, targets, leaf % 3 + 1)
  totals = evaluate(layout, Accuracy { order: order % 3 + 2, precision: rounding }, (_, _) => 1.0)
  expect_totals(totals, plain_totals(sources, targets, (_, _) => 1.0))
}

// The bits of a number say which of a point's coordinates become -0, if they're 0.
fn with_signed_zeros(places: [Point], signs: u64) -> List<Point> {
  List.filled_by(places.size, k => {
    signed = [0, 1].map(axis => if (signs >> ((2 * k + axis) % 64)) & 1 == 1 { -0.0 } else { 0.0 })
    Point { x, y } = places[k]
    Point { x: if x == 0.0 { signed[0] } else { x }, y: if y == 0.0 { signed[1] } else { y } }
  })
}

// This is 1 unless it's given a -0.
fn wary(dx: F64, dy: F64) -> F64 { F64(1 + [dx, dy].count(it => it.bits() == (-0.0).bits())) }

test "the sign of a zero changes no total, on any route" (
  from: Crowds,
  to: Crowds,
  signs: (u64, u64),
  leaf: u8,
) {
  sources = sources_at(with_signed_zeros(places_of(from), signs.0))
  targets = with_signed_zeros(places_of(to), signs.1)
  expected = plain_totals(sources_at(places_of(from)), places_of(to), wary)
  layout = Layout.new(sources, targets, leaf % 3 + 1)
  expect_totals(evaluate(layout, Accuracy { order: 2, precision: rounding }, wary), expected)
  expect_totals(direct.careful_totals(sources, targets, wary), expected)
}
