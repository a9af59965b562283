import ./least_pull { no_least_pull }
import ./points { Reading }
import ./samples { Shape, points_in, readings_in }
import ../test/common/kernels { bump, gaussian, inverse_square }

// It fills the box from (0, 0) to (1/32, 1/32).
fn town(weight: F64 = 1.0) -> List<Reading> {
  readings_in(:square, 3000, 1).map(it => Reading { ..it, x: it.x / 32.0, y: it.y / 32.0, weight })
}

// Returns how far a tally at order 6 is from the direct one, in its mean or as a share of its pull.
fn error_at(readings: [Reading], place: Point, kernel: pure fn(F64, F64) -> F64) -> F64 {
  survey = Survey.new(readings, no_least_pull, kernel)
  layout = survey.lay_out([place], 16)
  total = Walker.new(survey, layout, 6, kernel).walk(place, kernel).total
  exact = survey.tally_directly([place], kernel)[0]
  max((total.pull / exact.pull - 1.0).abs(), (total.mean - exact.mean).abs())
}

fn quadratic(dx: F64, dy: F64) -> F64 { 1.0 + (30.0 * dx - 9.0 * dy + 0.5).powi(2) }

test "each reading counts once, as a kernel that grids hold exactly shows" {
  place = Point { x: each(0.01, -0.02, 5.0), y: 0.02 }
  piles = readings_in(:few_places, each(0, 120, 600), 1)
  expect error_at(town() + piles, place, quadratic) < 1e-13
}

test "summaries are used, and a faint pull is as accurate as a strong one" {
  place = Point { x: each(0.01, 0.1, 0.3, 0.6), y: 0.02 }
  expect 1e-12 < error_at(town(), place, gaussian) < 1e-4
  expect 1e-15 < error_at(town(), place, inverse_square) < 1e-4
}

test "a heavy reading at the back of a box doesn't drown those at the front" {
  heavy = Reading { x: 0.0, y: 0.0, weight: each(1e6, 1e12, 1e18), value: 1.0 }
  expect error_at(town() + [heavy], Point { x: 0.5, y: 0.02 }, gaussian) < 1e-4
}

test "a kernel's rim is found where it reaches into a box between the samples" {
  edge = Reading { x: 0.0, y: 1.0 / 64.0, weight: 1.0, value: 0.5 }
  expect error_at(town() + [edge], Point { x: -0.09999, y: edge.y }, bump) < 1e-4
}

test "so is a hump's tip that's lower than the floor that it stands on" {
  edge = Reading { x: 0.0, y: 1.0 / 64.0, weight: 1e6, value: 0.5 }
  place = Point { x: -0.09999, y: edge.y }
  expect error_at(town() + [edge], place, (dx, dy) => 1e-15 + bump(dx, dy)) < 1e-4
}

test "a summary isn't trusted once its numbers underflow" {
  (weight, x) = each((1.0, 0.8), (1e-30, 0.748), (1e100, 0.8))
  expect error_at(town(weight), Point { x, y: 0.02 }, gaussian) < 1e-4
  expect error_at(town(5e-324), Point { x, y: 0.02 }, (_, _) => 1e300) < 1e-4
}

test "a box whose summary isn't finite is opened" {
  place = Point { x: 0.5, y: 0.02 }
  expect error_at(town(1e306), place, (_, _) => 1e-100) < 1e-4
  expect error_at(town(), place, (dx, _) => if dx < 0.5 { 1.0 } else { F64.nan() }) < 1e-4
}

test "the pull of a pile on its own place is infinite, and not NaN" {
  readings = readings_in(:few_places, 30, 1)
  (survey, place) = (Survey.new(readings, no_least_pull, inverse_square), readings[0].position())
  layout = survey.lay_out([place], 1)
  total = Walker.new(survey, layout, 6, inverse_square).walk(place, inverse_square).total
  expect total.pull == F64.infinity()
}

// Returns how far any tally at order 5 is from the direct one, in its mean or as a share of its
// pull.
fn worst_error(readings: [Reading], targets: [Point], kernel: pure fn(F64, F64) -> F64) -> F64 {
  survey = Survey.new(readings, no_least_pull, kernel)
  layout = survey.lay_out(targets, 16)
  exact = survey.tally_directly(targets, kernel)
  var worst = 0.0
  for at, tally in Walker.new(survey, layout, 5, kernel).tally_all(kernel) {
    if tally.pull != exact[at].pull {
      worst = max(worst, (tally.pull / exact[at].pull - 1.0).abs())
    }

    if tally.pull.is_finite() { worst = max(worst, (tally.mean - exact[at].mean).abs()) }
  }

  worst
}

test "each pair counts once, as a kernel that grids hold exactly shows" {
  (readings, targets) = (readings_in(each(Shape.all), 400, 1), points_in(each(Shape.all), 400, 2))
  expect worst_error(readings, targets, (_, _) => 3.0) < 1e-13
}

test "every target is tallied to a share of its own pull" {
  shape = each(Shape.all)
  (readings, targets) =
    (readings_in(shape, 700, 1), points_in(each(shape, :square), 300, each(1, 2)))
  expect worst_error(readings, targets, inverse_square) < 1e-3
  expect worst_error(readings, targets, gaussian) < 1e-3
  expect worst_error(readings, targets, bump) < 1e-3
}

test "a pile doesn't take quadratic time, even with a point that no box can part from it" {
  one = Reading { x: 0.0, y: 0.0, weight: 1.0, value: 0.0 }
  readings = List.filled(20_000, one) + [each(0.0, 1e-30), 1.0].map(x => Reading { ..one, x })
  survey = Survey.new(readings, no_least_pull, (_, _) => 1.0)
  layout = survey.lay_out(readings.map(it => it.position()), 16)
  tallies = Walker.new(survey, layout, 2, (_, _) => 1.0).tally_all((_, _) => 1.0)
  expect tallies.all(tally => tally.pull.is_near(20_002.0, 1e-8))
}

// Otherwise a pull that has underflowed would be followed down to every reading.
test "no box is opened for a pull that's far below the least pull" {
  (survey, place) =
    (Survey.new(town(), LeastPull.new(1e-200, 0.0), gaussian), Point { x: 0.79, y: 0.02 })
  layout = survey.lay_out([place], 16)
  rough = Walker.new(survey, layout, 6, gaussian).walk(place, gaussian).total.pull
  exact = survey.tally_directly([place], gaussian)[0].pull
  expect rough.is_near(exact, 1e-204) and not rough.is_near(exact, 0.01 * exact)
}
