import ./points { Point, Reading }
import ./samples { Shape, bump, inverse_square, narrow, points_in, readings_in }
import ./survey { Survey }

// Returns how far any tally at order 5 is from the direct one, in its mean or as a share of its
// pull.
fn worst_error(readings: [Reading], targets: [Point], kernel: pure fn(F64, F64) -> F64) -> F64 {
  survey = Survey.new(readings, kernel)
  layout = survey.lay_out(targets, 16)
  exact = survey.tally_directly(targets, kernel)
  var worst = 0.0
  for at, tally in tally_all(Pulls.new(survey, layout, 5), kernel) {
    if tally.pull != exact[at].pull {
      worst = max(worst, (tally.pull / exact[at].pull - 1.0).abs())
    }

    if tally.pull.is_finite() { worst = max(worst, (tally.mean - exact[at].mean).abs()) }
  }

  worst
}

test "each pair counts once, as a kernel that grids hold exactly shows" {
  (readings, targets) = (readings_in(each(Shape.all), 400, 1), points_in(each(Shape.all), 400, 2))
  expect worst_error(readings, targets, (_, _) => 3.0) < 1e-13
}

test "every target is tallied to a share of its own pull" {
  shape = each(Shape.all)
  (readings, targets) =
    (readings_in(shape, 700, 1), points_in(each(shape, :square), 300, each(1, 2)))
  expect worst_error(readings, targets, inverse_square) < 1e-3
  expect worst_error(readings, targets, narrow) < 1e-3
  expect worst_error(readings, targets, bump) < 1e-3
}

test "a pile doesn't take quadratic time, even with a point that no box can part from it" {
  one = Reading { x: 0.0, y: 0.0, weight: 1.0, value: 0.0 }
  readings = List.filled(20_000, one) + [each(0.0, 1e-30), 1.0].map(x => Reading { ..one, x })
  survey = Survey.new(readings, (_, _) => 1.0)
  layout = survey.lay_out(readings.map(it => it.position()), 16)
  tallies = tally_all(Pulls.new(survey, layout, 2), (_, _) => 1.0)
  expect tallies.all(tally => tally.pull.is_near(20_002.0, 1e-8))
}
