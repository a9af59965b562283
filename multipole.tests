const origin = Point { x: 0.0, y: 0.0 }
const unit_source = Source { x: 0.0, y: 0.0, strength: 1.0 }

test "a kernel gets the displacement from the source to the target" {
  sources = [Source { x: 1.0, y: 2.0, strength: 3.0 }, Source { x: 0.0, y: 0.0, strength: -1.0 }]
  targets = [Point { x: 5.0, y: 3.0 }, origin]
  expect sum_directly(sources, targets, (dx, dy) => 100.0 * dx + dy) == [700.0, -306.0]
}

test "a direct sum doesn't lose many weak sources beside a strong one" {
  var sources = List.filled(100_000, Source { ..unit_source, strength: 1e-17 })
  sources[0] = unit_source
  expect sum_directly(sources, [origin], (_, _) => 1.0)[0].is_near(1.0 + 1e-12, 1e-14)
}

test "a bad point is refused, and named" {
  bad = each(F64.nan(), F64.infinity(), -2e300)
  point = each(Point { x: bad, y: 0.0 }, Point { x: 0.0, y: bad })
  sources = [unit_source, Source { x: point.x, y: point.y, strength: 1.0 }]
  expect sum_directly(sources, [origin], (_, _) => 1.0) fails :bad_source(1)
  expect sum_directly([unit_source], [origin, origin, point], (_, _) => 1.0) fails :bad_target(2)
}

test "a strength has to be finite" {
  source = Source { ..unit_source, strength: each(F64.nan(), -F64.infinity()) }
  expect sum_directly([source], [origin], (_, _) => 1.0) fails :bad_source(0)
}

test "a kernel that's infinite for some pair is reported" {
  targets = [Point { x: 1.0, y: 0.0 }, origin]
  expect sum_directly(
    [unit_source],
    targets,
    (dx, dy) => 1.0 / dx.hypot(dy),
  ) fails :total_not_finite(1)
}
