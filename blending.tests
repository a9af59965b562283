import ./fmm/samples { plain_blends, points_in, readings_in, true_miss }
import ./small_maps { all_four, loose, map, message_of, on_axis, pair, reading, town }
import ./test/common/kernels { gaussian, gentle, inverse_square, ridge }

const origin = on_axis([0.0])

fn blended(
  readings: [Reading],
  targets: [Point],
  kernel: pure fn(F64, F64) -> F64,
  options: Options = Options {},
) -> List<F64?> {
  all_four(readings, targets, kernel, options).0
}

test "a blend is the mean of the values by their pulls, unless it's below the least pull" {
  targets = on_axis([0.0, 2.0, 4.0])
  expect true_miss(blended(pair, targets, gentle), [13.0, 25.0, 29.615385]) < 1e-6
  blends = blended(pair, targets, gentle, Options { least_pull: 1.0 })
  expect true_miss(blends, [13.0, none, 29.615385]) < 1e-6
}

test "just the least pull is enough, but 0 never is" {
  expect blended(pair[..1], origin, (_, _) => 1e-200) == [10.0]
  expect blended(pair[..1], origin, (_, _) => 0.99e-200) == [none]
  expect blended(pair, origin, (_, _) => 0.0, Options { least_pull: 0.0 }) == [none]
}

test "where the kernel is infinite, a target gets the mean of the readings at its place" {
  readings = [
    reading(0.0, 1.0, 10.0),
    reading(each(0.0, -0.0), 3.0, 20.0),
    reading(2.0, 4.0, 30.0),
    reading(1.0, 0.0, 99.0),
  ]

  targets = on_axis([each(0.0, -0.0), 1.0, 2.0])
  expect blended(readings, targets, inverse_square) == [17.5, 23.75, 30.0]
  options = Options { least_pull: F64.infinity() }
  expect blended(readings, targets, inverse_square, options) == [17.5, none, 30.0]
}

test "the kernel is never given -0" {
  expect blended(pair[..1], on_axis([-0.0]), (dx, _) => F64(1).copysign(dx)) == [10.0]
}

test "no target has a blend without a reading that has weight" {
  readings = each(List<Reading>(), List.filled(3, reading(0.0, 0.0, 5.0)))
  expect blended(readings, on_axis([0.0, 1.0]), inverse_square) == [none, none]
}

test "a bad reading or target is refused, and named" {
  beyond = each(F64.nan(), F64.infinity(), F64(-1e300).nextafter(-2e300))
  bad = each(
    reading(4.0, -1.0, 30.0),
    reading(4.0, beyond, 30.0),
    reading(4.0, 3.0, beyond),
    reading(beyond, 0.0, 30.0),
    Reading { ..pair[1], y: beyond },
  )

  expect blended([pair[0], bad], origin, gentle) fails :bad_reading(1)
  expect blended([reading(0.0, 0.0, 0.0), pair[0], bad], origin, gentle) fails :bad_reading(2)
  expect blended(pair, on_axis([0.0, 0.0, beyond]), gentle) fails :bad_target(2)
}

test "a bad reading is named before a bad target, even if it has no weight" {
  targets = on_axis([F64.nan()])
  expect message_of(() => blended([pair[0], reading(4.0, 0.0, F64.nan())], targets, gentle))
    == "reading 1 needs a finite weight that isn't negative, and a value and coordinates within "
      + "1e300 of 0"
  expect message_of(() => blended(pair, targets, gentle))
    == "target 0 needs coordinates within 1e300 of 0"
}

test "a negative pull's message names its target" {
  expect message_of(() => blended(pair, origin, (dx, dy) => 1.0 - dx.hypot(dy)))
    == "a pull on target 0 is negative, which the kernel must never be"
}

test "a negative pull is refused, even if the total is positive or the target is on a reading" {
  expect blended(pair, origin, (dx, dy) => 1.0 - dx.hypot(dy)) fails :negative_pull(0)
  targets = on_axis([2.0, 4.0])
  expect blended(pair, targets, (dx, _) => 3.9 - dx.abs()) fails :negative_pull(1)
  expect blended(pair, targets, (dx, _) => 1.0 / dx.abs() - 0.3) fails :negative_pull(1)
}

test "a total pull that isn't finite is refused" {
  targets = on_axis([1.0, 2.0, 4.0])
  expect blended(pair, targets, (dx, _) => 1.0 / (dx - 2.0).abs()) fails :total_not_finite(1)
  expect blended(pair, targets, (dx, _) => dx / dx) fails :total_not_finite(2)
  expect blended(pair, origin, (_, _) => 1e308) fails :total_not_finite(0)
}

fn infinite_at_0_and_4(dx: F64, dy: F64) -> F64 {
  1.0 / (dx.hypot(dy) * (dx.hypot(dy) - 4.0).abs())
}

test "another reading's infinite pull is only allowed at a reading's place" {
  expect all_four(pair, origin, infinite_at_0_and_4) == ([10.0], [F64.infinity()])
  expect message_of(() => blended(pair, on_axis([-4.0]), infinite_at_0_and_4))
    == "the total pull on target 0 isn't finite (is the kernel NaN, or infinite away from (0, 0)? "
      + "do the weights or the pulls add up to over 1e308?)"
}

test "the sizes of the pulls and the values don't matter" {
  (influence, size) = (each(2.5e-309, 1e-199, 1.0, 4e307), each(1e-300, 1.0, 1e300))
  readings = [reading(0.0, 1.0, -size), reading(4.0, 3.0, 0.6 * size)]
  blends = blended(readings, origin, (_, _) => influence, Options { least_pull: 0.0 })
  expect true_miss(blends, [0.2 * size]) <= 1e-15 * size
}

test "nor do the sizes of the weights at a target's own place" {
  weight = each(5e-324, 5e307)
  readings = [reading(0.0, weight, 10.0), reading(0.0, 3.0 * weight, 20.0)]
  expect true_miss(blended(readings, origin, inverse_square), [17.5]) <= 1e-14
}

test "visiting every pair matches a plain double loop" {
  readings = readings_in(each(:square, :few_places), each(7, 1024, 2500), 1)
  targets = points_in(:square, 10, 2) + [readings[5].position()]
  expected = plain_blends(readings, targets, inverse_square)
  expect true_miss(blended(readings, targets, inverse_square), expected) <= 1e-14
}

test "summaries take over just after 100,000 pairs" {
  readings = List.filled_by(250, k => {
    Reading { x: F64(k % 25) / 100.0, y: F64(k / 25) / 100.0, weight: 1.0, value: F64(k) }
  })

  targets = on_axis(List.filled_by(401, a => 2.0 + F64(a) / 100.0))
  options = Options { tolerance: 0.0, max_order: 2 }
  (blends, pulls) = all_four(readings, targets[..400], gentle, options)
  expect true_miss(blends[..1], [124.88972]) < 5e-6 and pulls[0].is_near(55.233265, 5e-7)
  expect blend(readings, targets, gentle, options) fails :shortfall(_)
  expect blend_with_pulls(readings, targets, gentle, options) fails :shortfall(_)
}

test "a map is as accurate far from the readings as among them" {
  offset = each(0.0, 101_325.0, -1e9)
  answer = blend(town.map(it => Reading { ..it, value: it.value + offset }), map, gaussian, loose)
  expected = plain_blends(town, map, gaussian).map(it => it.map(value => value + offset))
  expect 0.0 < true_miss(answer.blends, expected) <= 1e-3
}

test "values that are all the same blend to just that" {
  readings = town.map(it => Reading { ..it, value: 0.1 }) + [reading(0.0, 0.0, 99.0)]
  answer = blend(readings, map, gaussian, loose)
  expect answer.blends == plain_blends(town, map, gaussian).map(it => it.map(_ => 0.1))
  expect answer.error == 0.0 and answer.absolute_error == 0.0
}

fn shortfall_of(readings: [Reading], kernel: pure fn(F64, F64) -> F64, options: Options) -> Blends {
  _ = blend(readings, map, kernel, options) catch :shortfall(closest) { return closest }
  panic("the tolerance was met")
}

test "a shortfall has the closest answer, and its error against the spread of what counts" {
  readings = town + [reading(0.0, 1.0, -3.0), reading(0.1, 1.0, 5.0), reading(0.0, 0.0, 99.0)]
  options = Options { ..loose, tolerance: 1e-12, max_order: 3 }
  Blends { blends, checked, absolute_error, error, order } =
    shortfall_of(readings, gaussian, options)
  exact = blend_directly(readings, checked.map(at => map[at]), gaussian)
  expect absolute_error == true_miss(checked.map(at => blends[at]), exact)
  expect order == 3 and error == absolute_error / 8.0 and error > 1e-12
  lenient = Options { ..options, absolute_tolerance: absolute_error }
  expect blend(readings, map, gaussian, lenient).blends == blends
}

// Summaries add the weights in another order, and so round their total differently.
fn tie_for(readings: [Reading]) -> F64 {
  var least_pull = readings.map(it => it.weight).sum() * (1.0 - 1e-14)
  while blend_directly(readings, origin, (_, _) => 1.0, Options { least_pull }) != [none] {
    least_pull = least_pull.nextafter(F64.infinity())
  }

  least_pull
}

test "a total that ties with the least pull causes no shortfall, unless the tolerance is 0" {
  above = tie_for(town)
  var infinite_errors = 0
  for least_pull in [above, above.nextafter(0.0)] {
    options = Options { ..loose, max_order: 2, least_pull }
    expect blend(town, map, (_, _) => 1.0, options).error < 1e-14
    closest = blend(town, map, (_, _) => 1.0, Options {
      ..options,
      tolerance: 0.0,
    }) catch :shortfall(best) {
      best
    }

    infinite_errors += Int(min(closest.error, closest.absolute_error) == F64.infinity())
  }

  expect infinite_errors > 0
}

test "a total that isn't finite is reported even if that target isn't checked" {
  var targets = copy map
  targets[77] = town[5].position()
  options = Options { ..loose, spot_checks: each(1, 200) }
  expect blend(
    town,
    targets,
    (dx, dy) => dx.hypot(dy) / dx.hypot(dy),
    options,
  ) fails :total_not_finite(77)
}

test "a kernel that's always NaN doesn't take quadratic time to fail" {
  readings = readings_in(:square, 20_000, 1)
  options = Options { max_order: 2, spot_checks: 1, leaf_size: 4 }
  targets = points_in(:square, 20_000, 2).map(it => Point { ..it, x: it.x + 5.0 })
  expect blend(readings, targets, (_, _) => F64.nan(), options) fails :total_not_finite(_)
}

test "the faintest target that has a blend is checked, among many stronger and many blank ones" {
  among = map.map(it => Point { x: 0.2 * it.x, y: 0.2 * it.y })
  targets = among + [Point { x: 0.5, y: 0.3 }] + map.map(it => Point { ..it, x: it.x + 1.0 })
  count = each(2, 3, 16, 128)
  checked = blend(town, targets, gaussian, Options { ..loose, spot_checks: count }).checked
  expect checked.has(among.size) and checked.size <= count
}

test "the order is raised when a spot check misses" {
  options = Options { tolerance: 0.1, spot_checks: map.size }
  answer = blend(town, map, ridge, options)
  expect answer.order > blend(town, map, gentle, options).order
  expect true_miss(answer.blends, plain_blends(town, map, ridge)) <= 0.1
}

// A crowd of readings at or beside one place, whose weight and value may be any that are allowed.
type Crowd { x: i8, y: i8, is_pile: Bool, weight_digits: i8, value: i8, value_digits: i8 }
type Crowds = List<Crowd> where 1 <= it.size <= 6

fn Crowd.reading(self, number: Int) -> Reading {
  Reading {
    x: F64(@x) / 128.0 + if @is_pile { 0.0 } else { 1e-4 * F64(number) },
    y: F64(@y) / 128.0,
    weight: F64(10).pow(2.4 * F64(@weight_digits) - 15.0),
    value: F64(@value) * F64(10).pow(2.3 * F64(@value_digits)),
  }
}

test "even the roughest blends stay among the values" (crowds: Crowds) {
  readings = List.filled_by(501, k => crowds[k % crowds.size].reading(k))
  options = Options { max_order: 2, spot_checks: 1, leaf_size: 8, least_pull: 0.0 }
  answer = blend(readings, map, gaussian, options) catch :shortfall(closest) { closest }
  values = readings[..crowds.size].map(it => it.value)
  for value in answer.blends.filter_map(it => it) {
    expect values.any(low => low <= value) and values.any(high => value <= high)
  }
}
