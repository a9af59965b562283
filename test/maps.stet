// Runs ordinary maps through the built package, with and without their pulls.
import multipole {
  Options, Reading, blend, blend_directly, blend_directly_with_pulls, blend_with_pulls,
}
import random
import ./common/kernels { bump, gaussian, inverse_square }
import ./common/right_maps {
  Maps, check, check_blanks, check_blends, check_pulls, position_of, right_maps,
}
import ./common/scenes { allowed, pixels, towns }

// Returns a small map, once it's seen to be right and to need no higher order for its pulls.
fn small_map(
  readings: [Reading],
  kernel: pure fn(F64, F64) -> F64,
  options: Options = Options {},
) -> Maps {
  maps = right_maps(readings, pixels(200), kernel, options)
  check(
    blend_directly(readings, maps.targets, kernel, options) == maps.direct_blends,
    "the same direct blends without their pulls",
  )
  check(maps.fast.order == maps.plain.order, "no higher order for pulls")
  maps
}

// A right map has the same blanks in each version, and its pulls are 0 at just those.
fn check_blank_count(maps: Maps, count: Size) {
  check(maps.plain.blends.count(it => it is none) == count, "{count} pixels with no blend")
}

fn check_two_towns() {
  maps = small_map(towns(100), gaussian)
  check_blank_count(maps, 690)
  for (x, y, value, pull) in [
    (0.995, 0.0, none, 0.0),
    (0.25, 0.25, some(14.995563), 2451.1448),
    (0.5, 0.45, some(26.858798), 1.3214557e-33),
    (0.0, 0.0, some(10.150801), 2.3662818e-43),
    (0.25, 0.7, some(14.995563), 3.9704999e-86),
  ] {
    maps.check_blend(x, y, value, allowed)
    maps.check_pull(x, y, pull)
  }

  raised = small_map(towns(100).map(it => Reading { ..it, value: it.value + 101_325.0 }), gaussian)
  expected = maps.direct_blends.map(it => it.map(value => value + 101_325.0))
  for blends in raised.blends() { check_blends(blends, expected, allowed) }
}

fn check_least_pull() {
  check_blank_count(small_map(towns(100), gaussian, Options { least_pull: 0.001 }), 33_926)
  maps = small_map(towns(100), bump, Options { tolerance: 0.001, least_pull: 0.001 })
  check_blank_count(maps, 34_048)
  maps.check_blend(0.35, 0.25, 19.107119, 0.02)
  maps.check_pull(0.25, 0.25, 3982.6151, 0.001)
  maps.check_pull(0.35, 0.25, 118.78005, 0.001)
}

fn check_equal_values() {
  maps = small_map(towns(100).map(it => Reading { ..it, value: 0.1 }), gaussian)
  check_blank_count(maps, 690)
  for blends in maps.blends() {
    check(blends.all(it => it is none or it == 0.1), "exactly 0.1")
  }

  check(maps.plain.error == 0.0 and maps.plain.absolute_error == 0.0, "no error")
}

fn check_own_places() {
  readings = towns(100)
  (places, values) = (readings.map(it => it.position()), readings.map(it => some(it.value)))
  check_blends(blend(readings, places, inverse_square).blends, values, 0.0)
  check_blends(blend_directly(readings, places, inverse_square), values, 0.0)
}

fn check_merging() {
  first = small_map(towns(100).filter(it => it.x < 0.5), gaussian)
  second = small_map(towns(100).filter(it => it.x > 0.5), gaussian)
  first.check_blend(0.5, 0.45, 19.750123, 1e-5)
  first.check_pull(0.5, 0.45, 3.8563440e-34)
  second.check_blend(0.5, 0.45, 29.788149, 1e-5)
  second.check_pull(0.5, 0.45, 9.3582133e-34)
  at = position_of(first.targets, 0.5, 0.45)
  for halves in [
    [first, second].map(it => (it.fast.blends[at], it.fast.pulls[at])),
    [first, second].map(it => (it.direct_blends[at], it.direct_pulls[at])),
  ] {
    [(some(a), a_pull), (some(b), b_pull)] = halves else panic("each town has a blend")
    merged = (a * a_pull + b * b_pull) / (a_pull + b_pull)
    check(merged.is_near(26.858798, 0.0001), "the blend of both towns, and not {merged}")
  }
}

const too_coarse = Options { tolerance: 1e-12, max_order: 2 }

fn check_lowest_order() {
  var is_short = false
  answer = blend(towns(100), pixels(200), gaussian, too_coarse) catch :shortfall(closest) {
    is_short = true
    closest
  }

  check(is_short == (answer.error > 1e-12), "a shortfall just if the tolerance was missed")
  check(answer.blends.filter_map(it => it).all(it => 10.0 <= it <= 30.0), "blends from 10 to 30")
}

fn check_pulls_at_lowest_order() {
  var is_short = false
  answer = blend_with_pulls(towns(100), pixels(200), gaussian, too_coarse) catch :shortfall(best) {
    is_short = true
    best
  }

  check(is_short == (max(answer.error, answer.pull_error) > 1e-12), "a shortfall just for a miss")
  check(answer.pulls.size == 40_000, "40,000 pulls")
  check_blanks(answer.blends, answer.pulls)
}

// A few heavy readings outweigh the rest of their boxes, so a summary's errors don't average out.
fn check_uneven_weights(kernel: pure fn(F64, F64) -> F64) {
  var rng = random.new(1)
  readings = List.filled_by(10_000, k => {
    (x, y) = (0.4 + 0.05 * rng.normal(), 0.5 + 0.05 * rng.normal())
    Reading { x, y, weight: (30.0 * rng.normal()).exp(), value: F64(k % 2) }
  })

  // These have the same pulls, and their blends are exact, so only the pulls can raise the order.
  flat = readings.map(it => Reading { ..it, value: 1.0 })
  map = pixels(100)
  (blends, pulls) = blend_directly_with_pulls(readings, map, kernel)
  for tolerance in [1e-3, 1e-6, 1e-12] {
    options = Options { tolerance }
    check_blends(blend(readings, map, kernel, options).blends, blends, tolerance)
    check_pulls(blend_with_pulls(flat, map, kernel, options).pulls, pulls, tolerance)
  }
}

fn main() {
  check_two_towns()
  check_least_pull()
  check_equal_values()
  check_own_places()
  check_merging()
  check_lowest_order()
  check_pulls_at_lowest_order()
  check_uneven_weights(gaussian)
  check_uneven_weights(bump)
  check_uneven_weights((dx, dy) => inverse_square(dx, dy).powi(8))
}
