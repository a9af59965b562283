// Blends whole maps with the built package, and compares them with direct blends.
import cores
import multipole { Options, Point, Reading, blend, blend_directly }
import random
import ./common/kernels { bump, gaussian, inverse_square }
import ./common/scenes { check, pixels, towns }

fn check_pixel(blends: [F64?], x: F64, y: F64, expected: F64, allowed: F64 = 0.00002) {
  at = pixels(blends.size.isqrt()).find(Point { x, y }) else panic("the map has that pixel")
  check(blends[at] is some(found) and found.is_near(expected, allowed), "{expected} at ({x}, {y})")
}

fn check_all(blends: [F64?], exact: [F64?], allowed: F64 = 0.00002) {
  check(blends.size == exact.size, "a blend for each target")
  for at, found in blends {
    check((found is none) == (exact[at] is none), "the same verdict at target {at}")
    if found is some(a) and exact[at] is some(b) {
      check(a.is_near(b, allowed), "{b} at target {at}, and not {a}")
    }
  }
}

// Returns both versions' blends on a small map, once they're seen to agree.
fn both_maps(
  readings: [Reading],
  kernel: pure fn(F64, F64) -> F64,
  blanks: Size,
  options: Options = Options {},
) -> List<List<F64?>> {
  fast = blend(readings, pixels(200), kernel, options).blends
  exact = blend_directly(readings, pixels(200), kernel, options)
  check_all(fast, exact, 20.0 * options.tolerance)
  check(fast.count(it => it is none) == blanks, "{blanks} pixels with no blend")
  [fast, exact]
}

fn check_two_towns() {
  maps = both_maps(towns(100), gaussian, 690)
  for blends in maps {
    check(blends[199] is none, "no blend at (0.995, 0)")
    check_pixel(blends, 0.25, 0.25, 14.995563)
    check_pixel(blends, 0.5, 0.45, 26.858798)
    check_pixel(blends, 0.0, 0.0, 10.150801)
    check_pixel(blends, 0.25, 0.7, 14.995563)
  }

  raised = towns(100).map(it => Reading { ..it, value: it.value + 101_325.0 })
  for blends in both_maps(raised, gaussian, 690) {
    check_all(blends, maps[1].map(it => it.map(value => value + 101_325.0)))
  }

  _ = both_maps(towns(100), gaussian, 33_926, Options { least_pull: 0.001 })
  options = Options { tolerance: 0.001, least_pull: 0.001 }
  for blends in both_maps(towns(100), bump, 34_048, options) {
    check_pixel(blends, 0.35, 0.25, 19.107119, 0.02)
  }
}

fn check_equal_values() {
  readings = towns(100).map(it => Reading { ..it, value: 0.1 })
  for blends in both_maps(readings, gaussian, 690) {
    check(blends.all(it => it is none or it == 0.1), "exactly 0.1")
  }

  answer = blend(readings, pixels(200), gaussian)
  check(answer.error == 0.0 and answer.absolute_error == 0.0, "no error")
}

fn check_own_places() {
  readings = towns(100)
  (places, values) = (readings.map(it => it.position()), readings.map(it => some(it.value)))
  check_all(blend(readings, places, inverse_square).blends, values, 0.0)
  check_all(blend_directly(readings, places, inverse_square), values, 0.0)
}

fn check_lowest_order() {
  options = Options { tolerance: 1e-12, max_order: 2 }
  var is_short = false
  answer = blend(towns(100), pixels(200), gaussian, options) catch :shortfall(closest) {
    is_short = true
    closest
  }

  check(is_short == (answer.error > 1e-12), "a shortfall just if the tolerance was missed")
  check(answer.blends.filter_map(it => it).all(it => 10.0 <= it <= 30.0), "blends from 10 to 30")
}

// A few heavy readings outweigh the rest of their boxes, so a summary's errors don't average out.
fn check_uneven_weights(kernel: pure fn(F64, F64) -> F64) {
  var rng = random.new(1)
  readings = List.filled_by(10_000, k => {
    (x, y) = (0.4 + 0.05 * rng.normal(), 0.5 + 0.05 * rng.normal())
    Reading { x, y, weight: (30.0 * rng.normal()).exp(), value: F64(k % 2) }
  })

  exact = blend_directly(readings, pixels(100), kernel)
  for tolerance in [1e-3, 1e-6, 1e-12] {
    check_all(blend(readings, pixels(100), kernel, Options { tolerance }).blends, exact, tolerance)
  }
}

// Visiting every pair of this map would take over a minute. It's timed against a share of those, so
// that a slow or busy machine doesn't matter.
fn check_large_map() {
  (readings, map) = (towns(700), pixels(400))
  start = Clock.monotonic()
  blends = blend(readings, map, gaussian).blends
  middle = Clock.monotonic()
  sample = List.filled_by(map.size / 131, k => 131 * k)
  exact = blend_directly(readings, sample.map(at => map[at]), gaussian)
  every_pair = (Clock.monotonic() - middle) * 131
  check(middle - start < every_pair / 5, "far less time than every pair would take")
  check_all(sample.map(at => blends[at]), exact)
  check_pixel(blends, 0.25, 0.25, 14.999366)
  check_pixel(blends, 0.25, 0.7, 14.999366)
  check_pixel(blends, 0.5, 0.45, 25.087470)
  check_pixel(blends, 0.0, 0.0, 10.189196)
}

// This has to come last, since the number of cores can't be raised again.
fn check_one_core() {
  on_all_cores = blend(towns(100), pixels(200), gaussian)
  cores.at_most(1)
  check(blend(towns(100), pixels(200), gaussian) == on_all_cores, "the same answer on one core")
}

fn main() {
  check_two_towns()
  check_equal_values()
  check_own_places()
  check_lowest_order()
  check_uneven_weights(gaussian)
  check_uneven_weights(bump)
  check_uneven_weights((dx, dy) => inverse_square(dx, dy).powi(8))
  check_large_map()
  check_one_core()
}
