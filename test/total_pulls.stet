// Asks the built package for the pulls of whole maps, and compares them with direct ones.
import cores
import multipole { Options, Point, Reading, blend, blend_directly_with_pulls, blend_with_pulls }
import random
import ./common/kernels { bump, gaussian, inverse_square }
import ./common/scenes { check, pixels, towns }

fn pixel_at(x: F64, y: F64, side: Size = 200) -> Size {
  pixels(side).find(Point { x, y }) else panic("the map has that pixel")
}

fn check_pixel(pulls: [F64], x: F64, y: F64, expected: F64, tolerance: F64 = 1e-6) {
  found = pulls[pixel_at(x, y, pulls.size.isqrt())]
  check(found.is_near(expected, tolerance * expected), "{expected} at ({x}, {y}), and not {found}")
}

fn check_all(pulls: [F64], exact: [F64], tolerance: F64 = 1e-6) {
  check(pulls.size == exact.size, "a pull for each target")
  for at, found in pulls {
    check(
      found.is_near(exact[at], tolerance * exact[at]),
      "{exact[at]} at target {at}, and not {found}",
    )
  }
}

fn check_blanks(blends: [F64?], pulls: [F64]) {
  check(pulls.size == blends.size, "a pull beside each blend")
  for at, pull in pulls {
    check(if blends[at] is none { pull == 0.0 } else { pull > 0.0 }, "0 just if {at} has no blend")
  }
}

// Returns both versions' blends and pulls on a small map, once their pulls are seen to agree.
fn both_maps(
  readings: [Reading],
  kernel: pure fn(F64, F64) -> F64,
  options: Options = Options {},
) -> List<(List<F64?>, List<F64>)> {
  fast = blend_with_pulls(readings, pixels(200), kernel, options)
  (blends, pulls) = blend_directly_with_pulls(readings, pixels(200), kernel, options)
  check_blanks(fast.blends, fast.pulls)
  check_blanks(blends, pulls)
  check_all(fast.pulls, pulls, options.tolerance)
  check(
    fast.order == blend(readings, pixels(200), kernel, options).order,
    "no higher order for pulls",
  )
  [(fast.blends, fast.pulls), (blends, pulls)]
}

fn check_two_towns() {
  for (_, pulls) in both_maps(towns(100), gaussian) {
    check(pulls.count(pull => pull == 0.0) == 690, "690 pulls of 0")
    check_pixel(pulls, 0.995, 0.0, 0.0)
    check_pixel(pulls, 0.25, 0.25, 2451.1448)
    check_pixel(pulls, 0.5, 0.45, 1.3214557e-33)
    check_pixel(pulls, 0.0, 0.0, 2.3662818e-43)
    check_pixel(pulls, 0.25, 0.7, 3.9704999e-86)
  }

  for (_, pulls) in both_maps(towns(100), gaussian, Options { least_pull: 0.001 }) {
    check(pulls.count(pull => pull == 0.0) == 33_926, "33,926 pulls of 0")
  }

  for (_, pulls) in both_maps(towns(100), bump, Options { tolerance: 0.001, least_pull: 0.001 }) {
    check(pulls.count(pull => pull == 0.0) == 34_048, "34,048 pulls of 0")
    check_pixel(pulls, 0.25, 0.25, 3982.6151, 0.001)
    check_pixel(pulls, 0.35, 0.25, 118.78005, 0.001)
  }
}

fn check_merging() {
  firsts = both_maps(towns(100).filter(it => it.x < 0.5), gaussian)
  seconds = both_maps(towns(100).filter(it => it.x > 0.5), gaussian)
  at = pixel_at(0.5, 0.45)
  for version, (blends, pulls) in firsts {
    (other_blends, other_pulls) = seconds[version]
    check_pixel(pulls, 0.5, 0.45, 3.8563440e-34)
    check_pixel(other_pulls, 0.5, 0.45, 9.3582133e-34)
    first = blends[at] else panic("expected a blend of the first town")
    second = other_blends[at] else panic("expected a blend of the second town")
    check(first.is_near(19.750123, 1e-5) and second.is_near(29.788149, 1e-5), "each town's blend")
    merged = (first * pulls[at] + second * other_pulls[at]) / (pulls[at] + other_pulls[at])
    check(merged.is_near(26.858798, 0.0001), "the blend of both towns, and not {merged}")
  }
}

fn check_lowest_order() {
  options = Options { tolerance: 1e-12, max_order: 2 }
  var is_short = false
  answer = blend_with_pulls(towns(100), pixels(200), gaussian, options) catch :shortfall(closest) {
    is_short = true
    closest
  }

  check(is_short == (max(answer.error, answer.pull_error) > 1e-12), "a shortfall just for a miss")
  check(answer.pulls.size == 40_000, "40,000 pulls")
  check_blanks(answer.blends, answer.pulls)
}

// A few heavy readings outweigh the rest of their boxes, so a summary's errors don't average out.
fn check_uneven_weights(kernel: pure fn(F64, F64) -> F64) {
  var rng = random.new(1)
  readings = List.filled_by(10_000, _ => {
    (x, y) = (0.4 + 0.05 * rng.normal(), 0.5 + 0.05 * rng.normal())
    Reading { x, y, weight: (30.0 * rng.normal()).exp(), value: 1.0 }
  })

  (_, exact) = blend_directly_with_pulls(readings, pixels(100), kernel)
  for tolerance in [1e-3, 1e-6, 1e-12] {
    pulls = blend_with_pulls(readings, pixels(100), kernel, Options { tolerance }).pulls
    check_all(pulls, exact, tolerance)
  }
}

// It's timed against a share of its pairs, so that a slow or busy machine doesn't matter.
fn check_large_map() {
  (readings, map) = (towns(700), pixels(400))
  start = Clock.monotonic()
  pulls = blend_with_pulls(readings, map, gaussian).pulls
  middle = Clock.monotonic()
  sample = List.filled_by(map.size / 131, k => 131 * k)
  (_, exact) = blend_directly_with_pulls(readings, sample.map(at => map[at]), gaussian)
  every_pair = (Clock.monotonic() - middle) * 131
  check(middle - start < every_pair / 5, "far less time than every pair would take")
  check_all(sample.map(at => pulls[at]), exact)
  check_pixel(pulls, 0.25, 0.25, 120_110.44)
  check_pixel(pulls, 0.25, 0.7, 3.1148831e-84)
  check_pixel(pulls, 0.0, 0.0, 7.6817939e-42)
}

// This has to come last, since the number of cores can't be raised again.
fn check_one_core() {
  on_all_cores = blend_with_pulls(towns(100), pixels(100), gaussian)
  cores.at_most(1)
  check(blend_with_pulls(towns(100), pixels(100), gaussian) == on_all_cores, "the same on one core")
}

fn main() {
  check_two_towns()
  check_merging()
  check_lowest_order()
  check_uneven_weights(gaussian)
  check_uneven_weights(bump)
  check_uneven_weights((dx, dy) => inverse_square(dx, dy).powi(8))
  check_large_map()
  check_one_core()
}
