// Runs a million points through the built package, and compares totals that it didn't spot check
// with direct sums. Quadratic work at this size would take about ten minutes.
import cores
import math { tau }
import multipole { Options, Point, Source, Tolerance }
import random
import ./common/kernels { gravity }

// A disk with a dense core, a pile of points at one place, and one point that's far away.
fn galaxy(size: Size) -> List<Source> {
  var rng = random.new(1)
  var sources = List.filled_by(size, _ => {
    (radius, angle) = (rng.float().powi(2), tau * rng.float())
    Source { x: radius * angle.cos(), y: radius * angle.sin(), strength: rng.float() }
  })

  sources[size - size / 5..].fill(Source { x: 0.3, y: 0.4, strength: 0.5 })
  sources[0] = Source { x: 1e9, y: -1e9, strength: 1.0 }
  sources
}

fn positions(sources: [Source]) -> List<Point> { sources.map(it => Point { x: it.x, y: it.y }) }

// The strengths are positive, so each total can be held to the tolerance on its own.
fn check_accuracy(size: Size, tolerance: Tolerance) {
  sources = galaxy(size)
  targets = positions(sources)
  sums = multipole.sum(sources, targets, gravity, Options { tolerance })
  sample = List.filled_by(500, k => k * (size / 500))
  expected = multipole.sum_directly(sources, sample.map(at => targets[at]), gravity)
  for k, at in sample {
    if not sums.totals[at].is_near(expected[k], tolerance * expected[k]) {
      panic("target {at} got {sums.totals[at]}, and should have got {expected[k]}")
    }
  }
}

fn check_lattice() {
  sources = List.filled_by(10_000, k => Source { x: F64(k % 100), y: F64(k / 100), strength: 1.0 })
  totals = multipole.sum(sources, positions(sources), gravity, Options { tolerance: 1e-8 }).totals
  if not (totals[0].is_near(179.596247, 4e-6) and totals[5050].is_near(348.639742, 4e-6)) {
    panic("the lattice got {totals[0]} at its corner, and {totals[5050]} in its middle")
  }
}

// A mirror changes this kernel, so each offset needs a matrix of its own.
fn lopsided(dx: F64, dy: F64) -> F64 {
  (1.0 + dx - 0.3 * dy) / (dx * dx + 0.8 * dx * dy + 2.0 * dy * dy + 1e-6).sqrt()
}

// Compares every pixel of a map with its direct sum. The strengths have both signs, and the sources
// are in clusters of very different sizes.
fn check_map(kernel: pure fn(F64, F64) -> F64) {
  var rng = random.new(2)
  sources = List.filled_by(30_000, k => {
    (center, width) = (0.1 + 0.16 * F64(k % 6), 0.1 * F64(0.25).powi(k % 6))
    (x, y) = (center + width * rng.normal(), center * center + width * rng.normal())
    Source { x, y, strength: rng.normal() }
  })

  pixels =
    List.filled_by(150 * 150, k => Point { x: F64(k % 150) / 150.0, y: F64(k / 150) / 150.0 })
  totals = multipole.sum(sources, pixels, kernel).totals
  expected = multipole.sum_directly(sources, pixels, kernel)
  largest = expected.map(total => total.abs()).max() else panic("the map has pixels")
  for at, total in totals {
    if not total.is_near(expected[at], 1e-6 * largest) {
      panic("pixel {at} got {total}, and should have got {expected[at]}")
    }
  }
}

// Only the passes see a target that isn't checked, so they have to carry an infinity through to it.
fn check_infinite_total() {
  var targets = positions(galaxy(50_000)).map(it => Point { x: it.x + 1e-6, y: it.y })
  sources = galaxy(50_000)
  targets[777] = Point { x: sources[5].x, y: sources[5].y }
  _ = multipole.sum(sources, targets, (dx, dy) => 1.0 / dx.hypot(dy), Options {
    spot_checks: 1,
  }) catch :total_not_finite(777) {
    return
  }

  panic("an infinite total wasn't reported")
}

// This has to come last, since the number of cores can't be raised again.
fn check_one_core() {
  sources = galaxy(50_000)
  on_all_cores = multipole.sum(sources, positions(sources), gravity)
  cores.at_most(1)
  if multipole.sum(sources, positions(sources), gravity) != on_all_cores {
    panic("the answer depends on the number of cores")
  }
}

fn main() {
  check_accuracy(1_000_000, 1e-7)
  check_accuracy(50_000, 1e-12)
  check_lattice()
  check_map(lopsided)
  check_map((dx, dy) => (-5000.0 * (dx * dx + dy * dy)).exp())
  check_infinite_total()
  check_one_core()
}
