// Runs whole maps with unusual kernels through the built package.
import math { pi, tau }
import multipole { Point, Reading, Source, sum, sum_directly }
import random
import ./common/right_maps { position_of, right_maps }
import ./common/scenes { pixels }

// It stands for a kernel that reads a table.
fn up_to_10_km(dx: F64, dy: F64) -> F64 {
  r = dx.hypot(dy)
  if r > 10_000.0 { panic("the kernel was asked about a distance of {r}") }
  (-r / 500.0).exp()
}

fn check_map_grid() {
  readings = List.filled_by(10_000, k => {
    (i, j) = (F64(k % 100), F64(k / 100))
    Reading { x: 500_000.0 + 10.0 * i, y: 4_000_000.0 + 10.0 * j, weight: 1.0, value: i }
  })

  targets = List.filled_by(2500, k => {
    Point { x: 500_005.0 + 20.0 * F64(k % 50), y: 4_000_005.0 + 20.0 * F64(k / 50) }
  })

  maps = right_maps(readings, targets, up_to_10_km)
  maps.check_target(500_005.0, 4_000_005.0, 37.896263, 2628.7323)
}

fn as_sources(readings: [Reading]) -> List<Source> {
  readings.map(it => Source { x: it.x, y: it.y, strength: it.weight })
}

fn check_totals(totals: [F64], expected: [F64]) {
  largest = expected.map(total => total.abs()).max() else panic("the map has targets")
  for at, total in totals {
    if not total.is_near(expected[at], 1e-6 * largest) {
      panic("target {at} got {total}, and should have got {expected[at]}")
    }
  }
}

// Panics unless the sum is right at every target, or reports a shortfall.
fn check_sum(readings: [Reading], targets: [Point], kernel: pure fn(F64, F64) -> F64) {
  sums = sum(as_sources(readings), targets, kernel) catch :shortfall(_) { return }
  check_totals(sums.totals, sum_directly(as_sources(readings), targets, kernel))
}

// A Gaussian that wraps around in longitude.
fn wrapped(width: F64, dx: F64, dy: F64) -> F64 {
  east = 360.0 / pi * (pi * dx / 360.0).sin()
  (-(east * east + dy * dy) / (width * width)).exp()
}

// Spreads readings evenly over the unit square, in no rows or columns.
fn scattered(count: Size) -> List<Reading> {
  List.filled_by(count, k => {
    (u, v) = (0.7548776662 * F64(k), 0.5698402910 * F64(k))
    Reading { x: u - u.floor(), y: v - v.floor(), weight: 1.0, value: F64(k % 100) }
  })
}

fn world(count: Size) -> List<Reading> {
  scattered(count).map(it => Reading { ..it, x: 360.0 * it.x - 180.0, y: 120.0 * it.y - 60.0 })
}

fn degrees() -> List<Point> {
  List.filled_by(360 * 120, k => Point { x: F64(k % 360) - 179.5, y: F64(k / 360) - 59.5 })
}

fn check_date_line() {
  targets = degrees()
  check_sum(world(2000), targets, (dx, dy) => wrapped(1.0, dx, dy))
  for (count, width, y, value, pull) in [
    (2000, 2.0, -44.5, 29.789713, 1.2262144),
    (10_000, 1.0, -32.5, 70.046655, 0.60354195),
  ] {
    maps = right_maps(world(count), targets, (dx, dy) => wrapped(width, dx, dy))
    maps.check_target(-179.5, y, value, pull)
  }
}

fn unwrapped(dx: F64, dy: F64) -> F64 { (-(dx * dx + dy * dy)).exp() }

// This is README.md's way to sum across the date line.
fn check_repeated_world() {
  (middle, targets) = (as_sources(world(2000)), degrees())
  sources = [0.0, -360.0, 360.0].flat_map(east => middle.map(it => Source { ..it, x: it.x + east }))
  totals = sum(sources, targets, unwrapped).totals
  check_totals(totals, sum_directly(sources, targets, unwrapped))
  check_totals([totals[position_of(targets, -179.5, -27.5)]], [0.65682379])
}

fn check_wrapping_both_ways() {
  maps = right_maps(scattered(5000), pixels(100), (dx, dy) => {
    (-((dx - dx.round()).powi(2) + (dy - dy.round()).powi(2)) / 0.0001).exp()
  })

  maps.check_target(0.0, 0.0, 15.690618, 1.9888274)
  maps.check_target(0.5, 0.0, 24.145804, 1.1780744)
}

// A round Gaussian at any displacement.
data Peak { x: F64, y: F64, width: F64, height: F64 }

fn with_peaks(peaks: [Peak], floor: F64, dx: F64, dy: F64) -> F64 {
  var influence = floor
  for Peak { x, y, width, height } in peaks {
    influence += height * (-((dx - x).powi(2) + (dy - y).powi(2)) / (width * width)).exp()
  }

  influence
}

// Each kernel has a peak at (0, 0) and up to three more, some of which only a few pairs reach.
fn check_drawn_peaks(seed: Int) {
  var rng = random.new(seed)
  readings = List.filled_by(2000, _ => {
    Reading { x: rng.float(), y: rng.float(), weight: rng.normal().exp(), value: rng.float() }
  })

  var peaks: List<Peak> = [Peak { x: 0.0, y: 0.0, width: 0.02, height: 1.0 }]
  for _ in 0..=seed % 3 {
    (x, y) = (2.0 * rng.float() - 1.0, 2.0 * rng.float() - 1.0)
    peaks.push(Peak { x, y, width: 0.003 + 0.01 * rng.float(), height: rng.normal().exp() })
  }

  floor = if seed % 2 == 0 { 0.0 } else { 1.0 }
  check_sum(readings, pixels(70), (dx, dy) => with_peaks(peaks, floor, dx, dy))
  _ = right_maps(readings, pixels(70), (dx, dy) => with_peaks(peaks, floor, dx, dy))
}

// Returns the square of a displacement's length, in units that are `long` along a direction and
// `short` across it.
fn stretched(along: Point, long: F64, short: F64, dx: F64, dy: F64) -> F64 {
  ((along.x * dx + along.y * dy) / long).powi(2) + ((along.x * dy - along.y * dx) / short).powi(2)
}

fn circle() -> List<Reading> {
  List.filled_by(6000, k => {
    angle = tau * F64(k) / 6000.0
    (x, y) = (0.5 + 0.3 * angle.cos(), 0.5 + 0.3 * angle.sin())
    Reading { x, y, weight: 1.0, value: F64(k % 100) }
  })
}

fn check_tilted_gaussians() {
  (targets, along) = (pixels(200), Point { x: 0.8, y: 0.6 })
  for (long, short, x, y, value, pull) in [
    (0.005, 0.0005, 0.5, 0.255, 90.695177, 7.6776129e-111),
    (0.02, 0.002, 0.755, 0.995, 72.540311, 3.7246223e-112),
    (0.005, 0.001, 0.315, 0.38, 66.217893, 4.2322418e-110),
    (0.008, 0.002, 0.885, 0.76, 43.656973, 4.2583606e-184),
  ] {
    maps = right_maps(circle(), targets, (dx, dy) => (-stretched(along, long, short, dx, dy)).exp())
    maps.check_target(x, y, value, pull)
  }
}

type Profile = gaussian | exponential | power | bump | flat_top

fn Profile.at(self, squared: F64) -> F64 {
  match self {
    :gaussian => (-squared).exp()
    :exponential => (-4.0 * squared.sqrt()).exp()
    :power => 1.0 / (1.0 + squared).powi(8)
    :bump => max(1.0 - squared / 100.0, 0.0).powi(4)
    :flat_top => (-squared * squared / 100.0).exp()
  }
}

// Each hump is from 4 to 10 times as long as it's wide, at any tilt. Some are off center,
// and some stand on a floor.
fn check_drawn_hump(seed: Int) {
  var rng = random.new(seed)
  (profile, angle) = (Profile.all[seed % Profile.all.size], pi * rng.float())
  (along, long) = (Point { x: angle.cos(), y: angle.sin() }, 0.004 + 0.02 * rng.float())
  short = long / if seed % 2 == 0 { 10.0 } else { 4.0 + 6.0 * rng.float() }
  (east, floor) = (if seed % 3 == 2 { 0.3 } else { 0.0 }, if seed % 3 == 1 { 1e-12 } else { 0.0 })
  _ = right_maps(
    circle(),
    pixels(70),
    (dx, dy) => floor + profile.at(stretched(along, long, short, dx - east, dy)),
  )
}

fn main() {
  check_map_grid()
  check_date_line()
  check_repeated_world()
  check_wrapping_both_ways()
  for seed in 0..12 { check_drawn_peaks(seed) }
  check_tilted_gaussians()
  for seed in 0..30 { check_drawn_hump(seed) }
}
