// The sets of points, and the plain models, that the tests share.
import math { tau }
import random
import ./points { Point, Reading, Source }

pub type Shape = square | ring | line | lattice | clusters | outlier | far_away | few_places

pub fn points_in(shape: Shape, count: Size, seed: Int) -> List<Point> {
  var rng = random.new(seed)
  List.filled_by(count, index => {
    (u, v) = (rng.float(), rng.float())
    match shape {
      :square => Point { x: u, y: v }
      :ring => Point { x: (tau * u).cos(), y: (tau * u).sin() }
      :line => Point { x: 2.0 * u - 1.0, y: 0.0 }

      // Many of these lie on the edges of boxes.
      :lattice => Point { x: F64(index % 32 - 16) / 16.0, y: F64(index / 32 - 16) / 16.0 }
      :clusters => {
        cluster = index % 4
        spread = F64(0.03).powi(cluster)
        Point { x: 0.2 * F64(cluster) + spread * u, y: spread * v - 0.3 * F64(cluster) }
      }
      :outlier => if index == 0 { Point { x: -1e6, y: 3e5 } } else { Point { x: u, y: v } }
      :far_away => Point { x: 1e12 + u, y: v - 1e12 }
      :few_places => Point { x: (3.0 * u).floor() / 3.0, y: (2.0 * v).floor() }
    }
  })
}

// The strengths have both signs, so much of each total cancels.
pub fn sources_in(shape: Shape, count: Size, seed: Int) -> List<Source> {
  var rng = random.stream(seed, 1)
  points_in(shape, count, seed).map(Point { x, y } => Source { x, y, strength: rng.normal() })
}

// The plainest way to get the totals, which shares no code with the package.
pub fn plain_totals(sources: [Source], targets: [Point], kernel: fn(F64, F64) -> F64) -> List<F64> {
  targets.map(target => {
    var total = 0.0
    for source in sources {
      total += source.strength * kernel(target.x - source.x, target.y - source.y)
    }

    total
  })
}

// The largest miss at any target, as a fraction of the largest true total.
pub fn true_error(totals: [F64], expected: [F64]) -> F64 {
  require totals.size == expected.size

  var miss = 0.0, largest = 0.0
  for k, total in totals {
    miss = max(miss, (total - expected[k]).abs())
    largest = max(largest, expected[k].abs())
  }

  if miss == 0.0 { 0.0 } else { miss / largest }
}

// The values are from 0 to 1, so a miss is about the same as an error.
pub fn readings_in(shape: Shape, count: Size, seed: Int) -> List<Reading> {
  var rng = random.stream(seed, 1)
  points_in(shape, count, seed).map(Point { x, y } => {
    Reading { x, y, weight: rng.normal().exp(), value: rng.float() }
  })
}

// The plainest way to get the blends, which shares no code with the package.
pub fn plain_blends(
  readings: [Reading],
  targets: [Point],
  kernel: fn(F64, F64) -> F64,
  least_pull: F64 = 1e-200,
) -> List<F64?> {
  targets.map(target => {
    var total = 0.0, sum = 0.0, weight_here = 0.0, sum_here = 0.0
    for Reading { x, y, weight, value } in readings {
      if weight == 0.0 { continue }
      pull = weight * kernel(target.x - x, target.y - y)
      (total, sum) = (total + pull, sum + pull * value)
      if x == target.x and y == target.y {
        (weight_here, sum_here) = (weight_here + weight, sum_here + weight * value)
      }
    }

    if weight_here > 0.0 and not kernel(0.0, 0.0).is_finite() {
      return some(sum_here / weight_here)
    }

    if total == 0.0 or total < least_pull { none } else { some(sum / total) }
  })
}

// The largest miss at any target, which is infinite if only one of the two has a blend.
pub fn true_miss(blends: [F64?], expected: [F64?]) -> F64 {
  require blends.size == expected.size

  var miss = 0.0
  for k, blend in blends {
    if (blend is none) != (expected[k] is none) { return F64.infinity() }
    if blend is some(a) and expected[k] is some(b) { miss = max(miss, (a - b).abs()) }
  }

  miss
}

// The plainest way to get the pulls, which shares no code with the package.
pub fn plain_pulls(
  readings: [Reading],
  targets: [Point],
  kernel: fn(F64, F64) -> F64,
  least_pull: F64 = 1e-200,
) -> List<F64> {
  sources = readings
    .filter(it => it.weight > 0.0)
    .map(it => { Source { x: it.x, y: it.y, strength: it.weight } })

  plain_totals(sources, targets, kernel).map(total => if total < least_pull { 0.0 } else { total })
}

// The largest miss at any target, as a fraction of that target's own true pull.
pub fn true_pull_error(pulls: [F64], expected: [F64]) -> F64 {
  require pulls.size == expected.size

  var error = 0.0
  for k, pull in pulls {
    if pull != expected[k] { error = max(error, (pull - expected[k]).abs() / expected[k]) }
  }

  error
}
