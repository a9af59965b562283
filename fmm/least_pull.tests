// Which targets get a blend, when their totals are at or near the least pull.
import math
import ../multipole { Options, Point, Reading, blend_directly_with_pulls, blend_with_pulls }
import ./samples { points_in, true_miss, true_pull_error }

// This lets the tests of a walk hold it to totals that are too faint for any blend.
pub const no_least_pull = LeastPull { threshold: 0.0, tolerance: 0.0 }

const origin = [Point { x: 0.0, y: 0.0 }]

test "a total below 1e-308 gets no blend, whatever the least pull is" {
  readings = [Reading { x: 1.0, y: 0.0, weight: 1.0, value: 10.0 }]
  options = Options { least_pull: each(0.0, 5e-324, 1e-308) }
  (pull, expected) = each((5e-324, 0.0), (F64(1e-308).nextafter(0.0), 0.0), (1e-308, 1e-308))
  fast = blend_with_pulls(readings, origin, (_, _) => pull, options)
  expect fast.pulls == [expected] and (fast.blends == [none]) == (expected == 0.0)
  expect blend_directly_with_pulls(readings, origin, (_, _) => pull, options)
    == (fast.blends, fast.pulls)
}

// The float 0.1 is a little over a tenth, but adding these up in turn gives less than 100.
test "a thousand pulls of a tenth reach a least pull of 100" {
  readings = List.filled(1000, Reading { x: 1.0, y: 0.0, weight: 0.1, value: 10.0 })
  options = Options { least_pull: 100.0 }
  expect blend_directly_with_pulls(readings, origin, (_, _) => 1.0, options) == ([10.0], [100.0])
}

// Some readings of one weight, which are at one place or close together.
type Station { is_pile: Bool, weight: u8, weight_digits: i8 }
type Stations = List<Station> where 1 <= it.size <= 3

fn readings_at(stations: [Station], count: Size) -> List<Reading> {
  List.filled_by(count, k => {
    (number, station) = (F64(k % stations.size), stations[k % stations.size])
    Reading {
      x: number + if station.is_pile { 0.0 } else { 1e-4 * F64(k) },
      y: 0.0,
      weight: 0.1 * (F64(station.weight) + 1.0) * F64(10).powi(station.weight_digits / 8),
      value: number,
    }
  })
}

// This only depends on dy, and passes through every size from 1e-283 down to 0 along the column.
fn fading(_dx: F64, dy: F64) -> F64 { (-650.0 - dy).exp() }

const column = List.filled_by(101, k => Point { x: 0.0, y: F64(k) })

test "both versions agree however faint the pulls are" (stations: Stations, is_tight: Bool) {
  set_time_limit(120s)
  readings = readings_at(stations, 1000)
  options = Options {
    tolerance: if is_tight { 1e-13 } else { 1e-3 },
    least_pull: 0.0,
    spot_checks: 8,
  }

  (blends, pulls) = blend_directly_with_pulls(readings, column, fading, options)
  fast = blend_with_pulls(readings, column, fading, options)
  expect true_miss(fast.blends, blends) <= options.tolerance * F64(stations.size - 1)
  expect true_pull_error(fast.pulls, pulls) <= options.tolerance
}

type Kernel = constant | disk | gentle

fn Kernel.at(self, dx: F64, dy: F64) -> F64 {
  squared = dx * dx + dy * dy
  match self {
    :constant => 1.0
    :disk => F64(Int(squared < 0.5))
    :gentle => 1.0 / (0.01 + squared)
  }
}

// The least pull is some target's own total, or is that many times as great.
table Gap | factor: F64 {
  tie     | 1.0
  hair    | 1.000_000_000_1
  wide    | 1.01
}

test "a total that reaches the least pull gets a blend, and one that's well below gets none" (
  kernel: Kernel,
  weight: u8,
  gap: Gap,
  tied: u8,
  digits: u8,
) {
  set_time_limit(120s)
  readings = points_in(:square, 1000, 1).map(it => {
    Reading { x: 0.2 * it.x, y: 0.2 * it.y, weight: 0.1 * (F64(weight) + 1.0), value: 1.0 }
  })

  targets = points_in(:square, 101, 2)
  totals = targets.map(to => {
    math.exact_sum(readings.map(from => from.weight * kernel.at(to.x - from.x, to.y - from.y)))
  })

  (least_pull, tolerance) = (gap.factor * totals[tied % 101], F64(0.1).powi(digits % 12 + 1))
  options = Options { least_pull, tolerance, spot_checks: 2 }
  fast = blend_with_pulls(readings, targets, (dx, dy) => kernel.at(dx, dy), options)
  (_, direct) = blend_directly_with_pulls(readings, targets, (dx, dy) => kernel.at(dx, dy), options)
  for at, total in totals {
    for pull in [fast.pulls[at], direct[at]] {
      if total > 0.0 and total >= least_pull { expect pull > 0.0 }
      if total < (1.0 - tolerance) * least_pull { expect pull == 0.0 }
      expect pull == 0.0 or (pull >= least_pull and pull.is_near(total, tolerance * total))
    }
  }
}
