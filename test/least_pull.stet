// Runs whole maps whose totals are at or near the least pull through the built package.
import multipole { Options, Point, Pull, Reading }
import ./common/kernels { gaussian }
import ./common/right_maps { check, right_maps }
import ./common/scenes { pixels, towns }

// Ten stations, with the same number of readings each.
fn stations(count: Size, weight: F64) -> List<Reading> {
  List.filled_by(count, k => {
    Reading { x: 0.1 + F64(k % 10) / 100.0, y: 0.1, weight, value: F64(k % 10) }
  })
}

fn check_repeated_readings(weight: F64) {
  maps = right_maps(stations(1000, weight), pixels(200), gaussian, Options { least_pull: 0.0 })
  maps.check_target(0.1, 0.1, 1.3023084, 150.33121 * weight / 0.5)
  maps.check_target(0.5, 0.5, 8.9996198, 4.6839698e-138 * weight / 0.5)
}

fn within(squared_radius: F64, dx: F64, dy: F64) -> F64 {
  if dx * dx + dy * dy < squared_radius { 1.0 } else { 0.0 }
}

// Counts the 10,000 readings of one town, and returns the pixels that get a blend.
fn counted_pixels(squared_radius: F64, least_pull: Pull) -> List<Point> {
  (town, targets) = (towns(100).filter(it => it.x < 0.5), pixels(200))
  options = Options { least_pull }
  map = right_maps(town, targets, (dx, dy) => within(squared_radius, dx, dy), options).fast
  var blended = List<Point>()
  for at, found in map.blends {
    value = found else continue
    check(value.is_near(14.95, 1e-9) and map.pulls[at].is_near(1e4, 1e-6), "the whole town's blend")
    blended.push(targets[at])
  }

  blended
}

fn check_ties() {
  in_reach = counted_pixels(0.25, 10_000.0)
  check(in_reach.size == 16_827 and in_reach.has(Point { x: 0.5, y: 0.5 }), "16,827 blends")
  check(counted_pixels(F64.infinity(), 10_000.0).size == 40_000, "a blend at every pixel")
  check(counted_pixels(F64.infinity(), 10_001.0).is_empty(), "no blend")
}

fn main() {
  check_ties()
  check_repeated_readings(0.5)
  check_repeated_readings(1.5)
}
