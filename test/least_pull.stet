// Runs whole maps whose totals are at or near the least pull through the built package.
import multipole { Options, Point, Reading }
import ./common/right_maps { check_target, right_map }
import ./common/scenes { gaussian, pixels }

// Ten stations, with the same number of readings each.
fn stations(count: Size, weight: F64) -> List<Reading> {
  List.filled_by(count, k => {
    Reading { x: 0.1 + F64(k % 10) / 100.0, y: 0.1, weight, value: F64(k % 10) }
  })
}

fn check_repeated_readings(weight: F64) {
  targets = pixels(200)
  map = right_map(stations(1000, weight), targets, gaussian, Options { least_pull: 0.0 })
  check_target(map, targets, Point { x: 0.1, y: 0.1 }, 1.3023084, 150.33121 * weight / 0.5)
  check_target(map, targets, Point { x: 0.5, y: 0.5 }, 8.9996198, 4.6839698e-138 * weight / 0.5)
}

fn main() {
  check_repeated_readings(0.5)
  check_repeated_readings(1.5)
}
