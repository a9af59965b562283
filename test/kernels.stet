// Runs whole maps with unusual kernels through the built package.
import multipole { Point, Reading }
import ./common/right_maps { check_target, right_map }

// It stands for a kernel that reads a table.
fn up_to_10_km(dx: F64, dy: F64) -> F64 {
  r = dx.hypot(dy)
  if r > 10_000.0 { panic("the kernel was asked about a distance of {r}") }
  (-r / 500.0).exp()
}

fn check_map_grid() {
  readings = List.filled_by(10_000, k => {
    (i, j) = (F64(k % 100), F64(k / 100))
    Reading { x: 500_000.0 + 10.0 * i, y: 4_000_000.0 + 10.0 * j, weight: 1.0, value: i }
  })

  targets = List.filled_by(2500, k => {
    Point { x: 500_005.0 + 20.0 * F64(k % 50), y: 4_000_005.0 + 20.0 * F64(k / 50) }
  })

  map = right_map(readings, targets, up_to_10_km)
  check_target(map, targets, Point { x: 500_005.0, y: 4_000_005.0 }, 37.896263, 2628.7323)
}

fn main() { check_map_grid() }
