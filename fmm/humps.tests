import ./points { Source }
import ./samples { points_in }
import ../test/common/kernels { gaussian }

fn humps_of(kernel: pure fn(F64, F64) -> F64) -> List<Hump> {
  places = points_in(:square, 200, 1)
  find(Layout.new(places.map(it => Source { x: it.x, y: it.y, strength: 1.0 }), places, 8), kernel)
}

// It's ten times as long as it's wide.
fn tilted(angle: F64, dx: F64, dy: F64) -> F64 {
  gaussian(dx * angle.cos() + dy * angle.sin(), 10.0 * (dy * angle.cos() - dx * angle.sin()))
}

test "no point on a box's edge is higher than a tilted hump's highest" (
  degrees: u8,
  column: i8,
  row: i8,
) {
  (angle, width) = (F64(degrees).to_radians(), 0.125)
  low = Point { x: F64(column) / 300.0, y: F64(row) / 300.0 }
  box = Bounds { low, high: low.plus(Point { x: width, y: width }) }
  [hump] = humps_of((dx, dy) => tilted(angle, dx, dy)) else panic("there's just one hump")
  highest = hump.highest_in(box, (dx, dy) => tilted(angle, dx, dy))
  for k in 0..=500 {
    step = width * F64(k) / 500.0
    for (x, y) in [(step, 0.0), (step, width), (0.0, step), (width, step)] {
      expect tilted(angle, low.x + x, low.y + y) <= 1.01 * highest + 1e-308
    }
  }
}

test "a round hump's crests lie along the axes, so they take no more samples" {
  [hump] = humps_of(gaussian) else panic("there's just one hump")
  expect hump.slopes.all(slopes => not slopes.is_empty() and slopes.all(slope => slope == 0.0))
}
