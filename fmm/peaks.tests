import ../test/common/kernels { bump, gaussian, gravity, inverse_square }

const square = Bounds { low: Point { x: -1.0, y: -1.0 }, high: Point { x: 1.0, y: 1.0 } }

test "the usual kernels have no narrow peak, and nor has a ring" {
  expect find(square, gravity) == [] and find(square, inverse_square) == []
  expect find(square, gaussian) == [] and find(square, bump) == []
  expect find(square, (dx, dy) => dx.hypot(dy).ln()) == []
  expect find(square, (dx, dy) => dx * gravity(dx, dy).powi(3)) == []
  expect find(square, (dx, dy) => gaussian(0.8 * dx + 0.6 * dy, 0.08 * dy - 0.06 * dx)) == []
  expect find(square, (dx, dy) => gaussian(dx.hypot(dy) - 0.7, 0.0)) == []
  constant = each(0.0, 1.0, F64.nan(), F64.infinity())
  expect find(square, (_, _) => constant) == []
}

test "a peak that's a quarter of a step wide is found, whatever its sign, even on a slope" {
  (x, y, sign) = (each(0.5, 0.5078), each(-0.25, -0.2578), each(1.0, -1.0))
  slope = each(0.0, 0.01)
  [peak] = find(square, (dx, dy) => {
    sign * (slope * (2.0 + dx) + (-((dx - x).hypot(dy - y) / 0.004).powi(2)).exp())
  }) else panic("there's just one peak")

  expect peak.minus(Point { x, y }).reach() < 1e-5
}

test "a kernel that wraps around both ways has a peak at each edge and corner" {
  found = find(square, (dx, dy) => gaussian(dx - dx.round(), dy - dy.round()))
  expect found.size == 8 and found.all(it => it.reach() == 1.0 and (it.x * it.y).abs() % 1.0 == 0.0)
}

test "the scan goes no further than the displacements, and never asks about (0, 0) or a -0" {
  bounds = Bounds {
    low: Point { x: each(-1.0, -0.0, 1.0), y: each(-1.0, -0.0) },
    high: Point { x: 1.0, y: each(0.0, 1.0) },
  }

  expect find(bounds, (dx, dy) => {
    if dx.hypot(dy) == 0.0 or [dx, dy].any(it => it.abs() > 1.0 or it.bits() == F64(-0.0).bits()) {
      panic("the kernel was asked about ({dx}, {dy})")
    }

    gravity(dx, dy)
  }) == []
}
