// Which displacements a kernel is asked about.
import multipole {
  Options, Point, Reading, Source, blend, blend_directly, blend_directly_with_pulls,
  blend_with_pulls, sum,
}
import ../fmm/samples { sources_in, true_miss, true_pull_error }

// It stands for a kernel that reads a table.
fn up_to(limit: F64, dx: F64, dy: F64) -> F64 {
  r = dx.hypot(dy)
  if r > limit { panic("the kernel was asked about a distance of {r}") }
  (-r / 500.0).exp()
}

const two_stations = [
  Reading { x: 500_000.0, y: 4_000_000.0, weight: 1.0, value: 10.0 },
  Reading { x: 500_400.0, y: 4_000_000.0, weight: 3.0, value: 30.0 },
]

test "a kernel that reads a table can blend points in map-grid meters" {
  (targets, limit) = ([Point { x: 500_200.0, y: 4_000_000.0 }], each(100_000.0, 200.0))
  (blends, pulls) =
    blend_directly_with_pulls(two_stations, targets, (dx, dy) => up_to(limit, dx, dy))
  expect true_miss(blends, [25.0]) < 1e-13 and true_pull_error(pulls, [2.6812802]) < 1e-7
  expect blend_directly(two_stations, targets, (dx, dy) => up_to(limit, dx, dy)) == blends
  expect blend(two_stations, targets, (dx, dy) => up_to(limit, dx, dy)).blends == blends
  fast = blend_with_pulls(two_stations, targets, (dx, dy) => up_to(limit, dx, dy))
  expect fast.blends == blends and fast.pulls == pulls
}

// The points are around a corner that's shared by four leaves, each of which is 524 km wide.
test "it can sum them too, wherever the edges of the boxes fall" {
  sources = sources_in(:square, 400, 1).map(it => {
    Source { ..it, x: 524_188.0 + 200.0 * it.x, y: 3_669_916.0 + 200.0 * it.y }
  })

  (targets, options) =
    (sources.map(it => it.position()), Options { tolerance: 0.01, leaf_size: 128 })
  expect sum(sources, targets, (dx, dy) => up_to(1000.0, dx, dy), options).error <= 0.01
}
