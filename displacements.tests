// Which displacements a kernel is asked about.
import ./multipole {
  Options, Point, Reading, Source, blend, blend_directly, blend_directly_with_pulls,
  blend_with_pulls, sum, sum_directly,
}
import ./fmm/samples { Shape, readings_in, points_in, sources_in, true_miss, true_pull_error }

// It stands for a kernel that reads a table.
fn up_to(limit: F64, dx: F64, dy: F64) -> F64 {
  r = dx.hypot(dy)
  if r > limit { panic("the kernel was asked about a distance of {r}") }
  (-r / 500.0).exp()
}

const two_stations = [
  Reading { x: 500_000.0, y: 4_000_000.0, weight: 1.0, value: 10.0 },
  Reading { x: 500_400.0, y: 4_000_000.0, weight: 3.0, value: 30.0 },
]

test "a kernel that reads a table can blend points in map-grid meters" {
  (targets, limit) = ([Point { x: 500_200.0, y: 4_000_000.0 }], each(100_000.0, 200.0))
  (blends, pulls) =
    blend_directly_with_pulls(two_stations, targets, (dx, dy) => up_to(limit, dx, dy))
  expect true_miss(blends, [25.0]) < 1e-13 and true_pull_error(pulls, [2.6812802]) < 1e-7
  expect blend_directly(two_stations, targets, (dx, dy) => up_to(limit, dx, dy)) == blends
  expect blend(two_stations, targets, (dx, dy) => up_to(limit, dx, dy)).blends == blends
  fast = blend_with_pulls(two_stations, targets, (dx, dy) => up_to(limit, dx, dy))
  expect fast.blends == blends and fast.pulls == pulls
}

// The points are around a corner that's shared by four leaves, each of which is 524 km wide.
test "it can sum them too, wherever the edges of the boxes fall" {
  sources = sources_in(:square, 400, 1).map(it => {
    Source { ..it, x: 524_188.0 + 200.0 * it.x, y: 3_669_916.0 + 200.0 * it.y }
  })

  (targets, options) =
    (sources.map(it => it.position()), Options { tolerance: 0.01, leaf_size: 128 })
  expect sum(sources, targets, (dx, dy) => up_to(1000.0, dx, dy), options).error <= 0.01
}

// Where a map is, which may be around a corner of boxes that are far larger than it.
type Site { east: i8, north: i8, digits: u8 }

fn Site.place(self, point: Point) -> Point {
  step = F64(2).powi(@digits % 30)
  Point { x: step * F64(@east) - 0.5 + point.x, y: step * F64(@north) - 0.5 + point.y }
}

fn Site.readings(self, shape: Shape, count: Size) -> List<Reading> {
  readings_in(shape, count, 1).map(it => {
    Point { x, y } = @place(it.position())
    Reading { ..it, x, y }
  })
}

fn Site.targets(self, shape: Shape, count: Size) -> List<Point> {
  points_in(shape, count, 2).map(it => @place(it))
}

fn as_sources(readings: [Reading]) -> List<Source> {
  readings.map(it => Source { x: it.x, y: it.y, strength: it.weight })
}

fn only_at(pairs: Set<(u64, u64)>, dx: F64, dy: F64) -> F64 {
  if not pairs.has((dx.bits(), dy.bits())) { panic("no pair is ({dx}, {dy}) apart") }
  1.0
}

test "a version that visits every pair only asks about its pairs and (0, 0)" (
  site: Site,
  shape: Shape,
  reading_count: u8,
  target_count: u8,
) {
  (readings, targets) = (site.readings(shape, reading_count), site.targets(shape, target_count % 4))
  var pairs = Set.of([(u64(0), u64(0))])
  for to in targets {
    for from in readings { pairs.add(((to.x - from.x).bits(), (to.y - from.y).bits())) }
  }

  _ = sum_directly(as_sources(readings), targets, (dx, dy) => only_at(pairs, dx, dy))
  _ = blend_directly(readings, targets, (dx, dy) => only_at(pairs, dx, dy))
  _ = blend_directly_with_pulls(readings, targets, (dx, dy) => only_at(pairs, dx, dy))
}

// A sum's grids can reach 3.6 times as far as the closest pair that they serve.
test "a fast version asks about nothing over four times as long as the farthest pair" (
  site: Site,
  shape: Shape,
  leaf_size: u8,
) {
  set_time_limit(120s)
  (readings, targets) = (site.readings(shape, 320), site.targets(shape, 320))
  var limit = 0.0
  for to in targets {
    for from in readings {
      limit = max(limit, 4.0 * (to.x - from.x).hypot(to.y - from.y))
    }
  }

  options = Options { tolerance: 0.5, spot_checks: 8, leaf_size: Int(leaf_size) + 8 }
  _ = sum(as_sources(readings), targets, (dx, dy) => up_to(limit, dx, dy), options)
  _ = blend(readings, targets, (dx, dy) => up_to(limit, dx, dy), options)
}
