import ./fmm/method { Method }
import ./fmm/samples { Shape, plain_totals, points_in, sources_in, true_error }
import ./small_maps { message_of }
import ./test/common/kernels { gentle, gravity }

const origin = Point { x: 0.0, y: 0.0 }
const unit_source = Source { x: 0.0, y: 0.0, strength: 1.0 }

test "a kernel gets the displacement from the source to the target" {
  sources = [Source { x: 1.0, y: 2.0, strength: 3.0 }, Source { x: 0.0, y: 0.0, strength: -1.0 }]
  targets = [Point { x: 5.0, y: 3.0 }, origin]
  expect sum_directly(sources, targets, (dx, dy) => 100.0 * dx + dy) == [700.0, -306.0]
}

test "a direct sum doesn't lose many weak sources beside a strong one" {
  var sources = List.filled(100_000, Source { ..unit_source, strength: 1e-17 })
  sources[0] = unit_source
  expect sum_directly(sources, [origin], (_, _) => 1.0)[0].is_near(1.0 + 1e-12, 1e-14)
}

test "a bad point is refused, and named" {
  bad = each(F64.nan(), F64.infinity(), -2e300)
  point = each(Point { x: bad, y: 0.0 }, Point { x: 0.0, y: bad })
  sources = [unit_source, Source { x: point.x, y: point.y, strength: 1.0 }]
  expect sum_directly(sources, [origin], (_, _) => 1.0) fails :bad_source(1)
  expect sum_directly([unit_source], [origin, origin, point], (_, _) => 1.0) fails :bad_target(2)
  expect sum(sources, [origin], gravity) fails :bad_source(1)
  expect sum([unit_source], [origin, origin, point], gravity) fails :bad_target(2)
}

test "a coordinate may be just 1e300 from 0" {
  edge = each(1e300, -1e300)
  (inside, outside) =
    (Point { x: edge, y: edge }, Point { x: F64.from_bits(edge.bits() + 1), y: 0.0 })
  expect sum([unit_source], [inside], (_, _) => 1.0).totals == [1.0]
  expect sum([unit_source], [outside], (_, _) => 1.0) fails :bad_target(0)
}

test "a strength has to be finite" {
  source = Source { ..unit_source, strength: each(F64.nan(), -F64.infinity()) }
  expect sum_directly([source], [origin], (_, _) => 1.0) fails :bad_source(0)
}

test "a bad source is named before a bad target" {
  sources = [unit_source, Source { x: 4.0, y: 0.0, strength: F64.nan() }]
  targets = [Point { x: F64.nan(), y: 0.0 }]
  message = "source 1 needs a finite strength, and coordinates within 1e300 of 0"
  expect message_of(() => sum(sources, targets, gentle)) == message
  expect message_of(() => sum_directly(sources, targets, gentle)) == message
}

test "a kernel that's infinite for some pair is reported" {
  targets = [Point { x: 1.0, y: 0.0 }, origin]
  expect sum_directly(
    [unit_source],
    targets,
    (dx, dy) => 1.0 / dx.hypot(dy),
  ) fails :total_not_finite(1)
}

test "an infinite total is reported even if that target isn't checked" {
  at = each(3, 150)
  var targets = points_in(:square, 200, 1)
  targets[at] = origin
  expect sum([unit_source], targets, (dx, dy) => 1.0 / dx.hypot(dy), Options {
    spot_checks: 1,
  }) fails :total_not_finite(at)
}

test "so is one at a checked target, or one that only the passes see" {
  (sources, at) = (sources_in(:square, 400, 1), each(3, 150))
  var targets = points_in(:square, 400, 2)
  targets[at] = sources[7].position()
  expect has_many_pairs(sources, targets)
  expect sum(sources, targets, (dx, dy) => 1.0 / dx.hypot(dy), Options {
    tolerance: 1e-2,
    spot_checks: each(1, 400),
  }) fails :total_not_finite(at)
}

test "no sources give zeros, and no targets give nothing" {
  expect sum([], points_in(:square, 100, 1), gravity).totals == List.filled(100, 0.0)
  expect sum(sources_in(:square, 100, 1), [], gravity).totals == []
  expect sum([], [], gravity).error == 0.0
}

test "a few points are summed directly, which meets any tolerance" {
  (sources, targets) = (sources_in(:square, 40, 1), points_in(:square, 200, 2))
  sums = sum(sources, targets, gravity, Options { tolerance: 0.0 })
  expect sums.totals == sum_directly(sources, targets, gravity)
}

// A test that's meant for the passes expects this, so that it can't come to skip them unnoticed.
fn has_many_pairs(sources: [Source], targets: [Point]) -> Bool {
  F64(sources.size * targets.size) > few_pairs
}

test "the passes take over just after 100,000 pairs" {
  (sources, targets) = (sources_in(:square, 250, 1), points_in(:square, 401, 2))
  options = Options { tolerance: 1e-3, leaf_size: 16 }
  expected = sum_directly(sources, targets, gravity)
  expect sum(sources, targets[..400], gravity, options).totals == expected[..400]
  expect 1e-9 < true_error(sum(sources, targets, gravity, options).totals, expected) <= 1e-3
}

test "the passes cope with a few sources, or a few targets" {
  (source_count, target_count) = each((5, 20_001), (20_001, 5))
  (sources, targets) = (sources_in(:square, source_count, 1), points_in(:square, target_count, 2))
  expect has_many_pairs(sources, targets)
  sums = sum(sources, targets, gravity, Options { tolerance: 1e-3 })
  expect true_error(sums.totals, plain_totals(sources, targets, gravity)) <= 1e-3
}

type Kernel = inverse_distance | logarithm | electric_field | gaussian | thin_plate

fn Kernel.at(self, dx: F64, dy: F64) -> F64 {
  squared = dx * dx + dy * dy
  if self is :gaussian { return (-20.0 * squared).exp() }
  if squared == 0.0 { return 0.0 }
  match self {
    :logarithm => 0.5 * squared.ln()
    :electric_field => dx / squared
    :thin_plate => squared * squared.ln()
    else => gravity(dx, dy)
  }
}

test "the usual kernels meet the tolerance at every target, and not just the checked ones" {
  (kernel, shape) = (each(Kernel.all), each(Shape.all))
  sources = sources_in(shape, 500, 1)
  targets = sources.map(source => source.position())
  expect has_many_pairs(sources, targets)
  options = Options { tolerance: 1e-3, spot_checks: 32, leaf_size: 16 }
  sums = sum(sources, targets, (dx, dy) => kernel.at(dx, dy), options)
  expected = plain_totals(sources, targets, (dx, dy) => kernel.at(dx, dy))
  expect sums.error <= 1e-3 and true_error(sums.totals, expected) <= 1e-3
}

// This is odd across and even up, until a weight spoils one symmetry or both.
fn tilted(dx: F64, dy: F64, across: F64, up: F64) -> F64 {
  (dx + across * dx * dx + up * dx * dy) * gravity(dx, dy).powi(2)
}

// Returns the mirrors and signs with which a whole level's matrices are shared, at an order.
fn mirrors_in(
  sources: [Source],
  targets: [Point],
  kernel: pure fn(F64, F64) -> F64,
  order: Order,
  leaf_size: Count,
) -> Text {
  layout = Layout.new(sources, targets, leaf_size)
  shared = Method.new(layout, Accuracy { order, precision: method.precision_at(order) }, kernel)
  uses = shared.transfers.flat_map(level => level.flat_map(transfer => transfer.uses[1..]))
  Set.of(uses.map(use => "{use.mirror.name} {use.sign}")).keys().sorted().join(", ")
}

test "a whole sum is right with each kind of shared mirror matrix, and with none" {
  (across, up, mirrors) = each(
    (0.0, 0.0, "across -1, both -1, up 1"),
    (0.5, 0.0, "up 1"),
    (0.0, 0.5, "across -1"),
    (0.5, 0.5, ""),
  )

  (sources, targets) = (sources_in(:square, 700, 1), points_in(:square, 700, 2))
  options = Options { tolerance: 1e-4, leaf_size: 8 }
  sums = sum(sources, targets, (dx, dy) => tilted(dx, dy, across, up), options)
  expected = plain_totals(sources, targets, (dx, dy) => tilted(dx, dy, across, up))
  expect sums.order == first_order(options) and 1e-12 < true_error(sums.totals, expected) <= 1e-4
  expect mirrors_in(sources, targets, (dx, dy) => tilted(dx, dy, across, up), sums.order, 8)
    == mirrors
}

// Scaling the strengths by a power of two changes no rounding in double precision. But singles
// can't hold such huge ones, so any difference in the totals comes from using them.
test "a whole sum uses single precision, which costs it almost nothing" {
  (sources, targets) = (sources_in(:square, 1500, 1), points_in(:square, 1500, 2))
  (kernel, options) = (each(Kernel.inverse_distance, :electric_field), Options { leaf_size: 16 })
  runs = [0, 400, 500].map(exponent => {
    scaled = sources.map(it => Source { ..it, strength: it.strength.ldexp(exponent) })
    sums = sum(scaled, targets, (dx, dy) => kernel.at(dx, dy), options)
    expect sums.order == first_order(options)
    sums.totals.map(total => total.ldexp(-exponent))
  })

  (usual, huge, huger) = (runs[0], runs[1], runs[2])
  expect huge == huger
  expect 0.0 < true_error(usual, huge) < 1e-8
  expect true_error(usual, plain_totals(sources, targets, (dx, dy) => kernel.at(dx, dy))) <= 1e-6
}

test "the size of the coordinates doesn't matter" {
  size = each(1e-280, 1e-9, 1e9, points.max_coordinate)
  sources = sources_in(:ring, 600, 1).map(it => Source { ..it, x: it.x * size, y: it.y * size })
  targets = points_in(:line, 600, 2).map(it => Point { x: it.x * size, y: it.y * size })
  sums =
    sum(sources, targets, (dx, dy) => gravity(dx / size, dy / size), Options { tolerance: 1e-3 })
  expected = plain_totals(sources, targets, (dx, dy) => gravity(dx / size, dy / size))
  expect 1e-12 < true_error(sums.totals, expected) <= 1e-3
}

fn wave(dx: F64, dy: F64) -> F64 { (25.0 * dx + 10.0 * dy).cos() }

// The error that the answer should report, from its own totals and the targets that it checked.
fn remeasured(sums: Sums, expected: [F64]) -> F64 {
  true_error(sums.checked.map(at => sums.totals[at]), sums.checked.map(at => expected[at]))
}

test "the order is raised when a spot check misses" {
  (sources, targets) = (sources_in(:square, 1500, 1), points_in(:square, 1500, 2))
  options = Options { tolerance: 1e-2 }
  sums = sum(sources, targets, wave, options)
  expect sums.order > first_order(options)
  expect 1e-9 < sums.error <= 1e-2
  expect sums.error.is_near(remeasured(sums, plain_totals(sources, targets, wave)), 1e-12)
}

fn shortfall_of(
  sources: [Source],
  targets: [Point],
  kernel: pure fn(F64, F64) -> F64,
  options: Options,
) -> Sums {
  _ = sum(sources, targets, kernel, options) catch :shortfall(best) { return best }
  panic("the tolerance was met")
}

test "a shortfall is reported with the closest answer and its true error" {
  (sources, targets) = (sources_in(:square, 800, 1), points_in(:square, 800, 2))
  best = shortfall_of(sources, targets, wave, Options { tolerance: 1e-2, max_order: 5 })
  expect best.order == 5 and best.error > 1e-2
  expect best.error.is_near(remeasured(best, plain_totals(sources, targets, wave)), 1e-12)
  expect "{Problem.shortfall(best)}".contains("max_order")
}

test "a narrow pass raises the order if it can, and is accepted if it can't" {
  (sources, targets) = (sources_in(:square, 800, 1), points_in(:square, 800, 2))
  tolerance = shortfall_of(sources, targets, wave, Options { tolerance: 0.0, max_order: 6 }).error
  expect sum(sources, targets, wave, Options { tolerance, max_order: 6 }).error == tolerance
  expect sum(sources, targets, wave, Options { tolerance }).error <= tolerance / 4.0
}

test "a kernel with a jump doesn't pass for a smooth one" {
  (sources, targets) = (sources_in(:square, 1500, 1), points_in(:square, 1500, 2))
  options = Options { tolerance: 1e-3, max_order: 7 }
  expect sum(
    sources,
    targets,
    (dx, dy) => F64(Int(dx * dx + dy * dy < 0.3)),
    options,
  ) fails :shortfall(_)
}

fn field_across(dx: F64, dy: F64) -> F64 { Kernel.electric_field.at(dx, dy) }

test "totals that cancel need an absolute tolerance" {
  // Inside a charged ring there's no field.
  sources = List.filled_by(600, k => {
    angle = F64(k).to_radians() * 0.6
    Source { x: 2.0 * angle.cos(), y: 2.0 * angle.sin(), strength: 1.0 / 600.0 }
  })

  targets = points_in(:square, 600, 1)
  options = Options { tolerance: 1e-3, max_order: 6 }
  expect sum(sources, targets, field_across, options) fails :shortfall(_)
  sums = sum(sources, targets, field_across, Options { ..options, absolute_tolerance: 1e-4 })
  expect sums.absolute_error <= 1e-4 and sums.totals.all(total => total.abs() <= 1e-4)
}

test "a loose absolute tolerance keeps the order from being raised" {
  (sources, targets) = (sources_in(:square, 800, 1), points_in(:square, 800, 2))
  options = Options { tolerance: 1e-2, absolute_tolerance: 1e6 }
  sums = sum(sources, targets, wave, options)
  expect sums.order == first_order(options) and sums.error > 1e-2
}

test "a pile of points at one place doesn't take quadratic time" {
  sources = List.filled(50_000, unit_source) + [Source { x: 1.0, y: 0.0, strength: 2.0 }]
  targets = sources.map(source => source.position())
  options = Options { tolerance: 1e-2, spot_checks: 2 }
  totals = sum(sources, targets, (dx, _) => 1.0 + dx, options).totals
  expect totals[..50_000].all(total => total.is_near(50_000.0, 1e-6))
  expect totals[50_000].is_near(100_002.0, 1e-6)
}

test "nor does a pile with a point beside it that no box can part from it" {
  sources = List.filled(20_000, unit_source)
    + [Source { x: 1e-30, y: 0.0, strength: 1.0 }, Source { x: 1.0, y: 0.0, strength: 0.0 }]
  targets = sources.map(source => source.position())
  options = Options { tolerance: 1e-2, spot_checks: 2 }
  totals = sum(sources, targets, (dx, _) => F64(Int(dx.abs() < 1e-31)), options).totals
  expect totals[..20_000].all(total => total == 20_000.0) and totals[20_000] == 1.0
}

// This is smooth away from (0, 0), but there it's 1 for a dx of 0 and -1 for a dx of -0.
fn bearing(dx: F64, dy: F64) -> F64 { dy.atan2(dx).cos() }

// Rounding a small negative number gives -0, so a pile on an axis often has both zeros.
test "a pile that has both 0 and -0 gets the totals of a direct sum" {
  pile = List.filled_by(100, k => Source { ..unit_source, x: if k % 2 == 0 { 0.0 } else { -0.0 } })
  sources = pile + sources_in(:square, 300, 1)
  targets = sources.map(source => source.position())
  expect has_many_pairs(sources, targets)
  sums = sum(sources, targets, bearing, Options { tolerance: 1e-3, spot_checks: 1 })
  expect true_error(sums.totals, sum_directly(sources, targets, bearing)) <= 1e-3
}

// Three towns, each of which is 0.01 wide.
fn towns(seed: Int) -> List<Source> {
  (corners, homes) = (points_in(:square, 3, seed), points_in(:square, 150, 1))
  List.filled_by(homes.size, k => {
    (corner, home) = (corners[k % 3], homes[k])
    Source { x: corner.x + 0.01 * home.x, y: corner.y + 0.01 * home.y, strength: 1.0 }
  })
}

fn blur(dx: F64, dy: F64) -> F64 { (-2e4 * (dx * dx + dy * dy)).exp() }

test "a map that's blank almost everywhere is checked where it isn't" {
  sources = towns(each(0, 1))
  pixels = List.filled_by(10_000, k => Point { x: F64(k % 100) / 100.0, y: F64(k / 100) / 100.0 })
  sums = sum(sources, pixels, blur, Options { tolerance: 1e-3, max_order: 8, spot_checks: 32 })
  expected = plain_totals(sources, pixels, blur)
  expect true_error(sums.totals, expected) <= 1e-3
  expect sums.checked.any(at => expected[at] > 1.0)
}

// It's somewhere on a map that's 32 pixels wide.
type Lamp { x: u8, y: u8, strength: i8 }
type Lamps = List<Lamp> where 1 <= it.size <= 40

test "some check is within two pixels of the strongest source" (lamps: Lamps, checks: u8) {
  sources = lamps.map(lamp => {
    Source { x: F64(lamp.x) / 8.3, y: F64(lamp.y) / 8.3, strength: F64(lamp.strength) }
  })

  pixels = List.filled_by(32 * 32, k => Point { x: F64(k % 32), y: F64(k / 32) })
  checked = sum(sources, pixels, (_, _) => 1.0, Options { spot_checks: Int(checks) + 4 }).checked
  strongest = sources.filter(it => sources.all(other => it.strength.abs() >= other.strength.abs()))
  expect strongest.any(source => {
    checked.any(at => (pixels[at].x - source.x).hypot(pixels[at].y - source.y) < 2.0)
  })
}

// Returns the message of a sum whose true totals are finite, but that fails anyway.
fn overflow_message(sources: [Source], kernel: pure fn(F64, F64) -> F64) -> Text {
  targets = sources.map(source => source.position())
  expect sum_directly(sources, targets, kernel).all(total => total.is_finite())
  _ = sum(sources, targets, kernel, Options { tolerance: 1e-2 }) catch problem {
    expect problem is :total_not_finite(_)
    return "{problem}"
  }

  panic("the sum succeeded")
}

test "a total that only the summaries spoil is refused, and the message gives that cause" {
  sources =
    points_in(:square, 600, 1).map(it => Source { ..unit_source, x: it.x + 0.1, y: it.y + 0.1 })
  huge = sources.map(source => Source { ..source, strength: 1e308 })
  expect overflow_message(huge, (_, _) => 1e-100).contains("strengths")

  // No pair is 2 apart, but the corners of their boxes are.
  expect overflow_message(sources, (dx, dy) => (4.0 - dx * dx - dy * dy).sqrt()).contains("beyond")
}
