// Times a simulation's calls and a map maker's, and compares the error that each reports with the
// error at many more targets. It runs the cases whose names contain its argument, or all of them.
import math { tau }
import multipole { Options, Point, Reading, Source, Sums }
import random

const million = 1_000_000
const softening = 1e-3

type Shape = square | galaxy | clusters

// Returns the place of the source with this number. All but a few fall in the unit square.
fn place(shape: Shape, number: Int, edit rng: random.Rng) -> Point {
  match shape {
    :square => Point { x: rng.float(), y: rng.float() }

    // Half of the stars are within a sixteenth of the radius.
    :galaxy => {
      (radius, angle) = (0.5 * rng.float().powi(4), tau * rng.float())
      Point { x: 0.5 + radius * angle.cos(), y: 0.5 + radius * angle.sin() }
    }

    // The widest cluster is about a thousand times as wide as the narrowest.
    :clusters => {
      var center = random.new(number % 20)
      width = 0.05 * F64(0.7).powi(number % 20)
      Point {
        x: 0.1 + 0.8 * center.float() + width * rng.normal(),
        y: 0.1 + 0.8 * center.float() + width * rng.normal(),
      }
    }
  }
}

fn sources_in(shape: Shape, count: Size) -> List<Source> {
  var rng = random.new(1)
  List.filled_by(count, number => {
    Point { x, y } = place(shape, number, edit rng)
    Source { x, y, strength: (0.5 + rng.float()) / F64(count) }
  })
}

fn positions(sources: [Source]) -> List<Point> { sources.map(it => Point { x: it.x, y: it.y }) }

fn gravity(dx: F64, dy: F64) -> F64 {
  squared = dx * dx + dy * dy
  if squared == 0.0 { 0.0 } else { 1.0 / squared.sqrt() }
}

fn logarithm(dx: F64, dy: F64) -> F64 {
  squared = dx * dx + dy * dy
  if squared == 0.0 { 0.0 } else { 0.5 * squared.ln() }
}

// The part of a softened inverse-square force that's along the first axis.
fn force(along: F64, across: F64) -> F64 {
  squared = along * along + across * across + softening * softening
  -along / (squared * squared.sqrt())
}

fn gaussian(dx: F64, dy: F64) -> F64 { (-5000.0 * (dx * dx + dy * dy)).exp() }

fn is_wanted(name: Str) -> Bool { Env.args().all(word => name.contains("{word}")) }

fn report(name: Str, elapsed: Duration, details: Str) {
  Console.print(
    "{name.pad_end(22)} {(1e3 * elapsed.float_seconds()).to_fixed(2).pad_start(8)} ms  {details}"
  )
}

// Compares the totals with direct sums at a thousand targets.
fn accuracy(
  sums: Sums,
  sources: [Source],
  targets: [Point],
  kernel: pure fn(F64, F64) -> F64,
  tolerance: F64,
) -> Text {
  sample = List.filled_by(1000, k => k * 7919 % targets.size)
  expected = multipole.sum_directly(sources, sample.map(at => targets[at]), kernel)
  var miss = 0.0, largest = 0.0
  for k, total in expected {
    miss = max(miss, (sums.totals[sample[k]] - total).abs())
    largest = max(largest, total.abs())
  }

  (reported, sampled) = (sums.error / tolerance, miss / largest / tolerance)
  "order {sums.order}; error/tolerance {reported.to_fixed(3)} reported, {sampled.to_fixed(3)} sampled"
}

fn time(
  name: Str,
  sources: [Source],
  targets: [Point],
  kernel: pure fn(F64, F64) -> F64,
  options: Options = Options {},
) {
  if not is_wanted(name) { return }
  start = Clock.monotonic()
  sums = multipole.sum(sources, targets, kernel, options)
  elapsed = Clock.monotonic() - start
  report(name, elapsed, accuracy(sums, sources, targets, kernel, options.tolerance))
}

fn time_steps() {
  var bodies = sources_in(:galaxy, 20_000), orders = 0
  start = Clock.monotonic()
  for _ in 0..100 {
    targets = positions(bodies)
    across = multipole.sum(bodies, targets, (dx, dy) => force(dx, dy))
    up = multipole.sum(bodies, targets, (dx, dy) => force(dy, dx))
    for k, edit body in bodies {
      body.x += 1e-12 * across.totals[k] - 1e-3 * (body.y - 0.5)
      body.y += 1e-12 * up.totals[k] + 1e-3 * (body.x - 0.5)
    }

    orders += across.order + up.order
  }

  report("100 steps", Clock.monotonic() - start, "mean order {F64(orders) / 200.0}")
}

fn town_kernel(dx: F64, dy: F64) -> F64 { (-(dx * dx + dy * dy) / 0.0008).exp() }

// Blends 980,000 readings in two towns onto a map that's mostly far from both.
fn time_blend() {
  readings = List.filled_by(980_000, k => {
    (x, y) = (F64(k / 2 % 700) / 7e3, F64(k / 1400) / 7e3)
    if k % 2 == 0 {
      Reading { x: 0.2 + x, y: 0.2 + y, weight: 1.0, value: 10.0 + 100.0 * x }
    } else {
      Reading { x: 0.7 + x, y: 0.6 + y, weight: 1.0, value: 30.0 - 100.0 * y }
    }
  })

  pixels = List.filled_by(160_000, k => Point { x: F64(k % 400) / 400.0, y: F64(k / 400) / 400.0 })
  start = Clock.monotonic()
  map = multipole.blend(readings, pixels, town_kernel)
  report("blend", Clock.monotonic() - start, "order {map.order}; error {map.error}")
  again = Clock.monotonic()
  pulled = multipole.blend_with_pulls(readings, pixels, town_kernel)
  report(
    "blend with pulls",
    Clock.monotonic() - again,
    "order {pulled.order}; error {pulled.pull_error}",
  )
}

fn main() {
  for shape in Shape.all {
    sources = sources_in(shape, million)
    targets = positions(sources)
    time("{shape.name}, 1/r", sources, targets, gravity)
    time("{shape.name}, ln r", sources, targets, logarithm)
    time("{shape.name}, force", sources, targets, force)
    if shape is :clusters {
      time("clusters, ln r, 1e-10", sources, targets, logarithm, Options { tolerance: 1e-10 })
    }
  }

  if is_wanted("map") {
    pixels = List.filled_by(million, k => Point { x: F64(k % 1000) / 1e3, y: F64(k / 1000) / 1e3 })
    time("map", sources_in(:clusters, million), pixels, gaussian)
  }

  if is_wanted("100 steps") { time_steps() }
  if is_wanted("blend") { time_blend() }
}
