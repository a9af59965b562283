// Times the package, and compares the error that it reports with the error at many more targets.
// Its arguments are the number of points and the tolerance.
import math { tau }
import multipole { Count, Options, Point, Source, Tolerance }
import random

type Shape = square | ring | galaxy | towns

fn place(shape: Shape, edit rng: random.Rng) -> Point {
  (u, v) = (rng.float(), rng.float())
  match shape {
    :square => Point { x: u, y: v }
    :ring => Point { x: (tau * u).cos(), y: (tau * u).sin() }
    :galaxy => Point { x: v.powi(4) * (tau * u).cos(), y: v.powi(4) * (tau * u).sin() }

    // Ten thousand places, each shared by many points.
    :towns => Point { x: (100.0 * u).floor() / 100.0, y: (100.0 * v).floor() / 100.0 }
  }
}

fn gravity(dx: F64, dy: F64) -> F64 {
  squared = dx * dx + dy * dy
  if squared == 0.0 { 0.0 } else { 1.0 / squared.sqrt() }
}

fn logarithm(dx: F64, dy: F64) -> F64 {
  squared = dx * dx + dy * dy
  if squared == 0.0 { 0.0 } else { 0.5 * squared.ln() }
}

fn gaussian(dx: F64, dy: F64) -> F64 { (-100.0 * (dx * dx + dy * dy)).exp() }

fn time(name: Str, sources: [Source], kernel: pure fn(F64, F64) -> F64, options: Options) {
  targets = sources.map(source => Point { x: source.x, y: source.y })
  start = Clock.monotonic()
  sums = multipole.sum(sources, targets, kernel, options)
  elapsed = Clock.monotonic() - start

  // The points are in random order, so the first ones are a fair sample.
  sample = targets.first_items(2000)
  expected = multipole.sum_directly(sources, sample, kernel)
  sample_time = Clock.monotonic() - start - elapsed
  direct_seconds = sample_time.float_seconds() * F64(targets.size) / F64(sample.size)
  var miss = 0.0, largest = 0.0
  for k, total in expected {
    miss = max(miss, (sums.totals[k] - total).abs())
    largest = max(largest, total.abs())
  }

  times = "{elapsed.float_seconds().to_fixed(2)} s, directly about {direct_seconds.to_fixed(0)} s"
  reported = (sums.error / options.tolerance).to_fixed(3)
  sampled = (miss / largest / options.tolerance).to_fixed(3)
  errors = "error/tolerance {reported} reported, {sampled} at {sample.size} targets"
  Console.print("{name.pad_end(17)} order {sums.order}; {times}; {errors}")
}

fn parse_arguments() -> (Count, Tolerance)? {
  [count, tolerance] = Env.args() else return none
  (try Count.of(try count.to_int()), try Tolerance.of(try tolerance.to_float()))
}

fn main() -> u8 {
  (count, tolerance) = parse_arguments() else {
    Log.line("usage: bench POINTS TOLERANCE")
    return 2
  }

  options = Options { tolerance }
  for shape in Shape.all {
    var rng = random.new(1)
    sources = List.filled_by(count, _ => {
      Point { x, y } = place(shape, edit rng)
      Source { x, y, strength: rng.normal() }
    })

    time("{shape.name}, 1/r", sources, gravity, options)
    time("{shape.name}, ln r", sources, logarithm, options)
    time("{shape.name}, gaussian", sources, gaussian, options)
  }

  0
}
