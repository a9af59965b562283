// The readings, targets and helpers that the tests of blends share.
import ./fmm/samples { points_in, readings_in }
import ./multipole {
  Options, Point, Reading, blend, blend_directly, blend_directly_with_pulls, blend_with_pulls,
}

pub fn on_axis(xs: [F64]) -> List<Point> { xs.map(x => Point { x, y: 0.0 }) }

pub fn reading(x: F64, weight: F64, value: F64) -> Reading { Reading { x, y: 0.0, weight, value } }

pub const pair = [reading(0.0, 1.0, 10.0), reading(4.0, 3.0, 30.0)]

// With these there are too many pairs to visit, so summaries are used.
pub const town =
  readings_in(:square, 600, 1).map(it => Reading { ..it, x: 0.1 * it.x, y: 0.1 * it.y })

pub const map = points_in(:square, 200, 2)
pub const loose = Options { tolerance: 1e-3, spot_checks: 16 }

// Returns the blends and the pulls, or fails, once all four versions are seen to do just the same.
// They only do if there are few enough pairs for the fast ones to visit them all.
pub fn all_four(
  readings: [Reading],
  targets: [Point],
  kernel: pure fn(F64, F64) -> F64,
  options: Options = Options {},
) -> (List<F64?>, List<F64>) {
  (blends, pulls) = blend_directly_with_pulls(readings, targets, kernel, options) catch problem {
    message = some("{problem}")
    expect message_of(() => blend_with_pulls(readings, targets, kernel, options)) == message
    expect message_of(() => blend_directly(readings, targets, kernel, options)) == message
    expect message_of(() => blend(readings, targets, kernel, options)) == message
    fail problem
  }

  {
    expect blend_directly(readings, targets, kernel, options) == blends
    plain = blend(readings, targets, kernel, options)
    expect plain.blends == blends and plain.error == 0.0 and plain.absolute_error == 0.0
    fast = blend_with_pulls(readings, targets, kernel, options)
    expect fast.blends == blends and fast.error == 0.0 and fast.absolute_error == 0.0
    expect fast.pulls == pulls and fast.pull_error == 0.0
  } catch problem {
    panic("only some versions failed: {problem}")
  }

  (blends, pulls)
}

// Returns what a call fails with, in words, or none if it succeeds.
pub fn message_of<T, E: Shown>(call: fn() -> T fails E) -> Text? {
  _ = call() catch problem { return "{problem}" }
  none
}
