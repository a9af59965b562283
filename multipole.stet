// Adds up the influence of many sources on many targets in the plane.
//
// A kernel gives the influence of a source of strength 1, from the displacement (dx, dy) that leads
// from the source to the target. It's asked about (0, 0) if a source and a target coincide.

pub module

import parallel
import ./fmm/direct
import ./fmm/points

pub type Point = points.Point
pub type Source = points.Source

// Each number is a position in the list of sources or of targets.
pub type Problem = bad_source(Int) | bad_target(Int) | total_not_finite(Int)

Problem is Shown {
  fn text(self) -> Text {
    match self {
      :bad_source(i) => "source {i} needs a finite strength, and coordinates within 1e300 of 0"
      :bad_target(i) => "target {i} needs coordinates within 1e300 of 0"
      :total_not_finite(i) =>
        "the total for target {i} isn't finite (is the kernel infinite where two points coincide?)"
    }
  }
}

// Returns each target's total by visiting every pair, in time that grows as sources × targets.
pub fn sum_directly(
  sources: [Source],
  targets: [Point],
  kernel: pure fn(F64, F64) -> F64,
) -> List<F64> fails Problem {
  check_points(sources, targets)
  totals = parallel.map(targets, target => direct.careful_total(sources, target, kernel))
  check_totals(totals)
  totals
}

fn check_points(sources: [Source], targets: [Point]) fails Problem {
  if sources.find_where(source => not source.is_valid()) is some(i) { fail :bad_source(i) }
  if targets.find_where(target => not target.is_valid()) is some(i) { fail :bad_target(i) }
}

fn check_totals(totals: [F64]) fails Problem {
  if totals.find_where(total => not total.is_finite()) is some(i) { fail :total_not_finite(i) }
}
