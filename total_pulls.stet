// Blends for a caller who wants each target's total pull too. They have types of their own, since a
// new field or case in those of `blend` would break the patterns in programs that use it.
part of multipole

// The fields that `Blends` has too mean just what they do there.
pub data BlendsWithPulls {
  blends: List<F64?>,
  // One for each target, in the targets' order. It's 0 where there's no blend, and infinite at a
  // reading's very place if the kernel is infinite at (0, 0).
  pulls: List<F64>,
  checked: List<Int>,
  absolute_error: F64,
  error: F64,
  // The largest miss of a checked target's pull, as a fraction of that target's own true pull.
  pull_error: F64,
  order: Order,
}

// This is a `BlendProblem` whose shortfall has the pulls.
pub type PullProblem =
  | bad_reading(Int)
  | bad_target(Int)
  | negative_pull(Int)
  | total_not_finite(Int)
  | shortfall(BlendsWithPulls)

PullProblem is Shown {
  fn text(self) -> Text {
    match self {
      :bad_reading(i) => "{BlendProblem.bad_reading(i)}"
      :bad_target(i) => "{BlendProblem.bad_target(i)}"
      :negative_pull(i) => "{BlendProblem.negative_pull(i)}"
      :total_not_finite(i) => "{BlendProblem.total_not_finite(i)}"
      :shortfall(best) =>
        "no order up to max_order met the tolerance, and the best errors were {best.error} in the "
          + "blends and {best.pull_error} in the pulls"
    }
  }
}

fn PullProblem.from(problem: BlendProblem) -> PullProblem {
  match problem {
    :bad_reading(i) => :bad_reading(i)
    :bad_target(i) => :bad_target(i)
    :negative_pull(i) => :negative_pull(i)
    :total_not_finite(i) => :total_not_finite(i)
    :shortfall(_) => panic("only `blend` reports a shortfall without pulls")
  }
}

// Does what `blend` does, and also returns each target's total pull. The spot checks hold each pull
// to `tolerance`, as a fraction of itself, whatever `absolute_tolerance` is.
pub fn blend_with_pulls(
  readings: [Reading],
  targets: [Point],
  kernel: pure fn(F64, F64) -> F64,
  options: Options = Options {},
) -> BlendsWithPulls fails PullProblem {
  best = closest_blends(readings, targets, kernel, options, wants_pulls: true) catch problem {
    fail PullProblem.from(problem)
  }

  if not best.worst_error(options) <= options.tolerance { fail :shortfall(best) }
  best
}

// Does what `blend_directly` does, and returns the blends and the total pulls.
pub fn blend_directly_with_pulls(
  readings: [Reading],
  targets: [Point],
  kernel: pure fn(F64, F64) -> F64,
  options: Options = Options {},
) -> (List<F64?>, List<F64>) fails PullProblem {
  (survey, tallies) = tally_every_pair(readings, targets, kernel) catch problem {
    fail PullProblem.from(problem)
  }

  blends = blends_of(survey, targets, tallies, options.least_pull)
  (blends, pulls_of(survey, targets, tallies, options.least_pull))
}

fn BlendsWithPulls.without_pulls(take self) -> Blends {
  BlendsWithPulls { blends, checked, absolute_error, error, order, .. } = take self
  Blends { blends, checked, absolute_error, error, order }
}

// The larger of the errors that have to be within `tolerance`.
fn BlendsWithPulls.worst_error(self, options: Options) -> F64 {
  if @absolute_error <= options.absolute_tolerance { @pull_error } else { max(@error, @pull_error) }
}

fn BlendsWithPulls.is_well_within(self, options: Options) -> Bool {
  options.is_well_within(Miss { absolute: @absolute_error, relative: @error })
    and margin * @pull_error <= options.tolerance
}

fn pulls_of(survey: Survey, targets: [Point], tallies: [Tally], least_pull: Pull) -> List<F64> {
  parallel.filled_by(targets.size, at => survey.pull(targets[at], tallies[at], least_pull))
}

fn largest_pull_miss(checks: [Check], pulls: [F64]) -> F64 {
  var largest = 0.0
  for check in checks {
    (found, exact) = (pulls[check.target], if check.blend is none { 0.0 } else { check.pull })

    // Two pulls that are both 0, or both infinite, would give NaN.
    miss = if found == exact { 0.0 } else { (found - exact) / exact }
    largest = max(largest, miss.abs())
  }

  largest
}
