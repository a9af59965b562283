// Blends readings onto targets. A reading's pull on a target is its weight times the kernel, and a
// target's blend is the mean of the readings' values, weighted by their pulls.
part of multipole

pub type Reading = points.Reading

// Each number is a position in the list of readings or of targets.
pub type BlendProblem =
  | bad_reading(Int)
  | bad_target(Int)
  | negative_pull(Int)
  | total_not_finite(Int)

BlendProblem is Shown {
  fn text(self) -> Text {
    match self {
      :bad_reading(i) =>
        "reading {i} needs a finite weight that isn't negative, and a value and coordinates "
          + "within 1e300 of 0"
      :bad_target(i) => "{Problem.bad_target(i)}"
      :negative_pull(i) => "a pull on target {i} is negative, which the kernel must never be"
      :total_not_finite(i) =>
        "the total pull on target {i} isn't finite (is the kernel NaN, or infinite away from "
          + "(0, 0)? do the weights or the pulls add up to over 1e308?)"
    }
  }
}

// Returns each target's blend by visiting every pair, in time that grows as readings × targets. Of
// the options, only `least_pull` matters.
pub fn blend_directly(
  readings: [Reading],
  targets: [Point],
  kernel: pure fn(F64, F64) -> F64,
  options: Options = Options {},
) -> List<F64?> fails BlendProblem {
  check_readings(readings, targets)
  survey = Survey.new(readings, kernel)
  tallies = survey.tally_directly(targets, kernel)
  for at, tally in tallies { check_pulls(survey, targets, at, tally) }
  blends_of(survey, targets, tallies, options.least_pull)
}

fn blends_of(survey: Survey, targets: [Point], tallies: [Tally], least_pull: Pull) -> List<F64?> {
  parallel.filled_by(targets.size, at => survey.blend(targets[at], tallies[at], least_pull))
}

fn check_readings(readings: [Reading], targets: [Point]) fails BlendProblem {
  if parallel.find_where(readings, reading => not reading.is_valid()) is some(i) {
    fail :bad_reading(i)
  }

  if parallel.find_where(targets, target => not target.is_valid()) is some(i) {
    fail :bad_target(i)
  }
}

fn check_pulls(survey: Survey, targets: [Point], at: Int, tally: Tally) fails BlendProblem {
  if tally.has_negative { fail :negative_pull(at) }
  if not survey.can_blend(targets[at], tally) { fail :total_not_finite(at) }
}
