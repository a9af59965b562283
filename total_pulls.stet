// Blends for a caller who wants each target's total pull too. They have types of their own, since a
// new field or case in those of `blend` would break the patterns in programs that use it.
part of multipole

// The fields that `Blends` has too mean just what they do there.
pub data BlendsWithPulls {
  blends: List<F64?>,
  // One for each target, in the targets' order. It's 0 where there's no blend, and infinite at a
  // reading's very place if the kernel is infinite at (0, 0).
  pulls: List<F64>,
  checked: List<Int>,
  absolute_error: F64,
  error: F64,
  // The largest miss of a checked target's pull, as a fraction of that target's own true pull.
  pull_error: F64,
  order: Order,
}

// This is a `BlendProblem` whose shortfall has the pulls.
pub type PullProblem =
  | bad_reading(Int)
  | bad_target(Int)
  | negative_pull(Int)
  | total_not_finite(Int)
  | shortfall(BlendsWithPulls)

PullProblem is Shown {
  fn text(self) -> Text {
    match self {
      :bad_reading(i) => "{BlendProblem.bad_reading(i)}"
      :bad_target(i) => "{BlendProblem.bad_target(i)}"
      :negative_pull(i) => "{BlendProblem.negative_pull(i)}"
      :total_not_finite(i) => "{BlendProblem.total_not_finite(i)}"
      :shortfall(best) =>
        "no order up to max_order met the tolerance, and the best errors were {best.error} in the "
          + "blends and {best.pull_error} in the pulls"
    }
  }
}

fn PullProblem.from(refusal: Refusal) -> PullProblem {
  match refusal {
    :bad_reading(i) => :bad_reading(i)
    :bad_target(i) => :bad_target(i)
    :negative_pull(i) => :negative_pull(i)
    :total_not_finite(i) => :total_not_finite(i)
  }
}

// Does what `blend` does, and also returns each target's total pull. The spot checks hold each pull
// to `tolerance`, as a fraction of itself, whatever `absolute_tolerance` is.
pub fn blend_with_pulls(
  readings: [Reading],
  targets: [Point],
  kernel: pure fn(F64, F64) -> F64,
  options: Options = Options {},
) -> BlendsWithPulls fails PullProblem {
  // An answer only succeeds if its spot checks met a tolerance, with its pulls and with its blends.
  claim if succeeds { is_accepted(result, options) }

  // A shortfall misses with one of them, and is only reported once the highest order has been
  // tried.
  claim if fails :shortfall(closest) {
    not is_accepted(closest, options) and was_judged_with_pulls(options.max_order)
  }

  // Nor does an answer that only just passes succeed before then.
  claim if succeeds {
    result.is_well_within(options) or was_judged_with_pulls(options.max_order)
  }

  // Either answer has a blend or none for each target, and a pull that agrees with it.
  claim if succeeds {
    result.blends.size == targets.size
      and are_among(result.blends, readings)
      and are_pulls_of(result.pulls, result.blends)
  }

  claim if fails :shortfall(closest) {
    closest.blends.size == targets.size
      and are_among(closest.blends, readings)
      and are_pulls_of(closest.pulls, closest.blends)
  }

  // A pull is only infinite at a reading's very place, and only if the kernel is infinite there.
  claim if succeeds {
    are_finite_unless_pinned(result.pulls, readings, targets, kernel(0.0, 0.0))
  }

  claim if fails :shortfall(closest) {
    are_finite_unless_pinned(closest.pulls, readings, targets, kernel(0.0, 0.0))
  }

  // Enough of its targets were checked, and its errors are those of its own blends and pulls.
  claim if succeeds {
    is_checked_with_pulls(result, readings, targets, kernel, options)
  }

  claim if fails :shortfall(closest) {
    is_checked_with_pulls(closest, readings, targets, kernel, options)
  }

  // A point is refused if it's bad, and only then.
  claim if succeeds {
    readings.all(it => it.is_valid()) and targets.all(it => it.is_valid())
  }

  claim if fails :bad_reading(i) { readings.get(i) is some(reading) and not reading.is_valid() }
  claim if fails :bad_target(i) { targets.get(i) is some(target) and not target.is_valid() }

  best = closest_blends(readings, targets, kernel, options, judge_with_pulls) catch refusal {
    fail PullProblem.from(refusal)
  }

  proof covered_are_among(survey_of(readings, kernel, options), best.blends, readings)
  proof only_pinned_are_infinite(
    survey_of(readings, kernel, options),
    best.pulls,
    readings,
    targets,
    kernel(0.0, 0.0),
  )
  if not best.worst_error(options) <= options.tolerance { fail :shortfall(best) }
  best
}

// Does what `blend_directly` does, and returns the blends and the total pulls.
pub fn blend_directly_with_pulls(
  readings: [Reading],
  targets: [Point],
  kernel: pure fn(F64, F64) -> F64,
  options: Options = Options {},
) -> (List<F64?>, List<F64>) fails PullProblem {
  claim if succeeds {
    (blends, pulls) = result
    blends.size == targets.size and are_among(blends, readings) and are_pulls_of(pulls, blends)
  }

  claim if succeeds {
    are_finite_unless_pinned(result.1, readings, targets, kernel(0.0, 0.0))
  }

  (survey, tallies) = tally_every_pair(readings, targets, kernel, options) catch refusal {
    fail PullProblem.from(refusal)
  }

  blends = blends_of(survey, targets, tallies)
  pulls = pulls_of(survey, targets, tallies)
  proof only_pinned_are_infinite(survey, pulls, readings, targets, kernel(0.0, 0.0))
  (blends, pulls)
}

// Turns a draft into blends and pulls, and measures both.
fn judge_with_pulls(draft: Draft) -> BlendsWithPulls {
  claim result.order == draft.order
    and result.blends.size == draft.targets.size
    and draft.survey.covers(result.blends)
    and is_measured_at(result.without_pulls(), draft.spots, draft.survey.range)

  claim are_pulls_of(result.pulls, result.blends)
    and are_pulls_measured_at(result, draft.spots)
    and draft.survey.pins_the_infinite(result.pulls, draft.targets)

  Blends { blends, checked, absolute_error, error, order } = judge(draft)
  pulls = pulls_of(draft.survey, draft.targets, draft.tallies)
  pull_error = largest_pull_miss(draft.spots, pulls)
  BlendsWithPulls { blends, pulls, checked, absolute_error, error, pull_error, order }
}

BlendsWithPulls is Answer {
  fn grade(self, options: Options) -> Grade {
    Grade {
      order: @order,
      is_well_within: @is_well_within(options),
      error: max(@error, @pull_error),
      distance: @worst_error(options),
    }
  }
}

// The larger of the errors that have to be within `tolerance`.
fn BlendsWithPulls.worst_error(self, options: Options) -> F64 {
  claim (result <= options.tolerance) == is_accepted(self, options)

  if @absolute_error <= options.absolute_tolerance { @pull_error } else { max(@error, @pull_error) }
}

fn BlendsWithPulls.is_well_within(self, options: Options) -> Bool {
  claim if result { is_accepted(self, options) }

  options.is_well_within(Miss { absolute: @absolute_error, relative: @error })
    and margin * @pull_error <= options.tolerance
}

fn pulls_of(survey: Survey, targets: [Point], tallies: [Tally]) -> List<F64> {
  proved require survey.can_blend_all(targets, tallies)

  claim survey.pins_the_infinite(result, targets)
  claim result.size == targets.size and every at, pull in result {
    if survey.has_blend(targets[at], tallies[at]) { pull > 0.0 } else { pull == 0.0 }
  }

  parallel.filled_by(targets.size, at => survey.pull(targets[at], tallies[at]))
}

fn largest_pull_miss(spots: [Spot<Blended>], pulls: [F64]) -> F64 {
  claim identical(result, spot_checks.largest_size(pull_misses_of(pulls, spots)))

  var largest = 0.0
  for spot in spots {
    (found, exact) =
      (pulls[spot.target], if spot.exact.blend is none { 0.0 } else { spot.exact.pull })

    // Two pulls that are both 0, or both infinite, would give NaN.
    miss = if found == exact { 0.0 } else { (found - exact) / exact }
    largest = max(largest, miss.abs())
  }

  largest
}

// The claims above are written in these terms.

spec fn was_judged_with_pulls(order: Order) -> Bool {
  any judge_with_pulls() returned answer { answer.order == order }
}

spec fn is_accepted(answer: BlendsWithPulls, options: Options) -> Bool {
  answer.pull_error <= options.tolerance
    and (answer.error <= options.tolerance or answer.absolute_error <= options.absolute_tolerance)
}

// Whether there's a pull for each target, which is above 0 if it has a blend and 0 if it hasn't. So
// none is negative or NaN.
spec fn are_pulls_of(pulls: [F64], blends: [F64?]) -> Bool {
  pulls.size == blends.size and every at, pull in pulls {
    if blends[at] is none { pull == 0.0 } else { pull > 0.0 }
  }
}

// Whether each pull is finite, unless the kernel is infinite at (0, 0) and its target is at the
// place of a reading with weight.
spec fn are_finite_unless_pinned(
  pulls: [F64],
  readings: [Reading],
  targets: [Point],
  at_origin: F64,
) -> Bool {
  opaque

  pulls.size == targets.size and every at, pull in pulls {
    pull.is_finite()
      or (at_origin == F64.infinity()
        and any it in readings { it.weight > 0.0 and it.position() == targets[at] })
  }
}

proof fn only_pinned_are_infinite(
  given: Survey,
  pulls: [F64],
  readings: [Reading],
  targets: [Point],
  at_origin: F64,
) {
  require given.pins_the_infinite(pulls, targets), every it in targets { it.is_valid() }
  require identical(given.readings, readings.filter(reading => reading.weight > 0.0))
  require at_origin == F64.infinity() or given.pins_nothing()
  claim are_finite_unless_pinned(pulls, readings, targets, at_origin)

  survey.pinned_are_at_readings(given, pulls, targets)
}

spec fn BlendsWithPulls.without_pulls(self) -> Blends {
  BlendsWithPulls { blends, checked, absolute_error, error, order, .. } = self
  Blends { blends, checked, absolute_error, error, order }
}

// Whether an answer's blends were checked, and its `pull_error` is the one that its pulls have
// against direct ones at the same targets.
spec fn is_checked_with_pulls(
  answer: BlendsWithPulls,
  readings: [Reading],
  targets: [Point],
  kernel: pure fn(F64, F64) -> F64,
  options: Options,
) -> Bool {
  given = survey_of(readings, kernel, options)
  is_checked(answer.without_pulls(), readings, targets, kernel, options)
    and blend_at(answer.checked, given, targets, kernel) returns spots
    and are_pulls_measured_at(answer, spots)
}

// Whether an answer's `pull_error` is the one that its pulls have at these spots.
spec fn are_pulls_measured_at(answer: BlendsWithPulls, spots: [Spot<Blended>]) -> Bool {
  identical(answer.pull_error, spot_checks.largest_size(pull_misses_of(answer.pulls, spots)))
}

spec fn pull_misses_of(pulls: [F64], spots: [Spot<Blended>]) -> [F64] {
  spots.map(spot => pull_miss_of(pulls, spot))
}

spec fn pull_miss_of(pulls: [F64], spot: Spot<Blended>) -> F64 {
  found = pulls.get(spot.target) else return F64.nan()
  exact = if spot.exact.blend is none { 0.0 } else { spot.exact.pull }
  if found == exact { 0.0 } else { (found - exact) / exact }
}
