// Blends readings onto targets. A reading's pull on a target is its weight times the kernel, and a
// target's blend is the mean of the readings' values, weighted by their pulls.
part of multipole

pub type Reading = points.Reading

pub data Blends {
  // One for each target, in the targets' order. It's none where the total pull is below
  // `least_pull`, or below 1e-308.
  blends: List<F64?>,
  // The positions of the targets that were also blended directly.
  checked: List<Int>,
  // The largest miss at a checked target. It's infinite if only one of the two had a blend there.
  absolute_error: F64,
  // That miss, as a fraction of the spread of the values.
  error: F64,
  order: Order,
}

// Each number is a position in the list of readings or of targets. A shortfall is as for a sum.
pub type BlendProblem =
  | bad_reading(Int)
  | bad_target(Int)
  | negative_pull(Int)
  | total_not_finite(Int)
  | shortfall(Blends)

BlendProblem is Shown {
  fn text(self) -> Text {
    match self {
      :bad_reading(i) =>
        "reading {i} needs a finite weight that isn't negative, and a value and coordinates "
          + "within 1e300 of 0"
      :bad_target(i) => "{Problem.bad_target(i)}"
      :negative_pull(i) => "a pull on target {i} is negative, which the kernel must never be"
      :total_not_finite(i) =>
        "the total pull on target {i} isn't finite (is the kernel NaN, or infinite away from "
          + "(0, 0)? do the weights or the pulls add up to over 1e308?)"
      :shortfall(best) =>
        "no order up to max_order met the tolerance, and the best error was {best.error}"
    }
  }
}

// What any blend can fail with, short of having an answer. Each call turns it into its own problem.
type Refusal = bad_reading(Int) | bad_target(Int) | negative_pull(Int) | total_not_finite(Int)

fn BlendProblem.from(refusal: Refusal) -> BlendProblem {
  match refusal {
    :bad_reading(i) => :bad_reading(i)
    :bad_target(i) => :bad_target(i)
    :negative_pull(i) => :negative_pull(i)
    :total_not_finite(i) => :total_not_finite(i)
  }
}

// Returns each target's blend, in time that grows about as readings + targets. The kernel must
// never be negative, and has to be smooth everywhere except at (0, 0). If it's infinite there, a
// target at the very place of some readings gets the mean of just their values, by their weights.
pub fn blend(
  readings: [Reading],
  targets: [Point],
  kernel: pure fn(F64, F64) -> F64,
  options: Options = Options {},
) -> Blends fails BlendProblem {
  // An answer only succeeds if its spot checks met a tolerance.
  claim if succeeds {
    result.error <= options.tolerance or result.absolute_error <= options.absolute_tolerance
  }

  // A shortfall misses both tolerances, and is only reported once the highest order has been tried.
  claim if fails :shortfall(closest) {
    not closest.error <= options.tolerance
      and not closest.absolute_error <= options.absolute_tolerance
      and was_judged(options.max_order)
  }

  // Nor does an answer that only just passes succeed before then.
  claim if succeeds {
    options.is_well_within(result.miss()) or was_judged(options.max_order)
  }

  // Either answer has a blend or none for each target, and no blend is outside the values.
  claim if succeeds {
    result.blends.size == targets.size and are_among(result.blends, readings)
  }

  claim if fails :shortfall(closest) {
    closest.blends.size == targets.size and are_among(closest.blends, readings)
  }

  // Enough of its targets were checked, and its errors are those of its own blends.
  claim if succeeds { is_checked(result, readings, targets, kernel, options) }
  claim if fails :shortfall(closest) { is_checked(closest, readings, targets, kernel, options) }

  // No order that was tried came closer.
  claim if succeeds {
    every judge() returned other { not other.absolute_error < result.absolute_error }
  }

  claim if fails :shortfall(closest) {
    every judge() returned other { not other.absolute_error < closest.absolute_error }
  }

  // A point is refused if it's bad, and only then.
  claim if succeeds {
    readings.all(it => it.is_valid()) and targets.all(it => it.is_valid())
  }

  claim if fails :bad_reading(i) { readings.get(i) is some(reading) and not reading.is_valid() }
  claim if fails :bad_target(i) { targets.get(i) is some(target) and not target.is_valid() }

  best = closest_blends(readings, targets, kernel, options, judge) catch refusal {
    fail BlendProblem.from(refusal)
  }

  // Without this step, the claims about the values' range take a long search.
  proof covered_are_among(survey_of(readings, kernel, options), best.blends, readings)
  if not options.accepts(best.miss()) { fail :shortfall(best) }
  best
}

// Returns each target's blend by visiting every pair, in time that grows as readings × targets. Of
// the options, only `least_pull` matters.
pub fn blend_directly(
  readings: [Reading],
  targets: [Point],
  kernel: pure fn(F64, F64) -> F64,
  options: Options = Options {},
) -> List<F64?> fails BlendProblem {
  claim if succeeds { result.size == targets.size and are_among(result, readings) }

  (survey, tallies) = tally_every_pair(readings, targets, kernel, options) catch refusal {
    fail BlendProblem.from(refusal)
  }

  blends_of(survey, targets, tallies)
}

fn survey_of(readings: [Reading], kernel: pure fn(F64, F64) -> F64, options: Options) -> Survey {
  Survey.new(readings, LeastPull.new(options.least_pull, options.tolerance), kernel)
}

fn tally_every_pair(
  readings: [Reading],
  targets: [Point],
  kernel: pure fn(F64, F64) -> F64,
  options: Options,
) -> (Survey, List<Tally>) fails Refusal {
  claim if succeeds {
    result.0.can_blend_all(targets, result.1) and every it in targets { it.is_valid() }
  }

  refuse_bad_readings(readings, targets)
  survey = survey_of(readings, kernel, options)
  tallies = survey.tally_directly(targets, kernel)
  for at, tally in tallies { refuse_bad_tally(survey, targets, at, tally) }
  (survey, tallies)
}

// Returns the closest answer that any order gives. It's for the caller to say what an answer holds,
// and whether the closest is a shortfall.
fn closest_blends<A: Answer>(
  readings: [Reading],
  targets: [Point],
  kernel: pure fn(F64, F64) -> F64,
  options: Options,
  answer_from: fn(Draft) -> A,
) -> A fails Refusal {
  refuse_bad_readings(readings, targets)
  survey = survey_of(readings, kernel, options)
  layout = survey.lay_out(targets, options.leaf_size)
  lowest = first_order(options)
  tallies = tally_at_order(survey, targets, layout, lowest, kernel)
  wanted = spot_checks.at_faintest(layout, options.spot_checks, tallies, survey.least_pull)
  chosen = spot_checks.choose(layout, options.spot_checks, wanted)
  spots = blend_at(chosen, survey, targets, kernel)
  first = answer_from(Draft.new(survey, targets, spots, lowest, tallies))
  closest_answer(first, options, order => {
    latest = tally_at_order(survey, targets, layout, order, kernel)
    answer_from(Draft.new(survey, targets, spots, order, latest))
  })
}

fn tally_at_order(
  survey: Survey,
  targets: [Point],
  layout: Layout,
  order: Order,
  kernel: pure fn(F64, F64) -> F64,
) -> List<Tally> {
  if are_few_pairs(survey.readings.size, targets.size) {
    survey.tally_directly(targets, kernel)
  } else {
    Walker.new(survey, layout, order, kernel).tally_all(kernel)
  }
}

// What visiting every pair gives a target. The pull is its total, even if that gives no blend.
data Blended { pull: F64, blend: F64? }

// Blends the chosen targets without the trees, so that a fault in those can't hide.
fn blend_at(
  chosen: [Int],
  survey: Survey,
  targets: [Point],
  kernel: pure fn(F64, F64) -> F64,
) -> List<Spot<Blended>> fails Refusal {
  claim if succeeds { result.map(spot => spot.target) == chosen }
  claim succeeds or fails :negative_pull(_) or fails :total_not_finite(_)

  tallies = survey.tally_directly(chosen.map(target => targets[target]), kernel)
  for k, target in chosen { refuse_bad_tally(survey, targets, target, tallies[k]) }
  List.filled_by(chosen.size, k => {
    (target, tally) = (chosen[k], tallies[k])
    Spot {
      target,
      exact: Blended { pull: tally.pull, blend: survey.blend(targets[target], tally) },
    }
  })
}

// One order's tallies, with all that it takes to turn them into an answer and measure that.
type Draft {
  survey: read Survey,
  targets: [Point],
  spots: [Spot<Blended>],
  order: Order,
  tallies: List<Tally>,
}
  claim @survey.can_blend_all(@targets, @tallies)

fn Draft.new(
  survey: Survey,
  targets: [Point],
  spots: [Spot<Blended>],
  order: Order,
  take tallies: List<Tally>,
) -> Draft fails Refusal {
  claim succeeds or fails :total_not_finite(_)
  claim if succeeds {
    result.order == order
      and identical(result.survey, survey)
      and identical(result.targets, targets)
      and identical(result.spots, spots)
  }

  for spot in spots {
    edit tally = tallies[spot.target]
    tally.pull = survey.least_pull.break_tie(tally.pull, spot.exact.pull)
  }

  for at, tally in tallies {
    if not survey.can_blend(targets[at], tally) { fail :total_not_finite(at) }
  }

  Draft { survey, targets, spots, order, tallies }
}

// Turns a draft into blends, and measures them.
fn judge(draft: Draft) -> Blends {
  claim result.order == draft.order
    and result.blends.size == draft.targets.size
    and draft.survey.covers(result.blends)
    and is_measured_at(result, draft.spots, draft.survey.range)

  blends = blends_of(draft.survey, draft.targets, draft.tallies)
  absolute_error = largest_miss(draft.spots, blends)
  error = if absolute_error == 0.0 { 0.0 } else { absolute_error / draft.survey.range.spread() }
  checked = draft.spots.map(spot => spot.target)
  Blends { blends, checked, absolute_error, error, order: draft.order }
}

fn Blends.miss(self) -> Miss { Miss { absolute: @absolute_error, relative: @error } }

Blends is Answer {
  fn grade(self, options: Options) -> Grade { Grade.of(@order, @miss(), options) }
}

fn largest_miss(spots: [Spot<Blended>], blends: [F64?]) -> F64 {
  claim identical(result, spot_checks.largest_size(misses_of(blends, spots)))

  var largest = 0.0
  for spot in spots {
    miss = match (blends[spot.target], spot.exact.blend) {
      (some(found), some(exact)) => found - exact
      (none, none) => 0.0
      else => F64.infinity()
    }

    largest = max(largest, miss.abs())
  }

  largest
}

fn blends_of(survey: Survey, targets: [Point], tallies: [Tally]) -> List<F64?> {
  claim result.size == targets.size and survey.covers(result)
  claim every at, found in result {
    (found is not none) == survey.has_blend(targets[at], tallies[at])
  }

  parallel.filled_by(targets.size, at => survey.blend(targets[at], tallies[at]))
}

fn refuse_bad_readings(readings: [Reading], targets: [Point]) fails Refusal {
  bad = first_bad_point(readings, Reading.is_valid, targets) else return
  match bad {
    :source(i) => fail :bad_reading(i)
    :target(i) => fail :bad_target(i)
  }
}

fn refuse_bad_tally(survey: Survey, targets: [Point], at: Int, tally: Tally) fails Refusal {
  if tally.has_negative { fail :negative_pull(at) }
  if not survey.can_blend(targets[at], tally) { fail :total_not_finite(at) }
}

// The claims above are written in these terms.

spec fn was_judged(order: Order) -> Bool {
  any judge() returned answer { answer.order == order }
}

// Whether each blend is at least the value of one reading with weight, and at most that of another.
spec fn are_among(blends: [F64?], readings: [Reading]) -> Bool {
  every found in blends {
    if found is some(value) {
      (any low in readings { low.weight > 0.0 and low.value <= value })
        and any high in readings { high.weight > 0.0 and value <= high.value }
    }
  }
}

proof fn covered_are_among(survey: Survey, blends: [F64?], readings: [Reading]) {
  require survey.covers(blends)
  require identical(survey.readings, readings.filter(reading => reading.weight > 0.0))
  claim are_among(blends, readings)
}

// Whether enough of an answer's targets were checked, and its errors are those that its blends have
// against direct ones.
spec fn is_checked(
  answer: Blends,
  readings: [Reading],
  targets: [Point],
  kernel: pure fn(F64, F64) -> F64,
  options: Options,
) -> Bool {
  given = survey_of(readings, kernel, options)
  spot_checks.are_enough(answer.checked, options.spot_checks, targets.size)
    and blend_at(answer.checked, given, targets, kernel) returns spots
    and is_measured_at(answer, spots, given.range)
}

// Whether an answer's errors are those that its blends have at these spots.
spec fn is_measured_at(answer: Blends, spots: [Spot<Blended>], range: Range) -> Bool {
  miss = spot_checks.largest_size(misses_of(answer.blends, spots))
  answer.checked == spots.map(spot => spot.target)
    and identical(answer.absolute_error, miss)
    and identical(
      answer.error,
      if miss == 0.0 { 0.0 } else { miss / (range.greatest - range.least) },
    )
}

spec fn misses_of(blends: [F64?], spots: [Spot<Blended>]) -> [F64] {
  spots.map(spot => miss_of(blends, spot))
}

spec fn miss_of(blends: [F64?], spot: Spot<Blended>) -> F64 {
  found = blends.get(spot.target) else return F64.nan()
  if found is some(value) and spot.exact.blend is some(exact) { return value - exact }
  if found is none and spot.exact.blend is none { 0.0 } else { F64.infinity() }
}
