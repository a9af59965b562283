// Blends readings onto targets. A reading's pull on a target is its weight times the kernel, and a
// target's blend is the mean of the readings' values, weighted by their pulls.
part of multipole

pub type Reading = points.Reading

pub data Blends {
  // One for each target, in the targets' order. It's none where the total pull is below
  // `least_pull`, or below 1e-308.
  blends: List<F64?>,
  // The positions of the targets that were also blended directly.
  checked: List<Int>,
  // The largest miss at a checked target. It's infinite if only one of the two had a blend there.
  absolute_error: F64,
  // That miss, as a fraction of the spread of the values.
  error: F64,
  order: Order,
}

// Each number is a position in the list of readings or of targets. A shortfall is as for a sum.
pub type BlendProblem =
  | bad_reading(Int)
  | bad_target(Int)
  | negative_pull(Int)
  | total_not_finite(Int)
  | shortfall(Blends)

BlendProblem is Shown {
  fn text(self) -> Text {
    match self {
      :bad_reading(i) =>
        "reading {i} needs a finite weight that isn't negative, and a value and coordinates "
          + "within 1e300 of 0"
      :bad_target(i) => "{Problem.bad_target(i)}"
      :negative_pull(i) => "a pull on target {i} is negative, which the kernel must never be"
      :total_not_finite(i) =>
        "the total pull on target {i} isn't finite (is the kernel NaN, or infinite away from "
          + "(0, 0)? do the weights or the pulls add up to over 1e308?)"
      :shortfall(best) =>
        "no order up to max_order met the tolerance, and the best error was {best.error}"
    }
  }
}

// What any blend can fail with, short of having an answer. Each call turns it into its own problem.
type Refusal = bad_reading(Int) | bad_target(Int) | negative_pull(Int) | total_not_finite(Int)

fn BlendProblem.from(refusal: Refusal) -> BlendProblem {
  match refusal {
    :bad_reading(i) => :bad_reading(i)
    :bad_target(i) => :bad_target(i)
    :negative_pull(i) => :negative_pull(i)
    :total_not_finite(i) => :total_not_finite(i)
  }
}

// Returns each target's blend, in time that grows about as readings + targets. The kernel must
// never be negative, and has to be smooth everywhere except at (0, 0). If it's infinite there, a
// target at the very place of some readings gets the mean of just their values, by their weights.
pub fn blend(
  readings: [Reading],
  targets: [Point],
  kernel: pure fn(F64, F64) -> F64,
  options: Options = Options {},
) -> Blends fails BlendProblem {
  // An answer only succeeds if its spot checks met a tolerance.
  claim if succeeds {
    result.error <= options.tolerance or result.absolute_error <= options.absolute_tolerance
  }

  // A shortfall misses both tolerances, and is only reported once the highest order has been tried.
  claim if fails :shortfall(closest) {
    not closest.error <= options.tolerance
      and not closest.absolute_error <= options.absolute_tolerance
      and judge(order: options.max_order) returned _
  }

  // Either answer has a blend or none for each target, and no blend is outside the values.
  claim if succeeds {
    result.blends.size == targets.size and are_among(result.blends, readings)
  }

  claim if fails :shortfall(closest) {
    closest.blends.size == targets.size and are_among(closest.blends, readings)
  }

  // Enough of its targets were checked, and its errors are those of its own blends.
  claim if succeeds {
    given = Survey.new(readings, kernel)
    spot_checks.are_enough(result.checked, options.spot_checks, targets.size)
      and check_at(result.checked, given, targets, kernel, options.threshold()) returns exact
      and is_measured_at(result, exact, given.range)
  }

  claim if fails :shortfall(closest) {
    given = Survey.new(readings, kernel)
    spot_checks.are_enough(closest.checked, options.spot_checks, targets.size)
      and check_at(closest.checked, given, targets, kernel, options.threshold()) returns exact
      and is_measured_at(closest, exact, given.range)
  }

  // No order that was tried came closer.
  claim if succeeds {
    every judge() returned other { not other.absolute_error < result.absolute_error }
  }

  claim if fails :shortfall(closest) {
    every judge() returned other { not other.absolute_error < closest.absolute_error }
  }

  // A point is refused if it's bad, and only then.
  claim if succeeds {
    readings.all(it => it.is_valid()) and targets.all(it => it.is_valid())
  }

  claim if fails :bad_reading(i) { readings.get(i) is some(reading) and not reading.is_valid() }
  claim if fails :bad_target(i) { targets.get(i) is some(target) and not target.is_valid() }

  best = closest_blends(readings, targets, kernel, options, wants_pulls: false)
      .without_pulls() catch refusal {
    fail BlendProblem.from(refusal)
  }

  if not options.accepts(best.miss()) { fail :shortfall(best) }
  best
}

// Returns each target's blend by visiting every pair, in time that grows as readings × targets. Of
// the options, only `least_pull` matters.
pub fn blend_directly(
  readings: [Reading],
  targets: [Point],
  kernel: pure fn(F64, F64) -> F64,
  options: Options = Options {},
) -> List<F64?> fails BlendProblem {
  claim if succeeds { result.size == targets.size and are_among(result, readings) }

  (survey, tallies) = tally_every_pair(
    readings,
    targets,
    kernel,
    options.threshold(),
  ) catch refusal {
    fail BlendProblem.from(refusal)
  }

  blends_of(survey, targets, tallies, options.threshold())
}

fn tally_every_pair(
  readings: [Reading],
  targets: [Point],
  kernel: pure fn(F64, F64) -> F64,
  least_pull: Pull,
) -> (Survey, List<Tally>) fails Refusal {
  claim if succeeds {
    result.0.can_blend_all(targets, result.1) and every it in targets { it.is_valid() }
  }

  check_readings(readings, targets)
  survey = Survey.new(readings, kernel)
  tallies = survey.tally_directly(targets, least_pull, kernel)
  for at, tally in tallies { check_pulls(survey, targets, at, tally) }
  (survey, tallies)
}

// Raises the order until the spot checks pass or there's no higher one, and returns the closest
// answer. It's for the caller to say whether that's a shortfall. Unless the pulls are wanted, the
// answer has none, and its `pull_error` is 0.
fn closest_blends(
  readings: [Reading],
  targets: [Point],
  kernel: pure fn(F64, F64) -> F64,
  options: Options,
  wants_pulls: Bool,
) -> BlendsWithPulls fails Refusal {
  claim if succeeds {
    result.is_well_within(options) or judge(order: options.max_order) returned _
  }

  claim if succeeds {
    result.blends.size == targets.size and are_among(result.blends, readings)
  }

  claim if succeeds {
    if wants_pulls { are_pulls_of(result.pulls, result.blends) } else { result.pull_error == 0.0 }
  }

  claim if succeeds and wants_pulls {
    are_finite_unless_pinned(result.pulls, readings, targets, kernel(0.0, 0.0))
  }

  claim if succeeds {
    given = Survey.new(readings, kernel)
    spot_checks.are_enough(result.checked, options.spot_checks, targets.size)
      and check_at(result.checked, given, targets, kernel, options.threshold()) returns exact
      and is_measured_at(result.without_pulls(), exact, given.range)
      and (not wants_pulls or are_pulls_measured_at(result, exact))
  }

  claim if succeeds and not wants_pulls {
    every judge() returned other { not other.absolute_error < result.absolute_error }
  }

  claim if succeeds {
    readings.all(it => it.is_valid()) and targets.all(it => it.is_valid())
  }

  claim if fails :bad_reading(i) { readings.get(i) is some(reading) and not reading.is_valid() }
  claim if fails :bad_target(i) { targets.get(i) is some(target) and not target.is_valid() }

  check_readings(readings, targets)
  survey = Survey.new(readings, kernel)
  layout = survey.lay_out(targets, options.leaf_size)
  var order = first_order(options)
  first = tally_at_order(survey, targets, layout, order, kernel, options)
  chosen = spot_checks.choose(layout, options.spot_checks, faint_targets(layout, first, options))
  checks = check_at(chosen, survey, targets, kernel, options.threshold())
  var best = judge(survey, targets, first, order, checks, options, wants_pulls)
  var error = max(best.error, best.pull_error)
  while order < options.max_order and not best.is_well_within(options) {
    decreases options.max_order - order

    order = next_order(order, error, options)
    tallies = tally_at_order(survey, targets, layout, order, kernel, options)
    latest = judge(survey, targets, tallies, order, checks, options, wants_pulls)
    error = max(latest.error, latest.pull_error)
    is_as_close = if wants_pulls {
      latest.worst_error(options) <= best.worst_error(options)
    } else {
      latest.absolute_error <= best.absolute_error
    }

    if is_as_close { best = latest }
  }

  // Without this step, the claims about the values' range take a long search.
  proof covered_are_among(survey, best.blends, readings)
  proof if wants_pulls {
    only_pinned_are_infinite(survey, best.pulls, readings, targets, kernel(0.0, 0.0))
  }

  best
}

fn tally_at_order(
  survey: Survey,
  targets: [Point],
  layout: Layout,
  order: Order,
  kernel: pure fn(F64, F64) -> F64,
  options: Options,
) -> List<Tally> {
  if F64(survey.readings.size) * F64(targets.size) <= few_pairs {
    survey.tally_directly(targets, options.threshold(), kernel)
  } else {
    Pulls.new(survey, layout, order, options.threshold(), kernel)
      .tally_all(options.tolerance, kernel)
  }
}

// Cuts the targets into a stretch for every eight checks, and returns the position in the tree of
// each one's faintest target that has a blend. If none has, it's the one that comes closest.
fn faint_targets(layout: Layout, tallies: [Tally], options: Options) -> List<Size> {
  (indexes, size) = (layout.target_tree().indexes[..], tallies.size)
  count = min(options.spot_checks.ceil_div(8), size)
  List.filled_by(count, stretch => {
    (start, end) = (stretch * size / count, (stretch + 1) * size / count)
    faintest = indexes[start..end].find_min_by(target => {
      pull = tallies[target].pull
      if is_enough(pull, options.threshold()) { (0, pull) } else { (1, -pull) }
    })

    start + (faintest else panic("no stretch is empty"))
  })
}

// A target, by its position in the user's list, and its true total pull and blend.
data Check { target: Int, pull: F64, blend: F64? }

// Blends the chosen targets without the trees, so that a fault in those can't hide.
fn check_at(
  chosen: [Int],
  survey: Survey,
  targets: [Point],
  kernel: pure fn(F64, F64) -> F64,
  least_pull: Pull,
) -> List<Check> fails Refusal {
  claim if succeeds { result.map(check => check.target) == chosen }
  claim succeeds or fails :negative_pull(_) or fails :total_not_finite(_)

  tallies = survey.tally_directly(chosen.map(target => targets[target]), least_pull, kernel)
  for k, target in chosen { check_pulls(survey, targets, target, tallies[k]) }
  List.filled_by(chosen.size, k => {
    (target, tally) = (chosen[k], tallies[k])
    Check { target, pull: tally.pull, blend: survey.blend(targets[target], tally, least_pull) }
  })
}

// Turns one order's tallies into blends, and into pulls if they're wanted, and measures those.
fn judge(
  survey: Survey,
  targets: [Point],
  take tallies: List<Tally>,
  order: Order,
  checks: [Check],
  options: Options,
  wants_pulls: Bool,
) -> BlendsWithPulls fails Refusal {
  claim succeeds or fails :total_not_finite(_)
  claim if succeeds {
    result.order == order
      and result.blends.size == targets.size
      and survey.covers(result.blends)
      and is_measured_at(result.without_pulls(), checks, survey.range)
  }

  claim if succeeds and wants_pulls {
    are_pulls_of(result.pulls, result.blends)
      and are_pulls_measured_at(result, checks)
      and survey.pins_the_infinite(result.pulls, targets)
  }

  claim if succeeds and not wants_pulls { result.pull_error == 0.0 }

  // No order could settle a tie with the least pull, so it goes the way that its check did. One
  // that already does is left alone, so that its pull's error can still be measured.
  for check in checks {
    edit tally = tallies[check.target]
    if is_enough(tally.pull, options.threshold()) == (check.blend is not none) { continue }
    if options.is_tie(tally.pull) and options.is_tie(check.pull) { tally.pull = check.pull }
  }

  for at, tally in tallies {
    if not survey.can_blend(targets[at], tally) { fail :total_not_finite(at) }
  }

  blends = blends_of(survey, targets, tallies, options.threshold())
  absolute_error = largest_miss(checks, blends)
  error = if absolute_error == 0.0 { 0.0 } else { absolute_error / survey.range.spread() }
  pulls = if wants_pulls { pulls_of(survey, targets, tallies, options.threshold()) } else { [] }
  pull_error = if wants_pulls { largest_pull_miss(checks, pulls) } else { 0.0 }
  checked = checks.map(check => check.target)
  BlendsWithPulls { blends, pulls, checked, absolute_error, error, pull_error, order }
}

// A total below this has lost digits, and so depends on how its readings were grouped.
const faintest_pull = 1e-308

// The least total pull that gets a blend.
fn Options.threshold(self) -> Pull { max(@least_pull, faintest_pull) }

// Whether a total pull is so close to the least pull that it may go either way.
fn Options.is_tie(self, pull: F64) -> Bool {
  (pull - @threshold()).abs() <= @tolerance * @threshold()
}

fn Blends.miss(self) -> Miss { Miss { absolute: @absolute_error, relative: @error } }

fn largest_miss(checks: [Check], blends: [F64?]) -> F64 {
  claim identical(result, spot_checks.largest_size(misses_of(blends, checks)))

  var largest = 0.0
  for check in checks {
    miss = match (blends[check.target], check.blend) {
      (some(found), some(exact)) => found - exact
      (none, none) => 0.0
      else => F64.infinity()
    }

    largest = max(largest, miss.abs())
  }

  largest
}

fn blends_of(survey: Survey, targets: [Point], tallies: [Tally], least_pull: Pull) -> List<F64?> {
  claim result.size == targets.size and survey.covers(result)
  claim every at, found in result {
    (found is not none) == survey.has_blend(targets[at], tallies[at], least_pull)
  }

  parallel.filled_by(targets.size, at => survey.blend(targets[at], tallies[at], least_pull))
}

fn check_readings(readings: [Reading], targets: [Point]) fails Refusal {
  if parallel.find_where(readings, reading => not reading.is_valid()) is some(i) {
    fail :bad_reading(i)
  }

  if parallel.find_where(targets, target => not target.is_valid()) is some(i) {
    fail :bad_target(i)
  }
}

fn check_pulls(survey: Survey, targets: [Point], at: Int, tally: Tally) fails Refusal {
  if tally.has_negative { fail :negative_pull(at) }
  if not survey.can_blend(targets[at], tally) { fail :total_not_finite(at) }
}

// The claims above are written in these terms, which call none of the code.

// Whether each blend is at least the value of one reading with weight, and at most that of another.
spec fn are_among(blends: [F64?], readings: [Reading]) -> Bool {
  every found in blends {
    if found is some(value) {
      (any low in readings { low.weight > 0.0 and low.value <= value })
        and any high in readings { high.weight > 0.0 and value <= high.value }
    }
  }
}

proof fn covered_are_among(survey: Survey, blends: [F64?], readings: [Reading]) {
  require survey.covers(blends)
  require identical(survey.readings, readings.filter(reading => reading.weight > 0.0))
  claim are_among(blends, readings)
}

// Whether an answer's errors are those that its blends have at these checks.
spec fn is_measured_at(answer: Blends, checks: [Check], range: Range) -> Bool {
  miss = spot_checks.largest_size(misses_of(answer.blends, checks))
  answer.checked == checks.map(check => check.target)
    and identical(answer.absolute_error, miss)
    and identical(
      answer.error,
      if miss == 0.0 { 0.0 } else { miss / (range.greatest - range.least) },
    )
}

spec fn misses_of(blends: [F64?], checks: [Check]) -> [F64] {
  checks.map(check => miss_of(blends, check))
}

spec fn miss_of(blends: [F64?], check: Check) -> F64 {
  found = blends.get(check.target) else return F64.nan()
  if found is some(value) and check.blend is some(exact) { return value - exact }
  if found is none and check.blend is none { 0.0 } else { F64.infinity() }
}
