// Adds up the influence of many sources on many targets in the plane.
//
// A kernel gives the influence of a source of strength 1, from the displacement (dx, dy) that leads
// from the source to the target. It's asked about (0, 0) if a source and a target coincide.

pub module

part orders, blending, total_pulls

import parallel
import ./fmm/direct
import ./fmm/layout { Layout }
import ./fmm/least_pull { LeastPull }
import ./fmm/method { Accuracy }
import ./fmm/passes
import ./fmm/points
import ./fmm/series
import ./fmm/spot_checks { Miss, Spot }
import ./fmm/survey { Range, Survey }
import ./fmm/tally { Tally }
import ./fmm/walks { Walker }

pub type Point = points.Point
pub type Source = points.Source

// The number of nodes along each side of a summary's grid, from 2 to 32.
pub type Order = series.Order
pub type Tolerance = F64 where it >= 0.0
pub type Pull = F64 where it >= 0.0
pub type Count = Size where it >= 1

pub data Options {
  // The most that the answer's `error` may be.
  tolerance: Tolerance = 1e-6,
  // An `absolute_error` this small is accepted too. Set it if the totals may all cancel or vanish.
  absolute_tolerance: Tolerance = 0.0,
  max_order: Order = 24,
  // The most targets to check. Each costs one call of the kernel for every source.
  spot_checks: Count = 128,
  // A box with more points than this is split. A smaller one is too, where that's quicker.
  leaf_size: Count = 64,
  // A target whose total pull is below this, or below 1e-308, has no blend. Sums don't use it.
  least_pull: Pull = 1e-200,
}

pub data Sums {
  // One for each target, in the targets' order.
  totals: List<F64>,
  // The positions of the targets that were also summed directly.
  checked: List<Int>,
  // The largest miss at a checked target.
  absolute_error: F64,
  // That miss, as a fraction of the largest true total at a checked target.
  error: F64,
  order: Order,
}

// Each number is a position in the list of sources or of targets. A shortfall means that even
// `max_order` missed the tolerance, and it holds the closest answer that was found.
pub type Problem = bad_source(Int) | bad_target(Int) | total_not_finite(Int) | shortfall(Sums)

Problem is Shown {
  fn text(self) -> Text {
    match self {
      :bad_source(i) => "source {i} needs a finite strength, and coordinates within 1e300 of 0"
      :bad_target(i) => "target {i} needs coordinates within 1e300 of 0"
      :total_not_finite(i) =>
        "the total for target {i} isn't finite (is the kernel infinite or NaN where two points "
          + "coincide, or beyond the farthest pair? do the strengths add up to over 1e308?)"
      :shortfall(best) =>
        "no order up to max_order met the tolerance, and the best error was {best.error}"
    }
  }
}

// Returns each target's total, in time that grows about as sources + targets. The kernel has to be
// smooth everywhere except at (0, 0).
pub fn sum(
  sources: [Source],
  targets: [Point],
  kernel: pure fn(F64, F64) -> F64,
  options: Options = Options {},
) -> Sums fails Problem {
  // An answer only succeeds if enough targets were checked, and those checks met a tolerance.
  claim if succeeds {
    spot_checks.are_enough(result.checked, options.spot_checks, targets.size)
  }

  claim if succeeds {
    result.error <= options.tolerance or result.absolute_error <= options.absolute_tolerance
  }

  claim if succeeds {
    result.totals.size == targets.size
      and result.order <= options.max_order
      and is_measured(result, spot_checks.sum_at(result.checked, sources, targets, kernel))
  }

  // A shortfall misses both tolerances, and is only reported once the highest order has been tried.
  claim if fails :shortfall(closest) {
    not closest.error <= options.tolerance
      and not closest.absolute_error <= options.absolute_tolerance
      and attempt(order: options.max_order) returned _
  }

  claim if fails :shortfall(closest) {
    closest.totals.size == targets.size
      and spot_checks.are_enough(closest.checked, options.spot_checks, targets.size)
      and is_measured(closest, spot_checks.sum_at(closest.checked, sources, targets, kernel))
  }

  // Either answer is the closest attempt, untouched, and every attempt is on the user's own points.
  claim if succeeds {
    (any attempt() returned sums { identical(sums, result) })
      and every attempt() returned sums { not sums.absolute_error < result.absolute_error }
  }

  claim if fails :shortfall(closest) {
    (any attempt() returned sums { identical(sums, closest) })
      and every attempt() returned sums { not sums.absolute_error < closest.absolute_error }
  }

  claim before attempt(from, to, on, _, _, _) {
    identical(from, sources) and identical(to, targets) and on.is_of(sources, targets)
  }

  // A point is refused if it's bad, and only then.
  claim if succeeds {
    sources.all(it => it.is_valid()) and targets.all(it => it.is_valid())
  }

  claim if fails :bad_source(i) { sources.get(i) is some(source) and not source.is_valid() }
  claim if fails :bad_target(i) { targets.get(i) is some(target) and not target.is_valid() }

  refuse_bad_points(sources, targets)
  layout = Layout.new(sources, targets, options.leaf_size)
  wanted = if are_few_pairs(sources.size, targets.size) {
    List<Size>()
  } else {
    spot_checks.at_peaks(layout, options.spot_checks, kernel)
  }

  chosen = spot_checks.choose(layout, options.spot_checks, wanted)
  spots = spot_checks.sum_at(chosen, sources, targets, kernel)
  if spots.first_where(spot => not spot.exact.is_finite()) is some(spot) {
    fail :total_not_finite(spot.target)
  }

  prove spots.map(spot => spot.target) == chosen
  first = attempt(sources, targets, layout, first_order(options), kernel, spots)
  best =
    closest_answer(first, options, order => attempt(sources, targets, layout, order, kernel, spots))
  if not options.accepts(best.miss()) { fail :shortfall(best) }
  best
}

// Returns each target's total by visiting every pair, in time that grows as sources × targets.
pub fn sum_directly(
  sources: [Source],
  targets: [Point],
  kernel: pure fn(F64, F64) -> F64,
) -> List<F64> fails Problem {
  refuse_bad_points(sources, targets)
  totals = direct.careful_totals(sources, targets, kernel)
  refuse_bad_totals(totals)
  totals
}

// Up to this many pairs, visiting them all is quicker than preparing the grids.
const few_pairs = 100_000.0

fn are_few_pairs(source_count: Size, target_count: Size) -> Bool {
  F64(source_count) * F64(target_count) <= few_pairs
}

fn attempt(
  sources: [Source],
  targets: [Point],
  layout: Layout,
  order: Order,
  kernel: pure fn(F64, F64) -> F64,
  spots: [Spot<F64>],
) -> Sums fails Problem {
  require layout.target_tree().indexes.size == targets.size

  claim if succeeds {
    result.order == order and result.totals.size == targets.size and is_measured(result, spots)
  }

  // Beyond a few pairs, the totals are just those of the passes, which the rules on pairs are
  // about.
  claim if succeeds and F64(sources.size) * F64(targets.size) > few_pairs {
    any passes.evaluate(on, _, _) returned totals {
      identical(on, layout) and identical(totals, result.totals)
    }
  }

  claim succeeds or fails :total_not_finite(_)

  totals = if are_few_pairs(sources.size, targets.size) {
    direct.careful_totals(sources, targets, kernel)
  } else {
    largest_total = spots.map(spot => spot.exact.abs()).max() else 0.0
    accuracy = Accuracy { order, precision: method.precision_at(order), largest_total }
    passes.evaluate(layout, accuracy, kernel)
  }

  refuse_bad_totals(totals)
  miss = spot_checks.measure(spots, totals)
  checked = spots.map(spot => spot.target)
  Sums { totals, checked, absolute_error: miss.absolute, error: miss.relative, order }
}

// Whether an answer's totals are finite, and its errors are those that they have at these spots.
spec fn is_measured(sums: Sums, spots: [Spot<F64>]) -> Bool {
  sums.totals.all(total => total.is_finite())
    and sums.checked == spots.map(spot => spot.target)
    and spot_checks.are_errors_at(spots, sums.totals, sums.absolute_error, sums.error)
}

fn Sums.miss(self) -> Miss { Miss { absolute: @absolute_error, relative: @error } }

Sums is Answer {
  fn grade(self, options: Options) -> Grade { Grade.of(@order, @miss(), options) }
}

// A position in the list of sources or readings, or in the list of targets.
type BadPoint = source(Int) | target(Int)

// A bad source or reading is named before any bad target.
fn first_bad_point<T: Plain>(
  sources: [T],
  is_valid: pure fn(T) -> Bool,
  targets: [Point],
) -> BadPoint? {
  if parallel.find_where(sources, source => not is_valid(source)) is some(i) { return :source(i) }
  :target(try parallel.find_where(targets, target => not target.is_valid()))
}

fn refuse_bad_points(sources: [Source], targets: [Point]) fails Problem {
  bad = first_bad_point(sources, Source.is_valid, targets) else return
  match bad {
    :source(i) => fail :bad_source(i)
    :target(i) => fail :bad_target(i)
  }
}

fn refuse_bad_totals(totals: [F64]) fails Problem {
  if parallel.find_where(totals, total => not total.is_finite()) is some(i) {
    fail :total_not_finite(i)
  }
}
