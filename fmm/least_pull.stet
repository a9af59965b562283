// Decides whether a target's total pull is enough for it to get a blend.
//
// It is if it reaches the threshold. But a total is only known to within its error, and ties with
// the threshold are common, as when a kernel counts readings. So a total takes three steps:
// 1. `settle` raises it to the threshold, if it's short by less than it may be off.
// 2. In a fast blend, `break_tie` has a checked target follow the direct version, if it's a tie.
// 3. `is_reached_by` gives the verdict.
//
// A target at a reading's very place skips all this if the kernel is infinite there (survey.stet).
import ./rows { lanes }
import ./tally { Tally, batch_size }

pub type LeastPull {
  // The least total that gets a blend.
  pub readonly threshold: F64,
  // A total that's within this share of the threshold is a tie, and may go either way.
  tolerance: F64,
}

// A total below this has lost digits, and so depends on how its readings were grouped.
const faintest_pull = 1e-308

// Takes the user's options of these names.
pub fn LeastPull.new(least_pull: F64, tolerance: F64) -> LeastPull {
  LeastPull { threshold: max(least_pull, faintest_pull), tolerance }
}

// `doubt` is how far off the summaries in the total may be, in the units of its pull.
pub fn LeastPull.settle(self, total: Tally, reading_count: Size, doubt: F64 = 0.0) -> Tally {
  // That doubt is only a guide to their errors, so a tie gets several times as much. It may only
  // use half of the tolerance, since the total may be off in the other direction.
  share = rounding(reading_count) + min(4.0 * doubt / total.pull.abs(), 0.5 * @tolerance)
  is_just_short = 0.0 < @threshold - total.pull < share * total.pull
  if is_just_short { Tally { ..total, pull: @threshold } } else { total }
}

// The most that rounding can take from a total, as a share of it. That goes by how many additions
// one pull passes through, in its lane, across the lanes and among the batches.
fn rounding(reading_count: Size) -> F64 {
  additions = batch_size / lanes + lanes + reading_count / batch_size
  F64(min(additions, max(reading_count - 1, 0))) * F64.epsilon()
}

// Returns the pull to use at a checked target. No order could decide a tie, so it goes the way that
// the direct version did. One that already does is left alone, so that its error is still measured.
pub fn LeastPull.break_tie(self, pull: F64, direct_pull: F64) -> F64 {
  is_disputed = @is_reached_by(pull) != @is_reached_by(direct_pull)
  if is_disputed and @is_tie(pull) and @is_tie(direct_pull) { direct_pull } else { pull }
}

fn LeastPull.is_tie(self, pull: F64) -> Bool {
  (pull - @threshold).abs() <= @tolerance * @threshold
}

pub fn LeastPull.is_reached_by(self, pull: F64) -> Bool { pull > 0.0 and pull >= @threshold }
