// Sums that call the kernel for every pair.
import math
import ./points { Point, Source }

const block_size = 256

// Returns one target's total. Short blocks are summed in the ordinary way and then added exactly,
// so that rounding doesn't grow with the number of sources.
pub fn careful_total(sources: [Source], target: Point, kernel: pure fn(F64, F64) -> F64) -> F64 {
  var sum = math.ExactSum.new()
  for block in sources.chunks(block_size) { sum.add(total(block, target, kernel)) }
  sum.value()
}

// Adds every source's influence to every target's total.
pub simd fn add_totals(
  sources: [Source],
  targets: [Point],
  kernel: pure fn(F64, F64) -> F64,
  edit totals: [F64],
) {
  require totals.size == targets.size

  // No box can separate a pile of points at one place. Summing for it only once keeps a pile of
  // targets on a pile of sources from taking quadratic time.
  var latest = 0.0
  for k, target in targets {
    if k == 0 or target != targets[k - 1] { latest = total(sources, target, kernel) }
    totals[k] += latest
  }
}

simd fn total(sources: [Source], target: Point, kernel: pure fn(F64, F64) -> F64) -> F64 {
  math.sum_of(sources, source => source.strength * kernel(target.x - source.x, target.y - source.y))
}
