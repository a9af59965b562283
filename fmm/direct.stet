// Sums that call the kernel for every pair.
import math
import parallel
import ./points { Point, Source }
import ./rows { Row, lanes, sum_of_lanes }

// Sources that are about to be summed. Each field has its own list, so that a row of them loads
// as one vector. There's room to fill up the last row.
pub type Batch { xs: List<F64>, ys: List<F64>, strengths: List<F64>, size: Size }
  where size + lanes <= xs.size and ys.size == xs.size and strengths.size == xs.size

pub fn Batch.new(room: Size) -> Batch {
  size = room + lanes
  Batch {
    xs: List.filled(size, 0.0),
    ys: List.filled(size, 0.0),
    strengths: List.filled(size, 0.0),
    size: 0,
  }
}

// Whether there's no room for another row.
pub fn Batch.is_full(self) -> Bool { @size + 2 * lanes > @xs.size }

// Adds the first few sources in three lists, each of which has at least a row.
pub inline fn Batch.add_row(edit self, xs: [F64], ys: [F64], strengths: [F64], count: Size) {
  require not @is_full(), count <= lanes
  require xs.size >= lanes, ys.size >= lanes, strengths.size >= lanes

  for k in 0..lanes { @xs[@size + k] = xs[k] }
  for k in 0..lanes { @ys[@size + k] = ys[k] }
  for k in 0..lanes { @strengths[@size + k] = strengths[k] }
  @size += count
}

// Adds the batch's influence to each target's total, and empties it.
pub simd fn Batch.flush(
  edit self,
  xs: [F64],
  ys: [F64],
  kernel: pure fn(F64, F64) -> F64,
  edit totals: [F64],
) {
  require xs.size == totals.size, ys.size == totals.size

  if @size == 0 { return }

  // The fillers have no strength. They're at a real source's place, since the kernel might be
  // infinite at any other.
  (x, y) = (@xs[0], @ys[0])
  for k in 0..lanes { @xs[@size + k] = x }
  for k in 0..lanes { @ys[@size + k] = y }
  for k in 0..lanes { @strengths[@size + k] = 0.0 }

  // Two targets at a time keep the processor busy while a slow kernel works through its steps.
  var at: Size = 0
  while at + 2 <= totals.size {
    pair = @totals_at<2>([xs[at], xs[at + 1]], [ys[at], ys[at + 1]], kernel)
    totals[at] += pair[0]
    totals[at + 1] += pair[1]
    at += 2
  }

  if at < totals.size { totals[at] += @totals_at<1>([xs[at]], [ys[at]], kernel)[0] }
  @size = 0
}

inline fn Batch.totals_at<n>(
  self,
  xs: [F64; n],
  ys: [F64; n],
  kernel: pure fn(F64, F64) -> F64,
) -> [F64; n] {
  var sums: [Row; n] = [[0.0; lanes]; n]
  for at in 0..@size by lanes {
    for target in 0..n {
      Point { x, y } = Point { x: xs[target], y: ys[target] }.without_minus_zero()
      for k in 0..lanes {
        influence = kernel(x - @xs[at + k], y - @ys[at + k])
        sums[target][k] = @strengths[at + k].mul_add(influence, sums[target][k])
      }
    }
  }

  var totals = [0.0; n]
  for target in 0..n { totals[target] = sum_of_lanes(sums[target]) }
  totals
}

// A batch this large still fits in a core's nearest cache.
const capacity = 1024

// The number of targets that share the work of filling a batch.
const group_size = 32

// Returns each target's total. Batches are summed in the ordinary way and then added exactly, so
// that rounding doesn't grow with the number of sources.
pub fn careful_totals(
  sources: [Source],
  targets: [Point],
  kernel: pure fn(F64, F64) -> F64,
) -> List<F64> {
  claim result.size == targets.size

  var totals = List.filled(targets.size, 0.0)
  totals.parallel_chunks(group_size, (start, edit group) => {
    points = targets[start..start + group.size]
    (xs, ys) = (points.map(point => point.x), points.map(point => point.y))
    shares = parallel.map(sources.chunks(capacity).list(), part => share_of(part, xs, ys, kernel))
    for k, edit total in group { total = math.exact_sum(shares.map(share => share[k])) }
  })

  totals
}

// Returns what one batch of sources adds to each of a group of targets.
simd fn share_of(
  sources: [Source],
  xs: [F64],
  ys: [F64],
  kernel: pure fn(F64, F64) -> F64,
) -> [F64; group_size] {
  var batch = Batch.new(sources.size), totals = [0.0; group_size]
  for k, source in sources {
    batch.xs[k] = source.x
    batch.ys[k] = source.y
    batch.strengths[k] = source.strength
  }

  batch.size = sources.size
  batch.flush(xs, ys, kernel, edit totals[..xs.size])
  totals
}
