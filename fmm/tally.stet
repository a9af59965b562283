// Adds up the pulls of readings on a target. A value is held as a level, which is from -1 to 1.
import ./points { Point }
import ./rows { Row, lanes, larger, largest_lane, smaller, sum_of_lanes }

// The total pull of some readings, and the mean of their levels by their pulls. A mean keeps its
// digits however faint the pull is, which its product with the pull wouldn't.
pub data Tally { pull: F64 = 0.0, mean: F64 = 0.0, has_negative: Bool = false }

pub fn Tally.add(edit self, other: Tally) {
  pull = @pull + other.pull
  if pull != 0.0 {
    @mean = @mean * (@pull / pull) + other.mean * (other.pull / pull)
  }

  @pull = pull
  @has_negative |= other.has_negative
}

// Readings are tallied this many at a time, so that rounding hardly grows with their number.
pub const batch_size = 1024

// Some readings, with a list for each field. The lists go on for at least a row past them.
pub data Columns { xs: [F64], ys: [F64], weights: [F64], levels: [F64] }

// A total below `faint` is added up from pulls that are `lift` times as great. Otherwise each could
// lose digits to underflow, and a pile would lose fewer as one reading than as many.
const faint = 1e-200
const lift = F64(2).powi(100)

// Calls the kernel for each of the readings in start..end.
pub simd fn Columns.tally(
  self,
  start: Size,
  end: Size,
  target: Point,
  kernel: pure fn(F64, F64) -> F64,
) -> Tally {
  Point { x, y } = target.without_minus_zero()
  var pulls: Row = [0.0; lanes], products: Row = [0.0; lanes], deficits: Row = [0.0; lanes]
  var lifted_pulls: Row = [0.0; lanes], lifted_products: Row = [0.0; lanes]
  for at in start..end by lanes {
    (xs, ys, count) = (@xs[at..at + lanes], @ys[at..at + lanes], end - at)
    (weights, levels) = (@weights[at..at + lanes], @levels[at..at + lanes])

    // The lanes past the end repeat the row's first pair, since they may hold no reading's place.
    var across: Row = [0.0; lanes], up: Row = [0.0; lanes], row: Row = [0.0; lanes]
    for k in 0..lanes {
      across[k] = x - if k < count { xs[k] } else { xs[0] }
      up[k] = y - if k < count { ys[k] } else { ys[0] }
    }

    for k in 0..lanes { row[k] = kernel(across[k], up[k]) }
    for k in 0..lanes {
      // All but the first of a pile have no weight, and the kernel may be infinite there.
      influence = if (k < count) & (weights[k] > 0.0) { row[k] } else { 0.0 }
      pull = weights[k] * influence
      pulls[k] += pull
      deficits[k] = larger(deficits[k], -influence)
      products[k] = pull.mul_add(levels[k], products[k])

      // Lifting the larger factor might overflow.
      lifted = lift * smaller(weights[k], influence) * larger(weights[k], influence)
      lifted_pulls[k] += lifted
      lifted_products[k] = lifted.mul_add(levels[k], lifted_products[k])
    }
  }

  var pull = sum_of_lanes(pulls), mean = sum_of_lanes(products) / pull
  if pull.abs() < faint {
    lifted = sum_of_lanes(lifted_pulls)
    (pull, mean) = (lifted / lift, sum_of_lanes(lifted_products) / lifted)
  }

  Tally {
    pull,
    mean: if pull == 0.0 { 0.0 } else { mean },
    has_negative: largest_lane(deficits) > 0.0,
  }
}
