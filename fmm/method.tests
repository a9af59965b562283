import random
import ./points { Source }
import ./rows { lanes }
import ./samples { points_in }

// A mirror changes this, so each offset needs a matrix of its own.
fn lopsided(dx: F64, dy: F64) -> F64 { 1.0 / (dx * dx + 0.8 * dx * dy + 2.0 * dy * dy).sqrt() }

// Returns groups of sources that are all but at one place, as after rounding errors.
fn near_copies(groups: Size, copies: Size, spread: F64) -> List<Source> {
  var rng = random.new(1)
  points_in(:square, groups, 2).flat_map(place => List.filled_by(copies, _ => {
    Source { x: place.x + spread * rng.float(), y: place.y + spread * rng.float(), strength: 1.0 }
  }))
}

// Returns how many numbers a method holds in its transfers, and how many in its summaries.
fn numbers_held(sources: [Source], leaf_size: Int, order: Order) -> (Int, Int) {
  layout = Layout.new(sources, sources.map(source => source.position()), leaf_size)
  method = Method.new(layout, Accuracy { order, precision: precision_at(order) }, lopsided)
  matrices = method.transfers.flat_map(list => list.map(transfer => transfer.matrix))
  (
    matrices.sum(matrix => matrix.bands.sum(band => band.size * lanes)),
    method.summaries.sum(summary => summary.size),
  )
}

test "points that nearly coincide hold about as much memory as points that are spread out" {
  (close, spread) = (near_copies(20, 10, 1e-15), near_copies(200, 1, 0.0))
  (held, usual) = (numbers_held(close, 8, 6), numbers_held(spread, 8, 6))
  expect 0 < held.0 + held.1 < 3 * (usual.0 + usual.1)
}
