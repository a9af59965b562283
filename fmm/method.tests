import random
import ./points { Source }
import ./rows { lanes }
import ./samples { points_in }

// A mirror changes this, so each offset needs a matrix of its own.
fn lopsided(dx: F64, dy: F64) -> F64 { 1.0 / (dx * dx + 0.8 * dx * dy + 2.0 * dy * dy).sqrt() }

// Returns groups of sources that are all but at one place, as after rounding errors.
fn near_copies(groups: Size, copies: Size, spread: F64) -> List<Source> {
  var rng = random.new(1)
  points_in(:square, groups, 2).flat_map(place => List.filled_by(copies, _ => {
    Source { x: place.x + spread * rng.float(), y: place.y + spread * rng.float(), strength: 1.0 }
  }))
}

// Returns how many numbers a method holds in its transfers, and how many in its summaries.
fn numbers_held(sources: [Source], leaf_size: Int, order: Order) -> (Int, Int) {
  layout = Layout.new(sources, sources.map(source => source.position()), leaf_size)
  method = Method.new(layout, Accuracy { order, precision: precision_at(order) }, lopsided)
  matrices = method.transfers.flat_map(list => list.map(transfer => transfer.matrix))
  (
    matrices.sum(matrix => matrix.bands.sum(band => band.size * lanes)),
    method.summaries.sum(summary => summary.size),
  )
}

test "points that nearly coincide hold about as much memory as points that are spread out" {
  (close, spread) = (near_copies(20, 10, 1e-15), near_copies(200, 1, 0.0))
  (held, usual) = (numbers_held(close, 8, 6), numbers_held(spread, 8, 6))
  expect 0 < held.0 + held.1 < 3 * (usual.0 + usual.1)
}

// A few points, in a square that's from 2^-56 to 1/2 wide.
type Cluster { size: u8, width: u8 }
type Clusters = List<Cluster> where 1 <= it.size <= 4

// Twenty places each get one of the clusters, so that a depth can have many boxes.
fn sources_around(clusters: [Cluster]) -> List<Source> {
  var rng = random.new(1)
  places = points_in(:square, 20, 2)
  List
    .filled_by(places.size, k => {
      cluster = clusters[k % clusters.size]
      width = F64(1).ldexp(Int(cluster.width % 56) - 56)
      List.filled_by(cluster.size % 12 + 2, _ => {
        (x, y) = (places[k].x + width * rng.float(), places[k].y + width * rng.float())
        Source { x, y, strength: 1.0 }
      })
    })
    .flat_map(cluster => cluster[..])
}

test "memory follows the number of points, however deep their tree is" (
  clusters: Clusters,
  leaf: u8,
  order: u8,
) {
  (sources, side) = (sources_around(clusters), Int(order % 5) + 4)
  (transfers, summaries) = numbers_held(sources, leaf % 4 + 1, side)

  // One depth has up to 40 matrices, each from a whole grid to a whole grid.
  expect transfers <= 3 * 40 * (side * side).round_up(lanes).pow(2) + 600 * sources.size
  expect summaries <= 128 * sources.size
}
