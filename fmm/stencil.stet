// The places at which a blend samples a function over a box: a grid's nodes, and the box's corners.
// A series that's fitted at the nodes is about as far off at the corners as it is anywhere, so they
// show whether the grid can follow the function.
import math
import ./rows { lanes }
import ./series { Grid, Order }

pub type Stencil {
  pub readonly grid: Grid,
  // Each place, in widths from the bottom left corner. The nodes come first, and the corners are
  // repeated to fill the last row.
  pub readonly across: List<F64>,
  pub readonly up: List<F64>,
  fit: List<F64>,
  // For each corner, each sample's share in the series' miss there.
  misses: List<List<F64>>,
}

const corners = 4

pub fn Stencil.new(order: Order) -> Stencil {
  (nodes, fit, count) = (series.nodes(order), series.fitting_matrix(order), order * order)
  size = (count + corners).round_up(lanes)
  var across = List.filled_by(count, k => 0.5 + 0.5 * nodes[k % order])
  var up = List.filled_by(count, k => 0.5 + 0.5 * nodes[k / order])
  for corner in 0..size - count {
    across.push(F64(corner % 2))
    up.push(F64(corner / 2 % 2))
  }

  ends = [-1.0, 1.0].map(end => on_nodes(fit, series.polynomials_at(end, order)))
  misses = List.filled_by(corners, corner => {
    var shares = List.filled(size, 0.0)
    for k in 0..count {
      shares[k] = ends[corner % 2][k % order] * ends[corner / 2][k / order]
    }

    shares[count + corner] = -1.0
    shares
  })

  Stencil { grid: Grid.new(order), across, up, fit, misses }
}

pub fn Stencil.size(self) -> Size { @across.size }

// Returns the most that the series through some samples misses by, at any corner.
pub inline fn Stencil.miss(self, samples: [F64]) -> F64 {
  var miss = 0.0
  for shares in @misses { miss = max(miss, math.dot(shares, samples).abs()) }
  miss
}

// Returns the strength at each place that gives a grid these moments. The corners get none.
pub fn Stencil.strengths(self, moments: [F64]) -> List<F64> {
  order = @grid.order
  var square = List.filled(order * order, 0.0)
  for k, term in @grid.terms[..square.size] {
    square[Int(term.across) * order + Int(term.up)] = moments[k]
  }

  columns = square.chunks(order).map(column => on_nodes(@fit, column))
  var strengths = List<F64>()
  for line in 0..order {
    strengths.append(on_nodes(@fit, columns.map(column => column[line])))
  }

  strengths.grow_to(@size(), 0.0)
  strengths
}

// Returns the strengths on the nodes of one axis that have these moments.
fn on_nodes(fit: [F64], moments: [F64]) -> List<F64> {
  var strengths = List.filled(moments.size, 0.0)
  for degree, moment in moments {
    for node, share in fit.chunk(degree, moments.size) { strengths[node] += share * moment }
  }

  strengths
}
