// Moves values between a box's grid and a child's. It loses nothing but rounding, since both grids
// hold polynomials of the same degree.
import math
import parallel
import ./matrix { Band, Cut, Matrix, Pair }
import ./rows { Row, lanes }
import ./series { Grid, Term }

// Each list has a matrix for each quarter. A parent's term is a sum of its child's terms that come
// no later in the grid's list, so half of each matrix is zero.
pub type Nesting { up: List<Matrix>, down: List<Matrix>, up_cuts: List<Cut> }

pub fn Nesting.new(grid: Grid) -> Nesting {
  (halves, size) = ([half_of_axis(grid, -1.0), half_of_axis(grid, 1.0)], grid.terms.size)
  var up = parallel.filled_by(8, k => {
    (across, upward) = (halves[k % 2][..], halves[k / 2 % 2][..])
    if k < 4 {
      matrix_of(grid, (parent, child) => share(across, upward, parent, child))
    } else {
      matrix_of(grid, (child, parent) => share(across, upward, parent, child))
    }
  })

  down = up.split_off(4)
  up_cuts = List.filled_by(size.ceil_div(2 * lanes), k => {
    end = min(2 * lanes * (k + 1), size)
    Cut { start: 0, middle: if end % (2 * lanes) == 0 { end } else { 0 }, end }
  })

  Nesting { up, down, up_cuts }
}

// Adds all the moments of a child's grid to its parent's.
pub fn Nesting.add_to_parent(self, quarter: Size, child: [F64], edit parent: [F64]) {
  @up[quarter].apply(@up_cuts, [Pair { target: 0, source: 0 }], child, edit parent)
}

// Adds the first coefficients of some parents' grids to those of their children in one quarter.
pub fn Nesting.add_to_children(
  self,
  quarter: Size,
  count: Size,
  pairs: [Pair],
  parents: [F64],
  edit children: [F64],
) {
  cuts = List.filled_by(count.ceil_div(2 * lanes), k => {
    start = 2 * lanes * k
    Cut { start, middle: if start + lanes < count { count } else { start }, end: count }
  })

  @down[quarter].apply(cuts, pairs, parents, edit children)
}

// For each of a parent's polynomials, its coefficients in one half of an axis.
type Half = [[F64; series.max_order + 1]; series.max_order + 1]

fn half_of_axis(grid: Grid, side: F64) -> Half {
  order = grid.order
  fit = series.fitting_matrix(order)
  at_nodes = series.nodes(order).map(x => series.polynomials_at(0.5 * (x + side), order))
  var half: Half = [[0.0; series.max_order + 1]; series.max_order + 1]
  for parent in 0..order {
    values = at_nodes.map(polynomials => polynomials[parent])
    for child in 0..=parent {
      half[parent][child] = math.dot(fit.chunk(child, order), values)
    }
  }

  half
}

inline fn share(
  across: [[F64; series.max_order + 1]],
  up: [[F64; series.max_order + 1]],
  parent: Term,
  child: Term,
) -> F64 {
  across[parent.across][child.across] * up[parent.up][child.up]
}

// Takes the weight for an output's term and an input's.
fn matrix_of(grid: Grid, weight: fn(Term, Term) -> F64) -> Matrix {
  bands = grid.terms.chunks(lanes).map(outputs => {
    grid.terms.map(input => {
      var row: Row = [0.0; lanes]
      for k in 0..lanes { row[k] = weight(outputs[k], input) }
      row
    })
  })

  Matrix { bands }
}
