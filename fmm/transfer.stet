// Turns the strengths on one grid into totals on another of the same size.
import math
import ./grid { add_scaled }
import ./points { Point }

// A dense matrix has a row for each target node, with the kernel's value from each source node.
// The other form is a sum of terms that comes close to such a matrix, and is quicker to apply.
pub type Transfer = dense(List<F64>) | low_rank(List<Term>)

// The matrix whose entry (i, j) is column[i] * row[j].
pub type Term { column: List<F64>, row: List<F64> }

// The nodes are measured from their box's corner, and `offset` leads from the corner of the
// sources' box to that of the targets'.
pub fn Transfer.new(nodes: [Point], offset: Point, kernel: pure fn(F64, F64) -> F64) -> Transfer {
  :dense(matrix_of(nodes, offset, kernel))
}

// Takes longer to make, and may be off in any entry by `precision` times the largest entry.
pub fn Transfer.compressed(
  nodes: [Point],
  offset: Point,
  kernel: pure fn(F64, F64) -> F64,
  precision: F64,
) -> Transfer {
  matrix = matrix_of(nodes, offset, kernel)
  if factor(matrix, nodes.size, precision) is some(terms) {
    :low_rank(terms)
  } else {
    :dense(matrix)
  }
}

pub simd fn Transfer.apply(self, strengths: [F64], edit totals: [F64]) {
  match self {
    :dense(matrix) => for row in 0..totals.size {
      totals[row] += math.dot(matrix.chunk(row, totals.size), strengths)
    }
    :low_rank(terms) => for term in terms {
      add_scaled(edit totals, math.dot(term.row, strengths), term.column)
    }
  }
}

simd fn matrix_of(nodes: [Point], offset: Point, kernel: pure fn(F64, F64) -> F64) -> List<F64> {
  var matrix = List.filled(nodes.size * nodes.size, 0.0)
  for at, target in nodes {
    (x, y) = (offset.x + target.x, offset.y + target.y)
    edit row = matrix.chunk(at, nodes.size)
    for k in 0..nodes.size { row[k] = kernel(x - nodes[k].x, y - nodes[k].y) }
  }

  matrix
}

// Gaussian elimination with full pivoting, which stops once all that remains is small. It returns
// none if the terms would be no quicker than the matrix, or would hide an entry that isn't finite.
simd fn factor(matrix: [F64], size: Size, precision: F64) -> List<Term>? {
  if not matrix.all(entry => entry.is_finite()) { return none }

  var rest = copy matrix, terms = List<Term>()
  var row_peaks = List.filled_by(size, row => peak(rest.chunk(row, size)))
  negligible = precision * peak(row_peaks)
  for _ in 0..size / 2 {
    pivot_row = try row_peaks.find_max_by(it => it)
    if row_peaks[pivot_row] <= negligible { return terms }

    row = copy rest.chunk(pivot_row, size)
    pivot_column = try row.find_max_by(entry => entry.abs())
    column = List.filled_by(size, at => rest[at * size + pivot_column] / row[pivot_column])
    for at in 0..size {
      add_scaled(edit rest.chunk(at, size), -column[at], row)
      row_peaks[at] = peak(rest.chunk(at, size))
    }

    terms.push(Term { column, row })
  }

  none
}

inline fn peak(values: [F64]) -> F64 {
  var largest = 0.0
  for value in values { largest = max(largest, value.abs()) }
  largest
}
