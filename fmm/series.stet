// Holds a square grid of Chebyshev nodes by the terms of its Chebyshev series, T_a(x) T_b(y), and
// not by its values at the nodes. The two say the same, but a smooth kernel's terms shrink quickly
// with their degree. So a list of them can be cut short wherever less accuracy will do.
//
// The totals on a grid are held as the coefficients of the terms. The strengths on a grid are held
// as its moments, which are each term's value at the nodes, weighted by their strengths.
import math { pi }
import ./points { Point }
import ./rows { Row, lanes, sums_of_rows }

// The number of nodes along each side of a grid. Rounding hides any further gain on most kernels
// well before the limit, while a matrix between two grids grows as the order's fourth power.
pub const max_order = 32
pub type Order = Int where 2 <= it <= max_order
pub type Degree = Int where 0 <= it <= max_order

pub data Term { across: Degree, up: Degree }

pub fn Term.degree(self) -> Int { @across + @up }

pub type Grid {
  pub readonly order: Order,
  // The lowest degrees come first. The last row is filled up with terms whose degrees are the
  // order itself, which are left out of every matrix.
  pub readonly terms: List<Term>,
}

pub fn Grid.new(order: Order) -> Grid {
  var terms = List.filled_by(order * order, k => Term { across: k % order, up: k / order })
  terms.sort_by_int(term => term.degree())
  terms.grow_to(terms.size.round_up(lanes), Term { across: order, up: order })
  Grid { order, terms }
}

// Returns the Chebyshev nodes between -1 and 1.
pub fn nodes(count: Size) -> List<F64> {
  List.filled_by(count, k => (pi * (F64(k) + 0.5) / F64(count)).cos())
}

// Returns T_0(x) and the polynomials after it.
pub fn polynomials_at(x: F64, count: Size) -> List<F64> {
  var now = 1.0, next = x
  List.filled_by(count, _ => {
    value = now
    (now, next) = (next, 2.0 * x * next - now)
    value
  })
}

// Returns a square matrix with a row for each degree. A row's dot product with a polynomial's
// values at the nodes is that degree's coefficient.
pub fn fitting_matrix(count: Size) -> List<F64> {
  at_nodes = nodes(count).map(x => polynomials_at(x, count))
  List.filled_by(count * count, k => {
    (degree, node) = (k / count, k % count)
    at_nodes[node][degree] * (if degree == 0 { 1.0 } else { 2.0 }) / F64(count)
  })
}

// Where a box is. Positions are measured from its corner, since its center may not be a float.
pub data Frame { corner: Point, per_half_width: F64 }

// Some points of a tree. The lists go on for at least a row past them.
pub data Span { xs: [F64], ys: [F64], size: Size }

const most_rows = 4

// Scratch space for each polynomial's values at a few rows of points.
pub type Tables {
  across: [[Row; most_rows]; max_order + 1] = [[[0.0; lanes]; most_rows]; max_order + 1],
  up: [[Row; most_rows]; max_order + 1] = [[[0.0; lanes]; most_rows]; max_order + 1],
}

pub fn Tables.new() -> Tables { Tables {} }

// Adds some sources to the first moments of a box's grid, which fill whole rows.
pub simd fn Grid.spread(
  self,
  frame: Frame,
  span: Span,
  strengths: [F64],
  edit tables: Tables,
  edit moments: [F64],
) {
  var at: Size = 0
  while at + 3 * lanes < span.size {
    @spread_rows<4>(frame, span, at, strengths, edit tables, edit moments)
    at += 4 * lanes
  }

  if at + lanes < span.size {
    @spread_rows<2>(frame, span, at, strengths, edit tables, edit moments)
    at += 2 * lanes
  }

  if at < span.size {
    @spread_rows<1>(frame, span, at, strengths, edit tables, edit moments)
  }
}

inline fn Grid.spread_rows<n>(
  self,
  frame: Frame,
  span: Span,
  at: Size,
  strengths: [F64],
  edit tables: Tables,
  edit moments: [F64],
) {
  weights = load<n>(strengths, at, span.size, strength => strength)
  tables.fill<n>(frame, span, at, weights, @highest_among(moments.size))
  for first in 0..moments.size by lanes {
    terms = @terms[first..first + lanes]
    var products: [Row; lanes] = [[0.0; lanes]; lanes]
    for t in 0..lanes {
      Term { across, up } = terms[t]
      for row in 0..n {
        for k in 0..lanes {
          products[t][k] =
            tables.across[across][row][k].mul_add(tables.up[up][row][k], products[t][k])
        }
      }
    }

    sums = sums_of_rows(products)
    edit part = moments[first..first + lanes]
    for k in 0..lanes { part[k] += sums[k] }
  }
}

// Adds a series' value at each of some points to their totals, which go on for a row past them.
pub simd fn Grid.interpolate(
  self,
  frame: Frame,
  span: Span,
  coefficients: [F64],
  edit tables: Tables,
  edit totals: [F64],
) {
  var at: Size = 0
  while at + 3 * lanes < span.size {
    @interpolate_rows<4>(frame, span, at, coefficients, edit tables, edit totals)
    at += 4 * lanes
  }

  if at + lanes < span.size {
    @interpolate_rows<2>(frame, span, at, coefficients, edit tables, edit totals)
    at += 2 * lanes
  }

  if at < span.size {
    @interpolate_rows<1>(frame, span, at, coefficients, edit tables, edit totals)
  }
}

inline fn Grid.interpolate_rows<n>(
  self,
  frame: Frame,
  span: Span,
  at: Size,
  coefficients: [F64],
  edit tables: Tables,
  edit totals: [F64],
) {
  weights = load<n>(span.xs, at, span.size, _ => 1.0)
  tables.fill<n>(frame, span, at, weights, @highest_among(coefficients.size))
  var sums: [Row; n] = [[0.0; lanes]; n]
  for t, term in @terms[..coefficients.size] {
    for row in 0..n {
      for k in 0..lanes {
        product = tables.across[term.across][row][k] * tables.up[term.up][row][k]
        sums[row][k] = product.mul_add(coefficients[t], sums[row][k])
      }
    }
  }

  edit part = totals[at..at + n * lanes]
  for row in 0..n {
    for k in 0..lanes {
      part[row * lanes + k] += if at + row * lanes + k < span.size { sums[row][k] } else { 0.0 }
    }
  }
}

// No polynomial in the first terms has a higher degree than this.
inline fn Grid.highest_among(self, count: Size) -> Degree {
  min(@terms[count - 1].degree(), @order - 1)
}

// The weights are multiplied into one of the two tables.
inline fn Tables.fill<n>(
  edit self,
  frame: Frame,
  span: Span,
  at: Size,
  weights: [Row; n],
  highest: Degree,
) {
  xs = load<n>(span.xs, at, span.size, x => (x - frame.corner.x) * frame.per_half_width - 1.0)
  ys = load<n>(span.ys, at, span.size, y => (y - frame.corner.y) * frame.per_half_width - 1.0)
  fill_table<n>(edit @across, xs, weights, highest)
  fill_table<n>(edit @up, ys, [[1.0; lanes]; n], highest)
}

inline fn fill_table<n>(
  edit table: [[Row; most_rows]; max_order + 1],
  xs: [Row; n],
  weights: [Row; n],
  highest: Degree,
) {
  var now = weights, next = weights
  for row in 0..n {
    for k in 0..lanes { next[row][k] *= xs[row][k] }
  }

  for degree in 0..=highest {
    for row in 0..n {
      for k in 0..lanes {
        value = now[row][k]
        table[degree][row][k] = value
        now[row][k] = next[row][k]
        next[row][k] = (2.0 * xs[row][k]).mul_add(next[row][k], -value)
      }
    }
  }
}

// Reads rows of numbers through a function. Lanes from `end` on belong to another box, and get 0.
inline fn load<n>(values: [F64], at: Size, end: Size, f: fn(F64) -> F64) -> [Row; n] {
  var rows: [Row; n] = [[0.0; lanes]; n]
  part = values[at..at + n * lanes]
  for row in 0..n {
    for k in 0..lanes {
      value = f(part[row * lanes + k])
      rows[row][k] = if at + row * lanes + k < end { value } else { 0.0 }
    }
  }

  rows
}
