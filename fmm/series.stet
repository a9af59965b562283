// Holds a square grid of Chebyshev nodes by the terms of its Chebyshev series, T_a(x) T_b(y), and
// not by its values at the nodes. The two say the same, but a smooth kernel's terms shrink quickly
// with their degree. So a list of them can be cut short wherever less accuracy will do.
//
// The totals on a grid are held as the coefficients of the terms. The strengths on a grid are held
// as its moments, which are each term's value at the nodes, weighted by their strengths.
import math { pi }
import ./points { Point }
import ./rows { Row, lanes, sums_of_rows }

// The number of nodes along each side of a grid. Rounding hides any further gain on most kernels
// well before the limit, while a matrix between two grids grows as the order's fourth power.
pub const max_order = 32
pub type Order = Int where 2 <= it <= max_order

pub data Term { across: u8, up: u8 }

pub fn Term.degree(self) -> Int { Int(@across) + Int(@up) }

pub table Mirror | flips_across: Bool | flips_up: Bool {
  neither        | false              | false
  across         | true               | false
  up             | false              | true
  both           | true               | true
}

pub type Grid {
  pub readonly order: Order,
  // The lowest degrees come first. The last row is filled up with terms whose degrees are the
  // order itself, which are left out of every matrix.
  pub readonly terms: List<Term>,
  signs: List<List<F64>>,
}

pub fn Grid.new(order: Order) -> Grid {
  var terms = List.filled_by(order * order, k => Term { across: u8(k % order), up: u8(k / order) })
  terms.sort_by_int(term => term.degree())
  terms.grow_to(terms.size.round_up(lanes), Term { across: u8(order), up: u8(order) })
  signs = Mirror.all.map(mirror => {
    terms.map(term => {
      flips = Int(mirror.flips_across) * Int(term.across) + Int(mirror.flips_up) * Int(term.up)
      if flips % 2 == 0 { 1.0 } else { -1.0 }
    })
  })

  Grid { order, terms, signs }
}

// Returns the factor by which a mirror changes each term.
pub fn Grid.signs_in(self, mirror: Mirror) -> [F64] { @signs[Int(mirror)] }

// Returns the Chebyshev nodes between -1 and 1, which are exactly each other's mirror images.
pub fn nodes(count: Size) -> List<F64> {
  List.filled_by(count, k => {
    steps = F64(count - 1 - 2 * k)
    (0.5 * pi * steps.abs() / F64(count)).sin().copysign(steps)
  })
}

// Returns T_0(x) and the polynomials after it.
pub fn polynomials_at(x: F64, count: Size) -> List<F64> {
  var now = 1.0, next = x
  List.filled_by(count, _ => {
    value = now
    (now, next) = (next, 2.0 * x * next - now)
    value
  })
}

// Returns a square matrix with a row for each degree. A row's dot product with a polynomial's
// values at the nodes is that degree's coefficient.
pub fn fitting_matrix(count: Size) -> List<F64> {
  at_nodes = nodes(count).map(x => polynomials_at(x, count))
  List.filled_by(count * count, k => {
    (degree, node) = (k / count, k % count)
    at_nodes[node][degree] * (if degree == 0 { 1.0 } else { 2.0 }) / F64(count)
  })
}

// Where a box is. Positions are measured from its corner, since its center may not be a float.
pub data Frame { corner: Point, per_half_width: F64 }

// Some points of a tree. The lists go on for at least a row past them.
pub data Span { xs: [F64], ys: [F64], size: Size }

const most_rows = 4

// Scratch space for each polynomial's values at a few rows of points. It's a list so that its rows
// line up with the cache's lines.
pub type Tables { degrees: List<Values> }

data Values { across: [Row; most_rows], up: [Row; most_rows] }

pub fn Tables.new(grid: Grid) -> Tables {
  zeros = [[0.0; lanes]; most_rows]
  Tables { degrees: List.filled(grid.order + 1, Values { across: zeros, up: zeros }) }
}

// Adds some sources to the first moments of a box's grid, which fill whole rows.
pub simd fn Grid.spread(
  self,
  frame: Frame,
  span: Span,
  strengths: [F64],
  edit tables: Tables,
  edit moments: [F64],
) {
  (terms, highest) = (@terms[..moments.size], @highest_among(moments.size))
  edit table = tables.degrees[..]
  for start in 0..span.size by most_rows * lanes {
    count = min(most_rows, (span.size - start).ceil_div(lanes))
    for row in 0..count {
      at = start + row * lanes
      weights = load(strengths, at, span.size, strength => strength)
      fill(edit table[..=highest], row, frame, span, at, weights)
    }

    match count {
      1 => add_moments<1>(terms, table, edit moments)
      2 => add_moments<2>(terms, table, edit moments)
      3 => add_moments<3>(terms, table, edit moments)
      else => add_moments<most_rows>(terms, table, edit moments)
    }
  }
}

inline fn add_moments<n>(terms: [Term], table: [Values], edit moments: [F64]) {
  for first in 0..moments.size by lanes {
    var products: [Row; lanes] = [[0.0; lanes]; lanes]
    part_terms = terms[first..first + lanes]
    for t in 0..lanes {
      (a, b) = (part_terms[t].across, part_terms[t].up)
      for k in 0..lanes { products[t][k] = table[a].across[0][k] * table[b].up[0][k] }
      for row in 1..n {
        for k in 0..lanes {
          products[t][k] = table[a].across[row][k].mul_add(table[b].up[row][k], products[t][k])
        }
      }
    }

    sums = sums_of_rows(products)
    edit part = moments[first..first + lanes]
    for k in 0..lanes { part[k] += sums[k] }
  }
}

// Adds a series' value at each of some points to the first totals.
pub simd fn Grid.interpolate(
  self,
  frame: Frame,
  span: Span,
  coefficients: [F64],
  edit tables: Tables,
  edit totals: [F64],
) {
  (terms, highest) = (@terms[..coefficients.size], @highest_among(coefficients.size))
  edit table = tables.degrees[..]
  for start in 0..span.size by most_rows * lanes {
    count = min(most_rows, (span.size - start).ceil_div(lanes))
    for row in 0..count {
      at = start + row * lanes
      fill(edit table[..=highest], row, frame, span, at, load(span.xs, at, span.size, _ => 1.0))
    }

    edit part = totals[start..]
    match count {
      1 => add_values<1>(terms, table, coefficients, span.size - start, edit part)
      2 => add_values<2>(terms, table, coefficients, span.size - start, edit part)
      3 => add_values<3>(terms, table, coefficients, span.size - start, edit part)
      else => add_values<most_rows>(terms, table, coefficients, span.size - start, edit part)
    }
  }
}

inline fn add_values<n>(
  terms: [Term],
  table: [Values],
  coefficients: [F64],
  count: Int,
  edit totals: [F64],
) {
  require terms.size == coefficients.size

  var sums: [Row; n] = [[0.0; lanes]; n]
  for t, term in terms {
    for row in 0..n {
      for k in 0..lanes {
        product = table[term.across].across[row][k] * table[term.up].up[row][k]
        sums[row][k] = product.mul_add(coefficients[t], sums[row][k])
      }
    }
  }

  // Writing whole rows is quicker, where there's room for them.
  if totals.size < n * lanes {
    for at in 0..count { totals[at] += sums[at / lanes][at % lanes] }
    return
  }

  edit part = totals[..n * lanes]
  for row in 0..n {
    for k in 0..lanes {
      part[row * lanes + k] += if row * lanes + k < count { sums[row][k] } else { 0.0 }
    }
  }
}

// No polynomial in the first terms has a higher degree than this.
inline fn Grid.highest_among(self, count: Size) -> Size {
  min(@terms[count - 1].degree(), @order - 1)
}

// Fills in a row of the table for the points from `at` on, with their weights multiplied in.
inline fn fill(edit table: [Values], row: Size, frame: Frame, span: Span, at: Size, weights: Row) {
  require row < most_rows

  xs = load(span.xs, at, span.size, x => (x - frame.corner.x) * frame.per_half_width - 1.0)
  ys = load(span.ys, at, span.size, y => (y - frame.corner.y) * frame.per_half_width - 1.0)
  var across = weights, next_across = copy xs, up = [1.0; lanes], next_up = copy ys
  for k in 0..lanes { next_across[k] *= weights[k] }
  for edit values in table {
    for k in 0..lanes {
      (a, b) = (across[k], up[k])
      (values.across[row][k], values.up[row][k]) = (a, b)
      (across[k], up[k]) = (next_across[k], next_up[k])
      next_across[k] = (2.0 * xs[k]).mul_add(next_across[k], -a)
      next_up[k] = (2.0 * ys[k]).mul_add(next_up[k], -b)
    }
  }
}

// Reads a row of numbers through a function. Lanes from `end` on belong to another box, and get 0.
inline fn load(values: [F64], at: Size, end: Size, f: fn(F64) -> F64) -> Row {
  var row: Row = [0.0; lanes]
  (part, count) = (values[at..at + lanes], end - at)
  for k in 0..lanes {
    value = f(part[k])
    row[k] = if k < count { value } else { 0.0 }
  }

  row
}
