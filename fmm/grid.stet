// Interpolation on a square grid of Chebyshev nodes. Positions here are within the unit square,
// which stands for a box, and a grid's values are stored a row at a time.
import math { pi }

// The number of nodes along each side of a grid. Rounding hides any further gain on most kernels
// well before the limit, while a matrix between two grids grows as the order's fourth power.
pub const max_order = 32
pub type Order = Int where 2 <= it <= max_order

// One number for each node along a side. Those past the order aren't used.
type Row = [F64; max_order]

pub type Grid {
  pub readonly order: Order,
  pub readonly nodes: List<F64>,
  // The factor that makes each node's Lagrange polynomial 1 at that node.
  scales: List<F64>,
}

pub fn Grid.new(order: Order) -> Grid {
  nodes = List.filled_by(order, k => 0.5 - 0.5 * (pi * (F64(k) + 0.5) / F64(order)).cos())
  scales = List.filled_by(order, k => {
    var product = 1.0
    for other, node in nodes {
      if other != k { product *= nodes[k] - node }
    }

    1.0 / product
  })

  Grid { order, nodes, scales }
}

pub fn Grid.size(self) -> Size { @order * @order }

// Shares a strength at (x, y) among the nodes, so that from afar they act as it does.
pub simd fn Grid.spread(self, x: F64, y: F64, strength: F64, edit values: [F64]) {
  (across, up) = (@weights_at(x), @weights_at(y))
  for row in 0..@order {
    add_scaled(edit values.chunk(row, @order), strength * up[row], across[..@order])
  }
}

// Returns the value at (x, y) of the polynomial that has these values at the nodes.
pub simd fn Grid.interpolate(self, x: F64, y: F64, values: [F64]) -> F64 {
  (across, up) = (@weights_at(x), @weights_at(y))
  var blend: Row = [0.0; max_order]
  for row in 0..@order {
    add_scaled(edit blend[..@order], up[row], values.chunk(row, @order))
  }

  math.dot(blend[..@order], across[..@order])
}

// Returns each node's Lagrange polynomial at x. It multiplies the factors before a node by those
// after it, so it needs no division and no special case for an x that's on a node.
inline fn Grid.weights_at(self, x: F64) -> Row {
  var weights: Row = [0.0; max_order], before = 1.0, after = 1.0
  for k in 0..@order {
    weights[k] = before * @scales[k]
    before *= x - @nodes[k]
  }

  for k in reverse 0..@order {
    weights[k] *= after
    after *= x - @nodes[k]
  }

  weights
}

// Which half of its parent a child is in, along each axis: 0 for the lower and 1 for the upper.
pub data Quarter { column: Size, row: Size }

// Moves values between a box's grid and a child's. It loses nothing but rounding, since both grids
// hold polynomials of the same degree. Each list has a square matrix for each half of an axis.
pub type Nesting {
  order: Order,
  child_by_parent: List<List<F64>>,
  parent_by_child: List<List<F64>>,
}

pub fn Nesting.new(grid: Grid) -> Nesting {
  order = grid.order
  child_by_parent = List.filled_by(2, half => {
    grid.nodes.flat_map(node => copy grid.weights_at(0.5 * (F64(half) + node))[..order])
  })

  parent_by_child = child_by_parent.map(matrix => {
    List.filled_by(order * order, at => matrix[at % order * order + at / order])
  })

  Nesting { order, child_by_parent, parent_by_child }
}

// Adds the strengths on a child's grid to its parent's.
pub fn Nesting.add_to_parent(self, quarter: Quarter, child: [F64], edit parent: [F64]) {
  (left, right) = (@parent_by_child[quarter.row][..], @child_by_parent[quarter.column][..])
  add_triple_product(@order, left, child, right, edit parent)
}

// Adds the totals on a parent's grid to a child's.
pub fn Nesting.add_to_child(self, quarter: Quarter, parent: [F64], edit child: [F64]) {
  (left, right) = (@child_by_parent[quarter.row][..], @parent_by_child[quarter.column][..])
  add_triple_product(@order, left, parent, right, edit child)
}

fn add_triple_product(order: Order, left: [F64], middle: [F64], right: [F64], edit sum: [F64]) {
  var partial = List.filled(order * order, 0.0)
  add_product(order, left, middle, edit partial)
  add_product(order, partial, right, edit sum)
}

simd fn add_product(order: Order, left: [F64], right: [F64], edit sum: [F64]) {
  for row in 0..order {
    for k, factor in left.chunk(row, order) {
      add_scaled(edit sum.chunk(row, order), factor, right.chunk(k, order))
    }
  }
}

pub inline fn add_scaled(edit sum: [F64], factor: F64, values: [F64]) {
  require sum.size == values.size

  for k in 0..sum.size { sum[k] += factor * values[k] }
}
