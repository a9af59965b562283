import math
import ../test/common/kernels { gravity }

const offset = Offset { across: 2, up: -1 }

fn transfer_for(
  grid: Grid,
  width: F64,
  precision: F64,
  kernel: pure fn(F64, F64) -> F64,
) -> Transfer {
  Sampler.new(grid).transfers([offset], width, precision, kernel)[0]
}

// Returns each term's value at a place in a box that reaches from -1 to 1.
fn terms_at(grid: Grid, x: F64, y: F64) -> List<F64> {
  (across, up) =
    (series.polynomials_at(x, grid.order + 1), series.polynomials_at(y, grid.order + 1))
  grid.terms.map(term => across[term.across] * up[term.up])
}

// Returns what a source of strength 1 does to a target, each at a place in its own box.
fn Transfer.influence(
  self,
  grid: Grid,
  negligible: F64,
  from: (F64, F64),
  to: (F64, F64),
  use: Size = 0,
) -> F64 {
  var cuts = List<Cut>(), coefficients = List.filled(grid.terms.size, 0.0)
  @cut(negligible, edit cuts)
  pairs = [Pair { target: 0, source: 0 }]
  var scratch = Matrix { bands: [] }
  @apply(
    @uses[use],
    grid,
    cuts,
    pairs,
    terms_at(grid, from.0, from.1),
    edit scratch,
    edit coefficients,
  )
  math.dot(coefficients, terms_at(grid, to.0, to.1))
}

// Without a cut, this is plain interpolation on both grids. At their nodes it only misses by the
// rounding of the kernel's largest value.
test "a whole transfer gives the kernel's value between any two nodes" {
  grid = Grid.new(each(2, 3, 4))
  transfer = transfer_for(grid, 2.0, 0.0, lopsided)
  places = series.nodes(grid.order).flat_map(x => series.nodes(grid.order).map(y => (x, y)))
  for from in places {
    for to in places {
      expected = lopsided(4.0 + to.0 - from.0, -2.0 + to.1 - from.1)
      expect transfer.influence(grid, 0.0, from, to).is_near(expected, 1e-14 * 6.0.powi(5))
    }
  }
}

fn lopsided(dx: F64, dy: F64) -> F64 { 1.0 + dx.powi(5) - 3.0 * dy + dx * dx * dy.powi(3) }

test "a transfer loses about as much as it's allowed to, whether it's made or cut that way" {
  (grid, allowed) = (Grid.new(12), each(1e-2, 1e-4, 1e-7))
  (precision, negligible) = each((allowed, 0.0), (1e-9, 0.5 * allowed))
  transfer = transfer_for(grid, 2.0, precision, gravity)
  misses = [(0.9, -0.8), (-1.0, 1.0), (0.1, 0.3)].map(from => {
    expected = gravity(4.0 - 0.7 - from.0, -2.0 + 0.6 - from.1)
    (transfer.influence(grid, negligible, from, (-0.7, 0.6)) - expected).abs()
  })

  // Several of the entries that are left out can add up.
  expect misses.all(miss => miss < 5.0 * allowed) and misses.any(miss => miss > 1e-3 * allowed)
}

test "a box's whole strength always acts, however small its effect" {
  grid = Grid.new(4)
  transfer = transfer_for(grid, 1.0, 1e-6, (_, _) => 1e-30)
  expect transfer.influence(grid, 1.0, (0.5, 0.5), (0.0, 0.0)).is_near(1e-30, 1e-44)
}

test "a kernel that has vanished leaves one entry" {
  transfer = transfer_for(Grid.new(4), 1.0, 1e-6, (_, _) => 0.0)
  expect transfer.matrix.bands == [[[0.0; lanes]]]
}

test "a sample that isn't finite is never hidden" {
  (grid, bad) = (Grid.new(4), each(F64.nan(), F64.infinity()))
  transfer = transfer_for(grid, 1.0, 1e-6, (dx, _) => if dx > 2.9 { bad } else { dx })
  expect not transfer.influence(grid, 1.0, (0.5, 0.5), (0.0, 0.0)).is_finite()
}

// With weights of 0 this is odd across and even up. The first weight spoils the one symmetry, and
// the second the other.
fn force(dx: F64, dy: F64, across: F64, up: F64) -> F64 {
  (dx + across + up * dx * dy) * gravity(dx, dy).powi(3)
}

test "mirror images share a matrix only if the kernel lets them" {
  (across, up, count) = each((0.0, 0.0, 1), (1e-12, 0.0, 2), (0.0, 0.3, 2), (0.3, 0.2, 4))
  grid = Grid.new(9)
  offsets: List<FarOffset> =
    [(2, 1), (-2, 1), (2, -1), (-2, -1)].map(((x, y)) => Offset { across: x, up: y })
  transfers = Sampler.new(grid).transfers(offsets, 2.0, 1e-9, (dx, dy) => force(dx, dy, across, up))
  expect transfers.size == count and transfers.sum(transfer => transfer.uses.size) == 4
  for transfer in transfers {
    for k, use in transfer.uses {
      (dx, dy) = (2.0 * F64(use.offset.across) - 0.9, 2.0 * F64(use.offset.up) + 0.7)
      influence = transfer.influence(grid, 1e-8, (0.5, -0.1), (-0.4, 0.6), k)
      expect influence.is_near(force(dx, dy, across, up), 1e-6)
    }
  }
}
