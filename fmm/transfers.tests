import math
import ./matrix { Pair }
import ./samples { gravity }

const offset = Offset { across: 2, up: -1 }

// Returns each term's value at a place in a box that reaches from -1 to 1.
fn terms_at(grid: Grid, x: F64, y: F64) -> List<F64> {
  (across, up) =
    (series.polynomials_at(x, grid.order + 1), series.polynomials_at(y, grid.order + 1))
  grid.terms.map(term => across[term.across] * up[term.up])
}

// Returns what a source of strength 1 does to a target, each at a place in its own box.
fn Transfer.influence(self, grid: Grid, negligible: F64, from: (F64, F64), to: (F64, F64)) -> F64 {
  var cuts = List<Cut>(), coefficients = List.filled(grid.terms.size, 0.0)
  @cut(negligible, edit cuts)
  pairs = [Pair { target: 0, source: 0 }]
  @matrix.apply(cuts, pairs, terms_at(grid, from.0, from.1), edit coefficients)
  math.dot(coefficients, terms_at(grid, to.0, to.1))
}

// Without a cut, this is plain interpolation on both grids. At their nodes it only misses by the
// rounding of the kernel's largest value.
test "a whole transfer gives the kernel's value between any two nodes" {
  grid = Grid.new(each(2, 3, 4))
  transfer = Sampler.new(grid).transfer(offset, 2.0, 0.0, lopsided)
  places = series.nodes(grid.order).flat_map(x => series.nodes(grid.order).map(y => (x, y)))
  for from in places {
    for to in places {
      expected = lopsided(4.0 + to.0 - from.0, -2.0 + to.1 - from.1)
      expect transfer.influence(grid, 0.0, from, to).is_near(expected, 1e-14 * 6.0.powi(5))
    }
  }
}

fn lopsided(dx: F64, dy: F64) -> F64 { 1.0 + dx.powi(5) - 3.0 * dy + dx * dx * dy.powi(3) }

test "a transfer loses about as much as it's allowed to, whether it's made or cut that way" {
  (grid, allowed) = (Grid.new(12), each(1e-2, 1e-4, 1e-7))
  (precision, negligible) = each((allowed, 0.0), (1e-9, 0.5 * allowed))
  transfer = Sampler.new(grid).transfer(offset, 2.0, precision, gravity)
  misses = [(0.9, -0.8), (-1.0, 1.0), (0.1, 0.3)].map(from => {
    expected = gravity(4.0 - 0.7 - from.0, -2.0 + 0.6 - from.1)
    (transfer.influence(grid, negligible, from, (-0.7, 0.6)) - expected).abs()
  })

  // Several of the entries that are left out can add up.
  expect misses.all(miss => miss < 5.0 * allowed) and misses.any(miss => miss > 1e-3 * allowed)
}

test "a box's whole strength always acts, however small its effect" {
  grid = Grid.new(4)
  transfer = Sampler.new(grid).transfer(offset, 1.0, 1e-6, (_, _) => 1e-30)
  expect transfer.influence(grid, 1.0, (0.5, 0.5), (0.0, 0.0)).is_near(1e-30, 1e-44)
}

test "a kernel that has vanished leaves one entry" {
  transfer = Sampler.new(Grid.new(4)).transfer(offset, 1.0, 1e-6, (_, _) => 0.0)
  expect transfer.matrix.bands == [[[0.0; lanes]]]
}

test "a sample that isn't finite is never hidden" {
  (grid, bad) = (Grid.new(4), each(F64.nan(), F64.infinity()))
  transfer =
    Sampler.new(grid).transfer(offset, 1.0, 1e-6, (dx, _) => if dx > 2.9 { bad } else { dx })
  expect not transfer.influence(grid, 1.0, (0.5, 0.5), (0.0, 0.0)).is_finite()
}
