fn Stencil.sample(self, f: fn(F64, F64) -> F64) -> List<F64> {
  List.filled_by(@size(), k => f(@across[k], @up[k]))
}

fn cubic(x: F64, y: F64) -> F64 { 1.0 + x.powi(3) * y - 2.0 * x * y * y + 0.5 * y }

test "the corners show whether a grid follows a function" {
  (fine, coarse) = (Stencil.new(each(4, 5, 32)), Stencil.new(3))
  expect fine.miss(fine.sample(cubic)) < 1e-13
  expect coarse.miss(coarse.sample(cubic)).is_near(1.0 / 32.0, 1e-13)
}

test "they show what no node sees, and a NaN isn't passed over" {
  (stencil, across, up) = (Stencil.new(5), each(0.0, 1.0), each(0.0, 1.0))
  expect stencil.miss(stencil.sample((x, y) => F64(Int(x == across and y == up)))) == 1.0
  expect stencil.miss(stencil.sample((x, _) => (x - 0.5).sqrt())).is_nan()
}

test "the strengths for a point's moments act as that point does" {
  stencil = Stencil.new(each(4, 7))
  (across, up) = (series.polynomials_at(-0.4, 8), series.polynomials_at(0.8, 8))
  strengths = stencil.strengths(stencil.grid.terms.map(term => across[term.across] * up[term.up]))
  expect math.dot(strengths, stencil.sample(cubic)).is_near(cubic(0.3, 0.9), 1e-13)
}
