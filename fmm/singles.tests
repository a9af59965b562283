import random

fn random_row(size: F64, edit rng: random.Rng) -> Row {
  var row: Row = [0.0; lanes]
  for edit entry in row { entry = size * rng.normal() }
  row
}

test "large entries in doubles and the rest in singles add up to the whole, in any units" {
  (entry_size, weight) = (each(1e-60, 1.0, 1e60), each(1e-60, 1e60))
  var rng = random.new(1)
  bands = List.filled_by(5, _ => List.filled_by(10, _ => random_row(entry_size, edit rng)))
  signs = List.filled_by(48, k => if k % 3 == 0 { -1.0 } else { 1.0 })
  cuts = [(8, 10), (3, 5), (0, 2)].map(((middle, end)) => Cut { start: 0, middle, end })
  large = [Cut { start: 0, middle: 1, end: 3 }].first_items(each(0, 1))
  pairs = List.filled_by(11, k => Pair { target: u32(48 * k), source: u32(k) })
  moments = List.filled_by(20, _ => weight * rng.normal())

  var signed = Matrix { bands: [] }, expected = List.filled(48 * 11, 0.0), found = copy expected
  signed.copy_with_signs(Matrix { bands }, cuts, signs, -1.0)
  signed.apply(cuts, pairs, moments, edit expected)

  negligible = 1e-6 * entry_size
  var small = Singles.new(moments, [weight], found.size) else panic("one weight is in range")
  signed.apply(large, pairs, moments, edit found)
  small.load(Matrix { bands }, cuts, large, signs, -1.0 / negligible)
  small.apply(pairs)
  small.add_to(0, negligible, edit found)
  for k, value in found {
    expect value.is_near(expected[k], 3e-6 * entry_size * weight)
  }
}

test "weights that singles couldn't hold are left to doubles" {
  weight = each(1e-13, 1e200, F64.infinity())
  expect Singles.new([1.0], [0.0, 1.0, weight], 16) is none
  expect Singles.new([0.0], [0.0], 16) is none
}
