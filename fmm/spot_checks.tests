import ./samples { Shape, points_in, sources_in }

// A test runs with no sources, a few, and one at each target.
fn layout_of(shape: Shape, count: Size) -> Layout {
  sources = each(List<Source>(), sources_in(:square, 3, 2), sources_in(shape, count, 1))
  Layout.new(sources, points_in(shape, count, 1), 16)
}

test "a few targets are all checked" {
  expect choose(layout_of(:square, 4), each(4, 100)) == [0, 1, 2, 3]
}

test "at least half of the checks go to different targets" {
  count = each(1, 2, 31, 499)
  chosen = choose(layout_of(each(Shape.all), 500), count)
  expect count <= 2 * chosen.size and chosen.size <= count
  expect chosen.is_sorted() and Set.of(chosen).size == chosen.size
}

test "a lone outlier is checked" { expect choose(layout_of(:outlier, 5000), 32).has(0) }

test "the miss is the largest at any spot, against the largest true total" {
  spots = [Spot { target: 0, exact: -8.0 }, Spot { target: 2, exact: 1.0 }]
  expect measure(spots, [-7.5, 99.0, -1.0]) == Miss { absolute: 2.0, relative: 0.25 }
}

test "totals of zero are either matched exactly or missed infinitely" {
  spots = [Spot { target: 0, exact: 0.0 }]
  expect measure(spots, [0.0]).relative == 0.0
  expect measure(spots, [1e-30]).relative == F64.infinity()
}
