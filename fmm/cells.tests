fn gap_from_origin(left: Coordinate, bottom: Coordinate, width: Width) -> Int {
  Cell { left: 0, bottom: 0, width: 4 }.gap_to(Cell { left, bottom, width })
}

test gap_from_origin {
  0, 0, 4   => -4
  4, 0, 4   => 0
  -1, -1, 1 => 0
  8, 4, 4   => 4
  2, -6, 2  => 4
}

test "every coordinate that a scale covers is inside the root" {
  magnitude = each(0.0, 5e-324, 1e-300, 1.0, 1.9999999999999998, 1e300)
  units = Scale.covering(magnitude).to_units(each(magnitude, -magnitude))
  expect root.left <= units < root.left + root.width
}
