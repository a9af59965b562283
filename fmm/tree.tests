import ./samples { Shape, points_in }

test "each box holds points that are inside it, and only crowded boxes are split" {
  points = points_in(each(Shape.all), each(1, 9, 300), 1)
  scale = Scale.covering(2e12)
  tree = Tree.new(points, point => point, scale, 8)
  expect tree.indexes.sorted() == List.filled_by(points.size, i => i)
  for box in tree.boxes {
    expect box.size() > 0
    expect box.is_leaf() == (box.size() <= 8 or box.is_pile or box.cell.width == 1)
    places = tree.indexes[box.start..box.end].map(index => points[index])
    expect box.is_pile == (box.size() > 8 and places.all(place => place == places[0]))
    for child in tree.boxes[box.first_child..box.end_child] {
      expect child.cell == box.cell.quarter(box.cell.quarter_with(child.cell))
    }

    corner = scale.corner(box.cell)
    width = scale.length(box.cell.width)
    for index in tree.indexes[box.start..box.end] {
      expect 0.0 <= points[index].x - corner.x <= width
      expect 0.0 <= points[index].y - corner.y <= width
    }
  }
}

test "no points make an empty root" {
  tree = Tree.new(List<Point>(), point => point, Scale.covering(0.0), 8)
  expect tree.boxes == [Node { cell: cells.root, start: 0, end: 0 }]
}
