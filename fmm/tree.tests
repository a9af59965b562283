import ./samples { Shape, points_in }

test "each box holds points that are inside it, and only crowded boxes are split" {
  points = points_in(each(Shape.all), each(1, 9, 300), 1)
  scale = Scale.covering(2e12)
  tree = Tree.new(points, scale, 8)
  expect tree.entries.map(entry => entry.index).sorted() == List.filled_by(points.size, i => i)
  for at, box in tree.boxes {
    expect box.size() > 0
    expect box.is_leaf() == (box.size() <= 8 or box.cell.width == 1)
    for child in tree.boxes[box.first_child..box.end_child] {
      expect child.parent == at and 2 * child.cell.width == box.cell.width
    }

    corner = scale.corner(box.cell)
    width = scale.length(box.cell.width)
    for entry in tree.entries[box.start..box.end] {
      expect 0.0 <= points[entry.index].x - corner.x <= width
      expect 0.0 <= points[entry.index].y - corner.y <= width
    }
  }
}

test "no points make an empty root" {
  tree = Tree.new([], Scale.covering(0.0), 8)
  expect tree.boxes == [Node { cell: cells.root, start: 0, end: 0 }]
}
