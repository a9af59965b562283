// Why a tree's claims still hold after each box is split, and what follows from them.
part of tree

spec fn Tree.has_points_of(self, other: Tree) -> Bool {
  identical(@scale, other.scale)
    and @indexes == other.indexes
    and identical(@xs, other.xs)
    and identical(@ys, other.ys)
}

// Whether the boxes from `first` on have yet to be looked at.
spec fn are_new_from(boxes: [Node], first: Int) -> Bool {
  0 <= first <= boxes.size
    and every at in first..boxes.size { boxes[at].is_leaf() and not boxes[at].is_pile }
}

spec fn quarter_holding(unit: Unit, cell: Cell) -> Int {
  Int(unit.x >= cell.left + cell.width / 2) + 2 * Int(unit.y >= cell.bottom + cell.width / 2)
}

proof fn quarter_by_site(cell: Cell, unit: Unit) {
  require cell.is_at(cell.site()), cell.width > 1, cell.holds(unit)
  claim 0 < cell.site().level <= cells.root_level, unit.site(cell.site().level) == cell.site()
  claim unit.site(cell.site().level - 1) == cell.site().quarter(quarter_holding(unit, cell))

  number = quarter_holding(unit, cell)
  cells.holds_by_site(cell.quarter(number), cell.site().quarter(number), unit)
}

proof fn quarters_rise(cell: Cell, a: Unit, b: Unit) {
  require cell.is_at(cell.site()),
    cell.width > 1,
    cell.holds(a),
    cell.holds(b),
    curve.may_precede(a, b)
  claim quarter_holding(a, cell) <= quarter_holding(b, cell)

  quarter_by_site(cell, a)
  quarter_by_site(cell, b)
}

// A cell's points are in the order of their quarters, so the points on each side of a cut settle
// it.
proof fn cuts_at_turns(cell: Cell, cuts: [Size; 5], units: [Unit]) {
  require follows_curve(units), is_inside(cell, cuts[0], cuts[4], units), cell.width > 1
  require cuts[0] <= cuts[1] <= cuts[2] <= cuts[3] <= cuts[4] <= units.size
  require cuts[2] == cuts[0] or units[cuts[2] - 1].y < cell.bottom + cell.width / 2
  require cuts[2] == cuts[4] or units[cuts[2]].y >= cell.bottom + cell.width / 2
  require cuts[1] == cuts[0] or units[cuts[1] - 1].x < cell.left + cell.width / 2
  require cuts[1] == cuts[2] or units[cuts[1]].x >= cell.left + cell.width / 2
  require cuts[3] == cuts[2] or units[cuts[3] - 1].x < cell.left + cell.width / 2
  require cuts[3] == cuts[4] or units[cuts[3]].x >= cell.left + cell.width / 2
  claim are_cuts(cell, cuts[0], cuts[4], cuts, units)

  prove every j in cuts[0]..cuts[4] {
    every i in cuts[0]..j {
      quarter_holding(units[i], cell) <= quarter_holding(units[j], cell)
    }
  } by {
    quarters_rise(cell, units[i], units[j])
  }

  prove every quarter in 0..4 {
    every at in cuts[quarter]..cuts[quarter + 1] {
      units[at].site(cell.site().level - 1) == cell.site().quarter(quarter)
    }
  } by {
    quarter_by_site(cell, units[at])
  }
}

// Whether these are boxes for the quarters before `count` that have any points.
spec fn are_quarters(children: [Node], cell: Cell, cuts: [Size; 5], count: Int) -> Bool {
  0 <= count <= 4
    and (if children.size == 0 {
      cuts[count] == cuts[0]
    } else {
      children[0].start == cuts[0] and children[children.size - 1].end == cuts[count]
    })
    and (every k in 1..children.size { children[k - 1].end == children[k].start })
    and (every j in 0..children.size {
      every i in 0..j { children[i].end <= children[j].start }
    })
    and every child in children {
      child.end <= cuts[count] and is_quarter_box(child, cell, cuts)
    }
}

spec fn is_quarter_box(child: Node, cell: Cell, cuts: [Size; 5]) -> Bool {
  any quarter in 0..4 {
    cell.width > 1
      and child
        == Node { cell: cell.quarter(quarter), start: cuts[quarter], end: cuts[quarter + 1] }
      and child.start < child.end
  }
}

proof fn quarter_is_filled(child: Node, cell: Cell, cuts: [Size; 5], units: [Unit]) {
  require fills(cell, cuts[0], cuts[4], units), are_cuts(cell, cuts[0], cuts[4], cuts, units)
  require is_quarter_box(child, cell, cuts)
  claim fills(child.cell, child.start, child.end, units), is_quarter_of(child.cell, cell)
  claim cuts[0] <= child.start < child.end <= cuts[4], child.is_leaf(), not child.is_pile

  prove every quarter in 0..4 {
    fills(cell.quarter(quarter), cuts[quarter], cuts[quarter + 1], units)
      and is_quarter_of(cell.quarter(quarter), cell)
  } by {
    cut_is_filled(cell, cuts, units, quarter)
  }
}

proof fn cut_is_filled(cell: Cell, cuts: [Size; 5], units: [Unit], quarter: Int) {
  require fills(cell, cuts[0], cuts[4], units),
    are_cuts(cell, cuts[0], cuts[4], cuts, units),
    0 <= quarter < 4
  require cell.is_at(cell.site())
  claim fills(cell.quarter(quarter), cuts[quarter], cuts[quarter + 1], units),
    is_quarter_of(cell.quarter(quarter), cell)

  (inner, site) = (cell.quarter(quarter), cell.site().quarter(quarter))
  cells.site_of_cell(inner, site)
  prove every at, unit in units {
    inner.holds(unit) == (cuts[quarter] <= at < cuts[quarter + 1])
  }
}

proof fn split_keeps_boxes(
  now: [Node],
  before: [Node],
  at: Int,
  children: [Node],
  cuts: [Size; 5],
  units: [Unit],
) {
  require 0 <= at < before.size,
    now.size == before.size + children.size,
    now[before.size..] == children
  require every k, box in before { k == at or now[k] == box }
  require before[at].is_leaf(), before[at].start < before[at].end
  require now[at].cell == before[at].cell,
    now[at].start == before[at].start,
    now[at].end == before[at].end
  require now[at].first_child == before.size, now[at].end_child == now.size
  require are_cuts(before[at].cell, before[at].start, before[at].end, cuts, units)
  require are_quarters(children, before[at].cell, cuts, 4)
  require are_leaves_apart(before), every k in 0..before.size { is_tiled(before, k) }
  require every box in before { fills(box.cell, box.start, box.end, units) }
  claim are_leaves_apart(now), every k in 0..now.size { is_tiled(now, k) }
  claim every box in now { fills(box.cell, box.start, box.end, units) }
  claim are_new_from(now, before.size)

  cell = before[at].cell
  prove every child in children {
    fills(child.cell, child.start, child.end, units)
      and is_quarter_of(child.cell, cell)
      and cuts[0] <= child.start < child.end <= cuts[4]
      and child.is_leaf()
      and not child.is_pile
  } by {
    quarter_is_filled(child, cell, cuts, units)
  }
}

// Whether the first few values are at their indexes, where those are in this part of the list.
spec fn is_scattered(indexes: [Int], values: [F64], first: Int, part: [F64], count: Int) -> Bool {
  every at in 0..min(count, min(indexes.size, values.size)) {
    not 0 <= indexes[at] - first < part.size or identical(part[indexes[at] - first], values[at])
  }
}

spec fn positions_within(indexes: [Int], start: Int, end: Int, first: Int, size: Int) -> [Int] {
  require 0 <= start, end <= indexes.size
  decreases end - start
  claim every at in result { start <= at < end and 0 <= indexes[at] - first < size }
  claim every at in start..end { not 0 <= indexes[at] - first < size or result.has(at) }

  if end <= start { return [] }
  earlier = positions_within(indexes, start, end - 1, first, size)
  if 0 <= indexes[end - 1] - first < size { earlier + [end - 1] } else { earlier }
}

// No point is in two piles.
pub proof fn next_pile(tree: Tree, number: Int) {
  require 0 <= number < tree.boxes.size

  box = tree.boxes[number]
  claim every at: Int {
    is_in_pile(tree.boxes, number + 1, at)
      == (is_in_pile(tree.boxes, number, at) or (box.is_pile and box.start <= at < box.end))
  }

  claim if box.is_pile {
    every at in box.start..box.end {
      pile_of(tree.boxes, at) == box and not is_in_pile(tree.boxes, number, at)
    }
  }
}

// A point is at the same place as its stand-in, which stands for itself.
pub proof fn stand_in_is_alike(tree: Tree, at: Int) {
  require 0 <= at < tree.indexes.size
  claim tree.stand_in(tree.stand_in(at)) == tree.stand_in(at)
  claim tree.stand_in(at) == at or tree.point(tree.stand_in(at)) == tree.point(at)
}

pub proof fn indexes_differ(indexes: [Int]) {
  require has_each_once(indexes)
  claim every index in indexes { 0 <= index < indexes.size }
  claim indexes.all_distinct(index => index)
}
