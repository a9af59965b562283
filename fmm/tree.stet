// Sorts points into a tree of boxes, by cutting each crowded box into quarters.
part proofs/tree

import parallel
import ./cells { Cell, Scale, Site, Unit }
import ./curve
import ./points { Point }
import ./rows { lanes }

// A box holds the points in start..end, and its children are the boxes in first_child..end_child.
pub data Node {
  cell: Cell,
  start: Size,
  end: Size,
  first_child: Size = 0,
  end_child: Size = 0,
  // Whether it's crowded with points that are all at one place, which no split could separate.
  is_pile: Bool = false,
}

pub fn Node.is_leaf(self) -> Bool { @first_child >= @end_child }

pub fn Node.size(self) -> Int { @end - @start }

// The root is box 0, and larger boxes come before smaller ones. Only the root can be empty.
pub type Tree {
  pub readonly scale: Scale,
  // Where each point was in the user's list.
  pub readonly indexes: List<Int>,
  // These have a row of spare places at the end, so that a row can be read from any point on.
  pub readonly xs: List<F64>,
  pub readonly ys: List<F64>,
  pub readonly boxes: List<Node>,
}
  // Sorting neither loses a point nor repeats one.
  claim has_each_once(@indexes) and @xs.size == @indexes.size + lanes and @ys.size == @xs.size
  claim follows_curve(units_at(@scale, @xs, @ys))
  claim @boxes.size > 0 and @boxes[0].cell == cells.root
  claim @boxes[0].start == 0 and @boxes[0].end == @indexes.size
  // A box holds all the points that are inside its cell, and no others.
  claim every box in @boxes {
    fills(box.cell, box.start, box.end, units_at(@scale, @xs, @ys))
  }
  claim every at in 0..@boxes.size { is_tiled(@boxes, at) }
  claim are_leaves_apart(@boxes)
  claim every box in @boxes {
    not box.is_pile or (box.is_leaf() and is_one_place(@xs, @ys, box.start, box.end))
  }

// A leaf gets more than `leaf_size` points only if they're too close for the scale to tell apart.
pub fn Tree.new<T: Plain>(
  items: [T],
  place: pure fn(T) -> Point,
  scale: Scale,
  leaf_size: Int,
) -> Tree {
  claim result.indexes.size == items.size and identical(result.scale, scale)
  claim every at, index in result.indexes {
    0 <= index < items.size and identical(result.point(at), place(items[index]))
  }

  indexes = curve.order(items, place, scale)
  (xs, ys) = coordinates_of(items, place, indexes)
  root = Node { cell: cells.root, start: 0, end: items.size }
  var tree = Tree { scale, indexes, xs, ys, boxes: [root] }, first: Size = 0
  for _ in 0..cells.root_level {
    end = tree.boxes.size
    tree.split_level(first, leaf_size)
    first = end
  }

  tree
}

const chunk_size = 2048

// Returns the coordinates of the items at some indexes, and a spare row after them.
fn coordinates_of<T: Plain>(
  items: [T],
  place: pure fn(T) -> Point,
  indexes: [Int],
) -> (List<F64>, List<F64>) {
  claim result.0.size == indexes.size + lanes and result.1.size == indexes.size + lanes
  claim every at, index in indexes {
    0 <= index < items.size
      and identical(Point { x: result.0[at], y: result.1[at] }, place(items[index]))
  }

  var xs = List.filled(indexes.size + lanes, 0.0), ys = List.filled(indexes.size + lanes, 0.0)
  parallel.each_index(indexes.size.ceil_div(chunk_size), k => {
    edit part_xs = xs.chunk_up_to(k, chunk_size)
    edit part_ys = ys.chunk_up_to(k, chunk_size)
    part = indexes.chunk_up_to(k, chunk_size)
    for at, index in part {
      items.prefetch(part[min(at + 24, part.size - 1)])
      point = place(items[index])
      (part_xs[at], part_ys[at]) = (point.x, point.y)
    }
  })

  (xs, ys)
}

pub fn Tree.point(self, at: Size) -> Point { Point { x: @xs[at], y: @ys[at] } }

// Returns the range of the boxes of each size, from the root down.
pub fn Tree.levels(self) -> List<(Size, Size)> {
  var levels = List<(Size, Size)>(), first: Size = 0
  for end in 1..=@boxes.size {
    if end == @boxes.size or @boxes[end].cell.width != @boxes[first].cell.width {
      levels.push((first, end))
      first = end
    }
  }

  levels
}

// Gives each crowded box from `first` on a child for each of its quarters that has any points.
fn Tree.split_level(edit self, first: Size, leaf_size: Int) {
  proved require are_new_from(@boxes, first)

  claim @has_points_of(old self) and are_new_from(@boxes, old @boxes.size)

  crowded =
    List.filled_by(@boxes.size - first, k => first + k).filter(at => @boxes[at].size() > leaf_size)
  cuts = parallel.map(crowded, at => @quarters(@boxes[at].cell, @boxes[at].start, @boxes[at].end))
  spec before = @boxes
  prove every j in 0..crowded.size {
    every i in 0..j { crowded[i] < crowded[j] }
  }

  prove every k, at in crowded {
    first <= at < before.size
      and are_cuts(before[at].cell, before[at].start, before[at].end, cuts[k], @units())
  }

  for k, at in crowded {
    invariant @has_points_of(old self) and are_new_from(@boxes, before.size)
    invariant every later in k..crowded.size { @boxes[crowded[later]] == before[crowded[later]] }

    @split_box(at, cuts[k])
  }
}

fn Tree.split_box(edit self, at: Size, cuts: [Size; 5]) {
  require at < @boxes.size
  proved require @boxes[at].is_leaf() and not @boxes[at].is_pile
  proved require are_cuts(@boxes[at].cell, @boxes[at].start, @boxes[at].end, cuts, @units())

  claim @has_points_of(old self) and are_new_from(@boxes, old @boxes.size)
  claim every other, box in old @boxes { other == at or @boxes[other] == box }

  (box, first_child) = (@boxes[at], @boxes.size)
  spec units = @units()
  if @are_at_one_place(box.start, box.end) {
    @boxes[at].is_pile = true
    return
  }

  push_quarters(edit @boxes, box.cell, cuts)
  spec children = @boxes[first_child..]
  @boxes[at] = Node { ..box, first_child, end_child: @boxes.size }
  proof split_keeps_boxes(@boxes, old @boxes, at, children, cuts, units)
}

// Adds a box for each quarter of a cell that has any points.
inline fn push_quarters(edit boxes: List<Node>, cell: Cell, cuts: [Size; 5]) {
  proved require cell.is_at(cell.site()) and cell.width > 1
  proved require cuts[0] <= cuts[1] <= cuts[2] <= cuts[3] <= cuts[4]

  claim boxes.size >= old boxes.size and boxes[..old boxes.size] == old boxes
  claim are_quarters(boxes[old boxes.size..], cell, cuts, 4)

  for quarter in 0..4 {
    (start, end) = (cuts[quarter], cuts[quarter + 1])
    if start < end { boxes.push(Node { cell: cell.quarter(quarter), start, end }) }
  }
}

fn Tree.are_at_one_place(self, start: Size, end: Size) -> Bool {
  require start < end <= @indexes.size

  claim if result { is_one_place(@xs, @ys, start, end) }

  first = @point(start)
  for at in reverse start..end {
    if @point(at) != first { return false }
  }

  true
}

// Takes values in the tree's order, of which a pile has only its first, and returns each point's.
pub fn Tree.in_given_order(self, take values: List<F64>) -> List<F64> {
  require values.size == @indexes.size

  claim result.size == @indexes.size
  claim @has_given_order(result, values)

  @copy_to_piles(edit values)
  var given = List.filled(@indexes.size, 0.0)
  given.parallel_chunks(max(given.size.ceil_div(4), 65_536), (first, edit part) => {
    invariant every at, index in @indexes { index >= first or identical(given[index], values[at]) }

    scatter(@indexes, values, first, edit part)
  })

  given
}

fn Tree.copy_to_piles(self, edit values: [F64]) {
  require values.size == @indexes.size

  claim every at, value in values { identical(value, (old values)[@stand_in(at)]) }

  for done, box in @boxes {
    invariant every at, value in values {
      identical(value, (old values)[if is_in_pile(@boxes, done, at) { @stand_in(at) } else { at }])
    }

    if box.is_pile { values[box.start..box.end].fill(values[box.start]) }
  }
}

// Puts each value at its index, if that's in the part of a list that begins at `first`. A core that
// keeps to one part reads every index, but its writes stay in its own cache.
fn scatter(indexes: [Int], values: [F64], first: Size, edit part: [F64]) {
  require values.size == indexes.size

  claim if indexes.all_distinct(index => index) {
    is_scattered(indexes, values, first, part, indexes.size)
  }

  var chosen = [0; 256]
  for start in 0..indexes.size by 256 {
    var count: Size = 0
    for k, index in indexes[start..].first_items(256) {
      invariant count <= k
        and chosen[..count] == positions_within(indexes, start, start + k, first, part.size)

      chosen[count] = start + k
      count += Int((index >= first) & (index < first + part.size))
    }

    for done, at in chosen[..count] {
      invariant if indexes.all_distinct(index => index) {
        is_scattered(indexes, values, first, part, start) and every k in 0..done {
          identical(part[indexes[chosen[k]] - first], values[chosen[k]])
        }
      }

      part[indexes[at] - first] = values[at]
    }
  }
}

// Takes some of a cell's points, and returns where each quarter's begin and where the last one's
// end.
pub fn Tree.quarters(self, cell: Cell, start: Size, end: Size) -> [Size; 5] {
  claim if is_inside(cell, start, end, @units()) { are_cuts(cell, start, end, result, @units()) }

  middle = cell.quarter(3)
  top = start + @count_below(@ys[start..end], middle.bottom)
  bottom_right = start + @count_below(@xs[start..top], middle.left)
  top_right = top + @count_below(@xs[top..end], middle.left)
  proof if is_inside(cell, start, end, @units()) {
    cuts_at_turns(cell, [start, bottom_right, top, top_right, end], @units())
  }

  [start, bottom_right, top, top_right, end]
}

fn Tree.count_below(self, coordinates: [F64], edge: Int) -> Size {
  claim result <= coordinates.size
  claim result == 0 or @scale.units_in(coordinates[result - 1]) < edge
  claim result == coordinates.size or @scale.units_in(coordinates[result]) >= edge

  coordinates.partition_point(coordinate => @scale.to_units(coordinate) < edge)
}

// The claims above are written in these terms.

// Each point's unit, in the tree's order.
pub spec fn Tree.units(self) -> [Unit] { units_at(@scale, @xs, @ys) }

pub spec fn units_at(scale: Scale, xs: [F64], ys: [F64]) -> [Unit] {
  opaque

  claim result.size == max(min(xs.size, ys.size) - lanes, 0)
  claim every at, unit in result { unit == scale.unit_of(Point { x: xs[at], y: ys[at] }) }

  range_list(0, min(xs.size, ys.size) - lanes)
    .map(at => scale.unit_of(Point { x: xs[at], y: ys[at] }))
}

// The point that stands for one in the passes. That's the first in its pile, or else itself.
pub spec fn Tree.stand_in(self, at: Int) -> Int {
  claim min(at, 0) <= result <= at

  pile_of(@boxes, at)?.start else at
}

// Whether each point's stand-in has its value at that point's position in the user's list.
pub spec fn Tree.has_given_order(self, given: [F64], sorted: [F64]) -> Bool {
  given.size == @indexes.size and sorted.size == @indexes.size and every at, index in @indexes {
    0 <= index < given.size and identical(given[index], sorted[@stand_in(at)])
  }
}

pub spec fn Tree.stands(self, at: Int) -> Bool {
  opaque

  claim result == (0 <= at < @indexes.size and @stand_in(at) == at)

  0 <= at < @indexes.size and @stand_in(at) == at
}

pub spec fn Tree.site_of(self, at: Int, level: Int) -> Site {
  curve.unit_at(@units(), at).site(level)
}

pub spec fn pile_of(boxes: [Node], at: Int) -> Node? {
  opaque

  claim if result is some(box) { boxes.has(box) and box.is_pile and box.start <= at < box.end }
  claim (result is not none) == is_in_pile(boxes, boxes.size, at)

  boxes.first_where(box => box.is_pile and box.start <= at < box.end)
}

// Whether one of the first few boxes is a pile that holds a point.
pub spec fn is_in_pile(boxes: [Node], count: Int, at: Int) -> Bool {
  opaque

  any k in 0..min(count, boxes.size) { boxes[k].is_pile and boxes[k].start <= at < boxes[k].end }
}

pub spec fn has_each_once(indexes: [Int]) -> Bool {
  opaque

  is_permutation(indexes, range_list(0, indexes.size))
}

pub spec fn follows_curve(units: [Unit]) -> Bool {
  opaque

  every j in 0..units.size {
    every i in 0..j { curve.may_precede(units[i], units[j]) }
  }
}

// Whether a cell comes from quartering the root, and the points in start..end are inside it.
pub spec fn is_inside(cell: Cell, start: Int, end: Int, units: [Unit]) -> Bool {
  opaque

  claim if result { cell.is_at(cell.site()) and 0 <= start <= end <= units.size }

  cell.is_at(cell.site())
    and 0 <= start <= end <= units.size
    and every at in start..end { cell.holds(units[at]) }
}

// Whether they're also the only ones that are.
pub spec fn fills(cell: Cell, start: Int, end: Int, units: [Unit]) -> Bool {
  opaque

  claim if result {
    is_inside(cell, start, end, units) and 0 <= start <= end <= units.size
  }

  is_inside(cell, start, end, units)
    and every at, unit in units { not cell.holds(unit) or start <= at < end }
}

// Whether these bounds share out the points in start..end among a cell's quarters.
pub spec fn are_cuts(cell: Cell, start: Int, end: Int, cuts: [Size; 5], units: [Unit]) -> Bool {
  opaque

  claim if result {
    cell.width > 1 and start == cuts[0] <= cuts[1] <= cuts[2] <= cuts[3] <= cuts[4] == end
  }

  cell.width > 1
    and start == cuts[0] <= cuts[1] <= cuts[2] <= cuts[3] <= cuts[4] == end
    and end <= units.size
    and every quarter in 0..4 {
      every at in cuts[quarter]..cuts[quarter + 1] {
        units[at].site(cell.site().level - 1) == cell.site().quarter(quarter)
      }
    }
}

// A box's children come after it, are quarters of it, and share out its points with no gap or
// overlap.
pub spec fn is_tiled(boxes: [Node], at: Int) -> Bool {
  opaque

  box = boxes.get(at) else return false
  box.is_leaf()
    or (at < box.first_child
      and box.end_child <= boxes.size
      and tile(boxes[box.first_child..box.end_child], box.cell, box.start, box.end))
}

pub spec fn tile(children: [Node], cell: Cell, start: Int, end: Int) -> Bool {
  children.size > 0
    and children[0].start == start
    and children[children.size - 1].end == end
    and (every k in 1..children.size { children[k - 1].end == children[k].start })
    and every child in children { child.start < child.end and is_quarter_of(child.cell, cell) }
}

pub spec fn is_quarter_of(child: Cell, parent: Cell) -> Bool {
  opaque

  parent.width > 1
    and parent.quarter_with(child) < 4
    and child.is_at(parent.site().quarter(parent.quarter_with(child)))
}

// Whether no two leaves have a point in common.
pub spec fn are_leaves_apart(boxes: [Node]) -> Bool {
  opaque

  every i, a in boxes {
    every j, b in boxes {
      i == j or not a.is_leaf() or not b.is_leaf() or a.end <= b.start or b.end <= a.start
    }
  }
}

pub spec fn is_one_place(xs: [F64], ys: [F64], start: Int, end: Int) -> Bool {
  0 <= start < end <= min(xs.size, ys.size)
    and every at in start..end { xs[at] == xs[start] and ys[at] == ys[start] }
}
