// Sorts points into a tree of boxes, by cutting each crowded box into quarters.
import parallel
import ./cells { Cell, Scale }
import ./curve
import ./points { Point }
import ./rows { lanes }

// A box holds the points in start..end, and its children are the boxes in first_child..end_child.
pub data Node {
  cell: Cell,
  start: Size,
  end: Size,
  first_child: Size = 0,
  end_child: Size = 0,
  // Whether it's crowded with points that are all at one place, which no split could separate.
  is_pile: Bool = false,
}

pub fn Node.is_leaf(self) -> Bool { @first_child >= @end_child }

pub fn Node.size(self) -> Int { @end - @start }

// The root is box 0, and larger boxes come before smaller ones. Only the root can be empty.
pub type Tree {
  pub readonly scale: Scale,
  // Where each point was in the user's list.
  pub readonly indexes: List<Int>,
  // These have a row of spare places at the end, so that a row can be read from any point on.
  pub readonly xs: List<F64>,
  pub readonly ys: List<F64>,
  pub readonly boxes: List<Node>,
}

// A leaf gets more than `leaf_size` points only if they're too close for the scale to tell apart.
pub fn Tree.new<T: Plain>(
  items: [T],
  place: pure fn(T) -> Point,
  scale: Scale,
  leaf_size: Int,
) -> Tree {
  claim result.indexes.size == items.size

  // Sorting neither loses a point nor repeats one.
  claim is_permutation(result.indexes, range_list(0, items.size))
  tested claim every at, index in result.indexes { result.point(at) == place(items[index]) }
  claim result.boxes[0].start == 0 and result.boxes[0].end == items.size
  tested claim every at in 0..result.boxes.size { is_tiled(result.boxes, at, items.size) }
  tested claim every box in result.boxes { result.is_inside(box.start, box.end, box.cell) }

  indexes = curve.order(items, place, scale)
  var xs = List.filled(items.size + lanes, 0.0), ys = List.filled(items.size + lanes, 0.0)
  parallel.each_index(items.size.ceil_div(chunk_size), k => {
    edit part_xs = xs.chunk_up_to(k, chunk_size)
    edit part_ys = ys.chunk_up_to(k, chunk_size)
    part = indexes.chunk_up_to(k, chunk_size)
    for at, index in part {
      items.prefetch(part[min(at + 24, part.size - 1)])
      point = place(items[index])
      (part_xs[at], part_ys[at]) = (point.x, point.y)
    }
  })

  root = Node { cell: cells.root, start: 0, end: items.size }
  var tree = Tree { scale, indexes, xs, ys, boxes: [root] }, first: Size = 0
  for _ in 0..cells.root_level {
    end = tree.boxes.size
    tree.split_level(first, leaf_size)
    first = end
  }

  tree
}

const chunk_size = 2048

pub fn Tree.point(self, at: Size) -> Point { Point { x: @xs[at], y: @ys[at] } }

// Returns the range of the boxes of each size, from the root down.
pub fn Tree.levels(self) -> List<(Size, Size)> {
  var levels = List<(Size, Size)>(), first: Size = 0
  for end in 1..=@boxes.size {
    if end == @boxes.size or @boxes[end].cell.width != @boxes[first].cell.width {
      levels.push((first, end))
      first = end
    }
  }

  levels
}

// Gives each crowded box from `first` on a child for each of its quarters that has any points.
fn Tree.split_level(edit self, first: Size, leaf_size: Int) {
  claim @indexes == old @indexes

  crowded =
    List.filled_by(@boxes.size - first, k => first + k).filter(at => @boxes[at].size() > leaf_size)
  cuts = parallel.map(crowded, at => @quarters(@boxes[at].cell, @boxes[at].start, @boxes[at].end))
  for k, at in crowded {
    (box, first_child) = (@boxes[at], @boxes.size)
    if @are_at_one_place(box.start, box.end) {
      @boxes[at].is_pile = true
      continue
    }

    for quarter in 0..4 {
      (start, end) = (cuts[k][quarter], cuts[k][quarter + 1])
      if start < end {
        @boxes.push(Node { cell: box.cell.quarter(quarter), start, end })
      }
    }

    @boxes[at] = Node { ..box, first_child, end_child: @boxes.size }
  }
}

fn Tree.are_at_one_place(self, start: Size, end: Size) -> Bool {
  first = @point(start)
  for at in reverse start..end {
    if @point(at) != first { return false }
  }

  true
}

// Takes values in the tree's order, of which a pile has only its first, and returns each point's.
pub fn Tree.in_given_order(self, take values: List<F64>) -> List<F64> {
  claim result.size == @indexes.size

  for box in @boxes {
    if box.is_pile { values[box.start..box.end].fill(values[box.start]) }
  }

  var given = List.filled(@indexes.size, 0.0)
  given.parallel_chunks(max(given.size.ceil_div(4), 65_536), (first, edit part) => {
    scatter(@indexes, values, first, edit part)
  })

  given
}

// Puts each value at its index, if that's in the part of a list that begins at `first`. A core that
// keeps to one part reads every index, but its writes stay in its own cache.
fn scatter(indexes: [Int], values: [F64], first: Size, edit part: [F64]) {
  var chosen = [0; 256]
  for start in 0..indexes.size by 256 {
    var count: Size = 0
    for k, index in indexes[start..].first_items(256) {
      chosen[count] = start + k
      count += Int((index >= first) & (index < first + part.size))
    }

    for at in chosen[..count] { part[indexes[at] - first] = values[at] }
  }
}

// Takes some of a cell's points, and returns where each quarter's begin and where the last one's
// end.
pub fn Tree.quarters(self, cell: Cell, start: Size, end: Size) -> [Size; 5] {
  middle = cell.quarter(3)
  top = start + @count_below(@ys[start..end], middle.bottom)
  bottom_right = start + @count_below(@xs[start..top], middle.left)
  top_right = top + @count_below(@xs[top..end], middle.left)
  [start, bottom_right, top, top_right, end]
}

fn Tree.count_below(self, coordinates: [F64], edge: Int) -> Size {
  coordinates.partition_point(coordinate => @scale.to_units(coordinate) < edge)
}

// The claims above are written in these terms.

pub spec fn Tree.is_inside(self, start: Int, end: Int, cell: Cell) -> Bool {
  every at in start..end {
    cell.left <= @scale.to_units(@xs[at]) < cell.left + cell.width
      and cell.bottom <= @scale.to_units(@ys[at]) < cell.bottom + cell.width
  }
}

// A box's children come after it, and share out its points with no gap or overlap.
pub spec fn is_tiled(boxes: [Node], at: Int, point_count: Int) -> Bool {
  if at < 0 or at >= boxes.size { return false }
  box = boxes[at]
  if not box.start <= box.end <= point_count { return false }
  if box.first_child >= box.end_child { return true }

  at < box.first_child
    and box.end_child <= boxes.size
    and boxes[box.first_child].start == box.start
    and boxes[box.end_child - 1].end == box.end
    and every k in box.first_child + 1..box.end_child { boxes[k - 1].end == boxes[k].start }
}
