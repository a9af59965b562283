// Sorts points into a tree of boxes, by cutting each crowded box into quarters.
import ./cells { Cell, Coordinate, Scale }
import ./points { Point }

// A point, in whole units, and where it was in the user's list.
pub data Entry { x: Coordinate, y: Coordinate, index: Int }

// A box holds the entries in start..end, and its children are the boxes in first_child..end_child.
pub data Node {
  cell: Cell,
  start: Size,
  end: Size,
  parent: Size? = none,
  first_child: Size = 0,
  end_child: Size = 0,
}

pub fn Node.is_leaf(self) -> Bool { @first_child >= @end_child }

pub fn Node.size(self) -> Int { @end - @start }

// The root is box 0, and larger boxes come before smaller ones. Only the root can be empty.
pub type Tree { pub readonly entries: List<Entry>, pub readonly boxes: List<Node> }
  claim @boxes.size > 0 and @boxes[0].start == 0 and @boxes[0].end == @entries.size
  claim every at in 0..@boxes.size { is_tiled(@boxes, at, @entries.size) }
  claim every box in @boxes { all_inside(@entries, box.start, box.end, box.cell) }

// A leaf gets more than `leaf_size` points only if they're too close for the scale to tell apart.
pub fn Tree.new(points: [Point], scale: Scale, leaf_size: Int) -> Tree {
  // Sorting neither loses a point nor repeats one.
  claim is_permutation(result.entries.map(entry => entry.index), range_list(0, points.size))
  claim result.entries.size == points.size
  claim every entry in result.entries {
    0 <= entry.index < points.size
      and entry.x == scale.to_units(points[entry.index].x)
      and entry.y == scale.to_units(points[entry.index].y)
  }

  var entries = List.filled_by(points.size, index => {
    Entry { x: scale.to_units(points[index].x), y: scale.to_units(points[index].y), index }
  })

  var boxes: List<Node> = [Node { cell: cells.root, start: 0, end: points.size }], at = 0

  // allow(may-not-terminate): a child is half as wide as its parent, and a width of 1 isn't split.
  while at < boxes.size {
    if boxes[at].size() > leaf_size and boxes[at].cell.width > 1 {
      split(edit boxes, at, edit entries)
    }

    at += 1
  }

  Tree { entries, boxes }
}

// Returns the range of the boxes of each size, from the root down.
pub fn Tree.levels(self) -> List<(Size, Size)> {
  var levels = List<(Size, Size)>(), first: Size = 0
  for end in 1..=@boxes.size {
    if end == @boxes.size or @boxes[end].cell.width != @boxes[first].cell.width {
      levels.push((first, end))
      first = end
    }
  }

  levels
}

// Sorts a box's entries by quarter, and adds a child for each quarter that has any.
fn split(edit boxes: List<Node>, at: Size, edit entries: [Entry]) {
  proved require at < boxes.size and every k in 0..boxes.size { is_tiled(boxes, k, entries.size) }
  proved require every box in boxes { all_inside(entries, box.start, box.end, box.cell) }
  proved require every box in boxes { box.cell.width.is_power_of_two() }
  proved require boxes[at].cell.width > 1 and can_split_from(boxes, at)

  claim every box in boxes { all_inside(entries, box.start, box.end, box.cell) }
  claim every box in boxes { box.cell.width.is_power_of_two() }
  claim can_split_from(boxes, at + 1)
  claim is_permutation(entries, old entries)
  claim boxes.size >= old boxes.size
  claim every k, box in old boxes { boxes[k].start == box.start and boxes[k].end == box.end }
  claim every k in 0..boxes.size { is_tiled(boxes, k, entries.size) }

  box = boxes[at]
  bounds = sort_by_quarter(edit entries, box)

  first_child = boxes.size
  for quarter in 0..4 {
    invariant every k in first_child..boxes.size {
      box.start <= boxes[k].start <= boxes[k].end <= bounds[quarter]
        and boxes[k].is_leaf()
        and encloses(box.cell, boxes[k].cell)
        and boxes[k].cell.width.is_power_of_two()
        and all_inside(entries, boxes[k].start, boxes[k].end, boxes[k].cell)
        and every j in first_child..k { boxes[j].end <= boxes[k].start }
    }

    (start, end) = (bounds[quarter], bounds[quarter + 1])
    if start < end {
      boxes.push(Node { cell: box.cell.quarter(quarter), start, end, parent: at })
    }
  }

  boxes[at] = Node { ..box, first_child, end_child: boxes.size }
}

// Sorts a box's entries, and returns where each quarter's begin and where the last one's end.
fn sort_by_quarter(edit entries: [Entry], box: Node) -> [Size; 5] {
  proved require box.start <= box.end <= entries.size
  proved require box.cell.width > 1 and box.cell.width % 2 == 0
  proved require all_inside(entries, box.start, box.end, box.cell)

  claim box.start == result[0] <= result[1] <= result[2] <= result[3] <= result[4] == box.end
  claim every k in 0..4 {
    all_inside(entries, result[k], result[k + 1], box.cell.quarter(k))
  }

  claim all_inside(entries, box.start, box.end, box.cell) and is_permutation(entries, old entries)
  claim every k in 0..entries.size { box.start <= k < box.end or entries[k] == (old entries)[k] }

  middle = box.cell.quarter(3)
  top = partition(edit entries, box.start, box.end, entry => entry.y < middle.bottom)
  bottom_right = partition(edit entries, box.start, top, entry => entry.x < middle.left)
  top_right = partition(edit entries, top, box.end, entry => entry.x < middle.left)
  [box.start, bottom_right, top, top_right, box.end]
}

// Moves the entries of start..end that pass a test before the others, and returns where they end.
fn partition(edit entries: [Entry], start: Size, end: Size, goes_first: fn(Entry) -> Bool) -> Size {
  require start <= end <= entries.size

  claim start <= result <= end and is_permutation(entries, old entries)
  claim every k in start..end { goes_first(entries[k]) == (k < result) }
  claim every k in 0..entries.size { start <= k < end or entries[k] == (old entries)[k] }
  claim every k in start..end {
    any j in start..end { entries[k] == (old entries)[j] }
  }

  var boundary = start
  for at in start..end {
    // Swapping every time is faster than a branch that can't be predicted.
    passes = goes_first(entries[at])
    entries.swap(at, boundary)
    boundary += Int(passes)
  }

  boundary
}

// The claims above are written in these terms.

pub spec fn is_inside(entry: Entry, cell: Cell) -> Bool {
  cell.left <= entry.x <= cell.left + cell.width
    and cell.bottom <= entry.y <= cell.bottom + cell.width
}

pub spec fn all_inside(entries: [Entry], start: Int, end: Int, cell: Cell) -> Bool {
  every at, entry in entries {
    if start <= at < end { is_inside(entry, cell) }
  }
}

// A box's children come after it, and share out its entries with no gap or overlap.
pub spec fn is_tiled(boxes: [Node], at: Int, entry_count: Int) -> Bool {
  if at < 0 or at >= boxes.size { return false }
  box = boxes[at]
  if not box.start <= box.end <= entry_count { return false }
  if box.first_child >= box.end_child { return true }

  at < box.first_child
    and box.end_child <= boxes.size
    and boxes[box.first_child].start == box.start
    and boxes[box.end_child - 1].end == box.end
    and every k in box.first_child + 1..box.end_child { boxes[k - 1].end == boxes[k].start }
}

spec fn encloses(outer: Cell, inner: Cell) -> Bool {
  outer.left <= inner.left
    and inner.left + inner.width <= outer.left + outer.width
    and outer.bottom <= inner.bottom
    and inner.bottom + inner.width <= outer.bottom + outer.width
}

// The boxes from `next` on have yet to be split. Doing so only moves entries that belong to no
// other box, or to one that encloses it, so it can't take an entry out of any box's cell.
spec fn can_split_from(boxes: [Node], next: Int) -> Bool {
  every k, waiting in boxes {
    every j, other in boxes {
      k < next
        or j == k
        or other.end <= waiting.start
        or waiting.end <= other.start
        or (j < next and encloses(other.cell, waiting.cell))
    }
  }
}
