// Sorts points into a tree of boxes, by cutting each crowded box into quarters.
import ./cells { Cell, Coordinate, Scale }
import ./points { Point }

// A point, in whole units, and where it was in the user's list.
pub data Entry { x: Coordinate, y: Coordinate, index: Int }

// A box holds the entries in start..end, and its children are the boxes in first_child..end_child.
pub data Node {
  cell: Cell,
  start: Size,
  end: Size,
  parent: Size? = none,
  first_child: Size = 0,
  end_child: Size = 0,
}

pub fn Node.is_leaf(self) -> Bool { @first_child >= @end_child }

pub fn Node.size(self) -> Int { @end - @start }

// The root is box 0, and larger boxes come before smaller ones. Only the root can be empty.
pub type Tree { pub readonly entries: List<Entry>, pub readonly boxes: List<Node> }
  claim @boxes.size > 0 and @boxes[0].start == 0 and @boxes[0].end == @entries.size
  claim every at in 0..@boxes.size { is_tiled(@boxes, at, @entries.size) }

// A box's children come after it, and share out its entries with no gap or overlap.
pub spec fn is_tiled(boxes: [Node], at: Int, entry_count: Int) -> Bool {
  if at < 0 or at >= boxes.size { return false }
  box = boxes[at]
  if not box.start <= box.end <= entry_count { return false }
  if box.first_child >= box.end_child { return true }

  at < box.first_child
    and box.end_child <= boxes.size
    and boxes[box.first_child].start == box.start
    and boxes[box.end_child - 1].end == box.end
    and every k in box.first_child + 1..box.end_child { boxes[k - 1].end == boxes[k].start }
}

// A leaf gets more than `leaf_size` points only if they're too close for the scale to tell apart.
pub fn Tree.new(points: [Point], scale: Scale, leaf_size: Int) -> Tree {
  // Sorting neither loses a point nor repeats one.
  claim is_permutation(result.entries.map(entry => entry.index), range_list(0, points.size))
  claim result.entries.size == points.size

  var entries = List.filled_by(points.size, index => {
    Entry { x: scale.to_units(points[index].x), y: scale.to_units(points[index].y), index }
  })

  spec unsorted = entries
  var boxes: List<Node> = [Node { cell: cells.root, start: 0, end: points.size }], at = 0
  while at < boxes.size {
    invariant boxes.size > 0 and boxes[0].start == 0 and boxes[0].end == points.size
    invariant entries.size == points.size and is_permutation(entries, unsorted)
    invariant every k in 0..boxes.size { is_tiled(boxes, k, points.size) }

    if boxes[at].size() > leaf_size and boxes[at].cell.width > 1 {
      split(edit boxes, at, edit entries)
    }

    at += 1
  }

  Tree { entries, boxes }
}

// Returns the range of the boxes of each size, from the root down.
pub fn Tree.levels(self) -> List<(Size, Size)> {
  var levels = List<(Size, Size)>(), first: Size = 0
  for end in 1..=@boxes.size {
    if end == @boxes.size or @boxes[end].cell.width != @boxes[first].cell.width {
      levels.push((first, end))
      first = end
    }
  }

  levels
}

// Sorts a box's entries by quarter, and adds a child for each quarter that has any.
fn split(edit boxes: List<Node>, at: Size, edit entries: [Entry]) {
  proved require at < boxes.size and every k in 0..boxes.size { is_tiled(boxes, k, entries.size) }

  claim is_permutation(entries, old entries)
  claim boxes.size >= old boxes.size
  claim every k, box in old boxes { boxes[k].start == box.start and boxes[k].end == box.end }
  claim every k in 0..boxes.size { is_tiled(boxes, k, entries.size) }

  Node { cell, start, end, .. } = boxes[at]
  half = cell.width / 2
  (middle_x, middle_y) = (cell.left + half, cell.bottom + half)
  top = partition(edit entries, start, end, entry => entry.y < middle_y)
  bottom_right = partition(edit entries, start, top, entry => entry.x < middle_x)
  top_right = partition(edit entries, top, end, entry => entry.x < middle_x)

  bounds = [start, bottom_right, top, top_right, end]
  first_child = boxes.size
  for quarter in 0..4 {
    if bounds[quarter] == bounds[quarter + 1] { continue }
    left = if quarter % 2 == 0 { cell.left } else { middle_x }
    bottom = if quarter < 2 { cell.bottom } else { middle_y }
    boxes.push(Node {
      cell: Cell { left, bottom, width: half },
      start: bounds[quarter],
      end: bounds[quarter + 1],
      parent: at,
    })
  }

  boxes[at] = Node { ..boxes[at], first_child, end_child: boxes.size }
}

// Moves the entries of start..end that pass a test before the others, and returns where they end.
fn partition(edit entries: [Entry], start: Size, end: Size, goes_first: fn(Entry) -> Bool) -> Size {
  require start <= end <= entries.size

  claim start <= result <= end and is_permutation(entries, old entries)

  var boundary = start
  for at in start..end {
    // Swapping every time is faster than a branch that can't be predicted.
    passes = goes_first(entries[at])
    entries.swap(at, boundary)
    boundary += Int(passes)
  }

  boundary
}
