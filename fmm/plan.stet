// Decides which boxes of sources act on which boxes of targets, one level at a time.
//
// A box of targets is left with the sources in the nine boxes of its size that touch it, counting
// its own place. It either sums those directly, or is split. Then they're split too, and each of
// its children takes the summaries of those that don't touch it, and is left with the rest.
import ./cells { Cell }
import ./layout { Layout }
import ./matrix { Pair }
import ./transfers { Offset }
import ./tree { Tree }

// The points in start..end of a tree. Boxes go on below the tree's leaves, where they have no node.
pub data Box { cell: Cell, start: Size, end: Size, node: Size? }

pub fn Box.size(self) -> Int { @end - @start }

// A box's position in its level's list. Box 0 is empty, and stands for any place that has no
// points.
pub type Id = u32

const no_box = Box { cell: cells.root, start: 0, end: 0, node: none }

// The side of a family's window, in boxes.
const side = 6

// The children of one box of targets, by quarter. The window has the children of the nine boxes of
// sources that touched it, a row at a time, so the family is at its middle.
pub data Family { parent: Id, children: [Id; 4], window: [Id; side * side] }

pub type Level {
  // The number of times that the root was halved to make its boxes.
  pub readonly depth: Size,
  pub readonly targets: List<Box>,
  pub readonly sources: List<Box>,
  pub readonly families: List<Family>,
}

// One of a level's boxes of targets, by its family and its quarter.
pub data Member { family: Size, quarter: Quarter }

pub type Quarter = Int where 0 <= it < 4

pub fn Level.root(layout: Layout) -> Level {
  var targets: List<Box> = [no_box], sources: List<Box> = [no_box], window = [Id(0); side * side]
  window[middle_of(0)] = add(edit sources, box_at(layout.source_tree, 0))
  child = add(edit targets, box_at(layout.target_tree(), 0))
  Level {
    depth: 0,
    targets,
    sources,
    families: [Family { parent: 0, children: [child, 0, 0, 0], window }],
  }
}

// Splits some of the boxes of targets, and the boxes of sources that touch them.
pub fn Level.split(self, layout: Layout, members: [Member]) -> Level {
  var targets: List<Box> = [no_box], sources: List<Box> = [no_box], families = List<Family>()
  targets.reserve(4 * members.size)
  sources.reserve(4 * min(@sources.size, 9 * members.size))
  families.reserve(members.size)

  // No box with points is split into four empty ones, so those mark a box that has yet to be.
  var split_sources = List.filled(@sources.size, [Id(0); 4])
  for member in members {
    var window = [Id(0); side * side]
    near = @families[member.family].touching(member.quarter)
    for k in 0..9 {
      if near[k] == 0 { continue }
      edit parts = split_sources[near[k]]
      if parts == [0, 0, 0, 0] {
        parts = add_children(edit sources, layout.source_tree, @sources[near[k]])
      }

      corner = 2 * side * (k / 3) + 2 * (k % 3)
      for quarter in 0..4 {
        window[corner + side * (quarter / 2) + quarter % 2] = parts[quarter]
      }
    }

    parent = @families[member.family].children[member.quarter]
    children = add_children(edit targets, layout.target_tree(), @targets[parent])
    families.push(Family { parent, children, window })
  }

  Level { depth: @depth + 1, targets, sources, families }
}

pub fn Level.target_of(self, member: Member) -> Box {
  @targets[@families[member.family].children[member.quarter]]
}

// A branch with fewer families would spend longer on loading the transfers than on using them.
const least_families = 12

// The grids under this many targets fit in a core's own cache.
const most_targets = 8192

// Shares out the boxes that are to be split among up to four branches. This mustn't depend on the
// number of cores, since the totals depend on it a little.
pub fn Level.branches_of(self, members: [Member], layout: Layout) -> List<[Member]> {
  if members.is_empty() { return [] }
  enough = min(layout.target_tree().indexes.size / 16, most_targets)
  by_targets = members.sum(member => @target_of(member).size()).ceil_div(max(enough, 1))
  count = min(by_targets, members.size / least_families).clamp(1, 4)
  members.chunks(members.size.ceil_div(count)).list()
}

// Returns the boxes of sources that touch a child, a row at a time.
pub inline fn Family.touching(self, quarter: Quarter) -> [Id; 9] {
  var near = [Id(0); 9]
  for k in 0..9 {
    near[k] = @window[middle_of(quarter) + side * (k / 3 - 1) + k % 3 - 1]
  }

  near
}

inline fn middle_of(quarter: Quarter) -> Int { side * (2 + quarter / 2) + 2 + quarter % 2 }

// Every way from a box in a window to a child that doesn't touch it.
pub const far_offsets: List<Offset> = List
  .filled_by(49, k => Offset { across: k % 7 - 3, up: k / 7 - 3 })
  .filter(offset => max(offset.across.abs(), offset.up.abs()) > 1)

// Writes the pairs of boxes that an offset leads between at the start of `pairs`, which needs room
// for each child, and returns their number. A pair's ids are multiplied by the widths.
pub fn list_far_pairs(
  families: [Family],
  offset: Offset,
  target_width: u16,
  source_width: u16,
  edit pairs: [Pair],
) -> Size {
  var count: Size = 0
  for quarter in 0..4 {
    (column, row) = (2 + quarter % 2 - offset.across, 2 + quarter / 2 - offset.up)
    if not (0 <= column < side and 0 <= row < side) { continue }
    for family in families {
      (target, source) = (family.children[quarter], family.window[side * row + column])
      pairs[count] = Pair { target: target * u32(target_width), source: source * u32(source_width) }
      count += Int(min(target, source) != 0)
    }
  }

  count
}

// The work here is counted in calls of a typical kernel.
const box_work = 130.0
const pair_work = 3.0
const row_work = 0.14

// Whether splitting a box of targets beats summing the sources that touch it. `transfer_rows` is
// the number of rows that a transfer multiplies.
pub fn should_split(box: Box, source_count: Int, transfer_rows: F64, leaf_size: Int) -> Bool {
  if box.cell.width == 1 { return false }

  // There's nothing to save then, but a large box's work can be shared among cores.
  if source_count == 0 { return box.size() > most_targets }

  // The children would touch about a quarter of the sources.
  far_sources = 0.75 * F64(source_count)
  child_work = box_work + min(far_sources, 27.0) * (pair_work + row_work * transfer_rows)
  box.size() > leaf_size or F64(box.size()) * far_sources > F64(min(box.size(), 4)) * child_work
}

fn add_children(edit boxes: List<Box>, tree: Tree, parent: Box) -> [Id; 4] {
  var ids = [Id(0); 4]
  if parent.node is some(at) and not tree.boxes[at].is_leaf() {
    for child in tree.boxes[at].first_child..tree.boxes[at].end_child {
      box = box_at(tree, child)
      ids[parent.cell.quarter_with(box.cell)] = add(edit boxes, box)
    }
  } else {
    bounds = tree.quarters(parent.cell, parent.start, parent.end)
    for k in 0..4 {
      box = Box { cell: parent.cell.quarter(k), start: bounds[k], end: bounds[k + 1], node: none }
      ids[k] = add(edit boxes, box)
    }
  }

  ids
}

inline fn add(edit boxes: List<Box>, box: Box) -> Id {
  if box.size() <= 0 { return 0 }
  boxes.push(box)
  Id(boxes.size - 1)
}

// A pile's first point stands for all of it.
fn box_at(tree: Tree, at: Size) -> Box {
  node = tree.boxes[at]
  end = if node.is_pile { node.start + 1 } else { node.end }
  Box { cell: node.cell, start: node.start, end, node: at }
}
