// Decides which boxes of sources act on which boxes of targets, one level at a time.
//
// A box of targets is left with the sources in the nine boxes of its size that touch it, counting
// its own place. It either sums those directly, or is split. Then they're split too, and each of
// its children takes the summaries of those that don't touch it, and is left with the rest.
part proofs/levels, proofs/pairs

import ./cells { Cell, Site }
import ./curve
import ./layout { Layout }
import ./matrix { Pair }
import ./transfers { FarOffset, Offset, times_listed }
import ./tree { Node, Tree, are_cuts, fills, is_inside, is_quarter_of, is_tiled, next_pile }

// The points in start..end of a tree. Boxes go on below the tree's leaves, where they have no node.
pub data Box { cell: Cell, start: Size, end: Size, node: Size? }

pub fn Box.size(self) -> Int { @end - @start }

// A box's position in its level's list. Box 0 is empty, and stands for any place that has no
// points.
pub type Id = u32

const no_box = Box { cell: cells.root, start: 0, end: 0, node: none }

// The side of a family's window, in boxes.
const side = 6

// The children of one box of targets, by quarter. The window has the children of the nine boxes of
// sources that touched it, a row at a time, so the family is at its middle.
pub data Family {
  parent: Id,
  children: [Id; 4],
  window: [Id; side * side],
  // Where the parent is.
  site: ProofOnly<Site>,
}

pub type Level {
  pub readonly layout: read Layout,
  // The number of times that the root was halved to make its boxes.
  pub readonly depth: Size,
  pub readonly targets: List<Box>,
  pub readonly sources: List<Box>,
  pub readonly families: List<Family>,
}
  claim @depth <= cells.root_level
  claim every family in @families { is_laid_out(family, @layout, @targets, @sources, @depth) }

// One of a level's boxes of targets, by its family and its quarter.
pub data Member { family: Size, quarter: Quarter }

pub type Quarter = Int where 0 <= it < 4

pub fn Level.root(layout: Layout) -> Level {
  claim identical(result.layout, layout) and result.depth == 0
  claim every t: Int, s: Int {
    if layout.is_pair(t, s) {
      result.holders(result.families, t) == 1 and result.is_in_window(t, s)
    }
  }

  var targets: List<Box> = [no_box], sources: List<Box> = [no_box], window = [Id(0); side * side]
  window[middle_of(0)] = add(edit sources, box_at(layout.source_tree, 0))
  child = add(edit targets, box_at(layout.target_tree(), 0))
  family = Family { parent: 0, children: [child, 0, 0, 0], window, site: proof_only(above_root()) }
  proof root_is_laid_out(family, layout, targets, sources)
  Level { layout, depth: 0, targets, sources, families: [family] }
}

// Splits some of the boxes of targets, and the boxes of sources that touch them.
pub fn Level.split(self, members: [Member]) -> Level {
  require @depth < cells.root_level
  require every member in members { @has_member(member) }

  claim identical(result.layout, @layout) and result.depth == @depth + 1
  claim every t: Int, s: Int {
    if @layout.is_pair(t, s) {
      result.holders(result.families, t) == @members_holding(members, t)
        and result.is_in_window(t, s) == @are_near(t, s)
    }
  }

  var targets: List<Box> = [no_box], sources: List<Box> = [no_box], families = List<Family>()
  targets.reserve(4 * members.size)
  sources.reserve(4 * min(@sources.size, 9 * members.size))
  families.reserve(members.size)

  // No box with points is split into four empty ones, so those mark a box that has yet to be.
  var split_sources = List.filled(@sources.size, [Id(0); 4])
  for done, member in members {
    invariant families.size == done and every k, family in families {
      family.site == @site_of(members[k])
        and is_laid_out(family, @layout, targets, sources, @depth + 1)
    }

    spec (old_targets, old_sources) = (targets, sources)
    window = @split_window(member, edit split_sources, edit sources)
    parent = @families[member.family].children[member.quarter]
    children = add_children(edit targets, @layout.target_tree(), @targets[parent])
    proof children_are_slots(self, member, children, targets)
    prove every family in families {
      is_laid_out(family, @layout, targets, sources, @depth + 1)
    } by {
      stays_laid_out(family, @layout, old_targets, old_sources, targets, sources, @depth + 1)
    }

    families.push(Family { parent, children, window, site: proof_only(@site_of(member)) })
  }

  below = Level { layout: @layout, depth: @depth + 1, targets, sources, families }
  prove every t: Int, s: Int {
    if @layout.is_pair(t, s) {
      below.holders(below.families, t) == @members_holding(members, t)
        and below.is_in_window(t, s) == @are_near(t, s)
    }
  } by {
    split_keeps_pairs(self, below, members, t, s)
  }

  below
}

// Returns the window of a member's children. `splits` has the children of each box of sources that
// has been split so far, which are in `below`.
inline fn Level.split_window(
  self,
  member: Member,
  edit splits: [[Id; 4]],
  edit below: List<Box>,
) -> [Id; side * side] {
  spec tree = @layout.source_tree

  require member.family < @families.size
  proved require @depth < cells.root_level and are_splits(splits, @sources, below, tree)

  claim are_splits(splits, @sources, below, tree) and (old below).is_prefix_of(below)
  claim is_window(result, @site_of(member), below, tree)

  var window = [Id(0); side * side]
  near = @families[member.family].touching(member.quarter)
  proof near_are_slots(self, @families[member.family], member.quarter, near)
  for k in 0..9 {
    // The window has the children of the first k boxes, and is empty elsewhere.
    invariant is_window_to(k, window, @site_of(member), below, tree)

    spec (old_window, old_splits, old_below) = (window, splits, below)
    if near[k] == 0 {
      proof empty_block(k, window, @site_of(member), @sources, below, tree)
      continue
    }

    if splits[near[k]] == [0, 0, 0, 0] {
      splits[near[k]] = add_children(edit below, @layout.source_tree, @sources[near[k]])
    }

    proof one_more_split(
      near[k],
      neighbor(@site_of(member), k),
      splits,
      old_splits,
      @sources,
      below,
      old_below,
      tree,
    )
    put_block(edit window, k, splits[near[k]])
    proof one_more_block(
      k,
      window,
      old_window,
      splits[near[k]],
      @site_of(member),
      below,
      old_below,
      tree,
    )
  }

  window
}

// Puts the children of one of the nine boxes that touch a parent into its window.
inline fn put_block(edit window: [Id; side * side], block: Size, parts: [Id; 4]) {
  require block < 9

  claim every at in 0..side * side {
    window[at] == if block_of(at) == block { parts[quarter_of(at)] } else { (old window)[at] }
  }

  corner = 2 * side * (block / 3) + 2 * (block % 3)
  for quarter in 0..4 {
    window[corner + side * (quarter / 2) + quarter % 2] = parts[quarter]
  }
}

fn Level.has_member(self, member: Member) -> Bool {
  @families.get(member.family) is some(family) and family.children[member.quarter] != 0
}

pub fn Level.target_of(self, member: Member) -> Box {
  @targets[@families[member.family].children[member.quarter]]
}

// A branch with fewer families would spend longer on loading the transfers than on using them.
const least_families = 12

// The grids under this many targets fit in a core's own cache.
const most_targets = 8192

// Shares out the boxes that are to be split among up to four branches. This mustn't depend on the
// number of cores, since the totals depend on it a little.
pub fn Level.branches_of(self, members: [Member]) -> List<[Member]> {
  claim result.flat_map(branch => branch) == members

  if members.is_empty() { return [] }
  enough = min(@layout.target_tree().indexes.size / 16, most_targets)
  by_targets = members.sum(member => @target_of(member).size()).ceil_div(max(enough, 1))
  count = min(by_targets, members.size / least_families).clamp(1, 4)
  members.chunks(members.size.ceil_div(count)).list()
}

// Returns the boxes of sources that touch a child, a row at a time.
pub inline fn Family.touching(self, quarter: Quarter) -> [Id; 9] {
  claim every k in 0..9 {
    result[k] == @window[middle_of(quarter) + side * (k / 3 - 1) + k % 3 - 1]
  }

  var near = [Id(0); 9]
  for k in 0..9 {
    near[k] = @window[middle_of(quarter) + side * (k / 3 - 1) + k % 3 - 1]
  }

  near
}

inline fn middle_of(quarter: Quarter) -> Int { side * (2 + quarter / 2) + 2 + quarter % 2 }

// Every way from a box in a window to a child that doesn't touch it.
pub const far_offsets: List<FarOffset> = List
  .filled_by(49, k => Offset { across: k % 7 - 3, up: k / 7 - 3 })
  .filter_map(offset => FarOffset.of(offset))

// Writes the pairs of boxes that an offset leads between at the start of `pairs`, which needs room
// for each child, and returns their number. A pair's ids are multiplied by the widths.
pub fn list_far_pairs(
  families: [Family],
  offset: Offset,
  target_width: u16,
  source_width: u16,
  edit pairs: [Pair],
) -> Size {
  claim result <= pairs.size
    and are_scaled(pairs[..result], far_links(families, offset), target_width, source_width)

  var count: Size = 0
  for quarter in 0..4 {
    (column, row) = (2 + quarter % 2 - offset.across, 2 + quarter / 2 - offset.up)
    if not (0 <= column < side and 0 <= row < side) { continue }
    for done, family in families {
      invariant count <= pairs.size
        and are_scaled(
          pairs[..count],
          links_to(quarter, families, offset) + quarter_links(families[..done], quarter, offset),
          target_width,
          source_width,
        )

      (target, source) = (family.children[quarter], family.window[side * row + column])
      pairs[count] = Pair { target: target * u32(target_width), source: source * u32(source_width) }
      count += Int(min(target, source) != 0)
    }
  }

  count
}

// The work here is counted in calls of a typical kernel.
const box_work = 130.0
const pair_work = 3.0
const row_work = 0.14

// Whether splitting a box of targets beats summing the sources that touch it. `transfer_rows` is
// the number of rows that a transfer multiplies.
pub fn should_split(box: Box, source_count: Int, transfer_rows: F64, leaf_size: Int) -> Bool {
  if box.cell.width == 1 { return false }

  // There's nothing to save then, but a large box's work can be shared among cores.
  if source_count == 0 { return box.size() > most_targets }

  // The children would touch about a quarter of the sources.
  far_sources = 0.75 * F64(source_count)
  child_work = box_work + min(far_sources, 27.0) * (pair_work + row_work * transfer_rows)
  box.size() > leaf_size or F64(box.size()) * far_sources > F64(min(box.size(), 4)) * child_work
}

fn add_children(edit boxes: List<Box>, tree: Tree, parent: Box) -> [Id; 4] {
  proved require starts_empty(boxes)

  claim (old boxes).is_prefix_of(boxes)
  claim if is_box(parent, tree) and parent.cell.width > 1 {
    are_slots(result, parent.cell.site(), boxes, tree)
  }

  if parent.node is some(at) and not tree.boxes[at].is_leaf() {
    add_nodes(edit boxes, tree, parent.cell, at)
  } else {
    add_quarters(edit boxes, tree, parent)
  }
}

// Adds the children that a box has in the tree.
inline fn add_nodes(edit boxes: List<Box>, tree: Tree, cell: Cell, at: Size) -> [Id; 4] {
  require at < tree.boxes.size
  proved require starts_empty(boxes) and not tree.boxes[at].is_leaf()

  claim (old boxes).is_prefix_of(boxes)
  claim if cell == tree.boxes[at].cell { are_slots(result, cell.site(), boxes, tree) }

  var ids = [Id(0); 4]
  for child in tree.boxes[at].first_child..tree.boxes[at].end_child {
    // Each child so far has the id of its quarter, so a quarter that's left at 0 has no points.
    invariant if cell == tree.boxes[at].cell { has_nodes_to(child, at, ids, boxes, tree) }

    spec (old_ids, old_boxes) = (ids, boxes)
    box = box_at(tree, child)
    ids[cell.quarter_with(box.cell)] = add(edit boxes, box)
    proof if cell == tree.boxes[at].cell {
      one_more_node(child, at, ids, old_ids, boxes, old_boxes, tree)
    }
  }

  proof if cell == tree.boxes[at].cell { nodes_are_slots(at, ids, boxes, tree) }
  ids
}

// Adds the quarters of a box that has no children in the tree.
inline fn add_quarters(edit boxes: List<Box>, tree: Tree, parent: Box) -> [Id; 4] {
  proved require starts_empty(boxes)

  claim (old boxes).is_prefix_of(boxes)
  claim if is_box(parent, tree) { are_slots(result, parent.cell.site(), boxes, tree) }

  var ids = [Id(0); 4]
  bounds = tree.quarters(parent.cell, parent.start, parent.end)
  for k in 0..4 {
    invariant if is_box(parent, tree) {
      every done in 0..k {
        is_slot(ids[done], parent.cell.site().quarter(done), boxes, tree)
      }
    }

    box = Box { cell: parent.cell.quarter(k), start: bounds[k], end: bounds[k + 1], node: none }
    ids[k] = add(edit boxes, box)
    proof if is_box(parent, tree) { quarter_is_slot(k, parent, bounds, box, ids[k], boxes, tree) }
  }

  ids
}

inline fn add(edit boxes: List<Box>, box: Box) -> Id {
  claim if box.size() <= 0 {
    result == 0 and boxes == old boxes
  } else {
    result == old boxes.size and boxes == old boxes + [box]
  }

  if box.size() <= 0 { return 0 }
  boxes.push(box)
  Id(boxes.size - 1)
}

// A pile's first point stands for all of it.
fn box_at(tree: Tree, at: Size) -> Box {
  node = tree.boxes[at]
  end = if node.is_pile { node.start + 1 } else { node.end }
  Box { cell: node.cell, start: node.start, end, node: at }
}

// The claims above are written in these terms. A point is named by its position in its tree.

pub spec fn Box.holds(self, at: Int) -> Bool { @start <= at < @end }

pub spec fn Level.target_site(self, t: Int) -> Site {
  @layout.target_tree().site_of(t, cells.root_level - @depth)
}

pub spec fn Level.source_site(self, s: Int) -> Site {
  @layout.source_tree.site_of(s, cells.root_level - @depth)
}

pub spec fn Level.site_of(self, member: Member) -> Site {
  family = @families.get(member.family) else return above_root()
  family.site.quarter(member.quarter)
}

// Whether a target's box and a source's touch at this level.
pub spec fn Level.are_near(self, t: Int, s: Int) -> Bool {
  @target_site(t).is_near(@source_site(s))
}

// Whether they touched at the level above.
pub spec fn Level.is_in_window(self, t: Int, s: Int) -> Bool {
  @target_site(t).parent().is_near(@source_site(s).parent())
}

// The number of these families that have a target.
pub spec fn Level.holders(self, families: [Family], t: Int) -> Int {
  families.count(family => family.site == @target_site(t).parent())
}

// A count that's only owed if a target's box and a source's touch.
pub spec fn Level.if_near(self, t: Int, s: Int, count: Int) -> Int {
  if @are_near(t, s) { count } else { 0 }
}

pub spec fn Level.members_holding(self, members: [Member], t: Int) -> Int {
  members.count(member => @site_of(member) == @target_site(t))
}

// From a source's box to a target's. It's no offset at all if their parents were already apart.
pub spec fn Level.offset_between(self, t: Int, s: Int) -> Offset {
  opaque

  claim result.is_far() == (@is_in_window(t, s) and not @are_near(t, s))
  claim not @are_near(t, s) or @is_in_window(t, s)

  (to, from) = (@target_site(t), @source_site(s))
  if not @is_in_window(t, s) { return Offset { across: 0, up: 0 } }
  Offset { across: to.column - from.column, up: to.row - from.row }
}

// A box of targets and a box of sources, by their ids.
pub spec data Link { target: Int, source: Int }

pub spec fn are_scaled(pairs: [Pair], links: [Link], target_width: Int, source_width: Int) -> Bool {
  pairs.size == links.size and every k, link in links {
    pairs[k].target == link.target * target_width and pairs[k].source == link.source * source_width
  }
}

// What `list_far_pairs` lists. `far_links_are_right` says all that callers need to know of it.
pub spec fn far_links(families: [Family], offset: Offset) -> [Link] {
  opaque

  links_to(4, families, offset)
}

pub spec fn Level.target_at(self, id: Int) -> Box { @targets.get(id) else no_box }

pub spec fn Level.source_at(self, id: Int) -> Box { @sources.get(id) else no_box }

// The number of links that lead from a source to a target.
pub spec fn Level.times_linked(self, links: [Link], t: Int, s: Int) -> Int {
  links.count(link => @target_at(link.target).holds(t) and @source_at(link.source).holds(s))
}

pub spec fn Level.has_families(self, families: [Family]) -> Bool {
  every family in families { is_laid_out(family, @layout, @targets, @sources, @depth) }
}

pub spec fn Level.all_lead(self, links: [Link], offset: Offset) -> Bool {
  every link in links {
    is_from(@target_at(link.target).cell, @source_at(link.source).cell, offset, @depth)
  }
}

// Whether one cell is at an offset from another, and both have the width that their depth gives.
spec fn is_from(target: Cell, source: Cell, offset: Offset, depth: Int) -> Bool {
  0 <= depth <= cells.root_level
    and target.width == 1 << (cells.root_level - depth)
    and source.width == target.width
    and target.left - source.left == offset.across * source.width
    and target.bottom - source.bottom == offset.up * source.width
}

// The number of these boxes that have a source.
pub spec fn Level.times_among(self, ids: [Id], s: Int) -> Int {
  ids.count(id => @source_at(id).holds(s))
}

// Whether a family's children and its window are the boxes at the sites that they stand for.
pub spec fn is_laid_out(
  family: Family,
  layout: Layout,
  targets: [Box],
  sources: [Box],
  depth: Int,
) -> Bool {
  opaque

  family.site.level == cells.root_level - depth + 1
    and are_slots(family.children, family.site, targets, layout.target_tree())
    and is_window(family.window, family.site, sources, layout.source_tree)
}

spec fn are_slots(ids: [Id; 4], parent: Site, boxes: [Box], tree: Tree) -> Bool {
  every quarter in 0..4 { is_slot(ids[quarter], parent.quarter(quarter), boxes, tree) }
}

spec fn is_window(window: [Id; side * side], parent: Site, boxes: [Box], tree: Tree) -> Bool {
  every at in 0..side * side { is_slot(window[at], site_in_window(parent, at), boxes, tree) }
}

spec fn site_in_window(parent: Site, at: Int) -> Site {
  Site {
    level: parent.level - 1,
    column: 2 * parent.column - 2 + at % side,
    row: 2 * parent.row - 2 + at / side,
  }
}

// Whether an id is that of the box at a site, or is 0 if there are no points there.
spec fn is_slot(id: Int, site: Site, boxes: [Box], tree: Tree) -> Bool {
  opaque

  starts_empty(boxes)
    and 0 <= id < boxes.size
    and has_points_at(site, boxes[id], tree)
    and (id == 0 or (is_box(boxes[id], tree) and boxes[id].cell.site() == site))
}

spec fn starts_empty(boxes: [Box]) -> Bool { boxes.size > 0 and boxes[0] == no_box }

// Whether a box has just the points at a site. It may leave out those that others stand for.
spec fn has_points_at(site: Site, box: Box, tree: Tree) -> Bool {
  opaque

  every at in 0..tree.indexes.size {
    not tree.stands(at) or box.holds(at) == (tree.site_of(at, site.level) == site)
  }
}

spec fn is_box(box: Box, tree: Tree) -> Bool {
  opaque

  is_inside(box.cell, box.start, box.end, tree.units())
    and has_points_at(box.cell.site(), box, tree)
    and if box.node is some(at) { tree.boxes.get(at)?.cell == box.cell } else { true }
}
