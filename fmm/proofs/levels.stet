// Why each level's boxes are at the sites that its families take them to be.
part of plan

// The root is the first quarter of this.
spec fn above_root() -> Site { Site { level: cells.root_level + 1, column: 0, row: 0 } }

// One of the nine sites that touch this one, a row at a time.
spec fn neighbor(site: Site, number: Int) -> Site {
  Site { ..site, column: site.column + number % 3 - 1, row: site.row + number / 3 - 1 }
}

// The neighbor, and the quarter of it, that a place in a window comes from.
spec fn block_of(at: Int) -> Int { 3 * (at / side / 2) + at % side / 2 }
spec fn quarter_of(at: Int) -> Int { 2 * (at / side % 2) + at % 2 }

// Whether the children of the first few neighbors are in a window, and the rest of it is empty.
spec fn is_window_to(
  count: Int,
  window: [Id; side * side],
  parent: Site,
  boxes: [Box],
  tree: Tree,
) -> Bool {
  every at in 0..side * side {
    if block_of(at) < count {
      is_slot(window[at], site_in_window(parent, at), boxes, tree)
    } else {
      window[at] == 0
    }
  }
}

spec fn are_splits(splits: [[Id; 4]], above: [Box], below: [Box], tree: Tree) -> Bool {
  starts_empty(below) and splits.size == above.size and every id, parts in splits {
    parts == [0, 0, 0, 0] or are_slots(parts, above[id].cell.site(), below, tree)
  }
}

proof fn slots_stay(before: [Box], now: [Box], tree: Tree) {
  require before.is_prefix_of(now)
  claim every id: Id, site: Site {
    not is_slot(id, site, before, tree) or is_slot(id, site, now, tree)
  }
}

proof fn stays_laid_out(
  family: Family,
  layout: Layout,
  old_targets: [Box],
  old_sources: [Box],
  targets: [Box],
  sources: [Box],
  depth: Int,
) {
  require is_laid_out(family, layout, old_targets, old_sources, depth)
  require old_targets.is_prefix_of(targets), old_sources.is_prefix_of(sources)
  claim is_laid_out(family, layout, targets, sources, depth)
}

proof fn point_nests(tree: Tree, at: Int, level: Int) {
  require 0 < level <= cells.root_level
  claim tree.site_of(at, level - 1).parent() == tree.site_of(at, level)

  cells.sites_nest(curve.unit_at(tree.units(), at), level)
}

proof fn node_is_box(tree: Tree, at: Size) {
  require at < tree.boxes.size
  claim is_box(box_at(tree, at), tree),
    has_points_at(tree.boxes[at].cell.site(), box_at(tree, at), tree)
  claim (box_at(tree, at).size() > 0) == (tree.boxes[at].size() > 0)

  (node, box) = (tree.boxes[at], box_at(tree, at))
  prove every point in 0..tree.indexes.size {
    not tree.stands(point)
      or box.holds(point) == (tree.site_of(point, node.cell.site().level) == node.cell.site())
  }
}

// Whether `add` returned this id for a box.
spec fn is_id_of(box: Box, id: Int, boxes: [Box]) -> Bool {
  starts_empty(boxes) and if box.size() <= 0 { id == 0 } else { id > 0 and boxes.get(id) == box }
}

proof fn root_slots(id: Int, boxes: [Box], tree: Tree) {
  require is_id_of(box_at(tree, 0), id, boxes)
  claim is_slot(id, above_root().quarter(0), boxes, tree)
  claim every site: Site {
    site.level != cells.root_level
      or site == above_root().quarter(0)
      or is_slot(0, site, boxes, tree)
  }
}

proof fn root_is_laid_out(family: Family, layout: Layout, targets: [Box], sources: [Box]) {
  require family.site == above_root(), every quarter in 1..4 { family.children[quarter] == 0 }
  require every at in 0..side * side { at == middle_of(0) or family.window[at] == 0 }
  require is_id_of(box_at(layout.target_tree(), 0), family.children[0], targets)
  require is_id_of(box_at(layout.source_tree, 0), family.window[middle_of(0)], sources)
  claim is_laid_out(family, layout, targets, sources, 0)
  claim every t in 0..layout.target_tree().indexes.size {
    layout.target_tree().site_of(t, cells.root_level) == above_root().quarter(0)
  }

  claim every s in 0..layout.source_tree.indexes.size {
    layout.source_tree.site_of(s, cells.root_level) == above_root().quarter(0)
  }

  root_slots(family.children[0], targets, layout.target_tree())
  root_slots(family.window[middle_of(0)], sources, layout.source_tree)
}

proof fn empty_has_empty_quarters(site: Site, above: [Box], below: [Box], tree: Tree) {
  require is_slot(0, site, above, tree), starts_empty(below), 0 < site.level <= cells.root_level
  claim every quarter in 0..4 { is_slot(0, site.quarter(quarter), below, tree) }

  prove every at in 0..tree.indexes.size {
    not tree.stands(at) or tree.site_of(at, site.level - 1).parent() != site
  } by {
    point_nests(tree, at, site.level)
  }
}

proof fn children_are_slots(level: Level, member: Member, children: [Id; 4], below: [Box]) {
  tree = level.layout.target_tree()

  require member.family < level.families.size, level.depth < cells.root_level

  id = level.families[member.family].children[member.quarter]

  require id != 0, id < level.targets.size

  parent = level.targets[id]

  require not is_box(parent, tree)
    or parent.cell.width <= 1
    or are_slots(children, parent.cell.site(), below, tree)

  claim are_slots(children, level.site_of(member), below, tree),
    level.site_of(member).level == cells.root_level - level.depth
}

proof fn near_are_slots(level: Level, family: Family, quarter: Quarter, near: [Id; 9]) {
  require is_laid_out(family, level.layout, level.targets, level.sources, level.depth)
  require every k in 0..9 {
    near[k] == family.window[middle_of(quarter) + side * (k / 3 - 1) + k % 3 - 1]
  }

  claim family.site.level == cells.root_level - level.depth + 1
  claim every k in 0..9 {
    is_slot(
      near[k],
      neighbor(family.site.quarter(quarter), k),
      level.sources,
      level.layout.source_tree,
    )
  }
}

proof fn empty_block(
  block: Int,
  window: [Id; side * side],
  parent: Site,
  above: [Box],
  below: [Box],
  tree: Tree,
) {
  require is_window_to(block, window, parent, below, tree),
    starts_empty(below),
    0 < parent.level <= cells.root_level
  require is_slot(0, neighbor(parent, block), above, tree)
  claim is_window_to(block + 1, window, parent, below, tree)

  empty_has_empty_quarters(neighbor(parent, block), above, below, tree)
}

proof fn one_more_block(
  block: Int,
  window: [Id; side * side],
  old_window: [Id; side * side],
  parts: [Id; 4],
  parent: Site,
  boxes: [Box],
  old_boxes: [Box],
  tree: Tree,
) {
  require is_window_to(block, old_window, parent, old_boxes, tree), old_boxes.is_prefix_of(boxes)
  require are_slots(parts, neighbor(parent, block), boxes, tree)
  require every at in 0..side * side {
    window[at] == if block_of(at) == block { parts[quarter_of(at)] } else { old_window[at] }
  }

  claim is_window_to(block + 1, window, parent, boxes, tree)
}

proof fn one_more_split(
  id: Int,
  site: Site,
  splits: [[Id; 4]],
  old_splits: [[Id; 4]],
  above: [Box],
  below: [Box],
  old_below: [Box],
  tree: Tree,
) {
  require are_splits(old_splits, above, old_below, tree), old_below.is_prefix_of(below)
  require is_slot(id, site, above, tree), 0 < id < above.size, site.level > 0
  require splits.size == old_splits.size,
    every other, parts in splits { other == id or parts == old_splits[other] }
  require if old_splits[id] != [0, 0, 0, 0] {
    splits[id] == old_splits[id]
  } else {
    not is_box(above[id], tree)
      or above[id].cell.width <= 1
      or are_slots(splits[id], above[id].cell.site(), below, tree)
  }

  claim are_splits(splits, above, below, tree), are_slots(splits[id], site, below, tree)

  slots_stay(old_below, below, tree)
}

proof fn quarter_is_slot(
  quarter: Int,
  parent: Box,
  cuts: [Size; 5],
  box: Box,
  id: Int,
  boxes: [Box],
  tree: Tree,
) {
  require 0 <= quarter < 4, is_box(parent, tree), parent.cell.width > 1, is_id_of(box, id, boxes)
  require not is_inside(parent.cell, parent.start, parent.end, tree.units())
    or are_cuts(parent.cell, parent.start, parent.end, cuts, tree.units())
  require box.cell == parent.cell.quarter(quarter),
    box.start == cuts[quarter],
    box.end == cuts[quarter + 1],
    box.node is none
  claim is_slot(id, parent.cell.site().quarter(quarter), boxes, tree)

  (outer, inner) = (parent.cell.site(), parent.cell.site().quarter(quarter))
  unfold are_cuts(parent.cell, parent.start, parent.end, cuts, tree.units())
  cells.site_of_quarter(parent.cell, outer, quarter)
  cells.site_of_cell(box.cell, inner)

  prove is_inside(box.cell, box.start, box.end, tree.units())
  prove every at in 0..tree.indexes.size {
    not tree.stands(at) or box.holds(at) == (tree.site_of(at, inner.level) == inner)
  } by {
    point_nests(tree, at, outer.level)
  }
}

// Whether each of a node's children before `end` has an id, and each id is that of its quarter.
spec fn has_nodes_to(end: Int, at: Int, ids: [Id; 4], boxes: [Box], tree: Tree) -> Bool {
  node = tree.boxes.get(at) else return false
  (every quarter in 0..4 {
    ids[quarter] == 0 or is_slot(ids[quarter], node.cell.site().quarter(quarter), boxes, tree)
  })
    and every child in node.first_child..min(end, tree.boxes.size) {
      ids[node.cell.quarter_with(tree.boxes[child].cell)] != 0
    }
}

proof fn open_child(tree: Tree, at: Int, child: Int) {
  require 0 <= at < tree.boxes.size, tree.boxes[at].first_child <= child < tree.boxes[at].end_child

  cell = tree.boxes[at].cell
  claim child < tree.boxes.size, tree.boxes[child].size() > 0
  claim tree.boxes[child].cell.site()
    == cell.site().quarter(cell.quarter_with(tree.boxes[child].cell))

  cells.site_of_cell(
    tree.boxes[child].cell,
    cell.site().quarter(cell.quarter_with(tree.boxes[child].cell)),
  )
}

proof fn one_more_node(
  child: Size,
  at: Int,
  ids: [Id; 4],
  old_ids: [Id; 4],
  boxes: [Box],
  old_boxes: [Box],
  tree: Tree,
) {
  require 0 <= at < tree.boxes.size,
    tree.boxes[at].first_child <= child < tree.boxes[at].end_child,
    child < tree.boxes.size
  require has_nodes_to(child, at, old_ids, old_boxes, tree), old_boxes.is_prefix_of(boxes)

  quarter = tree.boxes[at].cell.quarter_with(tree.boxes[child].cell)

  require is_id_of(box_at(tree, child), ids[quarter], boxes),
    every other in 0..4 { other == quarter or ids[other] == old_ids[other] }

  claim has_nodes_to(child + 1, at, ids, boxes, tree)

  open_child(tree, at, child)
  node_is_box(tree, child)
}

// The child, from `first` on, that holds one of a node's points.
spec fn child_holding(point: Int, nodes: [Node], first: Int, end: Int) -> Int {
  require 0 <= first < end <= nodes.size, nodes[first].start <= point < nodes[end - 1].end
  require every k in first + 1..end { nodes[k - 1].end == nodes[k].start }
  decreases end - first
  claim first <= result < end and nodes[result].start <= point < nodes[result].end

  if point < nodes[first].end { first } else { child_holding(point, nodes, first + 1, end) }
}

// Each of a node's points is in a quarter that has a child.
proof fn point_has_node(point: Int, at: Int, ids: [Id; 4], boxes: [Box], tree: Tree) {
  require 0 <= at < tree.boxes.size, not tree.boxes[at].is_leaf(), 0 <= point < tree.indexes.size
  require has_nodes_to(tree.boxes[at].end_child, at, ids, boxes, tree)

  site = tree.boxes[at].cell.site()
  claim every quarter in 0..4 {
    ids[quarter] != 0 or tree.site_of(point, site.level - 1) != site.quarter(quarter)
  }

  (node, unit) = (tree.boxes[at], tree.units()[point])
  unfold is_tiled(tree.boxes, at)
  point_nests(tree, point, site.level)
  if tree.site_of(point, site.level) == site {
    cells.holds_by_site(node.cell, site, unit)
    children = tree.boxes[node.first_child..node.end_child]
    number = node.first_child + child_holding(point, children, 0, children.size)
    child = tree.boxes[number]
    open_child(tree, at, number)
    cells.holds_by_site(child.cell, child.cell.site(), unit)
  }
}

proof fn nodes_are_slots(at: Int, ids: [Id; 4], boxes: [Box], tree: Tree) {
  require 0 <= at < tree.boxes.size, not tree.boxes[at].is_leaf(), starts_empty(boxes)
  require has_nodes_to(tree.boxes[at].end_child, at, ids, boxes, tree)

  site = tree.boxes[at].cell.site()
  claim are_slots(ids, site, boxes, tree)

  prove every point in 0..tree.indexes.size {
    every quarter in 0..4 {
      ids[quarter] != 0 or tree.site_of(point, site.level - 1) != site.quarter(quarter)
    }
  } by {
    point_has_node(point, at, ids, boxes, tree)
  }
}

proof fn split_keeps_pairs(level: Level, below: Level, members: [Member], t: Int, s: Int) {
  require identical(below.layout, level.layout), below.depth == level.depth + 1
  require below.families.size == members.size,
    every k, family in below.families { family.site == level.site_of(members[k]) }
  claim below.holders(below.families, t) == level.members_holding(members, t)
  claim below.is_in_window(t, s) == level.are_near(t, s)

  point_nests(level.layout.target_tree(), t, cells.root_level - level.depth)
}
