import ./samples { Shape, points_in, sources_in }

// Every source in one box acts on every target in another.
data Interaction { target: Box, source: Box, is_direct: Bool }

// Follows the plan all the way down from a level.
fn follow(level: Level, splits: fn(Box, Int) -> Bool, edit interactions: List<Interaction>) {
  var pairs = List.filled(4 * level.families.size, Pair { target: 0, source: 0 })
  for offset in far_offsets {
    count = list_far_pairs(level.families, offset, 1, 1, edit pairs)
    for pair in pairs[..count] {
      (target, source) = (level.targets[pair.target], level.sources[pair.source])
      expect target.cell.left - source.cell.left == offset.across * source.cell.width
      expect target.cell.bottom - source.cell.bottom == offset.up * source.cell.width
      interactions.push(Interaction { target, source, is_direct: false })
    }
  }

  var members = List<Member>()
  for at, family in level.families {
    for quarter in 0..4 {
      if family.children[quarter] == 0 { continue }
      target = level.targets[family.children[quarter]]
      near = family.touching(quarter).map(id => level.sources[id])
      if splits(target, near.sum(source => source.size())) {
        members.push(Member { family: at, quarter })
      } else {
        interactions.append(near.map(source => Interaction { target, source, is_direct: true }))
      }
    }
  }

  for branch in level.branches_of(members) {
    follow(level.split(branch), splits, edit interactions)
  }
}

fn interactions_of(layout: Layout, splits: fn(Box, Int) -> Bool) -> List<Interaction> {
  var interactions = List<Interaction>()
  follow(Level.root(layout), splits, edit interactions)
  interactions
}

// A pile's first point stands for the others.
fn stands_for_itself(tree: Tree, at: Int) -> Bool {
  not tree.boxes.any(box => box.is_pile and box.start < at < box.end)
}

// This splits boxes unevenly, and far below the leaves of the trees.
fn splits_unevenly(box: Box, source_count: Int) -> Bool {
  box.cell.width > 1 and box.size() * source_count > box.start % 7
}

test "every pair is accounted for once, and boxes that touch are summed directly" {
  layout = Layout.new(sources_in(each(Shape.all), 50, 2), points_in(each(Shape.all), 60, 1), 5)
  var visits = List.filled(60 * 50, 0)
  for Interaction { target, source, is_direct } in interactions_of(layout, splits_unevenly) {
    expect is_direct or target.cell.gap_to(source.cell) >= source.cell.width
    expect is_direct or target.cell.width == source.cell.width
    for t in target.start..target.end {
      for s in source.start..source.end { visits[t * 50 + s] += 1 }
    }
  }

  for at, count in visits {
    if count == 1 { continue }
    expect count == 0
    expect not stands_for_itself(layout.target_tree(), at / 50)
      or not stands_for_itself(layout.source_tree, at % 50)
  }
}

fn is_in_cell(tree: Tree, box: Box) -> Bool {
  Cell { left, bottom, width } = box.cell
  tree.xs[box.start..box.end].all(x => 0 <= tree.scale.to_units(x) - left < width)
    and tree.ys[box.start..box.end].all(y => 0 <= tree.scale.to_units(y) - bottom < width)
}

test "each point is inside its boxes, below the leaves too" {
  shape = each(Shape.all)
  layout = Layout.new(sources_in(shape, 80, 1), points_in(shape, 80, 2), 20)
  for it in interactions_of(layout, splits_unevenly) {
    expect is_in_cell(layout.target_tree(), it.target) and is_in_cell(layout.source_tree, it.source)
  }
}

test "the pairs that are summed directly grow with the points, and not with their square" {
  shape = each(Shape.square, :ring, :line, :clusters, :outlier, :far_away)
  layout = Layout.new(sources_in(shape, 4000, 1), points_in(shape, 4000, 1), 8)
  interactions = interactions_of(layout, (box, count) => should_split(box, count, 100.0, 8))
  expect interactions.sum(it => Int(it.is_direct) * it.target.size() * it.source.size()) < 80 * 4000
}
