// Decides which boxes of sources act on which boxes of targets, and how.
import ./cells { Cell }
import ./tree { Node, Tree }

// Which of the two boxes, if either, has its points replaced by a summary on a grid.
pub type Route = direct | source_summary | target_summary | both_summaries

// Every source in one box acts on every target in another.
pub data Interaction { target: Size, source: Size, route: Route }

// The work of using summaries, in calls of the kernel: between one point and a grid, and between
// two grids.
pub data Costs { point_and_grid: F64, two_grids: F64 }

// The interactions are in order of their target boxes.
pub type Plan { pub readonly interactions: List<Interaction> }
  claim @interactions.sorted((a, b) => a.target < b.target)

pub fn Plan.new(targets: Tree, sources: Tree, costs: Costs) -> Plan {
  // Every pair is accounted for exactly once.
  claim every t in 0..targets.indexes.size {
    every s in 0..sources.indexes.size {
      result.interactions.count(it => covers(it, targets, t, sources, s)) == 1
    }
  }

  claim every it in result.interactions { is_allowed(it, targets, sources) }

  // Boxes that touch never use summaries with each other.
  claim every it in result.interactions {
    it.route is :direct or not touch(targets.boxes[it.target].cell, sources.boxes[it.source].cell)
  }

  var interactions = List<Interaction>()
  pair_up(targets, 0, sources, 0, costs, edit interactions)
  interactions.sort_by_int(interaction => interaction.target)
  Plan { interactions }
}

// Returns what acts on a box of targets, apart from what acts on the boxes that contain it.
pub fn Plan.acting_on(self, target: Size) -> [Interaction] {
  claim result == @interactions.filter(it => it.target == target)

  start = @interactions.partition_point(interaction => interaction.target < target)
  end = @interactions.partition_point(interaction => interaction.target <= target)
  @interactions[start..end]
}

// Adds interactions for all the pairs between two boxes. Boxes that are too close are both split at
// once, which keeps them the same size until one of them is a leaf.
fn pair_up(
  targets: Tree,
  target: Size,
  sources: Tree,
  source: Size,
  costs: Costs,
  edit interactions: List<Interaction>,
) {
  proved require target < targets.boxes.size and source < sources.boxes.size
  proved require every it in interactions { is_allowed(it, targets, sources) }
  decreases targets.boxes.size - target + sources.boxes.size - source

  claim terminates
  claim every it in interactions { is_allowed(it, targets, sources) }
  claim every t: Int, s: Int {
    interactions.count(it => covers(it, targets, t, sources, s))
      == (old interactions).count(it => covers(it, targets, t, sources, s))
        + Int(holds(targets, target, t) and holds(sources, source, s))
  }

  if choose_route(targets.boxes[target], sources.boxes[source], costs) is some(route) {
    interactions.push(Interaction { target, source, route })
    return
  }

  (first_target, end_target) = parts_of(targets, target)
  (first_source, end_source) = parts_of(sources, source)
  for target_part in first_target..end_target {
    invariant every t: Int, s: Int {
      interactions.count(it => covers(it, targets, t, sources, s))
        == (old interactions).count(it => covers(it, targets, t, sources, s))
          + Int(parts_hold(targets, first_target, target_part, t) and holds(sources, source, s))
    }

    spec before = interactions
    for source_part in first_source..end_source {
      invariant every t: Int, s: Int {
        interactions.count(it => covers(it, targets, t, sources, s))
          == before.count(it => covers(it, targets, t, sources, s)) + Int(
            holds(targets, target_part, t) and parts_hold(sources, first_source, source_part, s)
          )
      }

      // allow(deep-input): each call halves a box, and the root can only be halved 61 times.
      pair_up(targets, target_part, sources, source_part, costs, edit interactions)
    }
  }
}

// Returns the range of a box's children, or of the box alone if it's a leaf.
fn parts_of(tree: Tree, at: Size) -> (Size, Size) {
  proved require at < tree.boxes.size

  claim at <= result.0 < result.1 <= tree.boxes.size
  claim tree.boxes[at].is_leaf() or at < result.0
  claim tree.boxes[result.0].start == tree.boxes[at].start
  claim tree.boxes[result.1 - 1].end == tree.boxes[at].end
  claim every k in result.0 + 1..result.1 { tree.boxes[k - 1].end == tree.boxes[k].start }
  claim every k in result.0..result.1 {
    tree.boxes[result.0].start <= tree.boxes[k].start <= tree.boxes[k].end
  }

  box = tree.boxes[at]
  if box.is_leaf() { (at, at + 1) } else { (box.first_child, box.end_child) }
}

// Returns the cheapest route that's accurate, or none if the boxes should be split instead. A
// box's summary is only accurate from at least the box's own width away.
fn choose_route(target: Node, source: Node, costs: Costs) -> Route? {
  gap = target.cell.gap_to(source.cell)
  can_summarize_sources = gap >= source.cell.width
  can_summarize_targets = gap >= target.cell.width
  if not can_summarize_sources and not can_summarize_targets {
    return if target.is_leaf() and source.is_leaf() { :direct } else { none }
  }

  (target_count, source_count) = (F64(target.size()), F64(source.size()))
  var best = Route.direct, least = target_count * source_count
  if can_summarize_sources and target_count * costs.point_and_grid < least {
    (best, least) = (:source_summary, target_count * costs.point_and_grid)
  }

  if can_summarize_targets and source_count * costs.point_and_grid < least {
    (best, least) = (:target_summary, source_count * costs.point_and_grid)
  }

  // Grids only act on grids of their own size, so that a few matrices serve a whole level.
  if target.cell.width == source.cell.width and costs.two_grids < least { best = :both_summaries }

  best
}

// The claims above are written in these terms. A point is named by its position in a tree's
// entries.

pub spec fn holds(tree: Tree, box: Int, point: Int) -> Bool {
  0 <= box < tree.boxes.size and tree.boxes[box].start <= point < tree.boxes[box].end
}

// Whether a point is in one of the neighboring boxes first..end.
spec fn parts_hold(tree: Tree, first: Int, end: Int, point: Int) -> Bool {
  0 <= first < end <= tree.boxes.size and tree.boxes[first].start <= point < tree.boxes[end - 1].end
}

pub spec fn covers(it: Interaction, targets: Tree, t: Int, sources: Tree, s: Int) -> Bool {
  holds(targets, it.target, t) and holds(sources, it.source, s)
}

// Whether two cells have any place in common, counting their edges and corners.
pub spec fn touch(a: Cell, b: Cell) -> Bool {
  max(a.left, b.left) <= min(a.left + a.width, b.left + b.width)
    and max(a.bottom, b.bottom) <= min(a.bottom + a.width, b.bottom + b.width)
}

// Whether `other` stays out of the eight cells that surround `cell` and are as large as it.
pub spec fn keeps_clear(cell: Cell, other: Cell) -> Bool {
  other.left >= cell.left + 2 * cell.width
    or other.left + other.width <= cell.left - cell.width
    or other.bottom >= cell.bottom + 2 * cell.width
    or other.bottom + other.width <= cell.bottom - cell.width
}

pub spec fn is_allowed(it: Interaction, targets: Tree, sources: Tree) -> Bool {
  if it.target >= targets.boxes.size or it.source >= sources.boxes.size { return false }
  (target, source) = (targets.boxes[it.target].cell, sources.boxes[it.source].cell)
  match it.route {
    :direct => true
    :source_summary => keeps_clear(source, target)
    :target_summary => keeps_clear(target, source)
    :both_summaries => source.width == target.width and keeps_clear(source, target)
  }
}
