// Decides which boxes of sources act on which boxes of targets, and how.
import ./tree { Node, Tree }

// Which of the two boxes, if either, has its points replaced by a summary on a grid.
pub type Route = direct | source_summary | target_summary | both_summaries

// Every source in one box acts on every target in another.
pub data Interaction { target: Size, source: Size, route: Route }

// The work of using summaries, in calls of the kernel: between one point and a grid, and between
// two grids.
pub data Costs { point_and_grid: F64, two_grids: F64 }

// The interactions are in order of their target boxes.
pub type Plan { pub readonly interactions: List<Interaction> }

pub fn Plan.new(targets: Tree, sources: Tree, costs: Costs) -> Plan {
  var interactions = List<Interaction>()
  pair_up(targets, 0, sources, 0, costs, edit interactions)
  interactions.sort_by_int(interaction => interaction.target)
  Plan { interactions }
}

// Returns what acts on a box of targets, apart from what acts on the boxes that contain it.
pub fn Plan.acting_on(self, target: Size) -> [Interaction] {
  start = @interactions.partition_point(interaction => interaction.target < target)
  end = @interactions.partition_point(interaction => interaction.target <= target)
  @interactions[start..end]
}

// Adds interactions for all the pairs between two boxes. Boxes that are too close are both split at
// once, which keeps them the same size until one of them is a leaf.
fn pair_up(
  targets: Tree,
  target: Size,
  sources: Tree,
  source: Size,
  costs: Costs,
  edit interactions: List<Interaction>,
) {
  if choose_route(targets.boxes[target], sources.boxes[source], costs) is some(route) {
    interactions.push(Interaction { target, source, route })
    return
  }

  (first_target, end_target) = parts_of(targets, target)
  (first_source, end_source) = parts_of(sources, source)
  for target_part in first_target..end_target {
    for source_part in first_source..end_source {
      pair_up(targets, target_part, sources, source_part, costs, edit interactions)
    }
  }
}

// Returns the range of a box's children, or of the box alone if it's a leaf.
fn parts_of(tree: Tree, at: Size) -> (Size, Size) {
  box = tree.boxes[at]
  if box.is_leaf() { (at, at + 1) } else { (box.first_child, box.end_child) }
}

// Returns the cheapest route that's accurate, or none if the boxes should be split instead. A
// box's summary is only accurate from at least the box's own width away.
fn choose_route(target: Node, source: Node, costs: Costs) -> Route? {
  gap = target.cell.gap_to(source.cell)
  can_summarize_sources = gap >= source.cell.width
  can_summarize_targets = gap >= target.cell.width
  if not can_summarize_sources and not can_summarize_targets {
    return if target.is_leaf() and source.is_leaf() { :direct } else { none }
  }

  (target_count, source_count) = (F64(target.size()), F64(source.size()))
  var best = Route.direct, least = target_count * source_count
  if can_summarize_sources and target_count * costs.point_and_grid < least {
    (best, least) = (:source_summary, target_count * costs.point_and_grid)
  }

  if can_summarize_targets and source_count * costs.point_and_grid < least {
    (best, least) = (:target_summary, source_count * costs.point_and_grid)
  }

  // Grids only act on grids of their own size, so that a few matrices serve a whole level.
  if target.cell.width == source.cell.width and costs.two_grids < least { best = :both_summaries }

  best
}
