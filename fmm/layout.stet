// The sources and the targets, each sorted into a tree of its own on a scale that they share.
import parallel
import ./cells { Scale }
import ./points { Point, Source }
import ./tree { Node, Tree }

// The points are in the order of their tree's entries.
pub type Layout {
  pub readonly scale: Scale,
  pub readonly source_tree: Tree,
  pub readonly target_tree: Tree,
  sources: List<Source>,
  targets: List<Point>,
}

pub fn Layout.new(sources: [Source], targets: [Point], leaf_size: Int) -> Layout {
  claim result.source_tree.entries.size == sources.size
  claim result.target_tree.entries.size == targets.size

  positions = sources.map(source => source.position())
  scale = Scale.covering(max(largest_coordinate(positions), largest_coordinate(targets)))
  (source_tree, target_tree) = parallel.both_complete(
    () => Tree.new(positions, scale, leaf_size),
    () => Tree.new(targets, scale, leaf_size),
  )

  sorted_sources = parallel.map(source_tree.entries, entry => sources[entry.index])
  sorted_targets = parallel.map(target_tree.entries, entry => targets[entry.index])
  Layout { scale, source_tree, target_tree, sources: sorted_sources, targets: sorted_targets }
}

pub fn Layout.sources_in(self, box: Node) -> [Source] { @sources[box.start..box.end] }

pub fn Layout.targets_in(self, box: Node) -> [Point] { @targets[box.start..box.end] }

fn largest_coordinate(points: [Point]) -> F64 {
  var largest = 0.0
  for point in points { largest = max(largest, max(point.x.abs(), point.y.abs())) }
  largest
}
