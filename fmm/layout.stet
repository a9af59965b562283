// The sources and the targets, each sorted into a tree on a scale that they share.
import parallel
import ./cells { Scale }
import ./points { Point, Source }
import ./tree { Node, Tree }

pub type Layout {
  pub readonly scale: Scale,
  pub readonly source_tree: Tree,
  // This is none if the targets are the sources' own positions, so that one tree serves both.
  own_target_tree: Tree?,
  // These are in the order of their trees.
  sources: List<Source>,
  targets: List<Point>,
}

pub fn Layout.new(sources: [Source], targets: [Point], leaf_size: Int) -> Layout {
  claim result.source_tree.indexes.size == sources.size
  claim result.target_tree().indexes.size == targets.size

  are_same = sources.size == targets.size and have_same_places(sources, targets)
  largest = largest_coordinate(targets, target => target)
  scale = Scale.covering(
    if are_same { largest } else { max(largest, largest_coordinate(sources, Source.position)) }
  )

  (source_tree, own_target_tree) = parallel.both_complete(
    () => Tree.new(sources, Source.position, scale, leaf_size),
    () => if are_same { none } else { some(Tree.new(targets, target => target, scale, leaf_size)) },
  )

  sorted_sources = parallel.map(source_tree.indexes, index => sources[index])
  sorted_targets = parallel.map((own_target_tree else source_tree).indexes, index => targets[index])
  Layout { scale, source_tree, own_target_tree, sources: sorted_sources, targets: sorted_targets }
}

pub fn Layout.target_tree(self) -> read Tree {
  if @own_target_tree is some(tree) { tree } else { @source_tree }
}

pub fn Layout.sources_in(self, box: Node) -> [Source] { @sources[box.start..box.end] }

pub fn Layout.targets_in(self, box: Node) -> [Point] { @targets[box.start..box.end] }

const chunk_size = 4096

// It compares bits, since a kernel can tell 0 from -0.
fn have_same_places(sources: [Source], targets: [Point]) -> Bool {
  require sources.size == targets.size

  parallel
    .filled_by(sources.size.ceil_div(chunk_size), k => {
      points = targets.chunk_up_to(k, chunk_size)
      for at, source in sources.chunk_up_to(k, chunk_size) {
        if source.x.bits() != points[at].x.bits() or source.y.bits() != points[at].y.bits() {
          return false
        }
      }

      true
    })
    .all(are_same => are_same)
}

fn largest_coordinate<T: Plain>(items: [T], place: pure fn(T) -> Point) -> F64 {
  parallel.reduce(
    items,
    0.0,
    (largest, item) => max(largest, max(place(item).x.abs(), place(item).y.abs())),
    (a, b) => max(a, b),
  )
}
