// The sources and the targets, each sorted into a tree on a scale that they share.
import math
import parallel
import ./cells { Scale }
import ./points { Point, Source }
import ./rows { lanes }
import ./tree { Tree }

pub type Layout {
  pub readonly scale: Scale,
  pub readonly source_tree: Tree,
  // This is none if the targets are the sources' own positions, so that one tree serves both.
  own_target_tree: Tree?,
  // These are in the order of their tree, and end in a spare row. The first source in a pile has
  // the strength of them all.
  pub readonly strengths: List<F64>,
  pub readonly leaf_size: Int,
}

pub fn Layout.new(sources: [Source], targets: [Point], leaf_size: Int) -> Layout {
  claim result.source_tree.indexes.size == sources.size
  claim result.target_tree().indexes.size == targets.size

  are_same = sources.size == targets.size and have_same_places(sources, targets)
  largest = largest_coordinate(targets, target => target)
  scale = Scale.covering(
    if are_same { largest } else { max(largest, largest_coordinate(sources, Source.position)) }
  )

  (source_tree, own_target_tree) = parallel.both_complete(
    () => Tree.new(sources, Source.position, scale, leaf_size),
    () => if are_same { none } else { some(Tree.new(targets, target => target, scale, leaf_size)) },
  )

  strengths = strengths_in(source_tree, sources)
  Layout { scale, source_tree, own_target_tree, strengths, leaf_size }
}

pub fn Layout.target_tree(self) -> read Tree {
  if @own_target_tree is some(tree) { tree } else { @source_tree }
}

const chunk_size = 4096

fn strengths_in(tree: Tree, sources: [Source]) -> List<F64> {
  var strengths = parallel.filled_by(sources.size + lanes, at => {
    if tree.indexes.get(at) is some(index) { sources[index].strength } else { 0.0 }
  })

  for box in tree.boxes {
    if not box.is_pile { continue }
    edit pile = strengths[box.start..box.end]
    total = math.exact_sum(pile)
    pile.fill(0.0)
    pile[0] = total
  }

  strengths
}

// It compares bits, since a kernel can tell 0 from -0.
fn have_same_places(sources: [Source], targets: [Point]) -> Bool {
  require sources.size == targets.size

  parallel
    .filled_by(sources.size.ceil_div(chunk_size), k => {
      points = targets.chunk_up_to(k, chunk_size)
      for at, source in sources.chunk_up_to(k, chunk_size) {
        if source.x.bits() != points[at].x.bits() or source.y.bits() != points[at].y.bits() {
          return false
        }
      }

      true
    })
    .all(are_same => are_same)
}

fn largest_coordinate<T: Plain>(items: [T], place: pure fn(T) -> Point) -> F64 {
  parallel.reduce(
    items,
    0.0,
    (largest, item) => max(largest, max(place(item).x.abs(), place(item).y.abs())),
    (a, b) => max(a, b),
  )
}
