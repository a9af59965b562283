// The sources and the targets, each sorted into a tree on a scale that they share.
import math
import parallel
import ./bounds { Bounds }
import ./cells { Scale }
import ./points { Point, Source }
import ./rows { lanes }
import ./tree { Tree, indexes_differ, is_in_pile, next_pile, pile_of }

pub type Layout {
  pub readonly scale: Scale,
  pub readonly source_tree: Tree,
  // This is none if the targets are the sources' own positions, so that one tree serves both.
  own_target_tree: Tree?,
  // These are in the order of their tree, and end in a spare row. The first source in a pile has
  // the strength of them all.
  pub readonly strengths: List<F64>,
  pub readonly leaf_size: Int,
  pub readonly target_bounds: Bounds,
  // Each pair's displacement is inside these, and some pair's is on each edge.
  pub readonly displacements: Bounds,
}

pub fn Layout.new(sources: [Source], targets: [Point], leaf_size: Int) -> Layout {
  claim result.is_of(sources, targets)
  claim identical(result.source_tree.scale, result.scale)
    and identical(result.target_tree().scale, result.scale)

  are_same = sources.size == targets.size and have_same_places(sources, targets)
  target_bounds = Bounds.of(targets, target => target)
  source_bounds = if are_same { target_bounds } else { Bounds.of(sources, Source.position) }
  scale = Scale.covering(max(source_bounds.reach(), target_bounds.reach()))
  (source_tree, own_target_tree) = parallel.both_complete(
    () => Tree.new(sources, Source.position, scale, leaf_size),
    () => if are_same { none } else { some(Tree.new(targets, target => target, scale, leaf_size)) },
  )

  strengths = strengths_in(source_tree, sources)
  displacements = Bounds.between(source_bounds, target_bounds)
  Layout { scale, source_tree, own_target_tree, strengths, leaf_size, target_bounds, displacements }
}

pub fn Layout.target_tree(self) -> read Tree {
  if @own_target_tree is some(tree) { tree } else { @source_tree }
}

pub fn Layout.has_one_tree(self) -> Bool { @own_target_tree is none }

const chunk_size = 4096

fn strengths_in(tree: Tree, sources: [Source]) -> List<F64> {
  require tree.indexes.size == sources.size

  claim has_strengths(result, tree, sources)

  spec given = sorted_strengths(tree, sources)
  var strengths = parallel.filled_by(sources.size + lanes, at => {
    if tree.indexes.get(at) is some(index) { sources[index].strength } else { 0.0 }
  })

  for done, box in tree.boxes {
    invariant every at in 0..sources.size {
      identical(
        strengths[at],
        if is_in_pile(tree.boxes, done, at) { held_strength(tree, given, at) } else { given[at] },
      )
    }

    proof next_pile(tree, done)
    if not box.is_pile { continue }
    edit pile = strengths[box.start..box.end]
    total = math.exact_sum(pile)
    pile.fill(0.0)
    pile[0] = total
  }

  strengths
}

// It compares bits, so that a shared tree holds the targets exactly as they were given.
fn have_same_places(sources: [Source], targets: [Point]) -> Bool {
  require sources.size == targets.size

  claim if result {
    every at, source in sources { identical(source.position(), targets[at]) }
  }

  verdicts = parallel.filled_by(sources.size.ceil_div(chunk_size), k => {
    are_same_places(sources.chunk_up_to(k, chunk_size), targets.chunk_up_to(k, chunk_size))
  })

  prove every at, source in sources {
    not verdicts[at / chunk_size] or identical(source.position(), targets[at])
  }

  verdicts.all(are_same => are_same)
}

fn are_same_places(sources: [Source], targets: [Point]) -> Bool {
  require sources.size == targets.size

  claim if result {
    every at, source in sources { identical(source.position(), targets[at]) }
  }

  for at, source in sources {
    if source.x.bits() != targets[at].x.bits() or source.y.bits() != targets[at].y.bits() {
      return false
    }
  }

  true
}

// The claims above are written in these terms.

// Whether it has all of these points and no others, with their places and strengths.
pub spec fn Layout.is_of(self, sources: [Source], targets: [Point]) -> Bool {
  @source_tree.indexes.size == sources.size
    and @target_tree().indexes.size == targets.size
    and has_places(@source_tree, sources.map(source => source.position()))
    and has_places(@target_tree(), targets)
    and has_strengths(@strengths, @source_tree, sources)
}

// Whether a target and a source, by their positions in the trees, both stand for themselves.
pub spec fn Layout.is_pair(self, t: Int, s: Int) -> Bool {
  @target_tree().stands(t) and @source_tree.stands(s)
}

// Whether each of a tree's points is the place at its index.
pub spec fn has_places(tree: Tree, places: [Point]) -> Bool {
  opaque

  every at, index in tree.indexes {
    0 <= index < places.size and identical(tree.point(at), places[index])
  }
}

// Whether each source has its own strength, except that the first in a pile has the whole pile's.
pub spec fn has_strengths(strengths: [F64], tree: Tree, sources: [Source]) -> Bool {
  opaque

  strengths.size >= tree.indexes.size and every at in 0..tree.indexes.size {
    identical(strengths[at], held_strength(tree, sorted_strengths(tree, sources), at))
  }
}

spec fn sorted_strengths(tree: Tree, sources: [Source]) -> [F64] {
  tree.indexes.map(index => sources.get(index)?.strength else 0.0)
}

spec fn held_strength(tree: Tree, given: [F64], at: Int) -> F64 {
  require 0 <= at < given.size, given.size == tree.indexes.size

  pile = pile_of(tree.boxes, at) else return given[at]
  if at == pile.start { math.exact_sum(given[pile.start..pile.end]) } else { 0.0 }
}
