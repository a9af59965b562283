// Chooses the few targets at which a sum or a blend is checked, and measures a sum's error there.
import parallel
import random
import ./cells
import ./direct
import ./layout { Layout }
import ./least_pull { LeastPull }
import ./peaks
import ./points { Point, Source }
import ./tally { Tally }
import ./tree { Node, Tree, indexes_differ }

// A target, by its position in the user's list, and what visiting every pair gives it.
pub data Spot<T> { target: Int, exact: T }

// The largest miss at any spot, and that as a fraction of the largest true total at any spot.
pub data Miss { absolute: F64, relative: F64 }

// Picks at most `count` targets, in rising order, and all of them if there are no more than that.
// Half are spread evenly over the targets. A quarter are beside strong sources, since a narrow
// kernel leaves nothing to check anywhere else. The rest come from random walks down the tree,
// which favor outliers and thinly filled regions that the first half would seldom reach. Any
// targets that are `wanted`, by their positions in the tree, take the place of some walks.
pub fn choose(layout: Layout, count: Size, wanted: [Size] = []) -> List<Int> {
  require count > 0

  claim are_enough(result, count, layout.target_tree().indexes.size)

  tree = layout.target_tree()
  size = tree.indexes.size
  if size <= count { return List.filled_by(size, target => target) }

  proof indexes_differ(tree.indexes)

  // The seed is fixed so that the same input always gives the same answer.
  var rng = random.new(0), chosen = Set<Int>()
  stretches = count.ceil_div(2)
  for stretch in 0..stretches {
    invariant chosen.size == stretch and every target in chosen { 0 <= target < size }
    invariant every at in stretch * size / stretches..size { not chosen.has(tree.indexes[at]) }

    (start, end) = (stretch * size / stretches, (stretch + 1) * size / stretches)
    chosen.add(tree.indexes[start + rng.below(end - start)])
  }

  // If one tree serves both, every target is at a source already.
  places = strong_places(layout, if layout.has_one_tree() { 0 } else { count / 4 })
  for pick in stretches..count {
    invariant stretches <= chosen.size <= pick and every target in chosen { 0 <= target < size }

    at = if wanted.get(pick - stretches) is some(position) {
      position
    } else if places.get(pick - stretches - wanted.size) is some(place) {
      point_beside(tree, place, chosen, edit rng)
    } else {
      random_point(random_leaf(tree, edit rng), edit rng)
    }

    chosen.add(tree.indexes[at])
  }

  chosen.keys().sorted()
}

// Cuts the sources into stretches, and returns the place of each one's strongest. If there are few
// sources, stretches share them.
fn strong_places(layout: Layout, count: Size) -> List<Point> {
  size = layout.source_tree.indexes.size
  if size == 0 { return [] }
  List.filled_by(count, stretch => {
    (start, end) = (stretch * size / count, ((stretch + 1) * size).ceil_div(count))
    strongest = layout.strengths[start..end].find_max_by(strength => strength.abs())
      else panic("no stretch is empty")
    layout.source_tree.point(start + strongest)
  })
}

// This many of the checks may be `wanted`, which leaves as many again for the random walks. A sum
// wants those from `at_peaks`, and a blend those from `at_faintest`.
fn wanted_share(count: Size) -> Size { count.ceil_div(8) }

// Cuts the targets into stretches, and returns the position in the tree of each one's faintest
// target that has a blend. If none has, it's the one that comes closest.
pub fn at_faintest(
  layout: Layout,
  count: Size,
  tallies: [Tally],
  least_pull: LeastPull,
) -> List<Size> {
  (indexes, size) = (layout.target_tree().indexes[..], tallies.size)
  stretches = min(wanted_share(count), size)
  List.filled_by(stretches, stretch => {
    (start, end) = (stretch * size / stretches, (stretch + 1) * size / stretches)
    faintest = indexes[start..end].find_min_by(target => {
      pull = tallies[target].pull
      if least_pull.is_reached_by(pull) { (0, pull) } else { (1, -pull) }
    })

    start + (faintest else panic("no stretch is empty"))
  })
}

// Returns the positions in the tree of some targets that a source reaches most strongly by one of
// the kernel's narrow peaks. A sum that misses a peak may be wrong at only a few targets.
pub fn at_peaks(layout: Layout, count: Size, kernel: pure fn(F64, F64) -> F64) -> List<Size> {
  tops = peaks.find(layout.displacements, kernel)
  tops.flat_map(top => {
    reached = reached_by(top, layout, kernel).filter(it => it.influence > 0.0)
    reached
      .sorted_by(it => -it.influence)
      .first_items(wanted_share(count).ceil_div(tops.size))
      .map(it => it.target)
  })
}

// A target, by its position in the tree, and the size of one source's influence on it.
data Reached { target: Size, influence: F64 }

// Each one takes a search of the targets' tree, so their number mustn't grow with the sources. This
// leaves plenty to choose from, as the default options want just 16.
const most_reached = 256

// Cuts the sources into stretches, and returns the target that each one's best placed source
// reaches by a peak. To choose that source, the targets are taken to fill their bounds.
fn reached_by(top: Point, layout: Layout, kernel: pure fn(F64, F64) -> F64) -> List<Reached> {
  (sources, targets) = (layout.source_tree, layout.target_tree())
  (size, count) = (sources.indexes.size, min(sources.indexes.size, most_reached))
  parallel.filled_by(count, stretch => {
    (start, end) = (stretch * size / count, (stretch + 1) * size / count)
    places = List.filled_by(
      end - start,
      k => layout.target_bounds.nearest_to(sources.point(start + k).plus(top)),
    )
    influences =
      List.filled_by(places.size, k => influence_by(top, layout, start + k, places[k], kernel))
    best = influences.find_max_by(it => it) else panic("no stretch is empty")
    target = nearest_in(targets, leaf_beside(targets, places[best]), places[best])
    Reached {
      target,
      influence: influence_by(top, layout, start + best, targets.point(target), kernel),
    }
  })
}

// Returns the size of a source's influence on a place, or 0 if that isn't by way of the peak.
fn influence_by(
  top: Point,
  layout: Layout,
  source: Size,
  place: Point,
  kernel: pure fn(F64, F64) -> F64,
) -> F64 {
  displacement = place.minus(layout.source_tree.point(source))
  if displacement.minus(top).reach() > peaks.narrow_share * top.reach() { return 0.0 }
  layout.strengths[source].abs() * peaks.height_at(displacement, kernel)
}

// Returns the nearest point in the leaf beside a place. If that's been chosen, any of the leaf's
// will do, since the worst misses are often a little way from the peak.
fn point_beside(tree: Tree, place: Point, chosen: Set<Int>, edit rng: random.Rng) -> Size {
  box = leaf_beside(tree, place)
  at = nearest_in(tree, box, place)
  if chosen.has(tree.indexes[at]) { random_point(box, edit rng) } else { at }
}

fn nearest_in(tree: Tree, box: Node, place: Point) -> Size {
  points = List.filled_by(box.size(), k => tree.point(box.start + k))
  k = points.find_min_by(it => (it.x - place.x).hypot(it.y - place.y))
    else panic("no leaf is empty")
  box.start + k
}

fn leaf_beside(tree: Tree, place: Point) -> Node {
  unit = tree.scale.cell_at(place)
  var box = tree.boxes[0]
  for _ in 0..cells.root_level {
    children = tree.boxes[box.first_child..box.end_child]
    box = children.min_by(child => child.cell.gap_to(unit)) else break
  }

  box
}

fn random_point(box: Node, edit rng: random.Rng) -> Size { box.start + rng.below(box.size()) }

fn random_leaf(tree: Tree, edit rng: random.Rng) -> Node {
  claim terminates

  var at = 0
  for _ in 0..cells.root_level {
    if tree.boxes[at].is_leaf() { break }
    at = rng.between(tree.boxes[at].first_child, tree.boxes[at].end_child - 1)
  }

  tree.boxes[at]
}

// Sums the chosen targets from the user's own lists, so that a fault in the trees can't hide.
pub fn sum_at(
  chosen: [Int],
  sources: [Source],
  targets: [Point],
  kernel: pure fn(F64, F64) -> F64,
) -> List<Spot<F64>> {
  spec exact = direct.careful_totals(sources, chosen.map(target => targets[target]), kernel)

  claim result.size == chosen.size
  claim every k, spot in result { spot.target == chosen[k] and identical(spot.exact, exact[k]) }

  totals = direct.careful_totals(sources, chosen.map(target => targets[target]), kernel)
  List.filled_by(chosen.size, k => Spot { target: chosen[k], exact: totals[k] })
}

pub fn measure(spots: [Spot<F64>], totals: [F64]) -> Miss {
  claim are_errors_at(spots, totals, result.absolute, result.relative)

  var absolute = 0.0, largest = 0.0
  for at, spot in spots {
    invariant identical(absolute, largest_size(misses_at(spots[..at], totals)))
    invariant identical(largest, largest_size(spots[..at].map(done => done.exact)))

    absolute = max(absolute, (totals[spot.target] - spot.exact).abs())
    largest = max(largest, spot.exact.abs())
  }

  Miss { absolute, relative: if absolute == 0.0 { 0.0 } else { absolute / largest } }
}

// The claims above are written in these terms, which call none of the code.

// Whether some of `size` targets are all different, and are as many as asking for `count` promises.
pub spec fn are_enough(chosen: [Int], count: Int, size: Int) -> Bool {
  (every target in chosen { 0 <= target < size })
    and (every k in 1..chosen.size { chosen[k - 1] < chosen[k] })
    and if size <= count { chosen.size == size } else { chosen.size <= count <= 2 * chosen.size }
}

// Whether one error is the largest miss at some spots, and the other is that miss divided by the
// largest of their true totals.
pub spec fn are_errors_at(spots: [Spot<F64>], totals: [F64], absolute: F64, relative: F64) -> Bool {
  largest = largest_size(spots.map(spot => spot.exact))
  (every spot in spots { 0 <= spot.target < totals.size })
    and identical(absolute, largest_size(misses_at(spots, totals)))
    and identical(relative, if absolute == 0.0 { 0.0 } else { absolute / largest })
}

spec fn misses_at(spots: [Spot<F64>], totals: [F64]) -> [F64] {
  spots.map(spot => (totals.get(spot.target) else F64.nan()) - spot.exact)
}

// A NaN among the values isn't passed over, but makes the result NaN.
pub spec fn largest_size(values: [F64]) -> F64 {
  claim result.is_nan() or every value in values { value.abs() <= result }
  claim result == 0.0 or result.is_nan() or any value in values { value.abs() == result }
  claim if result.is_nan() {
    any value in values { value.is_nan() }
  }

  last = values.last() else return 0.0
  max(largest_size(values[..values.size - 1]), last.abs())
}
