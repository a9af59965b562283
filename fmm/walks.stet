// Tallies each target by a walk down the readings' tree, to a share of its own total pull.
//
// A sum trusts the summary of any box that's far enough away. A blend can't, since a kernel's tail
// may fall by many powers of ten across a box, and still be all that a target feels. So each
// summary's doubt is weighed against the target's pull, and the box is opened if it's too great.
import math
import parallel
import ./bounds { Bounds }
import ./cells { Cell }
import ./humps { Hump }
import ./layout { Layout }
import ./least_pull { LeastPull }
import ./method
import ./nesting { Nesting }
import ./points { Point }
import ./rows { Row, lanes, largest_magnitude, least }
import ./series { Order }
import ./stencil { Stencil }
import ./survey { Survey, mean_by_weight }
import ./tally { Columns, Tally }
import ./tree { Node, Tree, is_tiled, tile }

// What the walks of all the targets share, at one order.
pub type Walker {
  // Its sources are the readings, whose strengths are their weights.
  layout: read Layout,
  stencil: Stencil,
  // The most that one summary may be off by, as a share of the target's total pull.
  precision: F64,
  least_pull: LeastPull,
  humps: List<Hump>,
  levels: List<F64>,
  // One for each box that has more readings than the stencil has places.
  summaries: List<Summary?>,
}

// Each place's share of a box's weight, and of its weights times their levels.
data Summary { weight: F64, shares: List<F64>, level_shares: List<F64> }

pub fn Walker.new(
  survey: Survey,
  layout: Layout,
  order: Order,
  kernel: pure fn(F64, F64) -> F64,
) -> Walker {
  (tree, weights, stencil) = (layout.source_tree, layout.strengths[..], Stencil.new(order))
  (levels, nesting) = (levels_in(tree, survey), Nesting.new(stencil.grid))
  products = parallel.filled_by(levels.size, at => weights[at] * levels[at])
  of_weights = method.pass_up(tree, weights, stencil.grid, nesting)
  of_products = method.pass_up(tree, products, stencil.grid, nesting)
  summaries = parallel.filled_by(tree.boxes.size, at => {
    if tree.boxes[at].size() <= stencil.size() { return none }
    weight = try of_weights[at].first()
    some(Summary {
      weight,
      shares: stencil.strengths(of_weights[at].map(moment => moment / weight)),
      level_shares: stencil.strengths(of_products[at].map(moment => moment / weight)),
    })
  })

  Walker {
    layout,
    stencil,
    precision: precision_at(order),
    least_pull: survey.least_pull,
    humps: humps.find(layout, kernel),
    levels,
    summaries,
  }
}

// This is about an eighth of the tightest tolerance that starts at the order.
fn precision_at(order: Order) -> F64 { 16.0 * method.precision_at(order) }

// Returns the levels in the tree's order, and a spare row. A pile's first has the mean of them all.
fn levels_in(tree: Tree, survey: Survey) -> List<F64> {
  (readings, range) = (survey.readings[..], survey.range)
  var levels = parallel.filled_by(readings.size + lanes, at => {
    if tree.indexes.get(at) is some(index) { range.level_of(readings[index].value) } else { 0.0 }
  })

  for box in tree.boxes {
    if not box.is_pile { continue }
    pile = tree.indexes[box.start..box.end].map(index => readings[index])
    levels[box.start] = range.level_of(mean_by_weight(pile))
  }

  levels
}

// Returns each target's tally, in the user's order.
pub fn Walker.tally_all(self, kernel: pure fn(F64, F64) -> F64) -> List<Tally> {
  tree = @layout.target_tree()

  // A run of targets at one place is only tallied once.
  firsts = parallel.filled_by(tree.indexes.size, at => {
    if at > 0 and tree.point(at) == tree.point(at - 1) { return none }
    walk = @walk(tree.point(at), kernel)
    some(@least_pull.settle(walk.total, @layout.source_tree.indexes.size, walk.doubt))
  })

  var tallies = List.filled(firsts.size, Tally {}), latest = Tally {}
  for at, index in tree.indexes {
    latest = firsts[at] else latest
    tallies[index] = latest
  }

  tallies
}

// What a box's summary says, and how far off its pull may be. A box that's less than its width from
// the target isn't asked, and always has to be opened.
data Guess {
  box: Size,
  tally: Tally = Tally {},
  doubt: F64 = F64.infinity(),
  is_near: Bool = false,
}

// One target's way down the readings' tree. Each reading is in the total or in one of the guesses.
type Walk {
  place: Point,
  // The smallest cell that holds the target.
  home: Cell,
  // Scratch space for the kernel's values on the stencil.
  samples: List<F64>,
  guesses: Heap<Guess> = Heap(),
  total: Tally = Tally {},
  // The sum of the doubts of the summaries that are in the total.
  doubt: F64 = 0.0,
  // The boxes that are in the total. Only proofs read it.
  ledger: ProofOnly<List<Entry>> = proof_only([]),
}

spec data Entry { box: Size, is_summary: Bool }

fn Walker.walk(self, place: Point, kernel: pure fn(F64, F64) -> F64) -> Walk {
  spec tree = @layout.source_tree

  // Every reading acts on the target exactly once.
  claim every at in 0..tree.indexes.size { result.times_counted(tree.boxes, at) == 1 }

  // A box never acts by its summary if it touches the target's box.
  claim result.keeps_clear(tree.boxes) and result.home.holds(@layout.scale.unit_of(place))

  // Nothing reaches the total without being written in the ledger.
  claim never uses Tally.add except [Walk.count]

  (home, samples) = (@layout.scale.cell_at(place), List.filled(@stencil.size(), 0.0))
  var walk = Walk { place, home, samples }
  walk.visit(self, 0, kernel)

  // The greatest doubts come first, since the pull that they turn up may excuse the rest.
  // allow(may-not-terminate): a box is only ever replaced by its children.
  while walk.guesses.pop(is_less_sure) is some(guess) {
    invariant walk.home == home and walk.keeps_clear(tree.boxes)
    invariant every at in 0..tree.indexes.size { walk.times_held(tree.boxes, at) == 1 }

    if not guess.is_near and @can_trust(guess, walk.total) {
      walk.count(guess.box, guess.tally, true)
      walk.doubt += guess.doubt
    } else {
      walk.open(self, guess.box, kernel)
    }
  }

  walk
}

// A total below the least pull gives no blend, so it only has to be told apart from one that does.
// A total that's infinite or NaN excuses any doubt, so a faulty kernel doesn't open every box.
fn Walker.can_trust(self, guess: Guess, total: Tally) -> Bool {
  not guess.doubt > @precision * max((total.pull + guess.tally.pull).abs(), @least_pull.threshold)
}

fn is_less_sure(a: Guess, b: Guess) -> Bool { a.doubt > b.doubt }

fn Walk.open(edit self, walker: Walker, box: Size, kernel: pure fn(F64, F64) -> F64) {
  spec boxes = walker.layout.source_tree.boxes

  claim @has_gained(old self, boxes, box)

  node = walker.layout.source_tree.boxes[box]
  if node.is_leaf() { panic("no leaf has a summary") }
  prove node.end_child <= boxes.size
    and tile(boxes[node.first_child..node.end_child], node.cell, node.start, node.end)

  for child in node.first_child..node.end_child {
    invariant @home == old @home and (@keeps_clear(boxes) or not (old self).keeps_clear(boxes))
    invariant node.start <= (if child < node.end_child { boxes[child].start } else { node.end })
    invariant every at: Int {
      @times_held(boxes, at)
        == (old self).times_held(boxes, at) + Int(
          node.start <= at < (if child < node.end_child { boxes[child].start } else { node.end })
        )
    }

    @visit(walker, child, kernel)
  }
}

// Adds a small box to the total, or a guess at a larger one to the heap.
fn Walk.visit(edit self, walker: Walker, box: Size, kernel: pure fn(F64, F64) -> F64) {
  claim @has_gained(old self, walker.layout.source_tree.boxes, box)

  (tree, weights) = (walker.layout.source_tree, walker.layout.strengths[..])
  Node { cell, start, end, is_pile, .. } = tree.boxes[box]
  if walker.summaries[box] is none {
    columns = Columns { xs: tree.xs, ys: tree.ys, weights, levels: walker.levels }
    @count(box, columns.tally(start, if is_pile { start + 1 } else { end }, @place, kernel), false)
  } else if cell.gap_to(@home) < cell.width {
    @guesses.push(Guess { box, is_near: true }, is_less_sure)
  } else {
    guess = walker.guess(box, @place, kernel, edit @samples)
    @guesses.push(guess, is_less_sure)
  }
}

fn Walk.count(edit self, box: Size, tally: Tally, is_summary: Bool) {
  @total.add(tally)
  @ledger = proof_only(@ledger + [Entry { box, is_summary }])
}

simd fn Walker.guess(
  self,
  box: Size,
  place: Point,
  kernel: pure fn(F64, F64) -> F64,
  edit samples: [F64],
) -> Guess {
  claim result.box == box

  (node, scale) = (@layout.source_tree.boxes[box], @layout.scale)
  summary = @summaries[box] else panic("the box has a summary")
  (corner, width) = (scale.corner(node.cell), scale.length(node.cell.width))
  Point { x, y } = place.without_minus_zero().minus(corner)
  displacements = Bounds { low: Point { x: x - width, y: y - width }, high: Point { x, y } }

  // A grid can't follow the kernel near any of its peaks, just as it can't near (0, 0).
  var highest = 0.0
  for hump in @humps {
    if hump.gap_to(displacements) < width { return Guess { box } }
    highest = max(highest, hump.highest_in(displacements, kernel))
  }

  for at in 0..samples.size by lanes {
    (across, up) = (@stencil.across[at..at + lanes], @stencil.up[at..at + lanes])
    var row: Row = [0.0; lanes]
    for k in 0..lanes { row[k] = kernel(x - width * across[k], y - width * up[k]) }
    samples[at..at + lanes].copy_from(row)
  }

  influence = math.dot(summary.shares, samples)
  pull = summary.weight * influence
  mean = if pull == 0.0 { 0.0 } else { math.dot(summary.level_shares, samples) / influence }
  doubt = summary.weight * @doubt_in(samples, highest, summary.weight / F64(node.size()))
  if not (pull.is_finite() and mean.is_finite() and doubt.is_finite()) { return Guess { box } }
  Guess { box, tally: Tally { pull, mean }, doubt }
}

// The highest point on a box's edge is seldom a sample, so even a kernel that the grid follows
// rises a little past them all. Counting that would open most boxes. Twice as high is a rule of
// thumb for a rise that no such kernel has.
const usual_rise = 2.0

// Returns how far the series through some samples of the kernel may be from it. The corners only
// tell that if the grid follows the kernel. It doesn't if they're far off, if underflow has eaten
// the digits, or if a hump's tip rises between the samples, even from a floor above 0.
inline fn Walker.doubt_in(self, samples: [F64], highest: F64, mean_weight: F64) -> F64 {
  (miss, largest) = (@stencil.miss(samples), largest_magnitude(samples))
  is_followed = miss <= @precision.sqrt() * largest
    and min(min(largest, mean_weight), largest * mean_weight) >= F64.smallest_normal()
  if not is_followed { return max(miss, max(largest, highest)) }
  floor = least(samples)
  has_hidden_tip = not highest - floor <= usual_rise * (largest - floor)
  if has_hidden_tip { max(miss, highest - floor) } else { miss }
}

// The claims above are written in these terms. A reading is named by its position in the tree.

spec fn holds(boxes: [Node], box: Int, at: Int) -> Bool {
  boxes.get(box) is some(node) and node.start <= at < node.end
}

spec fn Walk.times_counted(self, boxes: [Node], at: Int) -> Int {
  @ledger.count(entry => holds(boxes, entry.box, at))
}

// How often a reading is in the total, or is waiting in a guess.
spec fn Walk.times_held(self, boxes: [Node], at: Int) -> Int {
  @times_counted(boxes, at) + @guesses.items().count(guess => holds(boxes, guess.box, at))
}

// Whether each box that has acted by its summary, or still may, is clear of the target.
spec fn Walk.keeps_clear(self, boxes: [Node]) -> Bool {
  (every entry in @ledger { not entry.is_summary or is_clear(boxes, entry.box, @home) })
    and every guess in @guesses.items() { guess.is_near or is_clear(boxes, guess.box, @home) }
}

// Whether there's room for another box of its size between a box and a cell.
spec fn is_clear(boxes: [Node], box: Int, home: Cell) -> Bool {
  Cell { left, bottom, width } = boxes.get(box)?.cell else return false
  home.left >= left + 2 * width
    or home.bottom >= bottom + 2 * width
    or home.left + home.width <= left - width
    or home.bottom + home.width <= bottom - width
}

// Whether a walk has taken in just one more box since some point, and misused no summary.
spec fn Walk.has_gained(self, before: Walk, boxes: [Node], box: Int) -> Bool {
  @home == before.home
    and (@keeps_clear(boxes) or not before.keeps_clear(boxes))
    and every at: Int {
      @times_held(boxes, at) == before.times_held(boxes, at) + Int(holds(boxes, box, at))
    }
}
