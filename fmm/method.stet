// What every part of the pass down shares, at one order.
import parallel
import ./cells { Cell, Scale }
import ./layout { Layout }
import ./nesting { Nesting }
import ./plan { Box, far_offsets }
import ./rows { larger }
import ./series { Frame, Grid, Order, Span, Tables }
import ./transfers { FarOffset, Offset, Sampler, Transfer, serve, times_listed, times_served }
import ./tree { Node, Tree }

pub data Accuracy {
  order: Order,
  // The share of the totals around a box that any one term may be, and still be left out.
  precision: F64,
  // The largest true total at a spot check, or 0 if there's none to go by.
  largest_total: F64 = 0.0,
}

// Cutting series short loses about as much as interpolating does, so that a higher order always
// helps.
pub fn precision_at(order: Order) -> F64 { max(0.2 * F64(0.172).powi(order), 2.0 * F64.epsilon()) }

pub type Method {
  pub readonly layout: read Layout,
  pub readonly grid: Grid,
  pub readonly nesting: Nesting,
  accuracy: Accuracy,
  // The moments of each box in the sources' tree, or nothing if it doesn't keep them.
  summaries: List<List<F64>>,
  // For each depth, transfers that serve all the plan's offsets, or nothing if it isn't busy.
  pub readonly transfers: List<List<Transfer>>,
  sampler: Sampler,
}
  claim every list in @transfers { list.is_empty() or serve(list, far_offsets) }

pub fn Method.new(layout: Layout, accuracy: Accuracy, kernel: pure fn(F64, F64) -> F64) -> Method {
  claim identical(result.layout, layout)

  grid = Grid.new(accuracy.order)
  (nesting, sampler) = parallel.both_complete(() => Nesting.new(grid), () => Sampler.new(grid))
  (summaries, transfers) = parallel.both_complete(
    () => pass_up(layout.source_tree, layout.strengths, grid, nesting),
    () => common_transfers(layout, sampler, accuracy, kernel),
  )

  Method { layout, grid, nesting, accuracy, summaries, transfers, sampler }
}

// Returns the size of a term that can be left out, among totals of some size. The tolerance is
// relative to the largest checked total, so far smaller ones can give up a little. They keep most
// of their own digits even so.
pub inline fn Method.negligible_beside(self, scale: F64) -> F64 {
  @accuracy.precision * larger(scale, min(0.25 * @accuracy.largest_total, 8.0 * scale))
}

// Returns all the moments of a box of sources, or nothing if it's too small to have kept them.
pub inline fn Method.summary_of(self, box: Box) -> [F64] {
  if box.node is some(at) { @summaries[at][..] } else { @layout.strengths[..0] }
}

// Making a transfer takes about as long as this many calls of a kernel.
pub fn Method.transfer_work(self) -> Int { @grid.order.pow(4) / 5 }

pub fn Method.make_transfers(
  self,
  depth: Size,
  offsets: [FarOffset],
  kernel: pure fn(F64, F64) -> F64,
) -> List<Transfer> {
  claim serve(result, offsets)

  transfers_for(@sampler, offsets, width_at(@layout.scale, depth), @accuracy.precision, kernel)
}

// Mirror images are made together, since they can usually share a matrix.
fn transfers_for(
  sampler: Sampler,
  offsets: [FarOffset],
  width: F64,
  precision: F64,
  kernel: pure fn(F64, F64) -> F64,
) -> List<Transfer> {
  claim serve(result, offsets)

  images = mirror_images(offsets)
  lists = parallel.map(images, alike => sampler.transfers(alike, width, precision, kernel))
  var transfers = List<Transfer>()
  for done, list in take lists {
    invariant every offset: Offset {
      times_served(transfers, offset) == images[..done].sum(alike => times_listed(alike, offset))
    }

    transfers.append(list)
  }

  transfers
}

fn mirror_images(offsets: [FarOffset]) -> List<List<FarOffset>> {
  claim every offset: Offset {
    result.sum(alike => times_listed(alike, offset)) == times_listed(offsets, offset)
  }

  groups = offsets.group_by(offset => distances_in(offset))

  prove every offset: Offset {
    groups.entry_list().sum(entry => times_listed(entry.value, offset))
      == times_listed(offsets, offset)
  } by {
    sum_by_groups(offsets, it => distances_in(it), groups, it => Int(it == offset))
  }

  groups.values()
}

fn distances_in(offset: Offset) -> (Int, Int) { (offset.across.abs(), offset.up.abs()) }

fn width_at(scale: Scale, depth: Size) -> F64 { scale.length(cells.root.width >> depth) }

fn common_transfers(
  layout: Layout,
  sampler: Sampler,
  accuracy: Accuracy,
  kernel: pure fn(F64, F64) -> F64,
) -> List<List<Transfer>> {
  claim every list in result { list.is_empty() or serve(list, far_offsets) }

  busy = busy_depths(layout, accuracy.order)
  parallel.filled_by(cells.root_level + 1, depth => {
    if not busy.has(depth) { return List<Transfer>() }
    transfers_for(sampler, far_offsets, width_at(layout.scale, depth), accuracy.precision, kernel)
  })
}

// A depth with this many boxes in each tree is likely to use each offset several times.
const many_boxes = 16

// Common transfers are all held at once, and a few close points make a tree deep. So beyond a few
// depths, they only get this many numbers for each point.
const few_depths = 3
const numbers_per_point = 256

// Returns the depths that get common transfers, which are those with the most boxes. At the others,
// each branch makes the transfers that it needs, and then drops them.
fn busy_depths(layout: Layout, order: Order) -> List<Int> {
  (sources, targets) = (likely_boxes(layout.source_tree), likely_boxes(layout.target_tree()))
  boxes = List.filled_by(cells.root_level + 1, depth => min(sources[depth], targets[depth]))
  var depths =
    List.filled_by(boxes.size, depth => depth).filter(depth => boxes[depth] >= many_boxes)

  // A transfer for a wider box would ask the kernel about displacements far beyond any pair's.
  depths.retain(depth => 2.0 * width_at(layout.scale, depth) <= layout.displacements.reach())
  depths.sort_by(depth => -boxes[depth])
  points = layout.source_tree.indexes.size + layout.target_tree().indexes.size
  depths.truncate(few_depths + numbers_per_point * points / (far_offsets.size * order.pow(4)))
  depths
}

// Guesses the number of boxes at each depth, including those that leaves will be split into.
fn likely_boxes(tree: Tree) -> [Int; cells.root_level + 3] {
  var counts = [0; cells.root_level + 3]
  for depth, (first, end) in tree.levels() {
    counts[depth] += end - first
    for box in tree.boxes[first..end] {
      if box.is_leaf() and not box.is_pile {
        counts[depth + 1] += 4 * Int(box.size() > 12)
        counts[depth + 2] += 4 * Int(box.size() > 48)
      }
    }
  }

  counts
}

// A box's points are spread when they're needed if it's a leaf, or if its summary would take more
// room than their coordinates do. The same few points can be in a box at every depth.
fn keeps_summary(box: Node, grid: Grid) -> Bool {
  not box.is_leaf() and 2 * box.size() >= grid.terms.size
}

// Summarizes the larger boxes, from the smallest up.
pub fn pass_up(tree: Tree, strengths: [F64], grid: Grid, nesting: Nesting) -> List<List<F64>> {
  var summaries = List.filled(tree.boxes.size, List<F64>())
  for (first, end) in reverse tree.levels() {
    summaries.edit_split(end, (edit above, edit below) => {
      finished = below[..]
      above[first..].parallel_chunks(16, (start, edit chunk) => {
        var tables = Tables.new(grid)
        for k, edit moments in chunk {
          box = tree.boxes[first + start + k]
          if not keeps_summary(box, grid) { continue }
          children = finished[box.first_child - end..box.end_child - end]
          moments = summarize(tree, strengths, grid, nesting, box, children, edit tables)
        }
      })
    })
  }

  summaries
}

// Takes the summaries of a box's children. The sources in those that have none are spread straight
// onto its grid.
fn summarize(
  tree: Tree,
  strengths: [F64],
  grid: Grid,
  nesting: Nesting,
  box: Node,
  summaries: [List<F64>],
  edit tables: Tables,
) -> List<F64> {
  frame = frame_of(tree.scale, box.cell)
  var moments = List.filled(grid.terms.size, 0.0), start = box.start
  for k, child in tree.boxes[box.first_child..box.end_child] {
    if not keeps_summary(child, grid) { continue }
    grid.spread(
      frame,
      span_of(tree, start, child.start),
      strengths[start..],
      edit tables,
      edit moments,
    )
    nesting.add_to_parent(box.cell.quarter_with(child.cell), summaries[k], edit moments)
    start = child.end
  }

  grid.spread(frame, span_of(tree, start, box.end), strengths[start..], edit tables, edit moments)
  moments
}

pub inline fn frame_of(scale: Scale, cell: Cell) -> Frame {
  Frame { corner: scale.corner(cell), per_half_width: 2.0 / scale.length(cell.width) }
}

pub inline fn span_of(tree: Tree, start: Size, end: Size) -> Span {
  Span { xs: tree.xs[start..], ys: tree.ys[start..], size: end - start }
}
