// What every part of the pass down shares, at one order.
import parallel
import ./cells { Cell, Scale }
import ./layout { Layout }
import ./nesting { Nesting }
import ./plan { far_offsets }
import ./series { Frame, Grid, Order, Span, Tables }
import ./transfers { Offset, Sampler, Transfer }
import ./tree { Node, Tree }

pub type Method {
  pub readonly layout: read Layout,
  pub readonly grid: Grid,
  pub readonly nesting: Nesting,
  // The share of the totals around a box that any one term may be, and still be left out.
  pub readonly precision: F64,
  // The moments of each box in the sources' tree, apart from its leaves.
  pub readonly summaries: List<List<F64>>,
  // For each depth, a transfer for each of the plan's offsets, or nothing if it has few boxes.
  pub readonly transfers: List<List<Transfer>>,
  sampler: Sampler,
}

pub fn Method.new(
  layout: Layout,
  order: Order,
  precision: F64,
  kernel: pure fn(F64, F64) -> F64,
) -> Method {
  grid = Grid.new(order)
  ((nesting, summaries), (sampler, transfers)) = parallel.both_complete(
    () => {
      made = Nesting.new(grid)
      moments = pass_up(layout, grid, made)
      (made, moments)
    },
    () => {
      made = Sampler.new(grid)
      common = common_transfers(layout, made, precision, kernel)
      (made, common)
    },
  )

  Method { layout, grid, nesting, precision, summaries, transfers, sampler }
}

pub fn Method.transfer(
  self,
  depth: Size,
  offset: Offset,
  kernel: pure fn(F64, F64) -> F64,
) -> Transfer {
  @sampler.transfer(offset, width_at(@layout.scale, depth), @precision, kernel)
}

fn width_at(scale: Scale, depth: Size) -> F64 { scale.length(cells.root.width >> depth) }

// A depth with this many boxes in each tree is likely to use each offset several times.
const many_boxes = 16

fn common_transfers(
  layout: Layout,
  sampler: Sampler,
  precision: F64,
  kernel: pure fn(F64, F64) -> F64,
) -> List<List<Transfer>> {
  (sources, targets) = (likely_boxes(layout.source_tree), likely_boxes(layout.target_tree()))
  parallel.filled_by(cells.root_level + 1, depth => {
    if min(sources[depth], targets[depth]) < many_boxes { return List<Transfer>() }
    width = width_at(layout.scale, depth)
    parallel.map(far_offsets, offset => sampler.transfer(offset, width, precision, kernel))
  })
}

// Guesses the number of boxes at each depth, including those that leaves will be split into.
fn likely_boxes(tree: Tree) -> [Int; cells.root_level + 3] {
  var counts = [0; cells.root_level + 3]
  for depth, (first, end) in tree.levels() {
    counts[depth] += end - first
    for box in tree.boxes[first..end] {
      if box.is_leaf() and not box.is_pile {
        counts[depth + 1] += 4 * Int(box.size() > 12)
        counts[depth + 2] += 4 * Int(box.size() > 48)
      }
    }
  }

  counts
}

// Summarizes each box that has children, from the smallest up.
fn pass_up(layout: Layout, grid: Grid, nesting: Nesting) -> List<List<F64>> {
  tree = layout.source_tree
  var summaries = List.filled(tree.boxes.size, List<F64>())
  for (first, end) in reverse tree.levels() {
    summaries.edit_split(end, (edit above, edit below) => {
      finished = below[..]
      above[first..].parallel_chunks(16, (start, edit chunk) => {
        var tables = Tables.new()
        for k, edit moments in chunk {
          box = tree.boxes[first + start + k]
          if box.is_leaf() { continue }
          moments = List.filled(grid.terms.size, 0.0)
          for at in box.first_child..box.end_child {
            child = tree.boxes[at]
            if child.is_leaf() {
              span = span_of(tree, child.start, child.end)
              strengths = layout.strengths[child.start..]
              grid.spread(
                frame_of(tree.scale, box.cell),
                span,
                strengths,
                edit tables,
                edit moments,
              )
            } else {
              quarter = box.cell.quarter_with(child.cell)
              nesting.add_to_parent(quarter, finished[at - end], edit moments)
            }
          }
        }
      })
    })
  }

  summaries
}

pub inline fn frame_of(scale: Scale, cell: Cell) -> Frame {
  Frame { corner: scale.corner(cell), per_half_width: 2.0 / scale.length(cell.width) }
}

pub inline fn span_of(tree: Tree, start: Size, end: Size) -> Span {
  Span { xs: tree.xs[start..], ys: tree.ys[start..], size: end - start }
}
