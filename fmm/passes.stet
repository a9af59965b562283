// The fast multipole method at one order. A pass up the sources' tree summarizes each box on a
// grid, and a pass down the targets' tree carries out the plan.
//
// Positions on a grid are always measured from its box's corner. Adding the corner to them would
// round them badly in a small box that's far from the origin.
import parallel
import ./cells { Cell }
import ./direct
import ./grid { Grid, Nesting, Order, Quarter, add_scaled }
import ./layout { Layout }
import ./plan { Costs, Interaction, Plan }
import ./points { Point, Source }
import ./transfer { Transfer }
import ./tree { Node }

type Method { layout: read Layout, grid: Grid, nesting: Nesting, plan: Plan, precision: F64 }

// From one box to another of the same size, in widths across and up.
type Offset = (Int, Int)

// What the boxes of one size need on the way down. `parent_grids` are those of the level above,
// whose first box is `first_parent`.
type Level {
  summaries: [List<F64>],
  parent_grids: [List<F64>],
  first_parent: Size,
  transfers: Map<Offset, Transfer>,
}

// Returns each target's total, in the user's order. The matrices that are used most are compressed
// to the given precision.
pub fn evaluate(
  layout: Layout,
  order: Order,
  precision: F64,
  kernel: pure fn(F64, F64) -> F64,
) -> List<F64> {
  claim result.size == layout.target_tree().indexes.size

  grid = Grid.new(order)
  plan = Plan.new(layout.target_tree(), layout.source_tree, costs_at(order))
  method = Method { layout, nesting: Nesting.new(grid), grid, plan, precision }
  sorted_totals = method.pass_down(method.pass_up(), kernel)

  var totals = List.filled(layout.target_tree().indexes.size, 0.0)
  for at, index in layout.target_tree().indexes { totals[index] = sorted_totals[at] }
  totals
}

fn costs_at(order: Order) -> Costs {
  size = F64(order * order)
  Costs { point_and_grid: size, two_grids: size * F64(order) / 3.0 }
}

// Compression has to lose less than interpolation does, so that a higher order always helps.
pub fn precision_at(order: Order) -> F64 { max(F64(0.125).powi(order), 8.0 * F64.epsilon()) }

// Returns the strengths on each source box's grid.
fn Method.pass_up(self) -> List<List<F64>> {
  tree = @layout.source_tree
  var summaries = List.filled(tree.boxes.size, List<F64>())
  for (first, end) in reverse tree.levels() {
    level = parallel.map(tree.boxes[first..end], box => @summarize(box, summaries))
    for at, summary in take level { summaries[first + at] = summary }
  }

  summaries
}

fn Method.summarize(self, box: Node, summaries: [List<F64>]) -> List<F64> {
  var strengths = List.filled(@grid.size(), 0.0)
  if box.is_leaf() {
    (corner, width) = (@layout.scale.corner(box.cell), @layout.scale.length(box.cell.width))
    for source in @layout.sources_in(box) {
      (x, y) = ((source.x - corner.x) / width, (source.y - corner.y) / width)
      @grid.spread(x, y, source.strength, edit strengths)
    }
  }

  for child in box.first_child..box.end_child {
    quarter = quarter_of(@layout.source_tree.boxes[child].cell, box.cell)
    @nesting.add_to_parent(quarter, summaries[child], edit strengths)
  }

  strengths
}

// Returns each target's total, in the tree's order.
fn Method.pass_down(self, summaries: [List<F64>], kernel: pure fn(F64, F64) -> F64) -> List<F64> {
  tree = @layout.target_tree()
  var totals = List.filled(tree.indexes.size, 0.0)
  var parent_grids = List<List<F64>>(), first_parent: Size = 0
  for (first, end) in tree.levels() {
    transfers = @transfers_for(first, end, kernel)
    level = Level { summaries, parent_grids, first_parent, transfers }
    grids = parallel.filled_by(end - first, k => @totals_on_grid(first + k, level, kernel))
    shares = parallel.filled_by(end - first, k => {
      @totals_at_targets(first + k, grids[k], summaries, kernel)
    })

    for k, box in tree.boxes[first..end] {
      if shares[k] is some(share) { add_scaled(edit totals[box.start..box.end], 1.0, share) }
    }

    (parent_grids, first_parent) = (grids, first)
  }

  totals
}

// Makes a transfer for each offset that one level of target boxes uses. There are at most 40.
fn Method.transfers_for(
  self,
  first: Size,
  end: Size,
  kernel: pure fn(F64, F64) -> F64,
) -> Map<Offset, Transfer> {
  var use_counts = Map<Offset, Int>()
  for at in first..end {
    for interaction in @plan.acting_on(at) {
      if interaction.route is :both_summaries { use_counts.increment(@offset_of(interaction)) }
    }
  }

  cell = @layout.target_tree().boxes[first].cell
  (nodes, width) = (@nodes_in(cell), @layout.scale.length(cell.width))
  Map.of_pairs(parallel.map(use_counts.entry_list(), MapEntry { key: offset, value: use_count } => {
    shift = Point { x: F64(offset.0) * width, y: F64(offset.1) * width }

    // Compressing a matrix takes about as long as applying it this many times.
    transfer = if use_count > 4 * @grid.order {
      Transfer.compressed(nodes, shift, kernel, @precision)
    } else {
      Transfer.new(nodes, shift, kernel)
    }

    (offset, transfer)
  }))
}

// Returns the totals on a target box's grid, from all that acts on it or on its ancestors' grids.
fn Method.totals_on_grid(
  self,
  at: Size,
  level: Level,
  kernel: pure fn(F64, F64) -> F64,
) -> List<F64> {
  box = @layout.target_tree().boxes[at]
  var totals = List.filled(@grid.size(), 0.0)
  if box.parent is some(parent) {
    quarter = quarter_of(box.cell, @layout.target_tree().boxes[parent].cell)
    @nesting.add_to_child(quarter, level.parent_grids[parent - level.first_parent], edit totals)
  }

  for interaction in @plan.acting_on(at) {
    match interaction.route {
      :both_summaries => {
        transfer = level.transfers.get(@offset_of(interaction))
          else panic("each offset in a level has a transfer")
        transfer.apply(level.summaries[interaction.source], edit totals)
      }
      :target_summary => {
        corner = @layout.scale.corner(box.cell)
        sources = @layout.sources_in(@layout.source_tree.boxes[interaction.source])
        shifted = sources.map(it => Source { ..it, x: it.x - corner.x, y: it.y - corner.y })
        direct.add_totals(shifted, @nodes_in(box.cell), kernel, edit totals)
      }
      :direct | :source_summary => {}  // These act on the targets themselves.
    }
  }

  totals
}

// Returns what a box adds to its targets' totals, or none if it only hands its grid down.
fn Method.totals_at_targets(
  self,
  at: Size,
  on_grid: [F64],
  summaries: [List<F64>],
  kernel: pure fn(F64, F64) -> F64,
) -> List<F64>? {
  box = @layout.target_tree().boxes[at]
  interactions = @plan.acting_on(at)
  if not box.is_leaf() and not interactions.any(it => it.route is :direct | :source_summary) {
    return none
  }

  targets = @layout.targets_in(box)
  var totals = List.filled(targets.size, 0.0)
  if box.is_leaf() {
    (corner, width) = (@layout.scale.corner(box.cell), @layout.scale.length(box.cell.width))
    for k, target in targets {
      (x, y) = ((target.x - corner.x) / width, (target.y - corner.y) / width)
      totals[k] = @grid.interpolate(x, y, on_grid)
    }
  }

  for interaction in interactions {
    source_box = @layout.source_tree.boxes[interaction.source]
    match interaction.route {
      :direct => direct.add_totals(@layout.sources_in(source_box), targets, kernel, edit totals)
      :source_summary => {
        corner = @layout.scale.corner(source_box.cell)
        nodes = @nodes_in(source_box.cell)
        summary = List.filled_by(nodes.size, k => {
          Source { x: nodes[k].x, y: nodes[k].y, strength: summaries[interaction.source][k] }
        })

        shifted = targets.map(it => Point { x: it.x - corner.x, y: it.y - corner.y })
        direct.add_totals(summary, shifted, kernel, edit totals)
      }
      :target_summary | :both_summaries => {}  // These have acted on the grid.
    }
  }

  totals
}

// Returns the nodes of a box's grid, measured from its corner.
fn Method.nodes_in(self, cell: Cell) -> List<Point> {
  width = @layout.scale.length(cell.width)
  var nodes = List<Point>()
  for y in @grid.nodes {
    for x in @grid.nodes { nodes.push(Point { x: x * width, y: y * width }) }
  }

  nodes
}

fn Method.offset_of(self, interaction: Interaction) -> Offset {
  target = @layout.target_tree().boxes[interaction.target].cell
  source = @layout.source_tree.boxes[interaction.source].cell
  ((target.left - source.left) / target.width, (target.bottom - source.bottom) / target.width)
}

fn quarter_of(child: Cell, parent: Cell) -> Quarter {
  Quarter { column: Int(child.left > parent.left), row: Int(child.bottom > parent.bottom) }
}
