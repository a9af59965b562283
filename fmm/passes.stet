// The fast multipole method at one order. The targets are shared out among jobs, and each job goes
// down the levels by itself, so that its grids stay in its core's cache and are soon dropped.
import ./cells
import ./direct { Batch }
import ./layout { Layout }
import ./matrix { Cut, Pair }
import ./method { Method, frame_of, span_of }
import ./plan { Box, Family, Id, Level, Member, far_offsets }
import ./rows { Row, lanes, peak, sum_of_lanes }
import ./series { Order, Tables }
import ./transfers { Offset, Transfer }

// Returns each target's total, in the user's order.
pub fn evaluate(
  layout: Layout,
  order: Order,
  precision: F64,
  kernel: pure fn(F64, F64) -> F64,
) -> List<F64> {
  claim result.size == layout.target_tree().indexes.size

  layout.target_tree().in_given_order(sorted_totals(layout, order, precision, kernel))
}

// Cutting series short loses about as much as interpolating does, so that a higher order always
// helps.
pub fn precision_at(order: Order) -> F64 { max(0.2 * F64(0.172).powi(order), 2.0 * F64.epsilon()) }

fn sorted_totals(
  layout: Layout,
  order: Order,
  precision: F64,
  kernel: pure fn(F64, F64) -> F64,
) -> List<F64> {
  method = Method.new(layout, order, precision, kernel)
  var totals = List.filled(layout.target_tree().indexes.size, 0.0)

  // This mustn't depend on the number of cores, since the totals depend on it a little.
  job_size = totals.size.ceil_div(12).clamp(1024, 8192)
  totals.parallel_chunks(job_size, (start, edit chunk) => {
    var job = Job { method, start, totals: List.filled(chunk.size + lanes, 0.0) }
    job.run(kernel)
    chunk.copy_from(job.totals[..chunk.size])
  })

  totals
}

// Works out the totals of the targets from `start` on. It has a spare row of them at the end.
type Job {
  method: read Method,
  start: Size,
  totals: List<F64>,
  batch: Batch = Batch.new(),
  tables: Tables = Tables.new(),
}

// The totals on the grid of each of a level's boxes of targets, from all the sources that don't
// touch it. Each box has `width` coefficients.
type Fields { width: Size, coefficients: List<F64>, facts: List<Facts> }

data Facts {
  // The number of coefficients that matter, in whole rows.
  count: Size = 0,
  // The largest coefficient on this box's grid or an ancestor's.
  scale: F64 = 0.0,
  // The rows of multiplications that a transfer to this box took, on average.
  transfer_work: F64 = 0.0,
}

fn Fields.of(self, id: Id) -> [F64] { @coefficients[Int(id) * @width..][..@facts[id].count] }

fn Job.run(edit self, kernel: pure fn(F64, F64) -> F64) {
  var level = Level.root(@method.layout, @start, @start + @totals.size - lanes)
  var fields = Fields { width: 0, coefficients: [], facts: [Facts {}, Facts {}] }
  for depth in 1..=cells.root_level + 1 {
    members = @finish_boxes(level, fields, kernel)
    if members.is_empty() { break }
    level = level.split(@method.layout, members)
    fields = @pass_down(level, depth, fields, kernel)
  }
}

// Finishes each box of targets that isn't worth splitting, and returns the others.
simd fn Job.finish_boxes(
  edit self,
  level: Level,
  fields: Fields,
  kernel: pure fn(F64, F64) -> F64,
) -> List<Member> {
  (layout, tree) = (@method.layout, @method.layout.target_tree())
  var members = List<Member>()
  for at, family in level.families {
    for quarter in 0..4 {
      id = family.children[quarter]
      if id == 0 { continue }
      (box, near) = (level.targets[id], family.touching(quarter))
      var source_count = 0
      for source in near { source_count += level.sources[source].size() }
      if plan.should_split(box, source_count, fields.facts[id].transfer_work, layout.leaf_size) {
        members.push(Member { family: at, quarter })
        continue
      }

      if fields.facts[id].count > 0 {
        (frame, span) = (frame_of(tree.scale, box.cell), span_of(tree, box.start, box.end))
        @method.grid.interpolate(
          frame,
          span,
          fields.of(id),
          edit @tables,
          edit @totals[box.start - @start..],
        )
      }

      for source in near { @add_sources(level.sources[source], box, kernel) }
      @flush(box, kernel)
    }
  }

  members
}

// Queues a box of sources to act directly on a box of targets.
inline fn Job.add_sources(edit self, sources: Box, targets: Box, kernel: pure fn(F64, F64) -> F64) {
  layout = @method.layout
  for at in sources.start..sources.end by lanes {
    if @batch.is_full() { @flush(targets, kernel) }
    tree = layout.source_tree
    @batch.add_row(
      tree.xs[at..],
      tree.ys[at..],
      layout.strengths[at..],
      min(sources.end - at, lanes),
    )
  }
}

fn Job.flush(edit self, targets: Box, kernel: pure fn(F64, F64) -> F64) {
  Box { start, end, .. } = targets
  tree = @method.layout.target_tree()
  @batch.flush(
    tree.xs[start..end],
    tree.ys[start..end],
    kernel,
    edit @totals[start - @start..end - @start],
  )
}

// Families are treated in groups, whose grids fit in the nearest cache.
const group_size = 32

// Returns a level's fields, which come from their parents' and from the sources in their windows.
fn Job.pass_down(
  edit self,
  level: Level,
  depth: Size,
  parents: Fields,
  kernel: pure fn(F64, F64) -> F64,
) -> Fields {
  method = @method
  var own = List<Transfer>(), numbers = List<Size>()
  if method.transfers[depth].is_empty() {
    for number, offset in far_offsets {
      if not @sum_if_few(level, offset, kernel) {
        own.push(method.transfer(depth, offset, kernel))
        numbers.push(number)
      }
    }
  } else {
    numbers = List.filled_by(far_offsets.size, number => number)
  }

  transfers = if method.transfers[depth].is_empty() { own[..] } else { method.transfers[depth][..] }
  weights = level.sources.map(box => @weight_of(box))
  groups = level.families.chunks(group_size).list()
  negligible = groups.map(group => method.precision * least_ratio(group, parents, weights))

  var cuts = List<Cut>(), width = lanes, source_width = 0
  least = negligible.min() else 0.0
  for transfer in transfers {
    transfer.cut(least, edit cuts)
    source_width = max(source_width, cuts[0].end.round_up(lanes))
    width = max(width, lanes * (2 * cuts.size - Int(cuts[cuts.size - 1].middle == 0)))
  }

  for family in level.families { width = max(width, parents.facts[family.parent].count) }
  moments = @moments_of(level.sources, source_width)
  var coefficients = List.filled(level.targets.size * width, 0.0)
  var facts = List.filled(level.targets.size, Facts {})
  var pairs = [Pair { target: 0, source: 0 }; 4 * group_size]
  for k, group in groups {
    var inherited = 0
    for family in group {
      inherited = max(inherited, parents.facts[family.parent].count)
    }

    for quarter in 0..4 {
      var count: Size = 0
      for family in group {
        child = family.children[quarter]
        pairs[count] = Pair {
          target: child * u32(width),
          source: family.parent * u32(parents.width),
        }

        count += Int(child != 0)
      }

      method.nesting.add_to_children(
        quarter,
        inherited,
        pairs[..count],
        parents.coefficients,
        edit coefficients,
      )
    }

    var rows = 0
    for t, transfer in transfers {
      count = plan.list_far_pairs(
        group,
        far_offsets[numbers[t]],
        u16(width),
        u16(source_width),
        edit pairs,
      )
      transfer.cut(negligible[k], edit cuts)
      transfer.matrix.apply(cuts, pairs[..count], moments, edit coefficients)
      rows += cuts.sum(cut => Int(cut.middle + cut.end))
    }

    transfer_work = if transfers.is_empty() { 100.0 } else { F64(rows) / F64(transfers.size) }
    for family in group {
      for child in family.children {
        if child == 0 { continue }
        facts[child] = facts_of(
          coefficients.chunk(child, width),
          parents.facts[family.parent].scale,
          method.precision,
          transfer_work,
        )
      }
    }
  }

  Fields { width, coefficients, facts }
}

simd fn facts_of(coefficients: [F64], inherited: F64, precision: F64, transfer_work: F64) -> Facts {
  scale = max(inherited, peak(coefficients[..lanes]))
  var count = coefficients.size
  while count > lanes and peak(coefficients[count - lanes..count]) <= precision * scale {
    decreases count

    count -= lanes
  }

  Facts { count, scale, transfer_work }
}

// Returns the least ratio of the totals around a family to the strength of a box that acts on it.
fn least_ratio(families: [Family], parents: Fields, weights: [F64]) -> F64 {
  var least = F64.infinity()
  for family in families {
    var heaviest = 0.0
    for source in family.window { heaviest = rows.larger(heaviest, weights[source]) }
    ratio = parents.facts[family.parent].scale / heaviest
    if ratio < least { least = ratio }
  }

  least
}

// Sums an offset's pairs of boxes directly if that's less work than making a transfer, and returns
// whether it did.
fn Job.sum_if_few(
  edit self,
  level: Level,
  offset: Offset,
  kernel: pure fn(F64, F64) -> F64,
) -> Bool {
  var pairs = List.filled(4 * level.families.size, Pair { target: 0, source: 0 })
  pairs.truncate(plan.list_far_pairs(level.families, offset, 1, 1, edit pairs))
  work = pairs.sum(
    pair => level.targets[pair.target].size() * (level.sources[pair.source].size() + lanes)
  )
  if work > @method.grid.order.pow(4) / 5 { return false }
  for pair in pairs {
    @add_sources(level.sources[pair.source], level.targets[pair.target], kernel)
    @flush(level.targets[pair.target], kernel)
  }

  true
}

fn Job.summary_of(self, box: Box) -> [F64] {
  if box.node is some(at) { @method.summaries[at][..] } else { @method.layout.strengths[..0] }
}

// None of a box's moments is larger than this.
fn Job.weight_of(self, box: Box) -> F64 {
  summary = @summary_of(box)
  if not summary.is_empty() { return peak(summary) }
  var weight = 0.0
  for strength in @method.layout.strengths[box.start..box.end] { weight += strength.abs() }
  weight
}

fn Job.moments_of(edit self, boxes: [Box], width: Size) -> List<F64> {
  var moments = List.filled(boxes.size * width, 0.0)
  if width == 0 { return moments }
  method = @method
  tree = method.layout.source_tree
  for id, box in boxes {
    if box.node is some(at) and not method.summaries[at].is_empty() {
      moments.chunk(id, width).copy_from(method.summaries[at][..width])
    } else {
      (frame, span) = (frame_of(tree.scale, box.cell), span_of(tree, box.start, box.end))
      method.grid.spread(
        frame,
        span,
        method.layout.strengths[box.start..],
        edit @tables,
        edit moments.chunk(id, width),
      )
    }
  }

  moments
}
