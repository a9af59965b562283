// The fast multipole method at one order. The targets are shared out among jobs, and each job goes
// down the levels by itself, so that its grids stay in its core's cache and are soon dropped.
import ./cells
import ./direct { Batch }
import ./fields { Fields }
import ./layout { Layout }
import ./matrix { Pair }
import ./method { Accuracy, Method, frame_of, span_of }
import ./plan { Box, Level, Member, far_offsets }
import ./rows { lanes }
import ./series { Tables }
import ./transfers { Offset, Transfer }

// Returns each target's total, in the user's order.
pub fn evaluate(layout: Layout, accuracy: Accuracy, kernel: pure fn(F64, F64) -> F64) -> List<F64> {
  claim result.size == layout.target_tree().indexes.size

  layout.target_tree().in_given_order(sorted_totals(layout, accuracy, kernel))
}

fn sorted_totals(
  layout: Layout,
  accuracy: Accuracy,
  kernel: pure fn(F64, F64) -> F64,
) -> List<F64> {
  method = Method.new(layout, accuracy, kernel)
  var totals = List.filled(layout.target_tree().indexes.size, 0.0)

  // This mustn't depend on the number of cores, since the totals depend on it a little.
  job_size = totals.size.ceil_div(12).clamp(1024, 8192)
  totals.parallel_chunks(job_size, (start, edit chunk) => {
    var job = Job {
      method,
      start,
      totals: List.filled(chunk.size + lanes, 0.0),
      batch: Batch.new(),
      tables: Tables.new(method.grid),
    }

    job.run(kernel)
    chunk.copy_from(job.totals[..chunk.size])
  })

  totals
}

// Works out the totals of the targets from `start` on. It has a spare row of them at the end.
type Job { method: read Method, start: Size, totals: List<F64>, batch: Batch, tables: Tables }

fn Job.run(edit self, kernel: pure fn(F64, F64) -> F64) {
  method = @method
  var level = Level.root(method.layout, @start, @start + @totals.size - lanes)
  var fields = Fields.at_root()
  for depth in 1..=cells.root_level + 1 {
    members = @finish_boxes(level, fields, kernel)
    if members.is_empty() { break }
    level = level.split(method.layout, members)
    fields = if method.transfers[depth].is_empty() {
      own = @own_transfers(level, depth, kernel)
      fields.descend(method, level, own, edit @tables)
    } else {
      fields.descend(method, level, method.transfers[depth], edit @tables)
    }
  }
}

// Finishes each box of targets that isn't worth splitting, and returns the others.
simd fn Job.finish_boxes(
  edit self,
  level: Level,
  fields: Fields,
  kernel: pure fn(F64, F64) -> F64,
) -> List<Member> {
  (layout, tree) = (@method.layout, @method.layout.target_tree())
  var members = List<Member>()
  for at, family in level.families {
    for quarter in 0..4 {
      id = family.children[quarter]
      if id == 0 { continue }
      (box, near) = (level.targets[id], family.touching(quarter))
      var source_count = 0
      for source in near { source_count += level.sources[source].size() }
      if plan.should_split(box, source_count, fields.facts[id].transfer_rows, layout.leaf_size) {
        members.push(Member { family: at, quarter })
        continue
      }

      if fields.facts[id].count > 0 {
        (frame, span) = (frame_of(tree.scale, box.cell), span_of(tree, box.start, box.end))
        edit totals = @totals[box.start - @start..]
        @method.grid.interpolate(frame, span, fields.of(id), edit @tables, edit totals)
      }

      for source in near { @add_sources(level.sources[source], box, kernel) }
      @flush(box, kernel)
    }
  }

  members
}

// At a depth that has few boxes, an offset may have too little work to pay for its transfer. This
// sums the pairs of those offsets directly, and returns transfers for the others.
fn Job.own_transfers(
  edit self,
  level: Level,
  depth: Size,
  kernel: pure fn(F64, F64) -> F64,
) -> List<Transfer> {
  var transfers = List<Transfer>()
  var room = List.filled(4 * level.families.size, Pair { target: 0, source: 0 })
  for offset in far_offsets {
    count = plan.list_far_pairs(level.families, offset, 1, 1, edit room)
    work = room[..count].sum(pair => {
      level.targets[pair.target].size() * (level.sources[pair.source].size() + lanes)
    })

    if work > @method.transfer_work() {
      transfers.push(@method.transfer(depth, offset, kernel))
      continue
    }

    for pair in room[..count] {
      @add_sources(level.sources[pair.source], level.targets[pair.target], kernel)
      @flush(level.targets[pair.target], kernel)
    }
  }

  transfers
}

// Queues a box of sources to act directly on a box of targets.
inline fn Job.add_sources(edit self, sources: Box, targets: Box, kernel: pure fn(F64, F64) -> F64) {
  (tree, strengths) = (@method.layout.source_tree, @method.layout.strengths[..])
  for at in sources.start..sources.end by lanes {
    if @batch.is_full() { @flush(targets, kernel) }
    @batch.add_row(tree.xs[at..], tree.ys[at..], strengths[at..], min(sources.end - at, lanes))
  }
}

fn Job.flush(edit self, targets: Box, kernel: pure fn(F64, F64) -> F64) {
  Box { start, end, .. } = targets
  tree = @method.layout.target_tree()
  edit totals = @totals[start - @start..end - @start]
  @batch.flush(tree.xs[start..end], tree.ys[start..end], kernel, edit totals)
}
