// The fast multipole method at one order. The pass down forks as it goes, and each branch finishes
// its own targets, so that its grids stay in its core's cache and are soon dropped.
import parallel
import ./direct { Batch }
import ./fields { Fields }
import ./layout { Layout }
import ./matrix { Pair }
import ./method { Accuracy, Method, frame_of, span_of }
import ./plan { Box, Id, Level, Member, far_offsets }
import ./rows { lanes }
import ./series { Tables }
import ./transfers { Offset }

// Returns each target's total, in the user's order.
pub fn evaluate(layout: Layout, accuracy: Accuracy, kernel: pure fn(F64, F64) -> F64) -> List<F64> {
  claim result.size == layout.target_tree().indexes.size

  layout.target_tree().in_given_order(sorted_totals(layout, accuracy, kernel))
}

fn sorted_totals(
  layout: Layout,
  accuracy: Accuracy,
  kernel: pure fn(F64, F64) -> F64,
) -> List<F64> {
  method = Method.new(layout, accuracy, kernel)
  var totals = List.filled(layout.target_tree().indexes.size, 0.0)

  var work = Work.new(method, 0)
  work.pass_down(Level.root(layout), Fields.at_root(), edit totals, kernel)
  totals
}

// Finishes the totals of a level's boxes.
fn Work.pass_down(
  edit self,
  level: Level,
  fields: Fields,
  edit totals: [F64],
  kernel: pure fn(F64, F64) -> F64,
) {
  (method, start) = (@method, @start)
  members = @finish_boxes(level, fields, edit totals, kernel)
  branches = level.branches_of(members)
  var bounds: List<Int> = branches.map(branch => level.target_of(branch[0]).start - start)
  bounds.push(totals.size)
  parallel.parts(edit totals, bounds, (k, edit part) => {
    var work = Work.new(method, start + bounds[k])
    below = level.split(branches[k])
    fields_below = work.descend(below, fields, edit part, kernel)

    // allow(may-not-terminate): each call halves the boxes, and a width of 1 isn't split.
    work.pass_down(below, fields_below, edit part, kernel)
  })
}

// Scratch space for working on the totals of the targets from `start` on.
type Work { method: read Method, start: Size, batch: Batch, tables: Tables }

fn Work.new(method: Method, start: Size) -> Work {
  Work { method, start, batch: Batch.new(256), tables: Tables.new(method.grid) }
}

// Finishes each box of targets that isn't worth splitting, and returns the others.
simd fn Work.finish_boxes(
  edit self,
  level: Level,
  fields: Fields,
  edit totals: [F64],
  kernel: pure fn(F64, F64) -> F64,
) -> List<Member> {
  (layout, tree) = (@method.layout, @method.layout.target_tree())
  var members = List<Member>()
  for at, family in level.families {
    for quarter in 0..4 {
      id = family.children[quarter]
      if id == 0 { continue }
      (box, near) = (level.targets[id], family.touching(quarter))
      var source_count = 0
      for source in near { source_count += level.sources[source].size() }
      if plan.should_split(box, source_count, fields.facts[id].transfer_rows, layout.leaf_size) {
        members.push(Member { family: at, quarter })
        continue
      }

      if fields.facts[id].count > 0 {
        (frame, span) = (frame_of(tree.scale, box.cell), span_of(tree, box.start, box.end))
        edit rest = totals[box.start - @start..]
        @method.grid.interpolate(frame, span, fields.of(id), edit @tables, edit rest)
      }

      if box.cell.width == 1 {
        @sum_by_place(level, near, box, edit totals, kernel)
        continue
      }

      for source in near {
        @add_sources(level.sources[source], box, edit totals, kernel)
      }

      @flush(box, edit totals, kernel)
    }
  }

  members
}

// A pile of targets isn't held as one if another point is too close for any box to part them.
// Summing only once for each run of targets at one place keeps such a pile from taking quadratic
// time.
fn Work.sum_by_place(
  edit self,
  level: Level,
  near: [Id],
  box: Box,
  edit totals: [F64],
  kernel: pure fn(F64, F64) -> F64,
) {
  tree = @method.layout.target_tree()
  for at in box.start..box.end {
    if at > box.start and tree.point(at) == tree.point(at - 1) {
      totals[at - @start] = totals[at - 1 - @start]
      continue
    }

    target = Box { ..box, start: at, end: at + 1 }
    for source in near {
      @add_sources(level.sources[source], target, edit totals, kernel)
    }

    @flush(target, edit totals, kernel)
  }
}

// Returns a level's fields, given those of the level above.
//
// At a depth that has few boxes, an offset may have too little work to pay for its transfer. Its
// pairs are then summed directly.
fn Work.descend(
  edit self,
  level: Level,
  above: Fields,
  edit totals: [F64],
  kernel: pure fn(F64, F64) -> F64,
) -> Fields {
  method = @method
  common = method.transfers[level.depth][..]
  if not common.is_empty() { return above.descend(method, level, common, edit @tables) }

  var busy = List<Offset>()
  var room = List.filled(4 * level.families.size, Pair { target: 0, source: 0 })
  for offset in far_offsets {
    count = plan.list_far_pairs(level.families, offset, 1, 1, edit room)
    work = room[..count].sum(pair => {
      level.targets[pair.target].size() * (level.sources[pair.source].size() + lanes)
    })

    if work > method.transfer_work() {
      busy.push(offset)
      continue
    }

    for pair in room[..count] {
      @add_sources(level.sources[pair.source], level.targets[pair.target], edit totals, kernel)
      @flush(level.targets[pair.target], edit totals, kernel)
    }
  }

  above.descend(method, level, method.make_transfers(level.depth, busy, kernel), edit @tables)
}

// Queues a box of sources to act directly on a box of targets.
inline fn Work.add_sources(
  edit self,
  sources: Box,
  targets: Box,
  edit totals: [F64],
  kernel: pure fn(F64, F64) -> F64,
) {
  (tree, strengths) = (@method.layout.source_tree, @method.layout.strengths[..])
  for at in sources.start..sources.end by lanes {
    if @batch.is_full() { @flush(targets, edit totals, kernel) }
    @batch.add_row(tree.xs[at..], tree.ys[at..], strengths[at..], min(sources.end - at, lanes))
  }
}

inline fn Work.flush(
  edit self,
  targets: Box,
  edit totals: [F64],
  kernel: pure fn(F64, F64) -> F64,
) {
  Box { start, end, .. } = targets
  tree = @method.layout.target_tree()
  edit own = totals[start - @start..end - @start]
  @batch.flush(tree.xs[start..end], tree.ys[start..end], kernel, edit own)
}
