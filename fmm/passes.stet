// The fast multipole method at one order. The pass down forks as it goes, and each branch finishes
// its own targets, so that its grids stay in its core's cache and are soon dropped.
part proofs/passes

import parallel
import ./cells
import ./direct { Batch }
import ./far_sources { FarSources }
import ./fields { Fields }
import ./layout { Layout }
import ./ledger { Ledger, Queue }
import ./matrix { Pair }
import ./method { Accuracy, Method, frame_of, span_of }
import ./plan { Box, Id, Level, Member, far_links, far_offsets }
import ./rows { lanes }
import ./series { Tables }
import ./transfers { FarOffset, Transfer, times_listed }
import ./tree { stand_in_is_alike }

// Returns each target's total, in the user's order.
pub fn evaluate(layout: Layout, accuracy: Accuracy, kernel: pure fn(F64, F64) -> F64) -> List<F64> {
  spec tree = layout.target_tree()

  claim result.size == tree.indexes.size
  claim if sorted_totals(layout, accuracy, kernel) returns (sorted, _) {
    tree.has_given_order(result, sorted)
  }

  (totals, _) = sorted_totals(layout, accuracy, kernel)
  layout.target_tree().in_given_order(totals)
}

// Returns the totals in their tree's order, and the ledger of how they were made.
fn sorted_totals(
  layout: Layout,
  accuracy: Accuracy,
  kernel: pure fn(F64, F64) -> F64,
) -> (List<F64>, Ledger) {
  spec targets = layout.target_tree()
  spec sources = layout.source_tree

  // Every source acts on every target exactly once. The first point in a pile stands for all of it.
  claim every t in 0..targets.indexes.size {
    every s in 0..sources.indexes.size {
      result.1.times(targets.stand_in(t), sources.stand_in(s)) == 1
    }
  } by {
    stand_in_is_alike(targets, t)
    stand_in_is_alike(sources, s)
  }

  // Boxes that touch never use summaries with each other.
  claim result.1.keeps_clear()

  // No source reaches a total except by the steps that write in the ledger.
  claim never uses Batch.flush except [Work.flush]
  claim never uses Batch.add_row except [Work.add_sources]
  claim never uses Transfer.apply except [FarSources.apply]

  method = Method.new(layout, accuracy, kernel)
  var totals = List.filled(layout.target_tree().indexes.size, 0.0)

  var work = Work.new(method, 0)
  root = Level.root(layout)
  work.pass_down(root, Fields.at_root(), edit totals, kernel)
  (totals, work.ledger)
}

// Finishes the totals of a level's boxes, which lack only the sources that touch them.
fn Work.pass_down(
  edit self,
  level: Level,
  fields: Fields,
  edit totals: [F64],
  kernel: pure fn(F64, F64) -> F64,
) {
  claim @ledger.has_gained_in(
    level,
    old @ledger,
    (t, s) => level.if_near(t, s, level.holders(level.families, t)),
  )

  (method, start) = (@method, @start)
  members = @finish_boxes(level, fields, edit totals, kernel)
  branches = level.branches_of(members)
  var bounds: List<Int> = branches.map(branch => level.target_of(branch[0]).start - start)
  bounds.push(totals.size)
  ledgers = parallel.map_parts(edit totals, bounds, (k, edit part) => {
    follow_branch(method, start + bounds[k], level, fields, branches[k], edit part, kernel)
  })

  prove every k, ledger in ledgers { is_branch_done(ledger, level, branches[k]) }
  spec finished = @ledger
  for done, ledger in ledgers {
    invariant @ledger.has_gained_in(
      level,
      finished,
      (t, s) => level.if_near(
        t,
        s,
        level.members_holding(branches[..done].flat_map(branch => branch), t),
      ),
    )

    @ledger.add(ledger)
  }
}

// Splits some of a level's boxes, and finishes their totals, which begin at `start`.
fn follow_branch(
  method: Method,
  start: Size,
  level: Level,
  fields: Fields,
  members: [Member],
  edit totals: [F64],
  kernel: pure fn(F64, F64) -> F64,
) -> Ledger {
  claim is_branch_done(result, level, members)

  var work = Work.new(method, start)
  below = level.split(members)
  fields_below = work.descend(below, fields, edit totals, kernel)

  // `claim terminates` can't follow a recursion through a closure unless nothing in it can panic.
  // So this proves what that would need.
  prove level.depth < below.depth <= cells.root_level

  // allow(may-not-terminate): each nested call is for a deeper level, as was just proved.
  work.pass_down(below, fields_below, edit totals, kernel)
  work.ledger
}

// Scratch space for working on the totals of the targets from `start` on.
type Work { method: read Method, start: Size, batch: Batch, tables: Tables, ledger: Ledger }

fn Work.new(method: Method, start: Size) -> Work {
  Work {
    method,
    start,
    batch: Batch.new(256),
    tables: Tables.new(method.grid),
    ledger: Ledger.new(),
  }
}

// Finishes each box of targets that isn't worth splitting, and returns the others.
simd fn Work.finish_boxes(
  edit self,
  level: Level,
  fields: Fields,
  edit totals: [F64],
  kernel: pure fn(F64, F64) -> F64,
) -> List<Member> {
  claim has_finished(@ledger, old @ledger, level, level.families.size, 0, result)

  (layout, tree) = (@method.layout, @method.layout.target_tree())
  var members = List<Member>()
  for at, family in level.families {
    invariant has_finished(@ledger, old @ledger, level, at, 0, members)

    for quarter in 0..4 {
      invariant has_finished(@ledger, old @ledger, level, at, quarter, members)

      proof plan.child_is_right(level, family, quarter)
      id = family.children[quarter]
      if id == 0 { continue }
      (box, near) = (level.targets[id], family.touching(quarter))
      var source_count = 0
      for source in near { source_count += level.sources[source].size() }
      if plan.should_split(box, source_count, fields.facts[id].transfer_rows, layout.leaf_size) {
        members.push(Member { family: at, quarter })
        continue
      }

      if fields.facts[id].count > 0 {
        (frame, span) = (frame_of(tree.scale, box.cell), span_of(tree, box.start, box.end))
        edit rest = totals[box.start - @start..]
        @method.grid.interpolate(frame, span, fields.of(id), edit @tables, edit rest)
      }

      if box.cell.width == 1 {
        @sum_by_place(level, near, box, edit totals, kernel)
      } else {
        @sum_boxes(level, near, box, edit totals, kernel)
      }
    }
  }

  members
}

// A pile of targets isn't held as one if another point is too close for any box to part them.
// Summing only once for each run of targets at one place keeps such a pile from taking quadratic
// time.
fn Work.sum_by_place(
  edit self,
  level: Level,
  near: [Id],
  box: Box,
  edit totals: [F64],
  kernel: pure fn(F64, F64) -> F64,
) {
  claim has_summed(@ledger, old @ledger, level, near, box)

  // The ledger counts a repeated total as the target's own, which it only is at the same place.
  claim before Ledger.note_repeated(_, repeated) {
    points = (old @method).layout.target_tree()
    repeated.size() == 1
      and repeated.start > 0
      and points.point(repeated.start) == points.point(repeated.start - 1)
  }

  tree = @method.layout.target_tree()
  var ledger = replace(edit @ledger, Ledger.new())
  for at in box.start..box.end {
    invariant @ledger.keeps_clear() and every t: Int, s: Int {
      @ledger.times(t, s) == if box.start <= t < at { level.times_among(near, s) } else { 0 }
    }

    target = Box { ..box, start: at, end: at + 1 }
    if at > box.start and tree.point(at) == tree.point(at - 1) {
      totals[at - @start] = totals[at - 1 - @start]
      @ledger.note_repeated(target)
    } else {
      @sum_boxes(level, near, target, edit totals, kernel)
    }
  }

  ledger.add(@ledger)
  @ledger = ledger
}

// Adds what some boxes of sources do directly to a box of targets.
inline fn Work.sum_boxes(
  edit self,
  level: Level,
  sources: [Id],
  targets: Box,
  edit totals: [F64],
  kernel: pure fn(F64, F64) -> F64,
) {
  claim has_summed(@ledger, old @ledger, level, sources, targets)

  var queue = Queue.new()
  for done, source in sources {
    invariant @ledger.has_gained(
      old @ledger,
      (t, s) => (if targets.holds(t) { level.times_among(sources[..done], s) } else { 0 })
        - queue.times(targets, t, s),
    )

    @add_sources(level.sources[source], targets, edit queue, edit totals, kernel)
  }

  @flush(targets, edit queue, edit totals, kernel)
}

// Returns a level's fields, given those of the level above. At a depth with no common transfers,
// some of the far pairs are summed directly instead.
fn Work.descend(
  edit self,
  level: Level,
  above: Fields,
  edit totals: [F64],
  kernel: pure fn(F64, F64) -> F64,
) -> Fields {
  claim @ledger.has_gained_in(level, old @ledger, (t, s) => if level.offset_between(t, s).is_far() {
    level.holders(level.families, t)
  } else {
    0
  })

  proof plan.far_offsets_are_all_there()
  method = @method
  common = method.transfers[level.depth][..]
  if not common.is_empty() {
    return above.descend(method, level, common, edit @tables, edit @ledger)
  }

  busy = @sum_idle_offsets(level, edit totals, kernel)
  transfers = method.make_transfers(level.depth, busy, kernel)
  above.descend(method, level, transfers, edit @tables, edit @ledger)
}

// Directly sums the pairs of each offset that has too little work to pay for its transfer, and
// returns the other offsets.
fn Work.sum_idle_offsets(
  edit self,
  level: Level,
  edit totals: [F64],
  kernel: pure fn(F64, F64) -> F64,
) -> List<FarOffset> {
  claim has_summed_offsets(@ledger, old @ledger, level, far_offsets, result)

  var busy = List<FarOffset>()
  var room = List.filled(4 * level.families.size, Pair { target: 0, source: 0 })
  for done, offset in far_offsets {
    invariant has_summed_offsets(@ledger, old @ledger, level, far_offsets[..done], busy)

    count = plan.list_far_pairs(level.families, offset, 1, 1, edit room)
    work = room[..count].sum(pair => {
      level.targets[pair.target].size() * (level.sources[pair.source].size() + lanes)
    })

    if work > @method.transfer_work() {
      busy.push(offset)
      continue
    }

    proof plan.far_links_are_right(level, level.families, offset)
    spec (before, links) = (@ledger, far_links(level.families, offset))
    for k, pair in room[..count] {
      invariant @ledger.has_gained(before, (t, s) => level.times_linked(links[..k], t, s))

      @sum_boxes(level, [pair.source], level.targets[pair.target], edit totals, kernel)
    }
  }

  busy
}

// Queues a box of sources to act directly on a box of targets.
inline fn Work.add_sources(
  edit self,
  sources: Box,
  targets: Box,
  edit queue: Queue,
  edit totals: [F64],
  kernel: pure fn(F64, F64) -> F64,
) {
  claim has_queued(@ledger, old @ledger, queue, old queue, targets, sources.start, sources.end)

  (tree, strengths) = (@method.layout.source_tree, @method.layout.strengths[..])
  for at in sources.start..sources.end by lanes {
    invariant has_queued(
      @ledger,
      old @ledger,
      queue,
      old queue,
      targets,
      sources.start,
      min(at, sources.end),
    )

    if @batch.is_full() { @flush(targets, edit queue, edit totals, kernel) }
    count = min(sources.end - at, lanes)
    @batch.add_row(tree.xs[at..], tree.ys[at..], strengths[at..], count)
    queue.add(Box { ..sources, start: at, end: at + count })
  }
}

inline fn Work.flush(
  edit self,
  targets: Box,
  edit queue: Queue,
  edit totals: [F64],
  kernel: pure fn(F64, F64) -> F64,
) {
  claim queue.is_empty()
    and @ledger.has_gained(old @ledger, (t, s) => (old queue).times(targets, t, s))

  Box { start, end, .. } = targets
  tree = @method.layout.target_tree()
  edit own = totals[start - @start..end - @start]
  @batch.flush(tree.xs[start..end], tree.ys[start..end], kernel, edit own)
  @ledger.note_direct(targets, edit queue)
}
