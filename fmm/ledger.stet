// A record of which sources have acted on which targets, which the pass down keeps as it works.
// Only proofs read it, so it takes no time or memory. A point is named by its position in its tree.
//
// The code that keeps it has no `proved require`, and the ledger has no claim on its type. With
// either, the prover gives up on some programs that pass several kernels, such as test/large.stet.
import ./cells { Cell }
import ./matrix { Pair }
import ./plan { Box, Level, Link, are_scaled }
import ./transfers { FarOffset }

// Every source in one box has acted on every target in another.
pub spec data Entry { target: Box, source: Box, is_summary: Bool }

pub type Ledger { entries: ProofOnly<List<Entry>> = proof_only([]) }

// How often a source has acted on a target, by either route.
pub spec fn Ledger.times(self, t: Int, s: Int) -> Int { times_in(@entries, t, s) }

spec fn times_in(entries: [Entry], t: Int, s: Int) -> Int {
  opaque

  entries.count(entry => entry.target.holds(t) and entry.source.holds(s))
}

// Whether no summary was used between boxes that touch, or that are less than their width apart.
pub spec fn Ledger.keeps_clear(self) -> Bool {
  opaque

  every entry in @entries { is_allowed(entry) }
}

spec fn is_allowed(entry: Entry) -> Bool {
  (a, b) = (entry.target.cell, entry.source.cell)
  not entry.is_summary or (not touch(a, b) and are_well_apart(a, b))
}

// Whether two cells have any place in common, counting their edges and corners.
spec fn touch(a: Cell, b: Cell) -> Bool {
  max(a.left, b.left) <= min(a.left + a.width, b.left + b.width)
    and max(a.bottom, b.bottom) <= min(a.bottom + a.width, b.bottom + b.width)
}

spec fn are_well_apart(a: Cell, b: Cell) -> Bool {
  a.width == b.width and max((a.left - b.left).abs(), (a.bottom - b.bottom).abs()) >= 2 * a.width
}

// Whether each source has acted on each target `more` times since some point, and no summary has
// been misused since then.
pub spec fn Ledger.has_gained(self, before: Ledger, more: fn(Int, Int) -> Int) -> Bool {
  (@keeps_clear() or not before.keeps_clear())
    and every t: Int, s: Int { @times(t, s) == before.times(t, s) + more(t, s) }
}

// The same, but it says nothing of the points in a pile that another stands for.
pub spec fn Ledger.has_gained_in(
  self,
  level: Level,
  before: Ledger,
  more: fn(Int, Int) -> Int,
) -> Bool {
  (@keeps_clear() or not before.keeps_clear()) and every t: Int, s: Int {
    not level.layout.is_pair(t, s) or @times(t, s) == before.times(t, s) + more(t, s)
  }
}

pub fn Ledger.new() -> Ledger {
  claim result.keeps_clear() and every t: Int, s: Int { result.times(t, s) == 0 }

  Ledger {}
}

// The sources that are waiting in a batch.
pub type Queue { rows: ProofOnly<List<Box>> = proof_only([]) }

pub inline fn Queue.new() -> Queue { Queue {} }

pub inline fn Queue.add(edit self, row: Box) { @rows = proof_only(@rows + [row]) }

pub spec fn Queue.is_empty(self) -> Bool { @rows.is_empty() }

// How often a source will act on a target, when the batch acts on a box of them.
pub spec fn Queue.times(self, targets: Box, t: Int, s: Int) -> Int {
  if targets.holds(t) { @rows.count(row => row.holds(s)) } else { 0 }
}

// Notes that a batch acted directly on some targets, and was emptied.
pub inline fn Ledger.note_direct(edit self, targets: Box, edit queue: Queue) {
  claim queue.is_empty() and @has_gained(old self, (t, s) => (old queue).times(targets, t, s))

  @entries = proof_only(
    @entries + queue.rows.map(source => Entry { target: targets, source, is_summary: false })
  )
  queue.rows = proof_only([])
}

// Notes that some targets, which had nothing in this ledger, got the total of the one before them.
pub inline fn Ledger.note_repeated(edit self, targets: Box) {
  claim if every t: Int, s: Int { not targets.holds(t) or (old self).times(t, s) == 0 } {
    @has_gained(old self, (t, s) => if targets.holds(t) {
      (old self).times(targets.start - 1, s)
    } else {
      0
    })
  }

  spec copies = repeats_of(@entries, targets)

  @entries = proof_only(@entries + copies)
}

spec fn repeats_of(entries: [Entry], targets: Box) -> [Entry] {
  claim if entries.all(entry => is_allowed(entry)) { result.all(entry => is_allowed(entry)) }
  claim every t: Int, s: Int {
    times_in(result, t, s)
      == if targets.holds(t) { times_in(entries, targets.start - 1, s) } else { 0 }
  }

  last = entries.last() else return []
  earlier = repeats_of(entries[..entries.size - 1], targets)
  if not last.target.holds(targets.start - 1) { return earlier }
  earlier
    + [Entry { ..last, target: Box { ..last.target, start: targets.start, end: targets.end } }]
}

// Notes that the transfer for an offset was applied to some pairs of a level's boxes. `links` has
// their ids, as they were before they were multiplied by the widths.
pub inline fn Ledger.note_summaries(
  edit self,
  level: Level,
  offset: FarOffset,
  pairs: [Pair],
  widths: (Size, Size),
  links: ProofOnly<List<Link>>,
) {
  claim if are_scaled(pairs, links, widths.0, widths.1) and level.all_lead(links, offset) {
    @has_gained(old self, (t, s) => level.times_linked(links, t, s))
  }

  @entries = proof_only(
    @entries + links.map(link => {
      Entry {
        target: level.target_at(link.target),
        source: level.source_at(link.source),
        is_summary: true,
      }
    })
  )
}

pub inline fn Ledger.add(edit self, other: Ledger) {
  claim if other.keeps_clear() { @has_gained(old self, (t, s) => other.times(t, s)) }

  @entries = proof_only(@entries + other.entries)
}
