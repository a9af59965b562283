// The terms that the claims on the steps of the pass down are written in.
part of passes

// Whether the sources that touch some boxes have acted on each of their targets once.
spec fn is_branch_done(ledger: Ledger, level: Level, members: [Member]) -> Bool {
  ledger.keeps_clear() and every t: Int, s: Int {
    not level.layout.is_pair(t, s)
      or ledger.times(t, s) == level.if_near(t, s, level.members_holding(members, t))
  }
}

// Whether each child before this family's quarter has been finished, or is among the members.
spec fn has_finished(
  now: Ledger,
  before: Ledger,
  level: Level,
  family: Int,
  quarter: Int,
  members: [Member],
) -> Bool {
  if not 0 <= family <= level.families.size { return false }
  now.has_gained_in(level, before, (t, s) => {
    site = level.target_site(t)
    is_earlier_sibling = family < level.families.size
      and level.families[family].site == site.parent()
      and site.number() < quarter
    seen = level.holders(level.families[..family], t) + Int(is_earlier_sibling)
    level.if_near(t, s, seen - level.members_holding(members, t))
  })
}

// Whether all that has happened is that some boxes of sources have acted on a box of targets.
spec fn has_summed(now: Ledger, before: Ledger, level: Level, sources: [Id], targets: Box) -> Bool {
  now.has_gained(before, (t, s) => if targets.holds(t) { level.times_among(sources, s) } else { 0 })
}

// Whether all that has happened is that the pairs of some offsets have been summed, apart from the
// busy ones'.
spec fn has_summed_offsets(
  now: Ledger,
  before: Ledger,
  level: Level,
  offsets: [FarOffset],
  busy: [FarOffset],
) -> Bool {
  now.has_gained_in(level, before, (t, s) => {
    offset = level.offset_between(t, s)
    (times_listed(offsets, offset) - times_listed(busy, offset)) * level.holders(level.families, t)
  })
}

// Whether the sources in start..end have joined a queue, which may have been flushed on the way.
spec fn has_queued(
  now: Ledger,
  before: Ledger,
  queue: Queue,
  old_queue: Queue,
  targets: Box,
  start: Int,
  end: Int,
) -> Bool {
  now.has_gained(before, (t, s) => {
    old_queue.times(targets, t, s)
      + Int(targets.holds(t) and start <= s < end)
      - queue.times(targets, t, s)
  })
}
