// Carries the moments of one level's boxes of sources across to the targets' grids.
import ./ledger { Ledger }
import ./matrix { Cut, Matrix, Pair }
import ./plan { Family, Level, far_links }
import ./series { Grid }
import ./singles { Singles }
import ./transfers { Transfer, times_served, times_used }

// Families are treated in groups, whose grids fit in the nearest cache.
pub const group_size = 32

// Each box has `width` moments. The fields with defaults are scratch space.
pub type FarSources {
  grid: read Grid,
  width: Size,
  moments: [F64],
  small: Singles?,
  cuts: List<Cut> = [],
  large_cuts: List<Cut> = [],
  mirrored: Matrix = Matrix { bands: [] },
  pairs: [Pair; 4 * group_size] = [Pair { target: 0, source: 0 }; 4 * group_size],
}

// Single precision doesn't pay for its set-up on fewer rows or pairs than these.
const least_rows = 24
const least_pairs = 9

pub fn FarSources.new(
  grid: Grid,
  width: Size,
  moments: [F64],
  weights: [F64],
  coefficient_count: Size,
) -> FarSources {
  small = if width >= least_rows { Singles.new(moments, weights, coefficient_count) } else { none }
  FarSources { grid, width, moments, small }
}

// Adds what the sources in a group's windows do to its children, each of which has `target_width`
// coefficients. Returns the rows that a transfer multiplied, on average.
pub fn FarSources.act_on(
  edit self,
  level: Level,
  group: [Family],
  transfers: [Transfer],
  negligible: F64,
  target_width: Size,
  edit coefficients: [F64],
  edit ledger: Ledger,
) -> F64 {
  claim if level.has_families(group) {
    ledger.has_gained_in(
      level,
      old ledger,
      (t, s) => times_served(transfers, level.offset_between(t, s)) * level.holders(group, t),
    )
  }

  var rows = 0, use_count = 0
  for done, transfer in transfers {
    invariant if level.has_families(group) {
      ledger.has_gained_in(
        level,
        old ledger,
        (t, s) => times_served(transfers[..done], level.offset_between(t, s))
          * level.holders(group, t),
      )
    }

    transfer.cut(negligible, edit @cuts)
    @apply(level, group, transfer, negligible, target_width, edit coefficients, edit ledger)
    rows += transfer.uses.size * rows_in(@cuts)
    use_count += transfer.uses.size
  }

  if @small is some(small) and singles.is_moderate(negligible) {
    for family in group {
      for child in family.children {
        if child == 0 { continue }
        edit own = coefficients.chunk(child, target_width)
        small.add_to(Int(child) * target_width, negligible, edit own)
      }
    }
  }

  F64(rows) / F64(max(use_count, 1))
}

// Applies the part of a transfer that's within the cuts, at each of its offsets.
fn FarSources.apply(
  edit self,
  level: Level,
  group: [Family],
  transfer: Transfer,
  negligible: F64,
  target_width: Size,
  edit coefficients: [F64],
  edit ledger: Ledger,
) {
  claim if level.has_families(group) {
    ledger.has_gained_in(
      level,
      old ledger,
      (t, s) => times_used(transfer.uses, level.offset_between(t, s)) * level.holders(group, t),
    )
  }

  transfer.cut_above(singles.reach * negligible, edit @large_cuts)
  is_mostly_small =
    singles.is_moderate(negligible) and rows_in(@cuts) > least_rows + 3 * rows_in(@large_cuts)
  for done, use in transfer.uses {
    invariant if level.has_families(group) {
      ledger.has_gained_in(
        level,
        old ledger,
        (t, s) => times_used(transfer.uses[..done], level.offset_between(t, s))
          * level.holders(group, t),
      )
    }

    count = plan.list_far_pairs(group, use.offset, u16(target_width), u16(@width), edit @pairs)
    pairs = @pairs[..count]
    proof if level.has_families(group) { plan.far_links_are_right(level, group, use.offset) }
    ledger.note_summaries(
      level,
      use.offset,
      pairs,
      (target_width, @width),
      proof_only(far_links(group, use.offset)),
    )
    if is_mostly_small and count >= least_pairs and edit @small is some(small) {
      transfer.apply(use, @grid, @large_cuts, pairs, @moments, edit @mirrored, edit coefficients)
      signs = @grid.signs_in(use.mirror)
      small.load(transfer.matrix, @cuts, @large_cuts, signs, use.sign / negligible)
      small.apply(pairs)
    } else {
      transfer.apply(use, @grid, @cuts, pairs, @moments, edit @mirrored, edit coefficients)
    }
  }
}

fn rows_in(cuts: [Cut]) -> Int { cuts.sum(cut => Int(cut.middle + cut.end)) }
