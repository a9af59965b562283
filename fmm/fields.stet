// The totals on the grids of one level's boxes of targets, from all the sources that don't touch
// them.
//
// Small boxes add little to a total, so their transfers need few terms. An entry is left out if its
// product with the strongest source box is negligible beside the totals around the target box.
import ./far_sources { FarSources, group_size }
import ./ledger { Ledger }
import ./matrix { Cut, Pair }
import ./method { Method, frame_of, span_of }
import ./plan { Box, Family, Id, Level }
import ./rows { Row, lanes, larger, largest_lane, largest_magnitude, sum_of_lanes }
import ./series { Tables }
import ./singles
import ./transfers { Transfer, times_served }

// Each box has room for `width` coefficients.
pub type Fields { width: Size, coefficients: List<F64>, pub readonly facts: List<Facts> }

pub data Facts {
  // The number of coefficients that matter, in whole rows.
  count: Size = 0,
  // The size of the totals around the box, going by its grid and its ancestors'.
  scale: F64 = 0.0,
  // The rows that a transfer to this box multiplied, on average.
  transfer_rows: F64 = 0.0,
}

// Nothing acts on the root from afar.
pub fn Fields.at_root() -> Fields {
  Fields { width: 0, coefficients: [], facts: [Facts {}, Facts {}] }
}

pub inline fn Fields.of(self, id: Id) -> [F64] {
  @coefficients[Int(id) * @width..][..@facts[id].count]
}

// A family, and the size below which an entry of a transfer to it can be left out.
data Need { family: Size, negligible: F64 }

// Returns the fields of the level below, which come from these and from its transfers. Its lists
// are only as wide as its most demanding family needs.
pub fn Fields.descend(
  self,
  method: Method,
  level: Level,
  transfers: [Transfer],
  edit tables: Tables,
  edit ledger: Ledger,
) -> Fields {
  claim ledger.has_gained_in(
    level,
    old ledger,
    (t, s) => times_served(transfers, level.offset_between(t, s))
      * level.holders(level.families, t),
  )

  weights = weights_of(method, level.sources)
  needs = @needs_of(method, level, weights)
  var cuts = List<Cut>(), width = lanes, source_width = 0
  least = needs.min_by(need => need.negligible)?.negligible else 0.0
  for transfer in transfers {
    transfer.cut(least, edit cuts)
    source_width = max(source_width, cuts[0].end.round_up(lanes))
    width = max(width, lanes * (2 * cuts.size - Int(cuts[cuts.size - 1].middle == 0)))
  }

  for family in level.families { width = max(width, @facts[family.parent].count) }
  width = width.round_up(singles.wide)
  var below = Fields {
    width,
    coefficients: List.filled(level.targets.size * width, 0.0),
    facts: List.filled(level.targets.size, Facts {}),
  }

  moments = moments_of(method, level.sources, source_width, edit tables)
  var sources = FarSources.new(method.grid, source_width, moments, weights, below.coefficients.size)
  var group = List<Family>()
  var start: Size = 0
  while start < needs.size {
    invariant start <= needs.size
    invariant ledger.has_gained_in(
      level,
      old ledger,
      (t, s) => times_served(transfers, level.offset_between(t, s))
        * holders_among(needs[..start], level, t),
    )

    decreases needs.size - start

    end = min(start + group_size, needs.size)
    negligible = gather(needs[start..end], level, edit group)
    prove every t: Int {
      holders_among(needs[..end], level, t)
        == holders_among(needs[..start], level, t) + level.holders(group, t)
    }

    @hand_down(method, group, edit below)
    transfer_rows = sources.act_on(
      level,
      group,
      transfers,
      negligible,
      width,
      edit below.coefficients,
      edit ledger,
    )
    @note_facts(method, group, transfer_rows, edit below)
    start = end
  }

  below
}

// Lists the families that have some needs, and returns the size that's negligible to them all.
fn gather(needs: [Need], level: Level, edit group: List<Family>) -> F64 {
  claim level.has_families(group)
    and every t: Int { level.holders(group, t) == holders_among(needs, level, t) }

  group.clear()
  var negligible = F64.infinity()
  for need in needs {
    group.push(level.families[need.family])
    negligible = min(negligible, need.negligible)
  }

  negligible
}

spec fn holders_among(needs: [Need], level: Level, t: Int) -> Int {
  needs.count(
    need => level.families.get(need.family) is some(family)
      and family.site == level.target_site(t).parent()
  )
}

// Returns each family's need. Those that need about the same accuracy are put together.
fn Fields.needs_of(self, method: Method, level: Level, weights: [F64]) -> List<Need> {
  claim every t: Int {
    holders_among(result, level, t) == level.holders(level.families, t)
  }

  var needs = List.filled_by(level.families.size, at => {
    family = level.families[at]
    var heaviest = 0.0
    for source in family.window { heaviest = larger(heaviest, weights[source]) }
    ratio = method.negligible_beside(@facts[family.parent].scale) / heaviest
    Need { family: at, negligible: if ratio.is_nan() { 0.0 } else { ratio } }
  })

  prove every t: Int {
    holders_among(needs, level, t) == level.holders(level.families, t)
  }

  if needs.size > group_size { needs.sort_by_int(need => Int(need.negligible.bits() >> 52)) }
  needs
}

// Returns how strongly each box of sources counts. None of a box's moments is larger than the sum
// of its strengths' sizes. Those of a few scattered sources are usually several times smaller, and
// their boxes are most of the work, so such a box gets a discount.
simd fn weights_of(method: Method, boxes: [Box]) -> List<F64> {
  var weights = List.filled(boxes.size, 0.0)
  for id, box in boxes {
    summary = method.summary_of(box)
    bound = if summary.is_empty() {
      sum_of_sizes(method.layout.strengths[box.start..], box.size())
    } else {
      largest_magnitude(summary)
    }

    weights[id] = bound * (F64(box.size()) / 256.0).sqrt().clamp(0.25, 1.0)
  }

  weights
}

// The list goes on for a row past these values.
inline fn sum_of_sizes(values: [F64], count: Int) -> F64 {
  var sums: Row = [0.0; lanes]
  for at in 0..count by lanes {
    row = values[at..at + lanes]
    for k in 0..lanes {
      sums[k] += if k < count - at { row[k].abs() } else { 0.0 }
    }
  }

  sum_of_lanes(sums)
}

// Returns the first moments of each box of sources, one box after another.
fn moments_of(method: Method, boxes: [Box], width: Size, edit tables: Tables) -> List<F64> {
  var moments = List.filled(boxes.size * width, 0.0)
  if width == 0 { return moments }
  tree = method.layout.source_tree
  for id, box in boxes {
    summary = method.summary_of(box)
    edit own = moments.chunk(id, width)
    if summary.is_empty() {
      (frame, span) = (frame_of(tree.scale, box.cell), span_of(tree, box.start, box.end))
      method.grid.spread(frame, span, method.layout.strengths[box.start..], edit tables, edit own)
    } else {
      own.copy_from(summary[..width])
    }
  }

  moments
}

// Adds each family's parent's totals to its children's.
fn Fields.hand_down(self, method: Method, families: [Family], edit below: Fields) {
  var inherited = 0, pairs = [Pair { target: 0, source: 0 }; group_size]
  for family in families { inherited = max(inherited, @facts[family.parent].count) }
  for quarter in 0..4 {
    var count: Size = 0
    for family in families {
      child = family.children[quarter]
      pairs[count] = Pair { target: child * u32(below.width), source: family.parent * u32(@width) }
      count += Int(child != 0)
    }

    method.nesting.add_to_children(
      quarter,
      inherited,
      pairs[..count],
      @coefficients,
      edit below.coefficients,
    )
  }
}

// Fills in the facts of some families whose grids are finished.
simd fn Fields.note_facts(
  self,
  method: Method,
  families: [Family],
  transfer_rows: F64,
  edit below: Fields,
) {
  for family in families {
    for child in family.children {
      if child == 0 { continue }
      coefficients = below.coefficients.chunk(child, below.width)
      scale = larger(@facts[family.parent].scale, largest_magnitude(coefficients[..lanes]))
      negligible = method.negligible_beside(scale)
      var count = min(coefficients.size, method.grid.terms.size)
      while count > lanes and largest_magnitude(coefficients[count - lanes..count]) <= negligible {
        decreases count

        count -= lanes
      }

      below.facts[child] = Facts { count, scale, transfer_rows }
    }
  }
}
