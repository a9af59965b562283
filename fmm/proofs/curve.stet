// Why the sort keeps every index, and leaves them in the curve's order.
part of curve

// The index that's left in an entry once its key is taken off.
spec fn index_in(entry: Int, index_bits: Int) -> Int {
  opaque

  if is_entry(entry, index_bits) { entry & ((1 << index_bits) - 1) } else { 0 }
}

spec fn key_in(entry: Int, index_bits: Int) -> Int {
  opaque

  if 0 <= index_bits < 64 { entry >> index_bits } else { 0 }
}

spec fn is_entry(entry: Int, index_bits: Int) -> Bool {
  0 <= index_bits < 63 and Int.min_value() <= entry <= Int.max_value()
}

spec fn indexes_in(entries: [Int], index_bits: Int) -> [Int] {
  entries.map(entry => index_in(entry, index_bits))
}

spec fn is_keyed(
  entry: Int,
  index: Int,
  units: [Unit],
  level: Level,
  lower: Level,
  index_bits: Int,
) -> Bool {
  index_in(entry, index_bits) == index
    and key_in(entry, index_bits) == key_at(unit_at(units, index), level, lower)
}

spec fn key_at(unit: Unit, level: Level, lower: Level) -> u64 {
  opaque

  key_of(unit.x, unit.y, level, lower)
}

spec fn share_a_cell(indexes: [Int], units: [Unit], level: Int) -> Bool {
  every a in indexes {
    every b in indexes {
      unit_at(units, a).site(level) == unit_at(units, b).site(level)
    }
  }
}

spec fn is_between_ties(entries: [Int], at: Int, index_bits: Int) -> Bool {
  at <= 0
    or at >= entries.size
    or key_in(entries[at - 1], index_bits) != key_in(entries[at], index_bits)
}

// Whether some entries are in the order of their keys, which is the curve's order down to the cells
// of a lower level.
spec fn is_presorted(keyed: [Int], units: [Unit], lower: Int, index_bits: Int) -> Bool {
  opaque

  every j in 0..keyed.size {
    every i in 0..j { are_presorted(keyed[i], keyed[j], units, lower, index_bits) }
  }
}

spec fn are_presorted(first: Int, second: Int, units: [Unit], lower: Int, index_bits: Int) -> Bool {
  (a, b) =
    (unit_at(units, index_in(first, index_bits)), unit_at(units, index_in(second, index_bits)))
  if key_in(first, index_bits) == key_in(second, index_bits) {
    return a.site(lower) == b.site(lower)
  }

  key_in(first, index_bits) < key_in(second, index_bits) and may_precede(a, b)
}

// Whether these are the indexes in some keyed entries, and the rest of the sort has been done.
spec fn is_sorted_from(
  indexes: [Int],
  keyed: [Int],
  units: [Unit],
  lower: Int,
  index_bits: Int,
) -> Bool {
  opaque

  is_permutation(indexes, indexes_in(keyed, index_bits))
    and (not is_presorted(keyed, units, lower, index_bits) or is_in_order(indexes, units))
}

// Whether that's true of the entries before `end`, and the rest are as they were.
spec fn is_done_to(
  entries: [Int],
  keyed: [Int],
  end: Int,
  units: [Unit],
  lower: Int,
  index_bits: Int,
) -> Bool {
  0 <= end <= keyed.size
    and entries.size == keyed.size
    and entries[end..] == keyed[end..]
    and is_between_ties(keyed, end, index_bits)
    and is_sorted_from(entries[..end], keyed[..end], units, lower, index_bits)
}

proof fn one_more_part(
  now: [Int],
  before: [Int],
  keyed: [Int],
  start: Int,
  end: Int,
  units: [Unit],
  lower: Int,
  index_bits: Int,
) {
  require is_done_to(before, keyed, start, units, lower, index_bits), start <= end <= keyed.size
  require now.size == before.size, now[..start] == before[..start], now[end..] == before[end..]
  require is_sorted_from(now[start..end], keyed[start..end], units, lower, index_bits)
  require is_between_ties(keyed, end, index_bits)
  claim is_done_to(now, keyed, end, units, lower, index_bits)

  sorted_parts_join(
    before[..start],
    now[start..end],
    keyed[..start],
    keyed[start..end],
    units,
    lower,
    index_bits,
  )
}

proof fn sorted_parts_join(
  left: [Int],
  right: [Int],
  keyed_left: [Int],
  keyed_right: [Int],
  units: [Unit],
  lower: Int,
  index_bits: Int,
) {
  require is_sorted_from(left, keyed_left, units, lower, index_bits)
  require is_sorted_from(right, keyed_right, units, lower, index_bits)
  require is_between_ties(keyed_left + keyed_right, keyed_left.size, index_bits)
  claim is_sorted_from(left + right, keyed_left + keyed_right, units, lower, index_bits)

  unfold is_sorted_from(left, keyed_left, units, lower, index_bits)
  if is_presorted(keyed_left + keyed_right, units, lower, index_bits) {
    presorted_parts(keyed_left, keyed_right, units, lower, index_bits)
  }
}

spec fn all_precede(left: [Int], right: [Int], units: [Unit]) -> Bool {
  every a in left {
    every b in right { may_precede(unit_at(units, a), unit_at(units, b)) }
  }
}

proof fn presorted_parts(left: [Int], right: [Int], units: [Unit], lower: Int, index_bits: Int) {
  require is_presorted(left + right, units, lower, index_bits)
  require is_between_ties(left + right, left.size, index_bits)
  claim is_presorted(left, units, lower, index_bits), is_presorted(right, units, lower, index_bits)
  claim all_precede(indexes_in(left, index_bits), indexes_in(right, index_bits), units)

  all = left + right

  prove every i in 0..left.size {
    every j in 0..right.size {
      are_presorted(all[i], all[left.size + j], units, lower, index_bits)
        and key_in(left[i], index_bits) < key_in(right[j], index_bits)
    }
  }
}

// Entries that tie share a cell, so sorting that cell finishes them.
proof fn one_run(run: [Int], keyed: [Int], units: [Unit], lower: Int, index_bits: Int) {
  require keyed.size > 0,
    every entry in keyed { key_in(entry, index_bits) == key_in(keyed[0], index_bits) }
  require is_permutation(run, indexes_in(keyed, index_bits))
  require run.size <= 1
    or lower == 0
    or not share_a_cell(indexes_in(keyed, index_bits), units, lower)
    or is_in_order(run, units)
  claim is_sorted_from(run, keyed, units, lower, index_bits)

  if is_presorted(keyed, units, lower, index_bits) {
    prove share_a_cell(indexes_in(keyed, index_bits), units, lower)
  }
}

proof fn sorted_by_keys(
  keyed: [Int],
  unsorted: [Int],
  indexes: [Int],
  units: [Unit],
  level: Level,
  lower: Level,
  index_bits: Int,
) {
  require 0 <= index_bits < 63, has_room(level, lower, index_bits), unsorted.size == indexes.size
  require every at, entry in unsorted {
    is_keyed(entry, indexes[at], units, level, lower, index_bits)
  }

  require is_permutation(keyed, unsorted), keyed.sorted((a, b) => a < b)
  claim is_permutation(indexes_in(keyed, index_bits), indexes)
  claim if share_a_cell(indexes, units, level) { is_presorted(keyed, units, lower, index_bits) }

  prove indexes_in(unsorted, index_bits) == indexes

  prove every entry in keyed {
    is_keyed(entry, index_in(entry, index_bits), units, level, lower, index_bits)
  }

  if share_a_cell(indexes, units, level) {
    prove share_a_cell(indexes_in(keyed, index_bits), units, level)
    prove every j in 0..keyed.size {
      every i in 0..j { are_presorted(keyed[i], keyed[j], units, lower, index_bits) }
    } by {
      keys_follow_curve(
        unit_at(units, indexes_in(keyed, index_bits)[i]),
        unit_at(units, indexes_in(keyed, index_bits)[j]),
        level,
        lower,
      )
    }
  }
}

proof fn entry_holds_both(index: Int, key: u64, index_bits: Int) {
  require 0 <= index_bits < 63, 0 <= index < 1 << index_bits, 0 <= key < 1 << (63 - index_bits)
  claim key <<% index_bits < 1 << 63
  claim index_in(index | Int(key <<% index_bits), index_bits) == index
  claim key_in(index | Int(key <<% index_bits), index_bits) == key
}

proof fn key_fits(x: Coordinate, y: Coordinate, level: Level, lower: Level, index_bits: Int) {
  require 0 <= index_bits < 63, has_room(level, lower, index_bits)
  claim key_of(x, y, level, lower) < 1 << (63 - index_bits)

  interleaving_fits(
    halves_of(x, level, lower),
    halves_of(y, level, lower),
    level - lower,
    63 - index_bits,
  )
}

proof fn interleaving_fits(x: u64, y: u64, count: Int, room: Int) {
  require 0 <= 2 * count <= room <= 63, x >> count == 0, y >> count == 0
  claim interleave(x, y) < 1 << room

  prove interleave(x, y) >> room == 0 by bits
}

proof fn keys_follow_curve(a: Unit, b: Unit, level: Level, lower: Level) {
  require 0 <= level - lower <= 31, a.site(level) == b.site(level)
  claim if key_at(a, level, lower) == key_at(b, level, lower) { a.site(lower) == b.site(lower) }
  claim if key_at(a, level, lower) < key_at(b, level, lower) { may_precede(a, b) }

  (ax, ay) = (halves_of(a.x, level, lower), halves_of(a.y, level, lower))
  (bx, by_) = (halves_of(b.x, level, lower), halves_of(b.y, level, lower))
  interleaving_is_exact(ax, ay, bx, by_)
  same_halves(a.x, b.x, level, lower, 0)
  same_halves(a.y, b.y, level, lower, 0)
  if key_at(a, level, lower) < key_at(b, level, lower) {
    prove every at in 0..cells.root_level {
      a.site(at + 1) != b.site(at + 1) or a.site(at).number() <= b.site(at).number()
    } by {
      if at >= level {
        same_above(a.x, b.x, level, at)
        same_above(a.y, b.y, level, at)
      } else if at < lower {
        same_above(a.x, b.x, at + 1, lower)
        same_above(a.y, b.y, at + 1, lower)
      } else {
        same_halves(a.x, b.x, level, lower, at - lower + 1)
        same_halves(a.y, b.y, level, lower, at - lower + 1)
        half_at(a.x, level, lower, at - lower)
        half_at(a.y, level, lower, at - lower)
        half_at(b.x, level, lower, at - lower)
        half_at(b.y, level, lower, at - lower)
        interleaving_keeps_order(ax, ay, bx, by_, at - lower)
      }
    }
  }
}

proof fn same_above(a: Coordinate, b: Coordinate, level: Level, higher: Level) {
  require level <= higher
  claim if line_of(a, level) == line_of(b, level) { line_of(a, higher) == line_of(b, higher) }
}

proof fn same_halves(a: Coordinate, b: Coordinate, level: Level, lower: Level, skipped: Level) {
  require lower + skipped <= level, line_of(a, level) == line_of(b, level)
  claim (halves_of(a, level, lower) >> skipped == halves_of(b, level, lower) >> skipped)
    == (line_of(a, lower + skipped) == line_of(b, lower + skipped))

  same_low_bits(u64(a - cells.root.left), u64(b - cells.root.left), level, lower + skipped)
  halves_skip(a, level, lower, skipped)
  halves_skip(b, level, lower, skipped)
}

proof fn same_low_bits(a: u64, b: u64, level: Level, lower: Level) {
  require lower <= level, a >> level == b >> level
  claim ((a & ((u64(1) << level) - 1)) >> lower == (b & ((u64(1) << level) - 1)) >> lower)
    == (a >> lower == b >> lower) by bits
}

proof fn halves_skip(coordinate: Coordinate, level: Level, lower: Level, skipped: Level) {
  require lower + skipped <= level
  claim halves_of(coordinate, level, lower) >> skipped
    == halves_of(coordinate, level, lower + skipped)
}

proof fn half_at(coordinate: Coordinate, level: Level, lower: Level, skipped: Level) {
  require lower + skipped < level
  claim (halves_of(coordinate, level, lower) >> skipped) % 2
    == line_of(coordinate, lower + skipped) % 2
}

proof fn interleaving_is_exact(ax: u64, ay: u64, bx: u64, by_: u64) {
  require ax < 1 << 31, ay < 1 << 31, bx < 1 << 31, by_ < 1 << 31
  claim (interleave(ax, ay) == interleave(bx, by_)) == (ax == bx and ay == by_) by bits
}

proof fn interleaving_keeps_order(ax: u64, ay: u64, bx: u64, by_: u64, bit: Int) {
  require ax < 1 << 31, ay < 1 << 31, bx < 1 << 31, by_ < 1 << 31, 0 <= bit < 31
  require ax >> (bit + 1) == bx >> (bit + 1), ay >> (bit + 1) == by_ >> (bit + 1)
  require interleave(ax, ay) < interleave(bx, by_)
  claim (ax >> bit) % 2 + 2 * ((ay >> bit) % 2) <= (bx >> bit) % 2 + 2 * ((by_ >> bit) % 2) by bits
}
