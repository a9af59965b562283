// Sorts points along a Z-shaped curve, which finishes each quarter of a cell before it starts on
// the next. So the points in any cell, of any size, end up next to each other.
part proofs/curve

import parallel
import sorted/numbers
import ./cells { Coordinate, Scale, Unit, line_of }
import ./points { Point }

// Lists shorter than this aren't worth sharing among cores.
const chunk_size = 4096

// Returns the positions of the items in the list, in the order that the curve visits them. Items
// in the same unit keep their order.
pub fn order<T: Plain>(items: [T], place: pure fn(T) -> Point, scale: Scale) -> List<Int> {
  claim result.size == items.size and is_permutation(result, range_list(0, items.size))
  claim is_in_order(result, units_of(items, place, scale))

  var entries = parallel.filled_by(items.size, index => index)
  sort_cell(edit entries, cells.root_level, items, place, scale)
  entries
}

// Sorts the indexes of items that share a cell of width 2^level.
//
// Plain integers sort fastest, so each index borrows its unused top bits for the next few turns of
// the curve. Any that tie are in one smaller cell, which is then sorted in the same way.
fn sort_cell<T: Plain>(
  edit entries: [Int],
  level: Level,
  items: [T],
  place: pure fn(T) -> Point,
  scale: Scale,
) {
  spec units = units_of(items, place, scale)

  require level > 0

  claim is_permutation(entries, old entries)
  claim if share_a_cell(old entries, units, level) { is_in_order(entries, units) }

  index_bits = Int(u64(items.size).bit_width())
  lower: Level = max(level - (63 - index_bits) / 2, 0)
  entries.parallel_chunks(chunk_size, (done, edit chunk) => {
    invariant every at in 0..min(done, entries.size) {
      is_keyed(entries[at], (old entries)[at], units, level, lower, index_bits)
    }

    add_keys(edit chunk, level, lower, index_bits, items, place, scale)
  })

  spec unsorted = entries
  sort_distinct(edit entries)
  proof sorted_by_keys(entries, unsorted, old entries, units, level, lower, index_bits)
  spec keyed = entries
  bounds = bounds_between_ties(entries, index_bits)
  parallel.parts(edit entries, bounds, (k, edit part) => {
    // The parts before this one are finished, and the rest still have their keys.
    invariant is_done_to(entries, keyed, bounds[k], units, lower, index_bits)

    spec before = entries

    // `claim terminates` can't follow a recursion through a closure unless nothing in it can panic.
    // So this proves what that would need.
    prove 0 <= lower < level

    // allow(may-not-terminate): each nested call is for a lower level, as was just proved.
    sort_ties(edit part, lower, index_bits, items, place, scale)
    proof one_more_part(entries, before, keyed, bounds[k], bounds[k + 1], units, lower, index_bits)
  })
}

// Takes the keys off some sorted entries, and sorts each run that tied.
fn sort_ties<T: Plain>(
  edit entries: [Int],
  lower: Level,
  index_bits: Int,
  items: [T],
  place: pure fn(T) -> Point,
  scale: Scale,
) {
  spec units = units_of(items, place, scale)

  require 0 <= index_bits < 63

  claim is_sorted_from(entries, old entries, units, lower, index_bits)

  var start: Size = 0
  while start < entries.size {
    invariant is_done_to(entries, old entries, start, units, lower, index_bits)
    decreases entries.size - start

    spec before = entries
    end = end_of_ties(entries, start, index_bits)
    prove entries[start..end] == (old entries)[start..end]
    edit run = entries[start..end]
    drop_keys(edit run, index_bits)
    if run.size > 1 and lower > 0 { sort_cell(edit run, lower, items, place, scale) }

    proof one_run(run, (old entries)[start..end], units, lower, index_bits)
    proof one_more_part(entries, before, old entries, start, end, units, lower, index_bits)
    start = end
  }
}

inline fn drop_keys(edit entries: [Int], index_bits: Int) {
  require 0 <= index_bits < 63

  claim entries == indexes_in(old entries, index_bits)

  for edit entry in entries { entry &= (1 << index_bits) - 1 }
}

type Level = Int where 0 <= it <= cells.root_level

simd fn add_keys<T: Plain>(
  edit entries: [Int],
  level: Level,
  lower: Level,
  index_bits: Int,
  items: [T],
  place: pure fn(T) -> Point,
  scale: Scale,
) {
  spec units = units_of(items, place, scale)

  require 0 <= index_bits < 63, items.size <= 1 << index_bits, has_room(level, lower, index_bits)

  claim every at, entry in entries {
    is_keyed(entry, (old entries)[at], units, level, lower, index_bits)
  }

  for at, edit entry in entries {
    invariant entries[at..] == (old entries)[at..]
    invariant every k in 0..at {
      is_keyed(entries[k], (old entries)[k], units, level, lower, index_bits)
    }

    point = place(items[entry])
    key = key_of(scale.to_units(point.x), scale.to_units(point.y), level, lower)
    proof key_fits(scale.to_units(point.x), scale.to_units(point.y), level, lower, index_bits)
    entry = with_key(entry, key, index_bits)
  }
}

// Whether a key for the levels between these two fits in an entry.
fn has_room(level: Level, lower: Level, index_bits: Size) -> Bool {
  lower <= level and 2 * (level - lower) <= 63 - index_bits
}

inline fn with_key(index: Int, key: u64, index_bits: Int) -> Int {
  require 0 <= index_bits < 63

  claim if 0 <= index < 1 << index_bits and key < 1 << (63 - index_bits) {
    index_in(result, index_bits) == index and key_in(result, index_bits) == key
  }

  proof if 0 <= index < 1 << index_bits and key < 1 << (63 - index_bits) {
    entry_holds_both(index, key, index_bits)
  }

  index | Int(key <<% index_bits)
}

// Returns the quarter that a unit is in at each level between these two, in two bits each.
inline fn key_of(x: Coordinate, y: Coordinate, level: Level, lower: Level) -> u64 {
  interleave(halves_of(x, level, lower), halves_of(y, level, lower))
}

// Returns which half a coordinate is in at each level between these two.
inline fn halves_of(coordinate: Coordinate, level: Level, lower: Level) -> u64 {
  (u64(coordinate - cells.root.left) & ((u64(1) << level) - 1)) >> lower
}

inline fn interleave(evens: u64, odds: u64) -> u64 { spread(evens) | (spread(odds) <<% 1) }

// Moves each bit to twice its position.
inline fn spread(number: u64) -> u64 {
  var bits = (number | (number <<% 16)) & 0x0000_ffff_0000_ffff
  bits = (bits | (bits <<% 8)) & 0x00ff_00ff_00ff_00ff
  bits = (bits | (bits <<% 4)) & 0x0f0f_0f0f_0f0f_0f0f
  bits = (bits | (bits <<% 2)) & 0x3333_3333_3333_3333
  (bits | (bits <<% 1)) & 0x5555_5555_5555_5555
}

inline fn end_of_ties(entries: [Int], start: Size, index_bits: Int) -> Size {
  require start < entries.size

  claim start < result <= entries.size and is_between_ties(entries, result, index_bits)
  claim every at in start..result {
    key_in(entries[at], index_bits) == key_in(entries[start], index_bits)
  }

  var end = start + 1
  while end < entries.size and entries[end] >> index_bits == entries[start] >> index_bits {
    end += 1
  }

  end
}

// Cuts sorted entries into parts of about `chunk_size`, without parting any that tie.
fn bounds_between_ties(entries: [Int], index_bits: Int) -> List<Int> {
  claim result.size > 0 and result[0] == 0 and result[result.size - 1] == entries.size
  claim every bound in result { is_between_ties(entries, bound, index_bits) }

  var bounds: List<Int> = [0], end: Size = 0
  while end < entries.size {
    decreases entries.size - end

    end = end_of_ties(entries, min(end + chunk_size, entries.size - 1), index_bits)
    bounds.push(end)
  }

  bounds
}

// Cuts the list at a likely median until there's a part for each of a few cores.
fn sort_distinct(edit entries: [Int], cuts: Size = 3) {
  decreases cuts

  claim terminates
  claim is_permutation(entries, old entries)
  claim entries.sorted((a, b) => a < b)

  if cuts == 0 or entries.size < 2 * chunk_size {
    numbers.sort_ints(edit entries)
    return
  }

  sample = List.filled_by(127, k => entries[k * (entries.size / 127)]).sorted()
  boundary = partition(edit entries, sample[63])
  spec parted = entries
  parallel.parts(edit entries, [0, boundary, entries.size], (k, edit half) => {
    invariant is_permutation(entries[..boundary], parted[..boundary])
    invariant is_permutation(entries[boundary..], parted[boundary..])
    invariant k < 1 or entries[..boundary].sorted((a, b) => a < b)

    // allow(deep-input): each call has one cut fewer.
    sort_distinct(edit half, cuts - 1)
  })
}

// Moves the entries below a pivot before the others, and returns where they end.
fn partition(edit entries: [Int], pivot: Int) -> Size {
  claim result <= entries.size and is_permutation(entries, old entries)
  claim every at, entry in entries { (entry < pivot) == (at < result) }

  var boundary: Size = 0
  for at in 0..entries.size {
    // Swapping every time is faster than a branch that can't be predicted.
    is_below = entries[at] < pivot
    entries.swap(at, boundary)
    boundary += Int(is_below)
  }

  boundary
}

// The claims on `order` are written in these terms.

pub spec fn units_of<T: Plain>(items: [T], place: pure fn(T) -> Point, scale: Scale) -> [Unit] {
  items.map(item => scale.unit_of(place(item)))
}

pub spec fn unit_at(units: [Unit], index: Int) -> Unit { units.get(index) else Unit { x: 0, y: 0 } }

pub spec fn is_in_order(indexes: [Int], units: [Unit]) -> Bool {
  every j in 0..indexes.size {
    every i in 0..j {
      may_precede(unit_at(units, indexes[i]), unit_at(units, indexes[j]))
    }
  }
}

// Whether, in each cell that holds both units, the first isn't in a later quarter than the second.
pub spec fn may_precede(a: Unit, b: Unit) -> Bool {
  opaque

  every level in 0..cells.root_level {
    a.site(level + 1) != b.site(level + 1) or a.site(level).number() <= b.site(level).number()
  }
}
