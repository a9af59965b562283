// Sorts points along a Z-shaped curve, which finishes each quarter of a cell before it starts on
// the next. So the points in any cell, of any size, end up next to each other.
part proofs/curve

import parallel
import sorted/numbers
import ./cells { Coordinate, Scale }
import ./points { Point }

// Lists shorter than this aren't worth sharing among cores.
const chunk_size = 4096

// Returns the positions of the items in the list, in the order that the curve visits them. Items
// in the same unit keep their order.
pub fn order<T: Plain>(items: [T], place: pure fn(T) -> Point, scale: Scale) -> List<Int> {
  claim result.size == items.size and is_permutation(result, range_list(0, items.size))

  var entries = parallel.filled_by(items.size, index => index)
  sort_cell(edit entries, cells.root_level, proof_only(cells.root_level + 1), items, place, scale)
  entries
}

// Sorts the indexes of items that share a cell of width 2^level.
//
// Plain integers sort fastest, so each index borrows its unused top bits for the next few turns of
// the curve. Any that tie are in one smaller cell, which is then sorted in the same way.
fn sort_cell<T: Plain>(
  edit entries: [Int],
  level: Level,
  outer_level: ProofOnly<Int>,
  items: [T],
  place: pure fn(T) -> Point,
  scale: Scale,
) {
  // So the recursion ends. `claim terminates` can't follow one through a parallel loop, unless
  // nothing in it can panic.
  proved require 0 < level < outer_level

  claim is_permutation(entries, old entries)

  index_bits = Int(u64(items.size).bit_width())
  lower: Level = max(level - (63 - index_bits) / 2, 0)
  entries.parallel_chunks(chunk_size, (done, edit chunk) => {
    invariant every at in 0..min(done, entries.size) {
      index_in(entries[at], index_bits) == (old entries)[at]
    }

    add_keys(edit chunk, level, lower, index_bits, items, place, scale)
  })

  prove indexes_in(entries, index_bits) == old entries
  spec unsorted = entries
  sort_distinct(edit entries)
  proof permutation_map(entries, unsorted, entry => index_in(entry, index_bits))
  spec keyed = entries
  bounds = bounds_between_ties(entries, index_bits)
  parallel.parts(edit entries, bounds, (k, edit part) => {
    invariant is_done_to(entries, keyed, bounds[k], index_bits)

    spec before = entries

    // allow(may-not-terminate): each nested call is proved to be for a lower level.
    sort_ties(edit part, level, lower, index_bits, items, place, scale)
    proof one_more_part(entries, before, keyed, bounds[k], bounds[k + 1], index_bits)
  })
}

// Takes the keys off some sorted entries, and sorts each run that tied.
fn sort_ties<T: Plain>(
  edit entries: [Int],
  level: Level,
  lower: Level,
  index_bits: Int,
  items: [T],
  place: pure fn(T) -> Point,
  scale: Scale,
) {
  require 0 <= index_bits < 63
  proved require lower < level

  claim is_permutation(entries, indexes_in(old entries, index_bits))

  var start: Size = 0
  while start < entries.size {
    invariant is_done_to(entries, old entries, start, index_bits)
    decreases entries.size - start

    spec before = entries
    end = end_of_ties(entries, start, index_bits)
    prove entries[start..end] == (old entries)[start..end]
    edit run = entries[start..end]
    drop_keys(edit run, index_bits)
    if run.size > 1 and lower > 0 {
      sort_cell(edit run, lower, proof_only(level), items, place, scale)
    }

    prove is_permutation(run, indexes_in((old entries)[start..end], index_bits))
    proof one_more_part(entries, before, old entries, start, end, index_bits)
    start = end
  }
}

inline fn drop_keys(edit entries: [Int], index_bits: Int) {
  require 0 <= index_bits < 63

  claim entries == indexes_in(old entries, index_bits)

  for edit entry in entries { entry &= (1 << index_bits) - 1 }
}

type Level = Int where 0 <= it <= cells.root_level

simd fn add_keys<T: Plain>(
  edit entries: [Int],
  level: Level,
  lower: Level,
  index_bits: Int,
  items: [T],
  place: pure fn(T) -> Point,
  scale: Scale,
) {
  require 0 <= index_bits < 63
  proved require items.size <= 1 << index_bits

  claim every at, entry in entries { index_in(entry, index_bits) == (old entries)[at] }

  for at, edit entry in entries {
    invariant entries[at..] == (old entries)[at..]
    invariant every k in 0..at { index_in(entries[k], index_bits) == (old entries)[k] }

    point = place(items[entry])
    across = turns(scale.to_units(point.x), level, lower)
    up = turns(scale.to_units(point.y), level, lower)
    entry = with_key(entry, across | (up <<% 1), index_bits)
  }
}

inline fn with_key(index: Int, key: u64, index_bits: Int) -> Int {
  require 0 <= index_bits < 63
  proved require 0 <= index < 1 << index_bits

  claim index_in(result, index_bits) == index

  index | Int(key <<% index_bits)
}

// Returns which half a coordinate is in at each level between these two, in every other bit.
inline fn turns(coordinate: Coordinate, level: Level, lower: Level) -> u64 {
  var bits = (u64(coordinate - cells.root.left) & ((u64(1) << level) - 1)) >> lower
  bits = (bits | (bits <<% 16)) & 0x0000_ffff_0000_ffff
  bits = (bits | (bits <<% 8)) & 0x00ff_00ff_00ff_00ff
  bits = (bits | (bits <<% 4)) & 0x0f0f_0f0f_0f0f_0f0f
  bits = (bits | (bits <<% 2)) & 0x3333_3333_3333_3333
  (bits | (bits <<% 1)) & 0x5555_5555_5555_5555
}

inline fn end_of_ties(entries: [Int], start: Size, index_bits: Int) -> Size {
  require start < entries.size

  claim start < result <= entries.size

  var end = start + 1
  while end < entries.size and entries[end] >> index_bits == entries[start] >> index_bits {
    end += 1
  }

  end
}

// Cuts sorted entries into parts of about `chunk_size`, without parting any that tie.
fn bounds_between_ties(entries: [Int], index_bits: Int) -> List<Int> {
  claim result.size > 0 and result[0] == 0 and result[result.size - 1] == entries.size

  var bounds: List<Int> = [0], end: Size = 0
  while end < entries.size {
    decreases entries.size - end

    end = end_of_ties(entries, min(end + chunk_size, entries.size - 1), index_bits)
    bounds.push(end)
  }

  bounds
}

// Cuts the list at a likely median until there's a part for each of a few cores.
fn sort_distinct(edit entries: [Int], cuts: Size = 3) {
  decreases cuts

  claim terminates
  claim is_permutation(entries, old entries)
  claim entries.sorted((a, b) => a < b)

  if cuts == 0 or entries.size < 2 * chunk_size {
    numbers.sort_ints(edit entries)
    return
  }

  sample = List.filled_by(127, k => entries[k * (entries.size / 127)]).sorted()
  boundary = partition(edit entries, sample[63])
  spec parted = entries
  parallel.parts(edit entries, [0, boundary, entries.size], (k, edit half) => {
    invariant entries.size == parted.size
    invariant is_permutation(entries[..boundary], parted[..boundary])
    invariant is_permutation(entries[boundary..], parted[boundary..])
    invariant k < 1 or entries[..boundary].sorted((a, b) => a < b)
    invariant k < 2 or entries[boundary..].sorted((a, b) => a < b)

    // allow(deep-input): each call has one cut fewer.
    sort_distinct(edit half, cuts - 1)
  })
}

// Moves the entries below a pivot before the others, and returns where they end.
fn partition(edit entries: [Int], pivot: Int) -> Size {
  claim result <= entries.size and is_permutation(entries, old entries)
  claim every at, entry in entries { (entry < pivot) == (at < result) }

  var boundary: Size = 0
  for at in 0..entries.size {
    invariant boundary <= at and is_permutation(entries, old entries)
    invariant every k in 0..at { (entries[k] < pivot) == (k < boundary) }

    // Swapping every time is faster than a branch that can't be predicted.
    is_below = entries[at] < pivot
    entries.swap(at, boundary)
    boundary += Int(is_below)
  }

  boundary
}
