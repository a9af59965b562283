// Sorts points along a Z-shaped curve, which finishes each quarter of a cell before it starts on
// the next. So the points in any cell, of any size, end up next to each other.
import parallel
import sorted/numbers
import ./cells { Coordinate, Scale }
import ./points { Point }

// Lists shorter than this aren't worth sharing among cores.
const chunk_size = 4096

// Returns the positions of the items in the list, in the order that the curve visits them. Items
// in the same unit keep their order.
pub fn order<T: Plain>(items: [T], place: pure fn(T) -> Point, scale: Scale) -> List<Int> {
  claim result.size == items.size
  tested claim result.sorted() == List.filled_by(items.size, index => index)

  var entries = parallel.filled_by(items.size, index => index)
  sort_cell(edit entries, cells.root_level, items, place, scale)
  entries
}

// Sorts the indexes of items that share a cell of width 2^level.
//
// Plain integers sort fastest, so each index borrows its unused top bits for the next few turns of
// the curve. Any that tie are in one smaller cell, which is then sorted in the same way.
fn sort_cell<T: Plain>(
  edit entries: [Int],
  level: Level,
  items: [T],
  place: pure fn(T) -> Point,
  scale: Scale,
) {
  index_bits = Int(u64(items.size).bit_width())
  lower: Level = max(level - (63 - index_bits) / 2, 0)
  entries.parallel_chunks(chunk_size, (_, edit chunk) => {
    add_keys(edit chunk, level, lower, index_bits, items, place, scale)
  })

  sort_distinct(edit entries)
  parallel.parts(edit entries, bounds_between_ties(entries, index_bits), (_, edit part) => {
    var start: Size = 0
    while start < part.size {
      decreases part.size - start

      end = end_of_ties(part, start, index_bits)
      for edit entry in part[start..end] { entry &= (1 << index_bits) - 1 }
      if end - start > 1 and lower > 0 {
        // allow(may-not-terminate): a list has under 2^56 items, so each call goes down 3 levels or more.
        sort_cell(edit part[start..end], lower, items, place, scale)
      }

      start = end
    }
  })
}

type Level = Int where 0 <= it <= cells.root_level

simd fn add_keys<T: Plain>(
  edit entries: [Int],
  level: Level,
  lower: Level,
  index_bits: Int,
  items: [T],
  place: pure fn(T) -> Point,
  scale: Scale,
) {
  require 0 <= index_bits < 63

  for edit entry in entries {
    point = place(items[entry])
    across = turns(scale.to_units(point.x), level, lower)
    up = turns(scale.to_units(point.y), level, lower)
    entry |= Int((across | (up <<% 1)) <<% index_bits)
  }
}

// Returns which half a coordinate is in at each level between these two, in every other bit.
inline fn turns(coordinate: Coordinate, level: Level, lower: Level) -> u64 {
  var bits = (u64(coordinate - cells.root.left) & ((u64(1) << level) - 1)) >> lower
  bits = (bits | (bits <<% 16)) & 0x0000_ffff_0000_ffff
  bits = (bits | (bits <<% 8)) & 0x00ff_00ff_00ff_00ff
  bits = (bits | (bits <<% 4)) & 0x0f0f_0f0f_0f0f_0f0f
  bits = (bits | (bits <<% 2)) & 0x3333_3333_3333_3333
  (bits | (bits <<% 1)) & 0x5555_5555_5555_5555
}

inline fn end_of_ties(entries: [Int], start: Size, index_bits: Int) -> Size {
  require start < entries.size

  claim start < result <= entries.size

  var end = start + 1
  while end < entries.size and entries[end] >> index_bits == entries[start] >> index_bits {
    end += 1
  }

  end
}

// Cuts sorted entries into parts of about `chunk_size`, without parting any that tie.
fn bounds_between_ties(entries: [Int], index_bits: Int) -> List<Int> {
  var bounds: List<Int> = [0], end: Size = 0
  while end < entries.size {
    decreases entries.size - end

    end = end_of_ties(entries, min(end + chunk_size, entries.size - 1), index_bits)
    bounds.push(end)
  }

  bounds
}

// Cuts the list at a likely median until there's a part for each of a few cores.
fn sort_distinct(edit entries: [Int], cuts: Size = 3) {
  if cuts == 0 or entries.size < 2 * chunk_size {
    numbers.sort_ints(edit entries)
    return
  }

  sample = List.filled_by(127, k => entries[k * (entries.size / 127)]).sorted()
  boundary = partition(edit entries, sample[63])
  parallel.parts(edit entries, [0, boundary, entries.size], (_, edit half) => {
    // allow(may-not-terminate): each call has one cut fewer.
    sort_distinct(edit half, cuts - 1)
  })
}

// Moves the entries below a pivot before the others, and returns where they end.
fn partition(edit entries: [Int], pivot: Int) -> Size {
  var boundary: Size = 0
  for at in 0..entries.size {
    // Swapping every time is faster than a branch that can't be predicted.
    is_below = entries[at] < pivot
    entries.swap(at, boundary)
    boundary += Int(is_below)
  }

  boundary
}
