// Why the sort keeps every index.
part of curve

// The index that's left in an entry once its key is taken off.
spec fn index_in(entry: Int, index_bits: Int) -> Int {
  opaque

  if 0 <= index_bits < 63 and Int.min_value() <= entry <= Int.max_value() {
    entry & ((1 << index_bits) - 1)
  } else {
    0
  }
}

spec fn indexes_in(entries: [Int], index_bits: Int) -> [Int] {
  entries.map(entry => index_in(entry, index_bits))
}

// Whether the entries before `end` have been reordered and have lost their keys, and the rest are
// as they were.
spec fn is_done_to(entries: [Int], keyed: [Int], end: Int, index_bits: Int) -> Bool {
  opaque

  0 <= end <= keyed.size
    and entries.size == keyed.size
    and entries[end..] == keyed[end..]
    and is_permutation(entries[..end], indexes_in(keyed[..end], index_bits))
}

proof fn one_more_part(
  now: [Int],
  before: [Int],
  keyed: [Int],
  start: Int,
  end: Int,
  index_bits: Int,
) {
  require is_done_to(before, keyed, start, index_bits), start <= end <= keyed.size
  require now.size == before.size, now[..start] == before[..start], now[end..] == before[end..]
  require is_permutation(now[start..end], indexes_in(keyed[start..end], index_bits))
  claim is_done_to(now, keyed, end, index_bits)

  prove now[..end] == before[..start] + now[start..end]
  prove indexes_in(keyed[..end], index_bits)
    == indexes_in(keyed[..start], index_bits) + indexes_in(keyed[start..end], index_bits)
}
