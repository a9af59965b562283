// Applies one matrix between many pairs of grids, using only as much of it as matters.
import ./rows { Row, lanes }

// A band gives one row of outputs. It has a row of weights for each input, and may stop early if
// the rest are too small to matter.
pub type Band = List<Row>
pub data Matrix { bands: List<Band> }

// The part to use of two neighboring bands, which are applied together so that they share their
// loads. Both use the inputs in start..middle, and the first goes on to `end`.
pub data Cut { start: Size, middle: Size, end: Size } where start <= middle <= end

// Where a source's numbers begin among the inputs, and a target's among the outputs.
pub data Pair { target: u32, source: u32 }

// Adds the matrix's product with each pair's source to its target. Bands past the cuts are left
// out.
pub fn Matrix.apply(self, cuts: [Cut], pairs: [Pair], inputs: [F64], edit outputs: [F64]) {
  multiply<F64, lanes>(@bands, cuts, pairs, inputs, edit outputs)
}

// Does the same for bands of any kind of float, with `width` lanes in a row.
pub simd fn multiply<T: Float, width>(
  bands: [List<[T; width]>],
  cuts: [Cut],
  pairs: [Pair],
  inputs: [T],
  edit outputs: [T],
) {
  if pairs.is_empty() { return }
  for number, cut in cuts {
    low = bands[2 * number][cut.start..cut.end]
    high = if cut.middle > cut.start {
      bands[2 * number + 1][cut.start..cut.middle]
    } else {
      low[..0]
    }

    from = inputs[cut.start..]
    edit to = outputs[2 * number * width..]
    var at: Size = 0
    while at + 8 <= pairs.size {
      apply_bands<T, width, 8>(low, high, pairs[at..at + 8], from, edit to)
      at += 8
    }

    if at + 4 <= pairs.size {
      apply_bands<T, width, 4>(low, high, pairs[at..at + 4], from, edit to)
      at += 4
    }

    if at + 2 <= pairs.size {
      apply_bands<T, width, 2>(low, high, pairs[at..at + 2], from, edit to)
      at += 2
    }

    if at < pairs.size {
      apply_bands<T, width, 1>(low, high, pairs[at..at + 1], from, edit to)
    }
  }
}

// Copies the part of another matrix that's within some cuts. Each entry is multiplied by its
// input's sign, its output's and one more.
pub simd fn Matrix.copy_with_signs(edit self, from: Matrix, cuts: [Cut], signs: [F64], sign: F64) {
  @bands.grow_to(2 * cuts.size, [])
  for band in 0..2 * cuts.size {
    size = if band % 2 == 0 { cuts[band / 2].end } else { cuts[band / 2].middle }
    if size == 0 { continue }
    @bands[band].grow_to(size, [0.0; lanes])
    var factors: Row = [0.0; lanes]
    for k in 0..lanes { factors[k] = sign * signs[band * lanes + k] }
    (rows, input_signs) = (from.bands[band][..size], signs[..size])
    for j, edit row in @bands[band][..size] {
      for k in 0..lanes { row[k] = rows[j][k] * (factors[k] * input_signs[j]) }
    }
  }
}

inline fn apply_bands<T: Float, width, n>(
  low: [[T; width]],
  high: [[T; width]],
  pairs: [Pair],
  inputs: [T],
  edit outputs: [T],
) {
  require pairs.size == n, high.size <= low.size

  var sources = [inputs_of(inputs, pairs[0], low.size); n]
  for p in 1..n { sources[p] = inputs_of(inputs, pairs[p], low.size) }
  var low_sums: [[T; width]; n] = [[T(0); width]; n]
  if not high.is_empty() {
    var high_sums: [[T; width]; n] = [[T(0); width]; n]
    for j in 0..high.size {
      for p in 0..n {
        input = sources[p][j]
        for k in 0..width { low_sums[p][k] = low[j][k].mul_add(input, low_sums[p][k]) }
        for k in 0..width { high_sums[p][k] = high[j][k].mul_add(input, high_sums[p][k]) }
      }
    }

    for p in 0..n {
      add_row(edit outputs, Int(pairs[p].target) + width, high_sums[p])
    }
  }

  for j in high.size..low.size {
    for p in 0..n {
      input = sources[p][j]
      for k in 0..width { low_sums[p][k] = low[j][k].mul_add(input, low_sums[p][k]) }
    }
  }

  for p in 0..n { add_row(edit outputs, pairs[p].target, low_sums[p]) }
}

inline fn inputs_of<T: Float>(inputs: [T], pair: Pair, count: Size) -> [T] {
  inputs[pair.source..Int(pair.source) + count]
}

inline fn add_row<T: Float, width>(edit values: [T], at: Size, row: [T; width]) {
  edit part = values[at..at + width]
  for k in 0..width { part[k] += row[k] }
}
