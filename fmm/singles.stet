// Multiplies the small entries of a transfer in single precision, which does twice as many at once.
// Rounding such an entry loses less than leaving out a negligible one does.
import ./matrix { Cut, Matrix, Pair }
import ./rows { Row, lanes }

// An entry is small if it's within this factor of being negligible.
pub const reach = 2_000_000.0

// A row of singles gives as many outputs as two rows of doubles.
pub const wide = 2 * lanes

// One level's moments and coefficients as singles, laid out as its doubles are. Singles have a
// small range, so moments are held in units of the heaviest box, and entries in units of a
// negligible one.
pub type Singles {
  heaviest: F64,
  moments: List<F32>,
  coefficients: List<F32>,
  bands: List<List<[F32; wide]>> = [],
  cuts: List<Cut> = [],
}

// Whether a unit can be multiplied by another, or divided by, with no risk.
pub fn is_moderate(unit: F64) -> Bool { 1e-100 < unit < 1e100 }

// Returns none if the boxes' weights are too far apart for singles to hold them all.
pub simd fn Singles.new(moments: [F64], weights: [F64], coefficient_count: Size) -> Singles? {
  heaviest = weights.max() else 0.0
  if not is_moderate(heaviest) or weights.any(weight => 0.0 < weight < 1e-12 * heaviest) {
    return none
  }

  var singles = List.filled(moments.size, F32(0))
  factor = 1.0 / heaviest
  for k, moment in moments { singles[k] = F32(moment * factor) }
  Singles { heaviest, moments: singles, coefficients: List.filled(coefficient_count, F32(0)) }
}

// Takes in the entries of a matrix that are within `cuts` but not within `large`. Each is
// multiplied by its input's sign, its output's and a factor.
pub simd fn Singles.load(
  edit self,
  from: Matrix,
  cuts: [Cut],
  large: [Cut],
  signs: [F64],
  factor: F64,
) {
  @bands.grow_to(cuts.size, [])
  for number, cut in cuts {
    skipped = large.get(number) else Cut { start: 0, middle: 0, end: 0 }
    @bands[number].grow_to(cut.end, [F32(0); wide])
    edit rows = @bands[number][..cut.end]
    load_half<0>(edit rows, from, 2 * number, skipped.end, cut.end, signs, factor)
    load_half<lanes>(edit rows, from, 2 * number + 1, skipped.middle, cut.middle, signs, factor)
  }

  @cuts.clear()
  for number in 0..cuts.size by 2 {
    @cuts.push(Cut { start: 0, middle: cuts.get(number + 1)?.end else 0, end: cuts[number].end })
  }
}

inline fn load_half<first>(
  edit rows: [[F32; wide]],
  from: Matrix,
  band: Size,
  start: Size,
  end: Size,
  signs: [F64],
  factor: F64,
) {
  for edit row in rows[..start] {
    for k in 0..lanes { row[first + k] = 0.0 }
  }

  for edit row in rows[end..] {
    for k in 0..lanes { row[first + k] = 0.0 }
  }

  if start == end { return }
  var factors: Row = [0.0; lanes]
  for k in 0..lanes { factors[k] = factor * signs[band * lanes + k] }
  (entries, input_signs) = (from.bands[band][start..end], signs[start..end])
  for j, edit row in rows[start..end] {
    for k in 0..lanes {
      row[first + k] = F32(entries[j][k] * (factors[k] * input_signs[j]))
    }
  }
}

// Applies the entries that were last loaded.
pub fn Singles.apply(edit self, pairs: [Pair]) {
  matrix.multiply<F32, wide>(@bands, @cuts, pairs, @moments, edit @coefficients)
}

// Adds the singles from `start` on to some doubles.
pub simd fn Singles.add_to(self, start: Size, negligible: F64, edit coefficients: [F64]) {
  unit = negligible * @heaviest
  for at in 0..coefficients.size by lanes {
    singles = @coefficients[start + at..][..lanes]
    edit row = coefficients[at..at + lanes]
    for k in 0..lanes { row[k] += unit * F64(singles[k]) }
  }
}
