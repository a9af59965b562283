// The hot loops work on rows of numbers, which the compiler keeps in vector registers.

pub const lanes = 8
pub type Row = [F64; lanes]

pub inline fn sum_of_lanes(row: Row) -> F64 {
  var halves = [0.0; 4]
  for k in 0..4 { halves[k] = row[k] + row[k + 4] }
  (halves[0] + halves[2]) + (halves[1] + halves[3])
}

// Returns the sum of each row's lanes, in far fewer steps than one row at a time would take.
pub inline fn sums_of_rows(rows: [Row; lanes]) -> Row {
  low = add_neighbors(add_neighbors(rows[0], rows[1]), add_neighbors(rows[2], rows[3]))
  high = add_neighbors(add_neighbors(rows[4], rows[5]), add_neighbors(rows[6], rows[7]))
  add_neighbors(low, high)
}

inline fn add_neighbors(a: Row, b: Row) -> Row {
  evens = [a[0], a[2], a[4], a[6], b[0], b[2], b[4], b[6]]
  odds = [a[1], a[3], a[5], a[7], b[1], b[3], b[5], b[7]]
  var sums: Row = [0.0; lanes]
  for k in 0..lanes { sums[k] = evens[k] + odds[k] }
  sums
}

// Unlike `max`, this is one instruction. It keeps the first number if the second is NaN.
pub inline fn larger(a: F64, b: F64) -> F64 {
  if b > a { b } else { a }
}

pub inline fn smaller(a: F64, b: F64) -> F64 {
  if b < a { b } else { a }
}

pub inline fn largest_lane(row: Row) -> F64 {
  var halves = [0.0; 4]
  for k in 0..4 { halves[k] = larger(row[k], row[k + 4]) }
  larger(larger(halves[0], halves[2]), larger(halves[1], halves[3]))
}

// Returns the largest magnitude in some whole rows, apart from any NaN.
pub simd fn largest_magnitude(values: [F64]) -> F64 {
  var largest: Row = [0.0; lanes]
  for at in 0..values.size by lanes {
    row = values[at..at + lanes]
    for k in 0..lanes { largest[k] = larger(largest[k], row[k].abs()) }
  }

  largest_lane(largest)
}

// Returns the least value in some whole rows, apart from any NaN.
pub simd fn least(values: [F64]) -> F64 {
  var negated: Row = [-F64.infinity(); lanes]
  for at in 0..values.size by lanes {
    row = values[at..at + lanes]
    for k in 0..lanes { negated[k] = larger(negated[k], -row[k]) }
  }

  -largest_lane(negated)
}
