// The hot loops work on rows of numbers, which the compiler keeps in vector registers.

pub const lanes = 8
pub type Row = [F64; lanes]

pub inline fn sum_of_lanes(row: Row) -> F64 {
  var halves = [0.0; 4]
  for k in 0..4 { halves[k] = row[k] + row[k + 4] }
  (halves[0] + halves[2]) + (halves[1] + halves[3])
}
