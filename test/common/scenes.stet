// The maps that the scripts on blends share.
import multipole { Point, Reading }

// Two squares that are 0.1 wide, with values from 10 to 30.
pub fn towns(side: Size) -> List<Reading> {
  List.filled_by(2 * side * side, k => {
    (i, j) = (F64(k / 2 % side), F64(k / 2 / side))
    (x, y, per_value) = (i / F64(10 * side), j / F64(10 * side), F64(side / 10))
    if k % 2 == 0 {
      Reading { x: 0.2 + x, y: 0.2 + y, weight: 1.0, value: 10.0 + i / per_value }
    } else {
      Reading { x: 0.7 + x, y: 0.6 + y, weight: 1.0, value: 30.0 - j / per_value }
    }
  })
}

// What a blend of the towns may miss by: the default tolerance, times the spread of their values.
pub const allowed = 0.00002

pub fn pixels(side: Size) -> List<Point> {
  List.filled_by(side * side, k => {
    Point { x: F64(k % side) / F64(side), y: F64(k / side) / F64(side) }
  })
}
