// The points that a user passes in.

pub data Point { x: F64, y: F64 }
pub data Source { x: F64, y: F64, strength: F64 }
pub data Reading { x: F64, y: F64, weight: F64, value: F64 }

// Past this, the distance across a box that holds all the points could overflow.
pub const max_coordinate = 1e300

pub fn Point.is_valid(self) -> Bool { @x.abs() <= max_coordinate and @y.abs() <= max_coordinate }

pub fn Point.plus(self, other: Point) -> Point { Point { x: @x + other.x, y: @y + other.y } }

pub fn Point.minus(self, other: Point) -> Point { Point { x: @x - other.x, y: @y - other.y } }

pub fn Point.times(self, factor: F64) -> Point { Point { x: factor * @x, y: factor * @y } }

// A kernel could tell -0 from 0, and a pile of points at one place can't, so it's never given a -0.
// Adding 0 turns -0 into 0, and no difference is -0 unless its first term is.
pub inline fn Point.without_minus_zero(self) -> Point { Point { x: @x + 0.0, y: @y + 0.0 } }

// The distance from (0, 0), along the axis on which it's further.
pub fn Point.reach(self) -> F64 { max(@x.abs(), @y.abs()) }

pub fn Source.position(self) -> Point { Point { x: @x, y: @y } }

pub fn Source.is_valid(self) -> Bool { @position().is_valid() and @strength.is_finite() }

// Past this, the distance between two values could overflow.
const max_value = 1e300

pub fn Reading.position(self) -> Point { Point { x: @x, y: @y } }

pub fn Reading.is_valid(self) -> Bool {
  @position().is_valid() and @weight >= 0.0 and @weight.is_finite() and @value.abs() <= max_value
}
