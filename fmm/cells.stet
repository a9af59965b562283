// The squares that boxes occupy. They're measured in whole units, so that rounding can't affect
// whether two of them touch.
import ./points { Point }

const reach_bits = 60
const reach = 1 << reach_bits

pub type Coordinate = Int where -reach <= it <= reach
pub type Width = Int where 1 <= it <= 2 * reach

// Holds the positions from its left and bottom edges up to, but not including, the other two.
pub data Cell { left: Coordinate, bottom: Coordinate, width: Width }

// A cell at level n is 2^n units wide.
pub const root_level = reach_bits + 1
pub const root = Cell { left: -reach, bottom: -reach, width: 2 * reach }

// Returns the bottom left quarter for 0, and then the bottom right, top left and top right.
pub fn Cell.quarter(self, number: Int) -> Cell {
  require 0 <= number < 4, @width > 1

  half = @width / 2
  left = if number % 2 == 0 { @left } else { @left + half }
  bottom = if number < 2 { @bottom } else { @bottom + half }
  Cell { left, bottom, width: half }
}

// Returns the number of the quarter that a child is.
pub fn Cell.quarter_with(self, child: Cell) -> Size {
  Int(child.left > @left) + 2 * Int(child.bottom > @bottom)
}

// The distance between two cells, along the axis on which they're further apart. It's 0 if they
// share an edge or a corner, and negative if they overlap.
pub fn Cell.gap_to(self, other: Cell) -> Int {
  across = max(other.left - (@left + @width), @left - (other.left + other.width))
  up = max(other.bottom - (@bottom + @width), @bottom - (other.bottom + other.width))
  max(across, up)
}

// Converts between the user's coordinates and whole units. A unit is a power of two, so the edges
// of a cell that holds a point are exact floats, even far from the origin.
pub type Scale { unit: F64, per_unit: F64 }

// Returns the finest scale at which the root holds every coordinate up to this magnitude.
pub fn Scale.covering(magnitude: F64) -> Scale {
  (_, exponent) = magnitude.frexp()
  unit = max(F64(1).ldexp(exponent - reach_bits), F64.smallest_normal())
  Scale { unit, per_unit: 1.0 / unit }
}

pub fn Scale.to_units(self, coordinate: F64) -> Coordinate {
  (coordinate * @per_unit).floor().to_int(-reach, reach - 1)
    else panic("the scale covers every point")
}

pub fn Scale.length(self, units: Int) -> F64 { F64(units) * @unit }

pub fn Scale.corner(self, cell: Cell) -> Point {
  Point { x: @length(cell.left), y: @length(cell.bottom) }
}
