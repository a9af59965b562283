// The squares that boxes occupy. They're measured in whole units, so that rounding can't affect
// whether two of them touch.
part proofs/cells

import ./points { Point }

const reach_bits = 60
const reach = 1 << reach_bits

pub type Coordinate = Int where -reach <= it <= reach
pub type Width = Int where 1 <= it <= 2 * reach

// Holds the positions from its left and bottom edges up to, but not including, the other two.
pub data Cell { left: Coordinate, bottom: Coordinate, width: Width }

// A cell at level n is 2^n units wide.
pub const root_level = reach_bits + 1
pub const root = Cell { left: -reach, bottom: -reach, width: 2 * reach }

// Returns the bottom left quarter for 0, and then the bottom right, top left and top right.
pub fn Cell.quarter(self, number: Int) -> Cell {
  require 0 <= number < 4, @width > 1

  half = @width / 2
  left = if number % 2 == 0 { @left } else { @left + half }
  bottom = if number < 2 { @bottom } else { @bottom + half }
  Cell { left, bottom, width: half }
}

// Returns the number of the quarter that a child is.
pub fn Cell.quarter_with(self, child: Cell) -> Size {
  Int(child.left > @left) + 2 * Int(child.bottom > @bottom)
}

// The distance between two cells, along the axis on which they're further apart. It's 0 if they
// share an edge or a corner, and negative if they overlap.
pub fn Cell.gap_to(self, other: Cell) -> Int {
  across = max(other.left - (@left + @width), @left - (other.left + other.width))
  up = max(other.bottom - (@bottom + @width), @bottom - (other.bottom + other.width))
  max(across, up)
}

// Converts between the user's coordinates and whole units. A unit is a power of two, so the edges
// of a cell that holds a point are exact floats, even far from the origin.
pub type Scale { unit: F64, per_unit: F64 }

// Returns the finest scale at which the root holds every coordinate up to this magnitude.
pub fn Scale.covering(magnitude: F64) -> Scale {
  (_, exponent) = magnitude.frexp()
  unit = max(F64(1).ldexp(exponent - reach_bits), F64.smallest_normal())
  Scale { unit, per_unit: 1.0 / unit }
}

pub fn Scale.to_units(self, coordinate: F64) -> Coordinate {
  claim result == @units_in(coordinate)

  (coordinate * @per_unit).floor().to_int(-reach, reach - 1)
    else panic("the scale covers every point")
}

// Returns the smallest cell that holds a point.
pub fn Scale.cell_at(self, point: Point) -> Cell {
  Cell { left: @to_units(point.x), bottom: @to_units(point.y), width: 1 }
}

pub fn Scale.length(self, units: Int) -> F64 { F64(units) * @unit }

pub fn Scale.corner(self, cell: Cell) -> Point {
  Point { x: @length(cell.left), y: @length(cell.bottom) }
}

// Claims about cells are written in the terms below.

// A square among all those that are 2^level units wide, counted from the root's bottom left.
pub spec data Site { level: Int, column: Int, row: Int }

// They're numbered as a cell's quarters are.
pub spec fn Site.quarter(self, number: Int) -> Site {
  Site { level: @level - 1, column: 2 * @column + number % 2, row: 2 * @row + number / 2 }
}

pub spec fn Site.parent(self) -> Site {
  Site { level: @level + 1, column: @column.floor_div(2), row: @row.floor_div(2) }
}

// Whether two sites of one level touch, or are the same.
pub spec fn Site.is_near(self, other: Site) -> Bool {
  -1 <= @column - other.column <= 1 and -1 <= @row - other.row <= 1
}

// Which of its parent's quarters a site is.
pub spec fn Site.number(self) -> Int { @column % 2 + 2 * (@row % 2) }

// A position, rounded down to whole units.
pub spec data Unit { x: Coordinate, y: Coordinate }

pub spec fn Scale.unit_of(self, point: Point) -> Unit {
  Unit { x: @units_in(point.x), y: @units_in(point.y) }
}

// This is 0 where `to_units` would panic.
pub spec fn Scale.units_in(self, coordinate: F64) -> Coordinate {
  opaque

  claim result < reach

  (coordinate * @per_unit).floor().to_int(-reach, reach - 1) else 0
}

pub spec fn Cell.holds(self, unit: Unit) -> Bool {
  @left <= unit.x < @left + @width and @bottom <= unit.y < @bottom + @width
}

pub spec fn Unit.site(self, level: Int) -> Site {
  Site { level, column: line_of(@x, level), row: line_of(@y, level) }
}

// The column or the row that a coordinate is in.
pub spec fn line_of(coordinate: Coordinate, level: Int) -> Int {
  opaque

  claim result >= 0 and (level < root_level or result == 0 or coordinate == reach)

  if 0 <= level <= root_level { (coordinate + reach) >> level } else { 0 }
}

// Whether a cell is the square at a site, inside the root.
pub spec fn Cell.is_at(self, site: Site) -> Bool {
  opaque

  0 <= site.level <= root_level
    and @width == 1 << site.level
    and @left == root.left + site.column * @width
    and @bottom == root.bottom + site.row * @width
    and @left + @width <= reach
    and @bottom + @width <= reach
}

// Only a cell that's made by quartering the root is at its own site.
pub spec fn Cell.site(self) -> Site {
  opaque

  Unit { x: @left, y: @bottom }.site(log2(@width))
}

spec fn log2(number: Int) -> Int {
  if number <= 1 { 0 } else { 1 + log2(number / 2) }
}
