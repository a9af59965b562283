// The smallest rectangle that holds some points, or some displacements.
import parallel
import ./points { Point }

pub data Bounds { low: Point, high: Point }

// With no items, it holds just (0, 0).
pub fn Bounds.of<T: Plain>(items: [T], place: pure fn(T) -> Point) -> Bounds {
  first = if items.is_empty() { Point { x: 0.0, y: 0.0 } } else { place(items[0]) }
  parallel.reduce(
    items,
    Bounds { low: first, high: first },
    (bounds, item) => bounds.joined(Bounds { low: place(item), high: place(item) }),
    (a, b) => a.joined(b),
  )
}

fn Bounds.joined(self, other: Bounds) -> Bounds {
  Bounds {
    low: Point { x: min(@low.x, other.low.x), y: min(@low.y, other.low.y) },
    high: Point { x: max(@high.x, other.high.x), y: max(@high.y, other.high.y) },
  }
}

// Returns the bounds of the displacements that lead from one rectangle to another.
pub fn Bounds.between(from: Bounds, to: Bounds) -> Bounds {
  Bounds { low: to.low.minus(from.high), high: to.high.minus(from.low) }
}

pub fn Bounds.nearest_to(self, place: Point) -> Point {
  Point { x: place.x.clamp(@low.x, @high.x), y: place.y.clamp(@low.y, @high.y) }
}

// The largest size of a coordinate.
pub fn Bounds.reach(self) -> F64 { max(@low.reach(), @high.reach()) }
