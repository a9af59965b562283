// Finds the narrow peaks that a kernel has away from (0, 0), as one that wraps around the world
// does. A large box's grid can have no node on such a peak, and then shows no sign of it.
import parallel
import ./bounds { Bounds }
import ./points { Point }
import ./rows { larger }

// The scan cuts the pairs' displacements into this many steps each way.
const steps = 128

// A kernel that wraps around both ways has this many. Each one slows a blend down.
const most_peaks = 8

// Two climbs that end within this share of a step are taken to have found one peak. It's far more
// than a climb misses its top by, and far less than the gap between peaks that a scan can tell
// apart.
const same_peak_share = 0.1

// Returns the displacements of the narrow peaks that show highest in a scan.
pub fn find(displacements: Bounds, kernel: pure fn(F64, F64) -> F64) -> List<Point> {
  Bounds { low, high } = displacements
  step = Point { x: (high.x - low.x) / F64(steps), y: (high.y - low.y) / F64(steps) }
  (xs, ys) = (lines_from(low.x, step.x), lines_from(low.y, step.y))
  heights = parallel.map(ys, y => xs.map(x => height_at(Point { x, y }, kernel)))
  var tops = List<Point>()
  for row, y in ys {
    for column, x in xs {
      if is_top(heights, row, column) { tops.push(Point { x, y }) }
    }
  }

  // Some tops lead to the same peak, or to (0, 0).
  tops.sort_by(top => -height_at(top, kernel))
  var peaks = List<Point>()
  for top in tops.first_items(4 * most_peaks) {
    peak = climb(top, step, displacements, kernel)
    is_known = peaks.any(other => other.minus(peak).reach() < same_peak_share * step.reach())
    if not is_known and is_narrow(peak, kernel) and not is_on_ring(peak, kernel) {
      peaks.push(peak)
    }
  }

  peaks.truncate(most_peaks)
  peaks
}

// The line that's closest to an axis is moved onto it, since that's where most peaks are.
fn lines_from(low: F64, step: F64) -> List<F64> {
  List.filled_by(steps + 1, k => {
    line = low + F64(k) * step
    if line.abs() <= 0.5 * step { 0.0 } else { line }
  })
}

// It doesn't ask about (0, 0), which a sum's kernel needn't allow. A NaN has no height.
pub fn height_at(place: Point, kernel: pure fn(F64, F64) -> F64) -> F64 {
  if place.reach() == 0.0 { return 0.0 }
  Point { x, y } = place.without_minus_zero()
  larger(0.0, kernel(x, y).abs())
}

// Whether no neighbor is higher. A tie goes to the earlier one, so that a plateau has few tops.
fn is_top(heights: [List<F64>], row: Size, column: Size) -> Bool {
  height = heights[row][column]
  for up in max(row - 1, 0)..=min(row + 1, steps) {
    for across in max(column - 1, 0)..=min(column + 1, steps) {
      other = heights[up][across]
      if other > height or (other == height and (up, across) < (row, column)) { return false }
    }
  }

  height > 0.0
}

// A climb takes 20 rounds to halve its step to a millionth, and usually a few moves between those.
// This leaves ample room for that, and stops one that would crawl along a thin ridge.
const most_rounds = 200

// Returns the top of the hill that a place is on, within some bounds. It steps to the highest of
// eight neighbors, or halves its step if none is higher.
pub fn climb(start: Point, step: Point, bounds: Bounds, kernel: pure fn(F64, F64) -> F64) -> Point {
  var top = start, highest = height_at(start, kernel), share = 1.0
  for _ in 0..most_rounds {
    from = top
    for k in 0..9 {
      (across, up) = (F64(k % 3 - 1) * share * step.x, F64(k / 3 - 1) * share * step.y)
      place = bounds.nearest_to(from.plus(Point { x: across, y: up }))
      if place == from { continue }
      found = height_at(place, kernel)
      if found > highest { (top, highest) = (place, found) }
    }

    if top == from { share *= 0.5 }
    if share < 1e-6 { break }
  }

  top
}

// A peak is narrow if it has mostly died away within this share of its distance from (0, 0).
pub const narrow_share = 0.125

// Two heights that differ by less than this share may only differ by rounding.
const noise = 1e-9

// Whether a peak breaks the kernel's trend on the way out to it.
fn is_narrow(peak: Point, kernel: pure fn(F64, F64) -> F64) -> Bool {
  near = height_at(peak.times(1.0 - narrow_share), kernel)
  trend = near - height_at(peak.times(1.0 - 2.0 * narrow_share), kernel)
  (height_at(peak, kernel) - (near + trend)).abs() > trend.abs() + noise * near
}

// A few places on a ring around (0, 0) can't stand for all of it, and would only cost time.
fn is_on_ring(peak: Point, kernel: pure fn(F64, F64) -> F64) -> Bool {
  (sine, cosine) = (narrow_share.sin(), narrow_share.cos())
  turned = Point { x: cosine * peak.x - sine * peak.y, y: sine * peak.x + cosine * peak.y }
  aside = height_at(turned, kernel)
  (height_at(peak, kernel) - aside).abs() <= noise * aside
}
