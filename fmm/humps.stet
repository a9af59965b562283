// Finds where a kernel is highest in a box, which may be far higher than at any of the box's nodes.
//
// A round hump is highest at the point that's nearest its top. A tilted one is highest where a
// crest crosses one of the edges that face its top, so its crests are traced before any walk.
import ./bounds { Bounds }
import ./layout { Layout }
import ./peaks
import ./points { Point }

// One of the four ways out from a hump's top.
table Side | out: Point                | along: Point {
  left     | Point { x: -1.0, y: 0.0 } | Point { x: 0.0, y: 1.0 }
  right    | Point { x: 1.0, y: 0.0 }  | Point { x: 0.0, y: 1.0 }
  below    | Point { x: 0.0, y: -1.0 } | Point { x: 1.0, y: 0.0 }
  above    | Point { x: 0.0, y: 1.0 }  | Point { x: 1.0, y: 0.0 }
}

pub type Hump {
  top: Point,
  // The crests are traced at a distance of 2 to this power, and at each power after it.
  first_power: Int,
  // For each side and distance, how far along that line the kernel is highest, in distances.
  slopes: List<List<F64>>,
}

// Returns the hump at (0, 0), and one for each of the kernel's narrow peaks.
pub fn find(layout: Layout, kernel: pure fn(F64, F64) -> F64) -> List<Hump> {
  // A stretched hump that reaches past the smallest box still has some height this far out.
  boxes = layout.source_tree.boxes[..]
  first_power = power_of(layout.scale.length(boxes[boxes.size - 1].cell.width)) - 4
  reach = layout.displacements.reach()
  origin = Point { x: 0.0, y: 0.0 }
  tops = peaks.find(layout.displacements, kernel).map(top => top.without_minus_zero()) + [origin]
  tops.map(top => {
    slopes = Side.all.map(side => trace_crest(top, side, first_power, reach, kernel))
    Hump { top, first_power, slopes }
  })
}

// Returns the power of the greatest power of 2 that's no more than a distance.
fn power_of(distance: F64) -> Int { distance.frexp().1 - 1 }

// Returns a crest's slope at each distance, as far as any pair reaches. Each climb starts from the
// slope before it, which therefore carries on to where the kernel is flat or 0.
fn trace_crest(
  top: Point,
  side: Side,
  first_power: Int,
  reach: F64,
  kernel: pure fn(F64, F64) -> F64,
) -> List<F64> {
  square = Bounds { low: Point { x: -reach, y: -reach }, high: Point { x: reach, y: reach } }
  var slopes = List<F64>(), slope = 0.0
  for power in first_power..=power_of(reach) {
    distance = F64(1).ldexp(power)
    foot = top.plus(side.out.times(distance))
    if foot.reach() > reach { break }
    step = side.along.times(distance)
    start = square.nearest_to(foot.plus(step.times(slope)))

    // The climb stays on a line that's parallel to an axis, so one of the shift's coordinates is 0,
    // and their sum is the other.
    shift = peaks.climb(start, step, square, kernel).minus(foot)
    slope = (shift.x + shift.y) / distance
    slopes.push(slope)
  }

  slopes
}

// The distance from the top to a box of displacements, along the axis on which it's further.
pub inline fn Hump.gap_to(self, box: Bounds) -> F64 { box.nearest_to(@top).minus(@top).reach() }

// Returns the kernel's highest value in a box of displacements, as far as this hump accounts for
// it.
pub inline fn Hump.highest_in(self, box: Bounds, kernel: pure fn(F64, F64) -> F64) -> F64 {
  nearest = box.nearest_to(@top)
  var highest = kernel(nearest.x, nearest.y)
  gap = nearest.minus(@top)
  for (side, distance) in [
    (if gap.x < 0.0 { Side.left } else { Side.right }, gap.x.abs()),
    (if gap.y < 0.0 { Side.below } else { Side.above }, gap.y.abs()),
  ] {
    slopes = @slopes[Int(side)][..]
    if distance == 0.0 or slopes.is_empty() { continue }
    slope = slopes[(power_of(distance) - @first_power).clamp(0, slopes.size - 1)]
    if slope == 0.0 { continue }
    crest = box.nearest_to(@top.plus(side.out.plus(side.along.times(slope)).times(distance)))
    highest = max(highest, kernel(crest.x, crest.y))
  }

  highest
}
