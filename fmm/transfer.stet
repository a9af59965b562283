// Turns the strengths on one grid into totals on another of the same size.
import math
import ./points { Point }

// Has a row for each target node, with the kernel's value from each source node.
pub type Transfer { matrix: List<F64> }

// The nodes are measured from their box's corner, and `offset` leads from the corner of the
// sources' box to that of the targets'.
pub fn Transfer.new(nodes: [Point], offset: Point, kernel: pure fn(F64, F64) -> F64) -> Transfer {
  var matrix = List<F64>()
  for target in nodes {
    (x, y) = (offset.x + target.x, offset.y + target.y)
    for source in nodes { matrix.push(kernel(x - source.x, y - source.y)) }
  }

  Transfer { matrix }
}

pub simd fn Transfer.apply(self, strengths: [F64], edit totals: [F64]) {
  for row in 0..totals.size {
    totals[row] += math.dot(@matrix.chunk(row, totals.size), strengths)
  }
}
