// Sets of points that the tests share.
import math { tau }
import random
import ./points { Point, Source }

pub type Shape = square | ring | line | lattice | clusters | outlier | far_away | few_places

pub fn points_in(shape: Shape, count: Size, seed: Int) -> List<Point> {
  var rng = random.new(seed)
  List.filled_by(count, index => {
    (u, v) = (rng.float(), rng.float())
    match shape {
      :square => Point { x: u, y: v }
      :ring => Point { x: (tau * u).cos(), y: (tau * u).sin() }
      :line => Point { x: 2.0 * u - 1.0, y: 0.0 }

      // Many of these lie on the edges of boxes.
      :lattice => Point { x: F64(index % 32 - 16) / 16.0, y: F64(index / 32 - 16) / 16.0 }
      :clusters => {
        cluster = index % 4
        spread = F64(0.03).powi(cluster)
        Point { x: 0.2 * F64(cluster) + spread * u, y: spread * v - 0.3 * F64(cluster) }
      }
      :outlier => if index == 0 { Point { x: -1e6, y: 3e5 } } else { Point { x: u, y: v } }
      :far_away => Point { x: 1e12 + u, y: v - 1e12 }
      :few_places => Point { x: (3.0 * u).floor() / 3.0, y: (2.0 * v).floor() }
    }
  })
}

// The strengths have both signs, so much of each total cancels.
pub fn sources_in(shape: Shape, count: Size, seed: Int) -> List<Source> {
  var rng = random.stream(seed, 1)
  points_in(shape, count, seed).map(Point { x, y } => Source { x, y, strength: rng.normal() })
}
