// Works out the gravity of a spiral galaxy at each of its own stars, and then draws it as a map.
import math { pi }
import multipole { Options, Point, Source }
import random

const star_count = 200_000
const columns = 72
const rows = 28
const shades = " .:-=+*#%@"

// The depth of a unit mass's gravity well. A star doesn't pull on itself.
fn gravity(dx: F64, dy: F64) -> F64 {
  squared = dx * dx + dy * dy
  if squared == 0.0 { 0.0 } else { 1.0 / squared.sqrt() }
}

fn spiral_galaxy() -> List<Source> {
  var rng = random.new(7)
  List.filled_by(star_count, star => {
    radius = rng.float().pow(0.7)
    angle = pi * F64(star % 2) + 4.5 * radius
    Source {
      x: radius * angle.cos() + 0.04 * rng.normal(),
      y: radius * angle.sin() + 0.04 * rng.normal(),
      strength: 1.0 / F64(star_count),
    }
  })
}

fn print_energy(stars: [Source]) {
  positions = stars.map(star => Point { x: star.x, y: star.y })
  sums = multipole.sum(stars, positions, gravity, Options { tolerance: 1e-8 })
  energy = -0.5 * math.sum_of_pairs(stars, sums.totals, (star, depth) => star.strength * depth)
  Console.print("{stars.size.with_commas()} stars have a potential energy of {energy.to_fixed(7)}")
  digits = (-sums.error.log10()).floor()
  Console.print("at order {sums.order}, {sums.checked.size} spot checks agree to {digits} digits")
}

fn print_map(stars: [Source]) {
  pixels = List.filled_by(columns * rows, at => {
    (across, down) = (F64(at % columns) / F64(columns - 1), F64(at / columns) / F64(rows - 1))
    Point { x: 2.6 * across - 1.3, y: 1.0 - 2.0 * down }
  })

  // A picture can do with less than it asked for, so it takes the closest answer after a shortfall.
  options = Options { tolerance: 1e-3 }
  sums = multipole.sum(stars, pixels, gravity, options) catch :shortfall(closest) { closest }
  deepest = sums.totals.max() else panic("the map has pixels")
  for row in sums.totals.chunks(columns) {
    var line = ""
    for depth in row {
      shade = (F64(shades.size) * (depth / deepest).powi(3)).to_int_clamped(0, shades.size - 1)
      line.add(shades[shade..shade + 1])
    }

    Console.print(line.trim_end())
  }
}

fn main() {
  stars = spiral_galaxy()
  print_energy(stars)
  print_map(stars)
}
