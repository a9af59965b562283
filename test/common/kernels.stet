// The kernels that tests and scripts share. They're here since a script can't import a .tests file.

pub fn gravity(dx: F64, dy: F64) -> F64 {
  squared = dx * dx + dy * dy
  if squared == 0.0 { 0.0 } else { 1.0 / squared.sqrt() }
}

pub fn inverse_square(dx: F64, dy: F64) -> F64 { 1.0 / (dx * dx + dy * dy) }

pub fn gentle(dx: F64, dy: F64) -> F64 { 1.0 / (1.0 + dx * dx + dy * dy) }

// A coarse grid can miss the ridge altogether.
pub fn ridge(dx: F64, dy: F64) -> F64 {
  1.0 + 1e3 * (-((dx.hypot(dy) - 0.7) / 0.002).powi(2)).exp()
}

// This falls to 1e-200 at a distance of about 0.6.
pub fn gaussian(dx: F64, dy: F64) -> F64 { (-(dx * dx + dy * dy) / 0.0008).exp() }

// This falls to exactly 0 at a distance of 0.1.
pub fn bump(dx: F64, dy: F64) -> F64 {
  r = (dx * dx + dy * dy).sqrt()
  if r < 0.1 { (1.0 - 10.0 * r).powi(4) * (40.0 * r + 1.0) } else { 0.0 }
}
