// Compares fast blends and pulls with direct ones, and with known answers.
import multipole {
  Blends, BlendsWithPulls, Options, Point, Reading, blend, blend_directly_with_pulls,
  blend_with_pulls,
}

pub fn check(holds: Bool, what: Str) {
  if not holds { panic("expected {what}") }
}

// What each version says about some targets.
pub data Maps {
  targets: List<Point>,
  plain: Blends,
  fast: BlendsWithPulls,
  direct_blends: List<F64?>,
  direct_pulls: List<F64>,
}

// Returns each version's answer, once the fast ones are seen to meet the tolerance at every target.
pub fn right_maps(
  readings: [Reading],
  targets: [Point],
  kernel: pure fn(F64, F64) -> F64,
  options: Options = Options {},
) -> Maps {
  (direct_blends, direct_pulls) = blend_directly_with_pulls(readings, targets, kernel, options)
  check_blanks(direct_blends, direct_pulls)
  values = readings.map(it => it.value).sorted()
  allowed = options.tolerance * (values[values.size - 1] - values[0])
  plain = blend(readings, targets, kernel, options)
  check_blends(plain.blends, direct_blends, allowed)
  fast = blend_with_pulls(readings, targets, kernel, options)
  check_blends(fast.blends, direct_blends, allowed)
  check_pulls(fast.pulls, direct_pulls, options.tolerance)
  check_blanks(fast.blends, fast.pulls)
  Maps { targets, plain, fast, direct_blends, direct_pulls }
}

pub fn Maps.blends(self) -> List<List<F64?>> { [@plain.blends, @fast.blends, @direct_blends] }

pub fn Maps.pulls(self) -> List<List<F64>> { [@fast.pulls, @direct_pulls] }

pub fn Maps.check_blend(self, x: F64, y: F64, expected: F64?, allowed: F64) {
  at = position_of(@targets, x, y)
  for blends in @blends() { check_blends([blends[at]], [expected], allowed) }
}

pub fn Maps.check_pull(self, x: F64, y: F64, expected: F64, tolerance: F64 = 1e-6) {
  at = position_of(@targets, x, y)
  for pulls in @pulls() { check_pulls([pulls[at]], [expected], tolerance) }
}

// The blend and the pull are given to 8 digits, from a sum outside the package.
pub fn Maps.check_target(self, x: F64, y: F64, value: F64, pull: F64) {
  @check_blend(x, y, value, 1e-6 * value)
  @check_pull(x, y, pull)
}

pub fn position_of(targets: [Point], x: F64, y: F64) -> Size {
  targets.find(Point { x, y }) else panic("the map has a target at ({x}, {y})")
}

pub fn check_blends(blends: [F64?], exact: [F64?], allowed: F64) {
  check(blends.size == exact.size, "a blend for each target")
  for at, found in blends {
    if (found is none) != (exact[at] is none) { panic("only one version blends target {at}") }
    if found is some(a) and exact[at] is some(b) and not a.is_near(b, allowed) {
      panic("target {at} got {a}, and should have got {b}")
    }
  }
}

pub fn check_pulls(pulls: [F64], exact: [F64], tolerance: F64 = 1e-6) {
  check(pulls.size == exact.size, "a pull for each target")
  for at, pull in pulls {
    if not pull.is_near(exact[at], tolerance * exact[at]) {
      panic("target {at} got a pull of {pull}, and should have got {exact[at]}")
    }
  }
}

pub fn check_blanks(blends: [F64?], pulls: [F64]) {
  check(pulls.size == blends.size, "a pull beside each blend")
  for at, pull in pulls {
    check(if blends[at] is none { pull == 0.0 } else { pull > 0.0 }, "0 just if {at} has no blend")
  }
}
