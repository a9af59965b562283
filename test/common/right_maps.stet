// Holds both fast blends to the direct one, at every target.
import multipole {
  BlendsWithPulls, Options, Point, Reading, blend, blend_directly_with_pulls, blend_with_pulls,
}
import ./scenes { check }

// Returns the fast answer, once it's seen to be right with and without its pulls.
pub fn right_map(
  readings: [Reading],
  targets: [Point],
  kernel: pure fn(F64, F64) -> F64,
  options: Options = Options {},
) -> BlendsWithPulls {
  (blends, pulls) = blend_directly_with_pulls(readings, targets, kernel, options)
  values = readings.map(it => it.value).sorted()
  allowed = options.tolerance * (values[values.size - 1] - values[0])
  check_blends(blend(readings, targets, kernel, options).blends, blends, allowed)
  fast = blend_with_pulls(readings, targets, kernel, options)
  check_blends(fast.blends, blends, allowed)
  check(fast.pulls.size == pulls.size, "a pull for each target")
  for at, pull in fast.pulls {
    if not pull.is_near(pulls[at], options.tolerance * pulls[at]) {
      panic("target {at} got a pull of {pull}, and should have got {pulls[at]}")
    }
  }

  fast
}

fn check_blends(blends: [F64?], exact: [F64?], allowed: F64) {
  check(blends.size == exact.size, "a blend for each target")
  for at, found in blends {
    if (found is none) != (exact[at] is none) { panic("only one version blends target {at}") }
    if found is some(a) and exact[at] is some(b) and not a.is_near(b, allowed) {
      panic("target {at} got {a}, and should have got {b}")
    }
  }
}

// The blend and the pull are given to 8 digits, from a sum outside the package.
pub fn check_target(map: BlendsWithPulls, targets: [Point], place: Point, value: F64, pull: F64) {
  at = targets.find(place) else panic("the map has that target")
  check(map.blends[at] is some(found) and found.is_near(value, 1e-6 * value), "a blend of {value}")
  check(map.pulls[at].is_near(pull, 1e-6 * pull), "a pull of {pull}, and not {map.pulls[at]}")
}
