import ./fmm/samples { plain_pulls, points_in, readings_in, true_miss, true_pull_error }
import ./small_maps { all_four, loose, map, on_axis, pair, reading, town }
import ./test/common/kernels { gaussian, gentle, inverse_square, ridge }

const three = [pair[0], pair[1], reading(1.0, 0.0, 99.0)]
const row = on_axis([0.0, 2.0, 4.0])

test "a pull is the total of weight times kernel" {
  scale = each(1.0, 1000.0)
  (blends, pulls) =
    all_four(three.map(it => Reading { ..it, weight: scale * it.weight }), row, gentle)
  expect true_miss(blends, [13.0, 25.0, 29.615385]) < 1e-6
  expect true_pull_error(pulls, [1.1764706 * scale, 0.8 * scale, 3.0588235 * scale]) < 1e-7
}

test "a target with no blend has a pull of 0" {
  (blends, pulls) = all_four(three, row, gentle, Options { least_pull: 1.0 })
  expect true_miss(blends, [13.0, none, 29.615385]) < 1e-6
  expect true_pull_error(pulls, [1.1764706, 0.0, 3.0588235]) < 1e-7
  expect all_four([], row, gentle) == ([none, none, none], [0.0, 0.0, 0.0])
  expect all_four(three, [], gentle) == ([], [])
}

test "just the least pull is told, however faint it is" {
  least_pull = each(1e-308, 1e-200, 1e308)
  options = Options { least_pull }
  expect all_four(three[..1], row[..1], (_, _) => least_pull, options).1 == [least_pull]
  expect all_four(three[..1], row[..1], (_, _) => least_pull.nextafter(0.0), options).1 == [0.0]
}

test "where the kernel is infinite, so is the pull at a reading that has weight" {
  (targets, infinity) = (on_axis([each(0.0, -0.0), 1.0, 2.0]), F64.infinity())
  expect all_four(three, targets, inverse_square).1 == [infinity, 1.0 + 3.0 / 9.0, 1.0]
  options = Options { least_pull: infinity }
  expect all_four(three, targets, inverse_square, options)
    == ([10.0, none, none], [infinity, 0.0, 0.0])
}

test "what a blend refuses is still refused, and named" {
  expect all_four([three[0], reading(4.0, -1.0, 30.0), three[2]], row, gentle) fails :bad_reading(1)
  expect all_four(three, on_axis([0.0, 0.0, F64.nan()]), gentle) fails :bad_target(2)
  expect all_four(three, row[1..], (dx, _) => 3.9 - dx.abs()) fails :negative_pull(1)
  expect all_four(three, row, (dx, _) => 1.0 / (dx - 2.0).abs()) fails :total_not_finite(1)
}

test "visiting every pair matches a plain double loop" {
  readings = readings_in(each(:square, :few_places), each(7, 2500), 1)
  targets = points_in(:square, 10, 2) + [readings[5].position()]
  (_, pulls) = all_four(readings, targets, inverse_square)
  expect true_pull_error(pulls, plain_pulls(readings, targets, inverse_square)) <= 1e-13
}

// Its blends are exact at any order, so only the pulls can miss.
const flat_town = town.map(it => Reading { ..it, value: 0.1 })

test "a faint pull is as accurate as a strong one, and the blends are as they were" {
  answer = blend_with_pulls(town, map, gaussian, loose)
  expect 0.0 < true_pull_error(answer.pulls, plain_pulls(town, map, gaussian)) <= 1e-3
  expect answer.pulls.has(0.0) and answer.pulls.any(pull => 0.0 < pull < 1e-150)
  expect answer.blends == blend(town, map, gaussian, loose).blends
}

test "the order is raised for the pulls alone, but only if they were asked for" {
  options = Options { tolerance: 0.1, absolute_tolerance: each(0.0, 1e9), spot_checks: map.size }
  answer = blend_with_pulls(flat_town, map, ridge, options)
  expect answer.order > blend(flat_town, map, ridge, options).order
  expect true_pull_error(answer.pulls, plain_pulls(flat_town, map, ridge)) <= 0.1
}

fn shortfall_of(
  readings: [Reading],
  kernel: pure fn(F64, F64) -> F64,
  options: Options,
) -> BlendsWithPulls {
  _ = blend_with_pulls(readings, map, kernel, options) catch :shortfall(closest) { return closest }
  panic("the tolerance was met")
}

test "pulls that miss are a shortfall, which has them and their error" {
  (readings, absolute_tolerance) = each((flat_town, 0.0), (town, F64.infinity()))
  options = Options { ..loose, tolerance: 1e-9, absolute_tolerance, max_order: 3 }
  closest = shortfall_of(readings, gaussian, options)
  exact = plain_pulls(readings, closest.checked.map(at => map[at]), gaussian)
  error = true_pull_error(closest.checked.map(at => closest.pulls[at]), exact)
  expect error > 1e-9 and closest.pull_error.is_near(error, 1e-13)
  expect closest.blends == blend(readings, map, gaussian, options).blends
}

// The first order is 9, whose nodes happen to catch more of the ridge than those of 10.
test "a higher order isn't the answer if its pulls are further off" {
  options = Options { tolerance: 1e-5, max_order: 10, spot_checks: map.size }
  expect shortfall_of(flat_town, ridge, options).order == 9
}

test "being near the least pull doesn't hide a pull's error from the spot checks" {
  options = Options { tolerance: 0.9, max_order: 2, spot_checks: map.size }
  far = map.map(it => Point { x: 1.0 + 0.1 * it.x, y: 0.1 * it.y })
  answer = blend_with_pulls(town, far, gentle, options)
  least_pull = 0.99 * (answer.pulls.min() else panic("there are targets"))
  expect answer.pull_error > 0.0
  expect blend_with_pulls(town, far, gentle, Options { ..options, least_pull }) == answer
}

test "a total that ties with the least pull causes no shortfall, and its pull follows its blend" {
  total = blend_with_pulls(town, map[..1], (_, _) => 1.0).pulls[0]
  least_pull = each(total, total.nextafter(F64.infinity()))
  answer = blend_with_pulls(town, map, (_, _) => 1.0, Options { ..loose, max_order: 2, least_pull })
  for at, pull in answer.pulls {
    expect if answer.blends[at] is none { pull == 0.0 } else { pull.is_near(total, 1e-9) }
  }
}

test "a negative total at a target that isn't checked is told as 0" {
  targets = map + [Point { x: 9.0, y: 0.0 }]
  options = Options { ..loose, spot_checks: 1 }
  answer = blend_with_pulls(town, targets, (dx, _) => 2.0 - dx, options)
  expect answer.blends[map.size] is none and answer.pulls[map.size] == 0.0
}
