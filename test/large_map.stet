// Blends 980,000 readings with the built package, and then a smaller map on one core.
import cores
import multipole { blend, blend_directly_with_pulls, blend_with_pulls }
import ./common/kernels { gaussian }
import ./common/right_maps { check, check_blends, check_pulls, position_of }
import ./common/scenes { allowed, pixels, towns }

fn timed<T, E>(work: fn() -> T fails E) -> (T, Duration) fails E {
  start = Clock.monotonic()
  answer = work()
  (answer, Clock.monotonic() - start)
}

// Visiting every pair of this map would take over a minute. It's timed against a share of those, so
// that a slow or busy machine doesn't matter.
fn check_large_map() {
  (readings, map) = (towns(700), pixels(400))
  sample = List.filled_by(map.size / 131, k => 131 * k)
  places = sample.map(at => map[at])
  (blends, plain_time) = timed(() => blend(readings, map, gaussian).blends)
  ((exact_blends, exact_pulls), sample_time) =
    timed(() => blend_directly_with_pulls(readings, places, gaussian))
  (pulls, pulls_time) = timed(() => blend_with_pulls(readings, map, gaussian).pulls)
  check(max(plain_time, pulls_time) < sample_time * 131 / 5, "far less time than every pair takes")
  check_blends(sample.map(at => blends[at]), exact_blends, allowed)
  check_pulls(sample.map(at => pulls[at]), exact_pulls)
  known =
    [(0.25, 0.25), (0.25, 0.7), (0.0, 0.0), (0.5, 0.45)].map(((x, y)) => position_of(map, x, y))
  check_blends(known.map(at => blends[at]), [14.999366, 14.999366, 10.189196, 25.087470], allowed)
  check_pulls(known[..3].map(at => pulls[at]), [120_110.44, 3.1148831e-84, 7.6817939e-42])
}

// This has to come last, since the number of cores can't be raised again.
fn check_one_core() {
  plain = blend(towns(100), pixels(200), gaussian)
  with_pulls = blend_with_pulls(towns(100), pixels(100), gaussian)
  cores.at_most(1)
  check(blend(towns(100), pixels(200), gaussian) == plain, "the same blends on one core")
  check(blend_with_pulls(towns(100), pixels(100), gaussian) == with_pulls, "the same pulls too")
}

fn main() {
  check_large_map()
  check_one_core()
}
