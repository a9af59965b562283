// The readings that count, and the rules that turn a target's tally of them into its blend and
// pull.
import parallel
import ./layout { Layout }
import ./least_pull { LeastPull }
import ./points { Point, Reading, Source }
import ./rows { lanes }
import ./tally { Columns, Tally, batch_size }

pub type Survey {
  // Those with a weight above 0.
  pub readonly readings: List<Reading>,
  pub readonly range: Range,
  pub readonly least_pull: LeastPull,
  // The mean value at each place that has readings, if the kernel is infinite at (0, 0).
  pinned: Map<(u64, u64), F64>,
}
  claim @readings.is_empty() or @range.is_of(@readings)
  claim are_places_of(@pinned, @readings)

pub fn Survey.new(
  given: [Reading],
  least_pull: LeastPull,
  kernel: pure fn(F64, F64) -> F64,
) -> Survey {
  claim identical(result.readings, given.filter(reading => reading.weight > 0.0))
  claim kernel(0.0, 0.0) == F64.infinity() or result.pins_nothing()

  readings = given.filter(reading => reading.weight > 0.0)
  pinned = if kernel(0.0, 0.0) == F64.infinity() {
    means_by_place(readings)
  } else {
    Map<(u64, u64), F64>()
  }

  Survey { range: Range.of(readings), readings, least_pull, pinned }
}

fn means_by_place(readings: [Reading]) -> Map<(u64, u64), F64> {
  claim are_places_of(result, readings)

  var means = Map<(u64, u64), F64>()
  for place, here in readings.group_by(reading => key_of(reading.position())) {
    means[place] = mean_by_weight(here)
  }

  means
}

fn key_of(place: Point) -> (u64, u64) {
  Point { x, y } = place.without_minus_zero()
  (x.bits(), y.bits())
}

// A blend never splits a tree's leaves, and it's always quicker to split a box with more than this.
const largest_leaf = 64

// Sorts the readings and some targets into trees. A reading's strength is its weight.
pub fn Survey.lay_out(self, targets: [Point], leaf_size: Int) -> Layout {
  sources = parallel.map(@readings, it => Source { x: it.x, y: it.y, strength: it.weight })
  Layout.new(sources, targets, min(leaf_size, largest_leaf))
}

// Whether a total pull is finite, or else is infinite by the rule for (0, 0).
pub fn Survey.can_blend(self, target: Point, tally: Tally) -> Bool {
  (tally.pull.is_finite() and tally.mean.is_finite())
    or (tally.pull == F64.infinity() and @pinned.has(key_of(target)))
}

pub fn Survey.blend(self, target: Point, tally: Tally) -> F64? {
  claim if result is some(value) { @holds(value) }

  value = if @pinned.get(key_of(target)) is some(mean) {
    mean
  } else if @least_pull.is_reached_by(tally.pull) {
    @range.value_at(tally.mean)
  } else {
    return none
  }

  if @readings.is_empty() or value.is_nan() { panic("a pull comes from readings, and has a mean") }
  @range.clamp(value)
}

// The total pull that the user is told, which is 0 for a target that has no blend.
pub fn Survey.pull(self, target: Point, tally: Tally) -> F64 {
  if @pinned.has(key_of(target)) { return F64.infinity() }
  if @least_pull.is_reached_by(tally.pull) { tally.pull } else { 0.0 }
}

// Returns each target's tally, by visiting every pair.
pub fn Survey.tally_directly(
  self,
  targets: [Point],
  kernel: pure fn(F64, F64) -> F64,
) -> List<Tally> {
  (xs, ys) = (@column(it => it.x), @column(it => it.y))
  (weights, levels) = (@column(it => it.weight), @column(it => @range.level_of(it.value)))
  (columns, size) = (Columns { xs, ys, weights, levels }, @readings.size)
  parallel.map(targets, target => {
    var total = Tally {}
    for start in 0..size by batch_size {
      total.add(columns.tally(start, min(start + batch_size, size), target, kernel))
    }

    @least_pull.settle(total, size)
  })
}

fn Survey.column(self, field: pure fn(Reading) -> F64) -> List<F64> {
  parallel.filled_by(@readings.size + lanes, at => {
    if @readings.get(at) is some(reading) { field(reading) } else { 0.0 }
  })
}

// Takes readings whose weights are above 0, and may add up to more than a float can hold.
pub fn mean_by_weight(readings: [Reading]) -> F64 {
  range = Range.of(readings)
  heaviest = readings.max_by(it => it.weight) else panic("there's a reading")
  var total = Tally {}
  for reading in readings {
    total.add(Tally { pull: reading.weight / heaviest.weight, mean: range.level_of(reading.value) })
  }

  range.clamp(range.value_at(total.mean))
}

// The least and the greatest of some readings' values, which are both 0 if there are none.
pub data Range { least: F64, greatest: F64 } where least <= greatest

fn Range.of(readings: [Reading]) -> Range {
  claim readings.is_empty() or result.is_of(readings)

  first = readings.first()?.value else 0.0
  var least = first, greatest = first
  for reading in readings {
    if reading.value < least { least = reading.value }
    if reading.value > greatest { greatest = reading.value }
  }

  Range { least, greatest }
}

pub fn Range.spread(self) -> F64 { @greatest - @least }

// Levels are measured from here, so that an offset that all the values share costs no digits.
fn Range.base(self) -> F64 { F64(0).clamp(@least, @greatest) }

pub fn Range.level_of(self, value: F64) -> F64 {
  if @spread() == 0.0 { 0.0 } else { (value - @base()) / @spread() }
}

fn Range.value_at(self, level: F64) -> F64 { level.mul_add(@spread(), @base()) }

// A true mean is inside the range, so this only brings one that has strayed closer to the truth.
fn Range.clamp(self, mean: F64) -> F64 { mean.clamp(@least, @greatest) }

// The claims above are written in these terms.

// Whether each end is some reading's value, and no value is beyond them.
pub spec fn Range.is_of(self, readings: [Reading]) -> Bool {
  (any it in readings { identical(it.value, @least) })
    and (any it in readings { identical(it.value, @greatest) })
    and every it in readings { not it.value < @least and not it.value > @greatest }
}

pub spec fn Survey.has_blend(self, target: Point, tally: Tally) -> Bool {
  @pinned.has(key_of(target)) or @least_pull.is_reached_by(tally.pull)
}

pub spec fn Survey.can_blend_all(self, targets: [Point], tallies: [Tally]) -> Bool {
  every at, tally in tallies { at < targets.size and @can_blend(targets[at], tally) }
}

pub spec fn Survey.pins_the_infinite(self, pulls: [F64], targets: [Point]) -> Bool {
  opaque

  pulls.size == targets.size
    and every at, pull in pulls { pull.is_finite() or @pinned.has(key_of(targets[at])) }
}

pub spec fn Survey.pins_nothing(self) -> Bool { @pinned.is_empty() }

spec fn are_places_of(means: Map<(u64, u64), F64>, readings: [Reading]) -> Bool {
  opaque

  every place, _ in means {
    any it in readings { key_of(it.position()) == place }
  }
}

pub proof fn pinned_are_at_readings(survey: Survey, pulls: [F64], targets: [Point]) {
  require survey.pins_the_infinite(pulls, targets), every it in targets { it.is_valid() }

  claim every at, pull in pulls {
    pull.is_finite()
      or (not survey.pins_nothing() and any it in survey.readings { it.position() == targets[at] })
  } by {
    if not pull.is_finite() { key_is_of_reading(survey.readings, targets[at]) }
  }
}

proof fn key_is_of_reading(readings: [Reading], target: Point) {
  require target.is_valid(), any it in readings { key_of(it.position()) == key_of(target) }
  claim any it in readings { it.position() == target }

  prove every it in readings {
    key_of(it.position()) != key_of(target) or it.position() == target
  } by {
    same_key(it.position(), target)
  }
}

proof fn same_key(a: Point, b: Point) {
  claim if b.is_valid() and key_of(a) == key_of(b) { a == b }

  same_bits(a.x, b.x)
  same_bits(a.y, b.y)  // The prover can do without this, but y needs the same reason as x.
}

proof fn same_bits(a: F64, b: F64) {
  claim if not b.is_nan() and (a + 0.0).bits() == (b + 0.0).bits() { a == b }
}

pub spec fn Survey.holds(self, value: F64) -> Bool {
  not @readings.is_empty() and @range.least <= value <= @range.greatest
}

pub spec fn Survey.covers(self, blends: [F64?]) -> Bool {
  every blend in blends {
    if blend is some(value) { @holds(value) }
  }
}
