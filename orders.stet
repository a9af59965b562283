// Raises the order until the spot checks pass, for sums and blends alike.
part of multipole

// What one order gives, once it has been measured at the spot checks.
trait Answer: Owned { grade(self, options: Options) -> Grade }

data Grade {
  order: Order,
  // Whether it's good enough that no higher order need be tried.
  is_well_within: Bool,
  // The next order goes by how far this is from `tolerance`.
  error: F64,
  // The closest answer is the one where this is least.
  distance: F64,
}

fn Grade.of(order: Order, miss: Miss, options: Options) -> Grade {
  Grade {
    order,
    is_well_within: options.is_well_within(miss),
    error: miss.relative,
    distance: miss.absolute,
  }
}

// Tries higher orders until an answer is good enough or there's no higher one, and returns the
// closest. It's for the caller to say whether that's a shortfall.
fn closest_answer<A: Answer, E>(
  take first: A,
  options: Options,
  answer_at: fn(Order) -> A fails E,
) -> A fails E {
  var best = first
  var order = best.grade(options).order, error = best.grade(options).error
  while order < options.max_order and not best.grade(options).is_well_within {
    decreases options.max_order - order

    order = next_order(order, error, options)
    latest = answer_at(order)
    error = latest.grade(options).error
    if latest.grade(options).distance <= best.grade(options).distance { best = latest }
  }

  best
}

fn Options.accepts(self, miss: Miss) -> Bool {
  miss.relative <= @tolerance or miss.absolute <= @absolute_tolerance
}

// The worst target often misses by two or three times as much as the worst that's checked. So while
// there's a higher order to try, the checks have to pass by this factor.
const margin = 4.0

fn Options.is_well_within(self, miss: Miss) -> Bool {
  @accepts(miss)
    and (margin * miss.relative <= @tolerance or margin * miss.absolute <= @absolute_tolerance)
}

// On a kernel such as 1/r, each order divides the error by about 5.8.
const digits_per_order = 0.76

fn first_order(options: Options) -> Order {
  claim result <= options.max_order

  digits = -max(options.tolerance / margin, F64.epsilon()).log10()
  ((digits / digits_per_order).ceil() + 1.0).to_int_clamped(2, options.max_order)
}

// A kernel that missed may gain slowly, so small steps would waste whole passes. It may also be far
// off until its grid can follow its wiggles and then gain quickly, so the order at most doubles.
fn next_order(missed: Order, error: F64, options: Options) -> Order {
  require missed < options.max_order

  claim missed < result <= options.max_order

  digits = (margin * error / options.tolerance).log10()
  step = ((digits / digits_per_order).ceil() + 1.0).to_int_clamped(2, missed)
  min(missed + step, options.max_order)
}
