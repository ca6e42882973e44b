// Works out what something costs for each request, and how far chance could have moved that.
import ./meter { Meter, Sum, Tally }

const nanos_per_micro = 1_000
const spreads_per_margin = 3

// Every spread allows for this many more samples, since a function that was seen only a few times,
// or never, may just have been missed.
const unseen_samples = 25

// ## The definitions, for claims

pub spec fn is_metered(meter: Meter) -> Bool { meter.requests > 0 and meter.whole.time > 0 }

pub spec fn exact_cost(tally: Tally, requests: Int) -> Int { tally.time * 1_000 / max(requests, 1) }

pub spec fn exact_period(whole: Tally) -> Int { rounded_up(whole.squares, whole.time) }

pub spec fn exact_margin(tally: Tally, requests: Int, typical_period: Int) -> Int {
  rounded_up(exact_root(tally.squares + 25 * typical_period * typical_period) * 3_000, requests)
}

spec fn rounded_up(amount: Int, divisor: Int) -> Int {
  whole = amount / max(divisor, 1)
  if whole * divisor < amount { whole + 1 } else { whole }
}

spec fn exact_root(square: Int) -> Int {
  claim result >= 0 and result * result >= square
  claim result == 0 or (result - 1) * (result - 1) < square

  if square <= 0 { return 0 }
  root = exact_root(square - 1)
  if root * root < square { root + 1 } else { root }
}

// ## The code

// What a release's tallies are judged by.
pub data Scale { requests: Sum, typical_period: Sum } where requests > 0

// There's none unless the metered batches had both requests and samples.
pub fn scale_of(meter: Meter) -> Scale? {
  claim (result is not none) == is_metered(meter)
  claim if result is some(scale) {
    scale.requests == meter.requests and scale.typical_period == exact_period(meter.whole)
  }

  if meter.requests == 0 or meter.whole.time == 0 { return none }
  typical_period = divide_up(meter.whole.squares, meter.whole.time)
  Scale { requests: meter.requests, typical_period }
}

// Nanoseconds per request, rounded down.
pub fn Scale.cost(self, tally: Tally) -> Sum {
  claim result == exact_cost(tally, @requests)

  tally.time * nanos_per_micro / @requests
}

// Nanoseconds per request, rounded up.
pub fn Scale.margin(self, tally: Tally) -> Sum {
  claim result == exact_margin(tally, @requests, @typical_period)

  spread = root_up(tally.squares + unseen_samples * @typical_period * @typical_period)
  divide_up(spread * spreads_per_margin * nanos_per_micro, @requests)
}

fn divide_up(amount: Sum, divisor: Sum) -> Sum {
  require divisor > 0
  claim result == rounded_up(amount, divisor)

  (amount + divisor - 1) / divisor
}

// The square root, rounded up. Squares can be too large for `Int.isqrt`, or to be exact as floats.
fn root_up(square: Sum) -> Sum {
  claim result == exact_root(square)

  var low: Sum = 0, high: Sum = 1
  while high * high < square { high *= 2 }
  while low < high {
    invariant low <= exact_root(square) <= high

    middle = (low + high) / 2
    if middle * middle < square { low = middle + 1 } else { high = middle }
  }

  high
}
