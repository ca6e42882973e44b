// Works out what something costs for each request, and how far chance could have moved that.
import ./meter { Meter, Sum, Tally }

const nanos_per_micro = 1_000
const spreads_per_margin = 3

// Every spread allows for this many more samples, since a function that was seen only a few times,
// or never, may just have been missed.
const unseen_samples = 25

// What a release's tallies are judged by.
pub data Scale { requests: Sum, typical_period: Sum } where requests > 0

// There's none unless the metered batches had both requests and samples.
pub fn scale_of(meter: Meter) -> Scale? {
  if meter.requests == 0 or meter.whole.time == 0 { return none }
  typical_period = divide_up(meter.whole.squares, meter.whole.time)
  Scale { requests: meter.requests, typical_period }
}

// Nanoseconds per request, rounded down.
pub fn Scale.cost(self, tally: Tally) -> Sum { tally.time * nanos_per_micro / @requests }

// Nanoseconds per request, rounded up.
pub fn Scale.margin(self, tally: Tally) -> Sum {
  spread = root_up(tally.squares + unseen_samples * @typical_period * @typical_period)
  divide_up(spread * spreads_per_margin * nanos_per_micro, @requests)
}

fn divide_up(amount: Sum, divisor: Sum) -> Sum {
  require divisor > 0

  (amount + divisor - 1) / divisor
}

// The square root, rounded up. Squares can be too large for `Int.isqrt`, or to be exact as floats.
fn root_up(square: Sum) -> Sum {
  var low: Sum = 0, high: Sum = 1
  while high * high < square { high *= 2 }
  while low < high {
    middle = (low + high) / 2
    if middle * middle < square { low = middle + 1 } else { high = middle }
  }

  high
}
