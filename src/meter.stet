// What a release's metered batches add up to. It's kept apart from the profile, so that neither
// other batches nor pruning can change it.
import shared_state { Table, Visitor }
import ./samples {
  FunctionId, Measure, Micros, Period, Requests, Sample, time_ending_in, time_of, time_with,
}

pub type Sum = i128 where it >= 0

// The time in some sample lines, and their squares. A line's square is count × period², which is
// how much its time varies by chance.
pub data Tally { time: Sum = 0, squares: Sum = 0 }

fn Tally.add(edit self, time: Micros, period: Period) {
  @time += time
  @squares += i128(time) * period
}

// The tally has gained lines with this much time, all sampled at `period`.
pub spec fn has_gained(now: Tally, was: Tally, time: Int, period: Period) -> Bool {
  now.time == was.time + time and now.squares == was.squares + time * period
}

data Tallies { own: Tally = Tally {}, total: Tally = Tally {} }

pub type Meter {
  pub readonly requests: Sum = 0,
  pub readonly whole: Tally = Tally {},
  // Every batch copies its release, metered or not. A Table's copies share their rows.
  functions: Table<FunctionId, Tallies> = Table(),
}

pub fn Meter.new() -> Meter { Meter {} }

pub fn Meter.visit_tables(edit self, edit visitor: Visitor) { @functions.visit(edit visitor) }

// A function that's in no metered sample has no time and no squares.
fn tallies_in(functions: Table<FunctionId, Tallies>, function: FunctionId) -> Tallies {
  functions.get(function) else Tallies {}
}

pub fn Meter.tally(self, function: FunctionId, measure: Measure) -> Tally {
  tallies = tallies_in(@functions, function)
  match measure {
    :own => tallies.own
    :total => tallies.total
  }
}

pub fn Meter.add(edit self, batch: [Sample], period: Period, requests: Requests) {
  claim @requests == old @requests + requests
  claim has_gained(@whole, old @whole, time_of(batch, period), period)

  // **Recursion.** A line counts once toward each function in it, in squares as in time.
  claim every f: FunctionId {
    has_gained(
      @tally(f, :total),
      (old self).tally(f, :total),
      time_with(batch, period, f, 0),
      period,
    )
  }

  claim every f: FunctionId {
    has_gained(@tally(f, :own), (old self).tally(f, :own), time_ending_in(batch, period, f), period)
  }

  @requests += requests
  for sample in batch {
    time = samples.weight(sample.count, period)
    @whole.add(time, period)
    charge(edit @functions, sample.stack, time, period)
  }
}

fn charge(
  edit functions: Table<FunctionId, Tallies>,
  stack: [FunctionId],
  time: Micros,
  period: Period,
) {
  require not stack.is_empty()
  claim every f: FunctionId {
    gain = if stack.has(f) { time } else { 0 }
    has_gained(tallies_in(functions, f).total, tallies_in(old functions, f).total, gain, period)
  }

  claim every f: FunctionId {
    gain = if stack.last() == f { time } else { 0 }
    has_gained(tallies_in(functions, f).own, tallies_in(old functions, f).own, gain, period)
  }

  for depth, function in stack {
    invariant every f: FunctionId {
      tallies_in(functions, f).own == tallies_in(old functions, f).own
    }

    invariant every f: FunctionId {
      gain = if stack[..depth].has(f) { time } else { 0 }
      has_gained(tallies_in(functions, f).total, tallies_in(old functions, f).total, gain, period)
    }

    if stack[..depth].has(function) { continue }
    functions.get_or_insert(function, Tallies {}).total.add(time, period)
  }

  functions.get_or_insert(stack[stack.size - 1], Tallies {}).own.add(time, period)
}
