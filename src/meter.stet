// What a release's metered batches add up to. It's kept apart from the profile, so that neither
// other batches nor pruning can change it.
import shared_state { Table, Visitor }
import ./protocol { Measure }
import ./samples { FunctionId, Micros, Period, Requests, Sample }

pub type Sum = i128 where it >= 0

// The time in some sample lines, and their squares. A line's square is count × period², which is
// how much its time varies by chance.
pub data Tally { time: Sum = 0, squares: Sum = 0 }

fn Tally.add(edit self, time: Micros, period: Period) {
  @time += time
  @squares += i128(time) * period
}

data Tallies { own: Tally = Tally {}, total: Tally = Tally {} }

pub type Meter {
  pub readonly requests: Sum = 0,
  pub readonly whole: Tally = Tally {},
  // Every batch copies its release, metered or not. A Table's copies share their rows.
  functions: Table<FunctionId, Tallies> = Table(),
}

pub fn Meter.new() -> Meter { Meter {} }

pub fn Meter.visit_tables(edit self, edit visitor: Visitor) { @functions.visit(edit visitor) }

// A function that's in no metered sample has no time and no squares.
pub fn Meter.tally(self, function: FunctionId, measure: Measure) -> Tally {
  tallies = @functions.get(function) else return Tally {}
  match measure {
    :own => tallies.own
    :total => tallies.total
  }
}

pub fn Meter.add(edit self, batch: [Sample], period: Period, requests: Requests) {
  @requests += requests
  for sample in batch {
    time = samples.weight(sample.count, period)
    @whole.add(time, period)
    charge(edit @functions, sample.stack, time, period)
  }
}

fn charge(
  edit functions: Table<FunctionId, Tallies>,
  stack: [FunctionId],
  time: Micros,
  period: Period,
) {
  require not stack.is_empty()

  for depth, function in stack {
    if stack[..depth].has(function) { continue }
    functions.get_or_insert(function, Tallies {}).total.add(time, period)
  }

  functions.get_or_insert(stack[stack.size - 1], Tallies {}).own.add(time, period)
}
