// What senders report, and how much processor time it stands for.

pub const max_depth = 1_024

// About 30,000 years of processor time. In nanoseconds, a large fleet would fill an Int in days.
pub const max_micros = 1_000_000_000_000_000_000

pub type Micros = Int where 0 <= it <= max_micros
pub type Period = Int where 1 <= it <= 10_000_000  // Microseconds of processor time per sample.
pub type Window = Int where 1 <= it <= 86_400_000  // Milliseconds on the sender's clock.
pub type Count = Int where 1 <= it <= 1_000_000_000
pub type Requests = Int where 0 <= it <= 1_000_000_000

pub type ReleaseName = Text where 1 <= it.size <= 128 and it.bytes.all(c => c is '!'..='~')

// A function's position in a table of names.
pub type FunctionId = u32

// Which samples count toward a function: those that end in it, or all that have it in their stack.
pub type Measure = own | total

// A call stack that was seen `count` times. Its outermost function comes first.
pub data Sample { count: Count, stack: List<FunctionId> }

// All that one process was seen doing during `window`.
pub data Batch {
  release: ReleaseName,
  period: Period,
  window: Window,
  samples: List<Sample>,
  requests: Requests? = none,  // How many it served. A batch that says so is *metered*.
}

// Samples are weighed by time and not by number, so that senders can choose their own rates.
pub fn weight(count: Count, period: Period) -> Micros { count * period }

pub spec fn time_of(batch: [Sample], period: Period) -> Int {
  batch.sum(sample => sample.count * period)
}

// The time in the samples that have `function` anywhere from `depth` on.
pub spec fn time_with(batch: [Sample], period: Period, function: FunctionId, depth: Int) -> Int {
  batch.sum(sample => if has_from(sample.stack, function, depth) {
    sample.count * period
  } else {
    0
  })
}

pub spec fn has_from(stack: [FunctionId], function: FunctionId, depth: Int) -> Bool {
  0 <= depth < stack.size and stack[depth..].has(function)
}

// The time in the samples that make these calls, starting at `depth`.
pub spec fn time_under(batch: [Sample], period: Period, path: [FunctionId], depth: Int) -> Int {
  batch.sum(sample => if follows(sample.stack, path, depth) { sample.count * period } else { 0 })
}

pub spec fn follows(stack: [FunctionId], path: [FunctionId], depth: Int) -> Bool {
  0 <= depth <= stack.size and path.is_prefix_of(stack[depth..])
}

// The time in the samples, counted once for each frame from `depth` on.
pub spec fn time_in_frames(batch: [Sample], period: Period, depth: Int) -> Int {
  batch.sum(sample => sample.count * period * (sample.stack.size - depth))
}

// The time in the samples whose innermost function is `function`.
pub spec fn time_ending_in(batch: [Sample], period: Period, function: FunctionId) -> Int {
  batch.sum(sample => if sample.stack.last() == function { sample.count * period } else { 0 })
}

// The time in the samples that end in the outermost call of `function`.
pub spec fn time_in_outermost(batch: [Sample], period: Period, function: FunctionId) -> Int {
  batch.sum(sample => if ends_in_outermost(sample.stack, function) {
    sample.count * period
  } else {
    0
  })
}

pub spec fn ends_in_outermost(stack: [FunctionId], function: FunctionId) -> Bool {
  stack.last() == function and not stack[..stack.size - 1].has(function)
}

// The time in the samples where `function` calls something, anywhere from `depth` on.
pub spec fn time_calling(batch: [Sample], period: Period, function: FunctionId, depth: Int) -> Int {
  batch.sum(sample => if calls_from(sample.stack, function, depth) {
    sample.count * period
  } else {
    0
  })
}

pub spec fn calls_from(stack: [FunctionId], function: FunctionId, depth: Int) -> Bool {
  0 <= depth < stack.size and stack[depth..stack.size - 1].has(function)
}

// The time in the samples that have just `depth` frames.
pub spec fn time_at_depth(batch: [Sample], period: Period, depth: Int) -> Int {
  batch.sum(sample => if sample.stack.size == depth { sample.count * period } else { 0 })
}

pub spec fn ids_are_below(batch: [Sample], bound: Int) -> Bool {
  every sample in batch {
    every function in sample.stack { function < bound }
  }
}
