// Where one release's processor time went.
import ./rejection { Rejection }
import ./samples {
  FunctionId, Measure, Micros, Period, Sample, Window, ids_are_below, time_calling, time_ending_in,
  time_in_frames, time_in_outermost, time_of, time_under, time_with,
}
import ./tree { Node, TimeByCaller }

// `own` is the time in the function's own code, and `total` includes all that it calls.
// `outermost_own` is the part of `own` that isn't in a recursive call.
pub data Cost { own: Micros = 0, total: Micros = 0, outermost_own: Micros = 0 }

pub fn Cost.measured(self, measure: Measure) -> Micros {
  match measure {
    :own => @own
    :total => @total
  }
}

// One of the batches that a profile has been sent. Only proofs use this.
data Sent { batch: List<Sample>, period: Period }

spec fn sent_under(history: [Sent], path: [FunctionId]) -> Int {
  history.sum(sent => time_under(sent.batch, sent.period, path, 0))
}

spec fn sent_in_frames(history: [Sent]) -> Int {
  history.sum(sent => time_in_frames(sent.batch, sent.period, 0))
}

spec fn sent_in_outermost(history: [Sent], function: FunctionId) -> Int {
  history.sum(sent => time_in_outermost(sent.batch, sent.period, function))
}

pub type Profile {
  pub readonly root: Node = Node(),
  // By function. These aren't worked out from the tree, since pruning would then hide a function
  // that's called a little from many places, and would differ from one release to the next.
  pub readonly costs: List<Cost> = [],
  pub readonly observed_ms: Int = 0,  // The windows of all its batches, added up.
  // Only for proofs: every batch so far, and the lowest limit that the tree has been pruned to.
  history: ProofOnly<List<Sent>> = proof_only([]),
  pub readonly lowest_limit: ProofOnly<Size> = proof_only(1 << 56),
}
  // **Tiny branches.** The tree lacks no more of any path's time than the root has paid in tolls.
  claim every path: List<FunctionId> {
    tree.total_at(@root, path)
      <= sent_under(@history, path)
      <= tree.credit_at(@root, path) + @root.paid
  }
  // However many prunings there have been, that's a small share of what an unpruned tree's nodes
  // would add up to, since over a quarter of the limit pay each toll.
  claim @root.paid * (@lowest_limit / 4 + 1)
    <= sent_in_frames(@history) - tree.credit_in(@root.calls)
  // However a function recurses, it never costs more than the whole program.
  claim every function: FunctionId {
    cost_in(@costs, function).own <= cost_in(@costs, function).total <= @root.total
  }
  // The tree never shows more of a function's time than there was.
  claim every function: FunctionId {
    tree.time_in(@root.calls, function) <= cost_in(@costs, function).total
  }
  // **Own time.** What a function's outermost calls took for themselves is kept whatever is pruned,
  // and the tree never shows any of that in their callees.
  claim every function: FunctionId {
    cost_in(@costs, function).outermost_own == sent_in_outermost(@history, function)
  }
  claim every function: FunctionId {
    tree.time_in_callees(@root.calls, function)
      <= cost_in(@costs, function).total - cost_in(@costs, function).outermost_own
  }

pub fn Profile.new() -> Profile { Profile {} }

pub fn Profile.cost(self, function: FunctionId) -> Cost { cost_in(@costs, function) }

// Adds what a sender saw during `window`, by taking a sample every `period`.
pub fn Profile.add(edit self, take batch: List<Sample>, period: Period, window: Window) {
  claim fails == (old @root.total + time_of(batch, period) > samples.max_micros)
  claim if succeeds { @root.total == old @root.total + time_of(batch, period) }
  claim if succeeds { @observed_ms == old @observed_ms + window }

  // **Recursion.** A sample counts once toward each function in it, however often that appears.
  claim if succeeds {
    every f: FunctionId {
      @cost(f).total == (old self).cost(f).total + time_with(batch, period, f, 0)
    }
  }

  claim if succeeds {
    every f: FunctionId {
      @cost(f).own == (old self).cost(f).own + time_ending_in(batch, period, f)
    }
  }

  claim every bound: Size {
    if old @costs.size <= bound and ids_are_below(batch, bound) { @costs.size <= bound }
  }

  claim if succeeds {
    @history == old @history + [Sent { batch: old batch, period }]
  }

  claim @lowest_limit == old @lowest_limit

  time = batch.sum(sample => i128(samples.weight(sample.count, period)))
  if time > samples.max_micros - @root.total { fail Rejection.too_much_time }
  charge_batch(edit @costs, batch, period)
  proof time_is_own_or_calling(batch, period)
  @history = proof_only(@history + [Sent { batch, period }])
  @root = @root.merged(batch, period)
  @observed_ms += window
}

proof fn time_is_own_or_calling(batch: [Sample], period: Period) {
  claim every f: FunctionId {
    time_with(batch, period, f, 0)
      == time_in_outermost(batch, period, f) + time_calling(batch, period, f, 0)
  }
}

fn charge_batch(edit costs: List<Cost>, batch: [Sample], period: Period) {
  claim every f: FunctionId {
    cost_in(costs, f).total == cost_in(old costs, f).total + time_with(batch, period, f, 0)
      and cost_in(costs, f).own == cost_in(old costs, f).own + time_ending_in(batch, period, f)
  }

  claim every f: FunctionId {
    cost_in(costs, f).outermost_own
      == cost_in(old costs, f).outermost_own + time_in_outermost(batch, period, f)
  }

  claim every bound: Size {
    if old costs.size <= bound and ids_are_below(batch, bound) { costs.size <= bound }
  }

  for sample in batch {
    charge(edit costs, sample.stack, samples.weight(sample.count, period))
  }
}

fn charge(edit costs: List<Cost>, stack: [FunctionId], weight: Micros) {
  require not stack.is_empty()
  claim every f: FunctionId {
    cost_in(costs, f).total == cost_in(old costs, f).total + if stack.has(f) { weight } else { 0 }
  }

  claim every f: FunctionId {
    cost_in(costs, f).own == cost_in(old costs, f).own + if stack.last() == f { weight } else { 0 }
  }

  claim every f: FunctionId {
    gain = if samples.ends_in_outermost(stack, f) { weight } else { 0 }
    cost_in(costs, f).outermost_own == cost_in(old costs, f).outermost_own + gain
  }

  claim costs.size == old costs.size or stack.any(function => function + 1 == costs.size)

  for depth, function in stack {
    invariant every f: FunctionId { cost_in(costs, f).own == cost_in(old costs, f).own }
    invariant every f: FunctionId {
      gain = if depth == stack.size and samples.ends_in_outermost(stack, f) { weight } else { 0 }
      cost_in(costs, f).outermost_own == cost_in(old costs, f).outermost_own + gain
    }

    if stack[..depth].has(function) { continue }
    costs.grow_to(Int(function) + 1, Cost {})
    costs[function].total += weight
    if depth == stack.size - 1 { costs[function].outermost_own += weight }
  }

  costs[stack[stack.size - 1]].own += weight
}

// A function that was never sampled costs nothing.
fn cost_in(costs: [Cost], function: FunctionId) -> Cost { costs.get(function) else Cost {} }

// Prunes the tree if it has too many nodes. It keeps up to half that many for their weight, and up
// to a quarter for their credit, so that this is seldom needed.
pub fn Profile.prune(edit self, max_nodes: Size) {
  // **Pruning.** It loses no time, and changes no function's cost.
  claim @root.total == old @root.total and @costs == old @costs and @observed_ms == old @observed_ms
  claim @root.size <= max_nodes
  claim if old @root.size <= max_nodes { identical(self, old self) }
  claim if old @root.size > max_nodes {
    tree.keeps_heaviest(old @root, @root, max_nodes / 2, (old @root).toll(max_nodes / 4))
  }

  claim @history == old @history and @lowest_limit >= min(old @lowest_limit, max_nodes)

  if @root.size > max_nodes {
    @root = @root.pruned(max_nodes / 2, @root.toll(max_nodes / 4))
    @lowest_limit = proof_only(min(@lowest_limit, max_nodes))
  }
}

// `folded` is the function's time in branches that were pruned, whose callers are no longer known.
pub data Callers { known: TimeByCaller, folded: Int }

pub fn Profile.callers(self, function: FunctionId) -> Callers {
  claim result.folded >= 0
  claim result.known.values().sum() + result.folded == @cost(function).total

  var known = TimeByCaller()
  @root.add_callers(function, none, edit known)
  Callers { folded: @cost(function).total - known.values().sum(), known }
}

// What a function spends its time on, wherever it was called from.
pub fn Profile.tree_of(self, function: FunctionId) -> Node {
  // Neither recursion nor pruning makes it look cheaper or dearer than in TOP.
  claim tree.starts_at(result, @root, function, @cost(function).total)

  // Its own time follows from the samples alone, so pruning can't move any of it to a callee.
  claim result.calls is [top] and top.node.own == sent_in_outermost(@history, function)

  cost = @cost(function)
  @root.starting_at(function, cost.outermost_own, cost.total)
}

// **Tiny branches,** in one statement: the most that the tree can lack of a path's time.
pub proof fn only_tiny_branches_are_lost(profile: Profile, path: List<FunctionId>) {
  spec lost = sent_under(profile.history, path) - tree.total_at(profile.root, path)
  claim 0 <= lost <= sent_in_frames(profile.history) / (profile.lowest_limit / 4 + 1)
}
