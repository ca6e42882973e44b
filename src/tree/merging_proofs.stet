// The lemmas for merging.stet, and the terms that only its proofs use.
part of tree

// ## The steps of `merged_sorted`

// What one call of it was given.
spec data Merge { node: Node, batch: List<Sample>, period: Period, depth: Size }

// `own` and `calls` are what the node's calls before `next_call` come to, with the stacks before
// `start` merged into them.
spec fn Merge.has_reached(self, own: Int, calls: [Call], next_call: Int, start: Int) -> Bool {
  if not (0 <= next_call <= @node.calls.size and 0 <= start <= @batch.size) { return false }
  was = @node.calls[..next_call]
  done = @batch[..start]
  own == @node.own + time_at_depth(done, @period, @depth)
    and own + calls.sum(call => call.node.total)
      == @node.own + was.sum(call => call.node.total) + time_of(done, @period)
    and in_order(calls)
    and all_precede(calls, @node.calls[next_call..], @batch[start..], @depth)
    and functions_add_up(calls, was, done, @period, @depth)
    and paths_add_up(calls, was, done, @period, @depth)
    and have_at_most(calls, @node.credit() + time_of(done, @period))
    and have_paid_same(calls, was)
    and credit_in(calls) == credit_in(was) + time_in_frames(done, @period, @depth)
}

// A call that comes before all of the stacks that are left stays as it is.
proof fn call_is_kept(merge: Merge, own: Int, calls: [Call], next_call: Int, start: Int) {
  require merge.has_reached(own, calls, next_call, start), is_sorted_from(merge.batch, merge.depth)
  require next_call < merge.node.calls.size, start < merge.batch.size
  require merge.batch[start].stack.get(merge.depth) is some(next)
    and merge.node.calls[next_call].function < next
  claim merge.has_reached(own, calls + [merge.node.calls[next_call]], next_call + 1, start)

  first_is_least(merge.batch, start, merge.depth)
}

// The stacks from `start` to `end` all go through `added`, which may replace the next call.
proof fn run_is_merged(
  merge: Merge,
  own: Int,
  calls: [Call],
  next_call: Int,
  start: Int,
  end: Int,
  before: Node,
  added: Call,
) {
  require merge.has_reached(own, calls, next_call, start), is_sorted_from(merge.batch, merge.depth)
  require start < end <= merge.batch.size
  require every i in start..end { merge.batch[i].stack.get(merge.depth) == added.function }
  require end == merge.batch.size or merge.batch[end].stack.get(merge.depth) != added.function
  require next_call == merge.node.calls.size
    or added.function <= merge.node.calls[next_call].function

  spec is_known =
    next_call < merge.node.calls.size and merge.node.calls[next_call].function == added.function

  require identical(before, if is_known { merge.node.calls[next_call].node.value } else { Node() })
  require is_merged(
    added.node.value,
    before,
    merge.batch[start..end],
    merge.period,
    merge.depth + 1,
  )

  claim merge.has_reached(own, calls + [added], next_call + Int(is_known), end)

  run_is_sorted(merge.batch, start, end, added.function, merge.depth)
  run_adds_up(merge.batch, merge.period, start, end, added.function, merge.depth)
  run_has_callees(merge.batch, merge.period, start, end, added.function, merge.depth)
  run_has_frames(merge.batch, merge.period, start, end, merge.depth)
  run_follows_paths(merge.batch, merge.period, start, end, added.function, merge.depth)
}

// Once every stack is merged, the calls that are left stay as they are.
proof fn merge_is_done(merge: Merge, calls: [Call], next_call: Int, node: Node) {
  require merge.has_reached(node.own, calls, next_call, merge.batch.size)
  require is_sorted_from(merge.batch, merge.depth)
  require node.calls == calls + merge.node.calls[next_call..]
  require node.folded == merge.node.folded, node.paid == merge.node.paid
  claim is_merged(node, merge.node, merge.batch, merge.period, merge.depth)

  total_is_below(merge.node)
  total_is_below(node)
  paid_is_below(merge.node)
  paid_is_below(node)

  // The calls that are left add the same to each path, before and after.
  prove paths_add_up(node.calls, merge.node.calls, merge.batch, merge.period, merge.depth)
  prove time_under(merge.batch, merge.period, [], merge.depth) == time_of(merge.batch, merge.period)
}

// ## Terms and lemmas for those steps

// How a run of stacks that all have `function` at `depth` adds to the time of those before it.
proof fn run_adds_up(
  batch: [Sample],
  period: Period,
  start: Int,
  end: Int,
  function: FunctionId,
  depth: Size,
) {
  require 0 <= start <= end <= batch.size
  require every i in start..end { batch[i].stack.get(depth) == function }

  spec run = batch[start..end]
  claim time_of(batch[..end], period) == time_of(batch[..start], period) + time_of(run, period)
  claim every f: FunctionId {
    time_with(batch[..end], period, f, depth)
      == time_with(batch[..start], period, f, depth)
        + if f == function { time_of(run, period) } else { time_with(run, period, f, depth + 1) }
  }

  prove every f: FunctionId {
    every sample in run {
      samples.has_from(sample.stack, f, depth)
        == (f == function or samples.has_from(sample.stack, f, depth + 1))
    }
  }
}

// The stacks are in order of what they have from `depth` on.
spec fn is_sorted_from(batch: [Sample], depth: Int) -> Bool {
  0 <= depth
    and (every sample in batch { depth <= sample.stack.size })
    and every later in 0..batch.size {
      every earlier in 0..later { batch[earlier].stack[depth..] <= batch[later].stack[depth..] }
    }
}

// The calls that are done come before those that are left, and before the stacks that are left.
spec fn all_precede(done: [Call], left: [Call], stacks: [Sample], depth: Int) -> Bool {
  every call in done {
    (every later in left { call.function < later.function }) and every sample in stacks {
      sample.stack.get(depth) is some(next) and call.function < next
    }
  }
}

proof fn first_is_least(batch: [Sample], start: Int, depth: Size) {
  require is_sorted_from(batch, depth), 0 <= start < batch.size, depth < batch[start].stack.size
  claim every at in start..batch.size {
    batch[at].stack.get(depth) is some(next) and batch[start].stack[depth] <= next
  }
}

proof fn run_is_sorted(batch: [Sample], start: Int, end: Int, function: FunctionId, depth: Size) {
  require is_sorted_from(batch, depth), 0 <= start < end <= batch.size
  require every i in start..end { batch[i].stack.get(depth) == function }
  require end == batch.size or batch[end].stack.get(depth) != function
  claim is_sorted_from(batch[start..end], depth + 1)
  claim every sample in batch[end..] { sample.stack.get(depth) is some(next) and function < next }
}

// `total_at` as a sum over a node's calls, which a loop can build up.
spec fn total_below(calls: [Call], path: [FunctionId]) -> Int {
  calls.sum(call => if path.first() == call.function {
    total_at(call.node.value, path[1..])
  } else {
    0
  })
}

proof fn total_is_below(node: Node) {
  claim every path: List<FunctionId> {
    path.is_empty() or total_at(node, path) == total_below(node.calls, path)
  }
}

spec fn paths_add_up(
  now: [Call],
  was: [Call],
  batch: [Sample],
  period: Period,
  depth: Int,
) -> Bool {
  every path: List<FunctionId> {
    path.is_empty()
      or total_below(now, path) == total_below(was, path) + time_under(batch, period, path, depth)
  }
}

proof fn run_follows_paths(
  batch: [Sample],
  period: Period,
  start: Int,
  end: Int,
  function: FunctionId,
  depth: Size,
) {
  require 0 <= start <= end <= batch.size
  require every i in start..end { batch[i].stack.get(depth) == function }

  spec run = batch[start..end]
  claim every path: List<FunctionId> {
    path.is_empty()
      or time_under(batch[..end], period, path, depth)
        == time_under(batch[..start], period, path, depth)
          + if path[0] == function { time_under(run, period, path[1..], depth + 1) } else { 0 }
  }
}

proof fn run_has_callees(
  batch: [Sample],
  period: Period,
  start: Int,
  end: Int,
  function: FunctionId,
  depth: Size,
) {
  require 0 <= start <= end <= batch.size
  require every i in start..end { batch[i].stack.get(depth) == function }

  spec run = batch[start..end]
  claim time_at_depth(batch[..end], period, depth) == time_at_depth(batch[..start], period, depth)
  claim every f: FunctionId {
    time_calling(batch[..end], period, f, depth)
      == time_calling(batch[..start], period, f, depth)
        + if f == function {
          time_of(run, period) - time_at_depth(run, period, depth + 1)
        } else {
          time_calling(run, period, f, depth + 1)
        }
  }

  prove every f: FunctionId {
    every sample in run {
      samples.calls_from(sample.stack, f, depth)
        == if f == function {
          sample.stack.size != depth + 1
        } else {
          samples.calls_from(sample.stack, f, depth + 1)
        }
    }
  }
}

proof fn run_has_frames(batch: [Sample], period: Period, start: Int, end: Int, depth: Size) {
  require 0 <= start <= end <= batch.size

  spec run = batch[start..end]
  claim time_in_frames(batch[..end], period, depth)
    == time_in_frames(batch[..start], period, depth)
      + time_of(run, period)
      + time_in_frames(run, period, depth + 1)
}

// `paid_at` as a sum over a node's calls.
spec fn paid_below(calls: [Call], path: [FunctionId]) -> Int {
  calls.sum(call => if path.first() == call.function {
    paid_at(call.node.value, path[1..])
  } else {
    0
  })
}

proof fn paid_is_below(node: Node) {
  claim every path: List<FunctionId> {
    path.is_empty() or paid_at(node, path) == paid_below(node.calls, path)
  }
}

spec fn have_paid_same(now: [Call], was: [Call]) -> Bool {
  every path: List<FunctionId> {
    path.is_empty() or paid_below(now, path) == paid_below(was, path)
  }
}
