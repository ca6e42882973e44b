// The lemmas for merging.stet, and the terms that only its proofs use.
part of tree

// How a run of stacks that all have `function` at `depth` adds to the time of those before it.
proof fn run_adds_up(
  batch: [Sample],
  period: Period,
  start: Int,
  end: Int,
  function: FunctionId,
  depth: Size,
) {
  require 0 <= start <= end <= batch.size
  require every i in start..end { batch[i].stack.get(depth) == function }

  spec run = batch[start..end]
  claim time_of(batch[..end], period) == time_of(batch[..start], period) + time_of(run, period)
  claim every f: FunctionId {
    time_with(batch[..end], period, f, depth)
      == time_with(batch[..start], period, f, depth)
        + if f == function { time_of(run, period) } else { time_with(run, period, f, depth + 1) }
  }

  prove every f: FunctionId {
    every sample in run {
      samples.has_from(sample.stack, f, depth)
        == (f == function or samples.has_from(sample.stack, f, depth + 1))
    }
  }
}

// The stacks are in order of what they have from `depth` on.
spec fn is_sorted_from(batch: [Sample], depth: Int) -> Bool {
  0 <= depth
    and (every sample in batch { depth <= sample.stack.size })
    and every later in 0..batch.size {
      every earlier in 0..later { batch[earlier].stack[depth..] <= batch[later].stack[depth..] }
    }
}

// The calls that are done come before those that are left, and before the stacks that are left.
spec fn all_precede(done: [Call], left: [Call], stacks: [Sample], depth: Int) -> Bool {
  every call in done {
    (every later in left { call.function < later.function }) and every sample in stacks {
      sample.stack.get(depth) is some(next) and call.function < next
    }
  }
}

proof fn first_is_least(batch: [Sample], start: Int, depth: Size) {
  require is_sorted_from(batch, depth), 0 <= start < batch.size, depth < batch[start].stack.size
  claim every at in start..batch.size {
    batch[at].stack.get(depth) is some(next) and batch[start].stack[depth] <= next
  }
}

proof fn run_is_sorted(batch: [Sample], start: Int, end: Int, function: FunctionId, depth: Size) {
  require is_sorted_from(batch, depth), 0 <= start < end <= batch.size
  require every i in start..end { batch[i].stack.get(depth) == function }
  require end == batch.size or batch[end].stack.get(depth) != function
  claim is_sorted_from(batch[start..end], depth + 1)
  claim every sample in batch[end..] { sample.stack.get(depth) is some(next) and function < next }
}

// `total_at` as a sum over a node's calls, which a loop can build up.
spec fn total_below(calls: [Call], path: [FunctionId]) -> Int {
  calls.sum(call => if path.first() == call.function {
    total_at(call.node.value, path[1..])
  } else {
    0
  })
}

proof fn total_is_below(node: Node) {
  claim every path: List<FunctionId> {
    path.is_empty() or total_at(node, path) == total_below(node.calls, path)
  }
}

spec fn paths_add_up(
  now: [Call],
  was: [Call],
  batch: [Sample],
  period: Period,
  depth: Int,
) -> Bool {
  every path: List<FunctionId> {
    path.is_empty()
      or total_below(now, path) == total_below(was, path) + time_under(batch, period, path, depth)
  }
}

proof fn run_follows_paths(
  batch: [Sample],
  period: Period,
  start: Int,
  end: Int,
  function: FunctionId,
  depth: Size,
) {
  require 0 <= start <= end <= batch.size
  require every i in start..end { batch[i].stack.get(depth) == function }

  spec run = batch[start..end]
  claim every path: List<FunctionId> {
    path.is_empty()
      or time_under(batch[..end], period, path, depth)
        == time_under(batch[..start], period, path, depth)
          + if path[0] == function { time_under(run, period, path[1..], depth + 1) } else { 0 }
  }
}

spec fn callees_add_up(
  now: [Call],
  was: [Call],
  batch: [Sample],
  period: Period,
  depth: Int,
) -> Bool {
  every f: FunctionId {
    time_in_callees(now, f) == time_in_callees(was, f) + time_calling(batch, period, f, depth)
  }
}

proof fn run_has_callees(
  batch: [Sample],
  period: Period,
  start: Int,
  end: Int,
  function: FunctionId,
  depth: Size,
) {
  require 0 <= start <= end <= batch.size
  require every i in start..end { batch[i].stack.get(depth) == function }

  spec run = batch[start..end]
  claim time_at_depth(batch[..end], period, depth) == time_at_depth(batch[..start], period, depth)
  claim every f: FunctionId {
    time_calling(batch[..end], period, f, depth)
      == time_calling(batch[..start], period, f, depth)
        + if f == function {
          time_of(run, period) - time_at_depth(run, period, depth + 1)
        } else {
          time_calling(run, period, f, depth + 1)
        }
  }

  prove every f: FunctionId {
    every sample in run {
      samples.calls_from(sample.stack, f, depth)
        == if f == function {
          sample.stack.size != depth + 1
        } else {
          samples.calls_from(sample.stack, f, depth + 1)
        }
    }
  }
}

proof fn run_has_frames(batch: [Sample], period: Period, start: Int, end: Int, depth: Size) {
  require 0 <= start <= end <= batch.size

  spec run = batch[start..end]
  claim time_in_frames(batch[..end], period, depth)
    == time_in_frames(batch[..start], period, depth)
      + time_of(run, period)
      + time_in_frames(run, period, depth + 1)
}

// `paid_at` as a sum over a node's calls.
spec fn paid_below(calls: [Call], path: [FunctionId]) -> Int {
  calls.sum(call => if path.first() == call.function {
    paid_at(call.node.value, path[1..])
  } else {
    0
  })
}

proof fn paid_is_below(node: Node) {
  claim every path: List<FunctionId> {
    path.is_empty() or paid_at(node, path) == paid_below(node.calls, path)
  }
}

spec fn have_paid_same(now: [Call], was: [Call]) -> Bool {
  every path: List<FunctionId> {
    path.is_empty() or paid_below(now, path) == paid_below(was, path)
  }
}
