// Merges a batch's samples into a tree.
part of tree

// `now` is `was` with the batch added, taking each stack from `depth` on.
pub spec fn is_merged(now: Node, was: Node, batch: [Sample], period: Period, depth: Int) -> Bool {
  now.total == was.total + time_of(batch, period)
    and now.own == was.own + time_at_depth(batch, period, depth)
    and functions_add_up(now.calls, was.calls, batch, period, depth)
    // A sample's time goes to each node along its stack, and to no others.
    and (every path: List<FunctionId> {
      total_at(now, path) == total_at(was, path) + time_under(batch, period, path, depth)
    })
    // It adds as much to their credit.
    and now.paid == was.paid
    and (every path: List<FunctionId> { paid_at(now, path) == paid_at(was, path) })
    and credit_in(now.calls) == credit_in(was.calls) + time_in_frames(batch, period, depth)
}

// Each function has gained the batch's time in it, and in its callees.
spec fn functions_add_up(
  now: [Call],
  was: [Call],
  batch: [Sample],
  period: Period,
  depth: Int,
) -> Bool {
  (every f: FunctionId {
    time_in(now, f) == time_in(was, f) + time_with(batch, period, f, depth)
  })
    and every f: FunctionId {
      time_in_callees(now, f) == time_in_callees(was, f) + time_calling(batch, period, f, depth)
    }
}

// Returns the tree with a batch's samples merged into it.
pub fn Node.merged(self, take batch: List<Sample>, period: Period) -> Node {
  claim is_merged(result, self, batch, period, 0)

  batch.sort_by(sample => sample.stack[..])
  @merged_sorted(batch, period, 0)
}

// The stacks are sorted, and their first `depth` functions lead to this node. Each node is rebuilt
// once for the whole batch. To edit it once for each stack would copy its children every time.
fn Node.merged_sorted(self, batch: [Sample], period: Period, depth: Size) -> Node {
  proved require is_sorted_from(batch, depth)
  claim is_merged(result, self, batch, period, depth)

  spec merge = Merge { node: self, batch, period, depth }
  var own = @own, calls = List<Call>(), next_call = 0, start = 0
  while start < batch.size {
    invariant merge.has_reached(own, calls, next_call, start)

    function = batch[start].stack.get(depth) else {
      own += samples.weight(batch[start].count, period)
      start += 1
      continue
    }

    while next_call < @calls.size and @calls[next_call].function < function {
      proof call_is_kept(merge, own, calls, next_call, start)
      calls.push(@calls[next_call])
      next_call += 1
    }

    is_known = next_call < @calls.size and @calls[next_call].function == function
    before = if is_known { @calls[next_call].node } else { Frozen.of(Node()) }
    end = end_of_run(batch, start, depth)
    proof run_is_sorted(batch, start, end, function, depth)

    // allow(may-not-terminate): it goes no deeper than the longest stack.
    child = before.merged_sorted(batch[start..end], period, depth + 1)
    call = Call { function, node: Frozen.of(child) }
    proof run_is_merged(merge, own, calls, next_call, start, end, before.value, call)
    calls.push(call)
    if is_known { next_call += 1 }
    start = end
  }

  spec done = calls
  calls.extend(@calls[next_call..])
  node = node_of(own, @folded, @paid, calls)
  proof merge_is_done(merge, done, next_call, node)
  node
}

// Finds the first stack after `start` that has something else at `depth`.
fn end_of_run(batch: [Sample], start: Size, depth: Size) -> Size {
  require start < batch.size
  claim start < result <= batch.size
  claim every i in start..result { batch[i].stack.get(depth) == batch[start].stack.get(depth) }
  claim result == batch.size or batch[result].stack.get(depth) != batch[start].stack.get(depth)

  var end = start + 1
  while end < batch.size and batch[end].stack.get(depth) == batch[start].stack.get(depth) {
    end += 1
  }

  end
}
