// Merges a batch's samples into a tree.
part of tree

// Returns the tree with a batch's samples merged into it.
pub fn Node.merged(self, take batch: List<Sample>, period: Period) -> Node {
  claim result.total == @total + time_of(batch, period) and result.paid == @paid
  claim every f: FunctionId {
    time_in(result.calls, f) == time_in(@calls, f) + time_with(batch, period, f, 0)
  }

  claim every f: FunctionId {
    time_in_callees(result.calls, f)
      == time_in_callees(@calls, f) + time_calling(batch, period, f, 0)
  }

  // A sample's time goes to each node along its stack, and to no others.
  claim every path: List<FunctionId> {
    total_at(result, path) == total_at(self, path) + time_under(batch, period, path, 0)
  }

  // It adds as much to their credit.
  claim every path: List<FunctionId> { paid_at(result, path) == paid_at(self, path) }
  claim credit_in(result.calls) == credit_in(@calls) + time_in_frames(batch, period, 0)

  batch.sort_by(sample => sample.stack[..])
  @merged_sorted(batch, period, 0)
}

// The stacks are sorted, and their first `depth` functions lead to this node. Each node is rebuilt
// once for the whole batch. To edit it once for each stack would copy its children every time.
fn Node.merged_sorted(self, batch: [Sample], period: Period, depth: Size) -> Node {
  proved require is_sorted_from(batch, depth)
  claim result.total == @total + time_of(batch, period) and result.paid == @paid
  claim every f: FunctionId {
    time_in(result.calls, f) == time_in(@calls, f) + time_with(batch, period, f, depth)
  }

  claim result.own == @own + time_at_depth(batch, period, depth)
  claim callees_add_up(result.calls, @calls, batch, period, depth)
  claim every path: List<FunctionId> {
    total_at(result, path) == total_at(self, path) + time_under(batch, period, path, depth)
  }

  claim every path: List<FunctionId> { paid_at(result, path) == paid_at(self, path) }
  claim credit_in(result.calls) == credit_in(@calls) + time_in_frames(batch, period, depth)

  var own = @own, calls = List<Call>(), next_call = 0, start = 0
  while start < batch.size {
    invariant own + calls.sum(call => call.node.total)
      == @own + @calls[..next_call].sum(call => call.node.total) + time_of(batch[..start], period)
    invariant every f: FunctionId {
      time_in(calls, f)
        == time_in(@calls[..next_call], f) + time_with(batch[..start], period, f, depth)
    }

    invariant in_order(calls) and all_precede(calls, @calls[next_call..], batch[start..], depth)
    invariant paths_add_up(calls, @calls[..next_call], batch[..start], period, depth)
    invariant own == @own + time_at_depth(batch[..start], period, depth)
    invariant callees_add_up(calls, @calls[..next_call], batch[..start], period, depth)
    invariant have_at_most(calls, @credit() + time_of(batch[..start], period))
    invariant have_paid_same(calls, @calls[..next_call])
    invariant credit_in(calls)
      == credit_in(@calls[..next_call]) + time_in_frames(batch[..start], period, depth)

    function = batch[start].stack.get(depth) else {
      own += samples.weight(batch[start].count, period)
      start += 1
      continue
    }

    proof first_is_least(batch, start, depth)
    while next_call < @calls.size and @calls[next_call].function < function {
      invariant own + calls.sum(call => call.node.total)
        == @own + @calls[..next_call].sum(call => call.node.total) + time_of(batch[..start], period)
      invariant every f: FunctionId {
        time_in(calls, f)
          == time_in(@calls[..next_call], f) + time_with(batch[..start], period, f, depth)
      }

      invariant in_order(calls) and all_precede(calls, @calls[next_call..], batch[start..], depth)
      invariant paths_add_up(calls, @calls[..next_call], batch[..start], period, depth)
      invariant callees_add_up(calls, @calls[..next_call], batch[..start], period, depth)
      invariant have_at_most(calls, @credit() + time_of(batch[..start], period))
      invariant have_paid_same(calls, @calls[..next_call])
      invariant credit_in(calls)
        == credit_in(@calls[..next_call]) + time_in_frames(batch[..start], period, depth)

      calls.push(@calls[next_call])
      next_call += 1
    }

    is_known = next_call < @calls.size and @calls[next_call].function == function
    before = if is_known { @calls[next_call].node } else { Frozen.of(Node()) }
    if is_known { next_call += 1 }
    end = end_of_run(batch, start, depth)
    proof run_is_sorted(batch, start, end, function, depth)

    // allow(may-not-terminate): it goes no deeper than the longest stack.
    child = before.merged_sorted(batch[start..end], period, depth + 1)
    proof run_adds_up(batch, period, start, end, function, depth)
    proof run_has_callees(batch, period, start, end, function, depth)
    proof run_has_frames(batch, period, start, end, depth)
    proof run_follows_paths(batch, period, start, end, function, depth)
    calls.push(Call { function, node: Frozen.of(child) })
    start = end
  }

  calls.extend(@calls[next_call..])
  node = node_of(own, @folded, @paid, calls)
  proof total_is_below(self)
  proof total_is_below(node)
  proof paid_is_below(self)
  proof paid_is_below(node)
  node
}

// Finds the first stack after `start` that has something else at `depth`.
fn end_of_run(batch: [Sample], start: Size, depth: Size) -> Size {
  require start < batch.size
  claim start < result <= batch.size
  claim every i in start..result { batch[i].stack.get(depth) == batch[start].stack.get(depth) }
  claim result == batch.size or batch[result].stack.get(depth) != batch[start].stack.get(depth)

  var end = start + 1
  while end < batch.size and batch[end].stack.get(depth) == batch[start].stack.get(depth) {
    end += 1
  }

  end
}
