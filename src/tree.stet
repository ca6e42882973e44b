// A weighted call tree. Each node stands for one path of calls, and the root for the empty path.
import ./samples { FunctionId, Micros }

// Nodes are Frozen so that the draft of a change copies only the paths that it touches.
pub data Call { function: FunctionId, node: Frozen<Node> }

pub type Node {
  pub readonly own: Micros = 0,     // The time in stacks that end here.
  pub readonly folded: Micros = 0,  // The total of one child that stands for all the pruned ones.
  pub readonly total: Micros = 0,
  pub readonly size: Size = 0,          // How many nodes are below this one.
  pub readonly calls: List<Call> = [],  // Sorted by function, for binary search.
}
  // **Totals.** A node's total is its own weight plus its children's.
  claim @total == @own + @folded + @calls.sum(call => call.node.total)
  claim @size == @calls.sum(call => 1 + call.node.size)

pub fn Node.new() -> Node { Node {} }

pub fn Node.add(edit self, stack: [FunctionId], weight: Micros) {
  require @total + weight <= samples.max_micros
  claim @total == old @total + weight
  claim @own == old @own + if stack.is_empty() { weight } else { 0 }
  claim every f: FunctionId {
    time_in(@calls, f) == time_in(old @calls, f) + if stack.has(f) { weight } else { 0 }
  }

  claim old @size <= @size <= old @size + stack.size

  @total += weight
  [function, ..] = stack else {
    @own += weight
    return
  }

  at = @calls.partition_point(call => call.function < function)
  if @calls.get(at)?.function != function {
    @calls.insert(at, Call { function, node: Frozen.of(Node()) })
    @size += 1
  }

  size_before = @calls[at].node.size

  // allow(may-not-terminate): each level takes a frame off a stack of at most max_depth.
  @calls[at].node.edit_value(child => child.add(stack[1..], weight))
  @size += @calls[at].node.size - size_before
}

// ## Callers

// Time by the function that made a call, or by none if the call began its stack.
pub type TimeByCaller = Map<FunctionId?, Int>

// The time that these branches show for a function, counting each sample once.
pub spec fn time_in(calls: [Call], function: FunctionId) -> Int {
  claim result >= 0

  calls.sum(call => if call.function == function {
    call.node.total
  } else {
    time_in(call.node.calls, function)
  })
}

// Adds the time that `function` takes below this node, which belongs to `caller`. The search stops
// at the outermost call on each path, so that a recursion counts once.
pub fn Node.add_callers(self, function: FunctionId, caller: FunctionId?, edit times: TimeByCaller) {
  claim times.values().sum() == (old times).values().sum() + time_in(@calls, function)

  for at, call in @calls {
    invariant times.values().sum() == (old times).values().sum() + time_in(@calls[..at], function)

    if call.function == function {
      times.get_or_insert(caller, 0) += call.node.total
    } else {
      call.node.add_callers(function, call.function, edit times)
    }
  }
}

// ## Pruning

// Heavier nodes rank higher, and then shallower ones. So a node always outranks its children, and a
// long chain of calls with the same total is shortened, and not lost as a whole.
type Rank = (Int, Int)

fn rank(node: Node, depth: Int) -> Rank { (node.total, -depth) }

// Returns the tree with at most `limit` of its highest-ranking nodes. Nodes that tie are kept or
// folded together, so the result doesn't depend on how the functions happen to be numbered.
pub fn Node.pruned(self, limit: Size) -> Node {
  claim result.total == @total and result.own == @own
  claim result.size <= limit
  claim every f: FunctionId { time_in(result.calls, f) <= time_in(@calls, f) }

  if @size <= limit { return self }
  var ranks = List<Rank>()
  @list_ranks(0, edit ranks)
  ranks.sort()
  cutoff = ranks[ranks.size - limit - 1]
  proof few_outrank(ranks, ranks.size - limit - 1)
  @above(cutoff, 0)
}

// Adds the rank of every node below this one, whose children are at `depth`.
fn Node.list_ranks(self, depth: Int, edit ranks: List<Rank>) {
  claim every cutoff: Rank {
    ranks.count(it => it > cutoff)
      == (old ranks).count(it => it > cutoff) + count_above(@calls, cutoff, depth)
  }

  for at, call in @calls {
    invariant every cutoff: Rank {
      ranks.count(it => it > cutoff)
        == (old ranks).count(it => it > cutoff) + count_above(@calls[..at], cutoff, depth)
    }

    ranks.push(rank(call.node.value, depth))
    call.node.list_ranks(depth + 1, edit ranks)
  }
}

// Returns the tree with every branch that doesn't outrank `cutoff` folded into its parent's
// `folded`.
fn Node.above(self, cutoff: Rank, depth: Int) -> Node {
  claim result.total == @total and result.own == @own
  claim result.size <= count_above(@calls, cutoff, depth)
  claim every f: FunctionId { time_in(result.calls, f) <= time_in(@calls, f) }

  var calls = List<Call>(), folded = @folded, size = 0
  for at, call in @calls {
    invariant folded + calls.sum(kept => kept.node.total)
      == @folded + @calls[..at].sum(done => done.node.total)
    invariant size == calls.sum(kept => 1 + kept.node.size)
    invariant size <= count_above(@calls[..at], cutoff, depth)
    invariant every f: FunctionId { time_in(calls, f) <= time_in(@calls[..at], f) }

    if rank(call.node.value, depth) > cutoff {
      child = call.node.above(cutoff, depth + 1)
      size += 1 + child.size
      calls.push(Call { function: call.function, node: Frozen.of(child) })
    } else {
      folded += call.node.total
    }
  }

  Node { own: @own, folded, total: @total, size, calls }
}

// How many nodes in these branches outrank `cutoff`.
spec fn count_above(calls: [Call], cutoff: Rank, depth: Int) -> Int {
  claim result >= 0

  calls.sum(
    call => Int((call.node.total, -depth) > cutoff)
      + count_above(call.node.calls, cutoff, depth + 1)
  )
}

proof fn few_outrank(ranks: [Rank], at: Int) {
  require ranks.is_sorted(), 0 <= at < ranks.size
  claim ranks.count(it => it > ranks[at]) < ranks.size - at

  count_join(ranks[..at + 1], ranks[at + 1..], it => it > ranks[at])
  count_range(ranks[..at + 1], it => it > ranks[at])
}
