// A weighted call tree. Each node stands for one path of calls, and the root for the empty path.
import ./samples {
  FunctionId, Micros, Period, Sample, time_at_depth, time_calling, time_in_frames, time_of,
  time_under, time_with,
}

part tree_proofs

// Nodes are Frozen so that the draft of a change copies only the paths that it touches.
pub data Call { function: FunctionId, node: Frozen<Node> }

pub type Node {
  pub readonly own: Micros = 0,     // The time in stacks that end here.
  pub readonly folded: Micros = 0,  // The total of one child that stands for all the pruned ones.
  pub readonly total: Micros = 0,
  pub readonly paid: Micros = 0,  // The part of its total that has gone on tolls. See `credit`.
  pub readonly size: Size = 0,    // How many nodes are below this one.
  pub readonly calls: List<Call> = [],
}
  // **Totals.** A node's total is its own weight plus its children's.
  claim @total == @own + @folded + @calls.sum(call => call.node.total)
  claim @size == @calls.sum(call => 1 + call.node.size)
  // A path has one node, and merging can walk a node's calls in step with the sorted stacks.
  claim in_order(@calls)
  // A node has as much credit as any child, so it's spared whenever one of them is.
  claim @paid <= @total and have_at_most(@calls, @total - @paid)

spec fn have_at_most(calls: [Call], credit: Int) -> Bool {
  every call in calls { call.node.total - call.node.paid <= credit }
}

pub spec fn in_order(calls: [Call]) -> Bool {
  every later in 0..calls.size {
    every earlier in 0..later { calls[earlier].function < calls[later].function }
  }
}

pub fn Node.new() -> Node { Node {} }

// The node that these calls lead to.
pub spec fn node_at(node: Node, path: [FunctionId]) -> Node? {
  claim if result is some(found) {
    found.total <= node.total and found.credit() <= node.credit()
  }

  first = path.first() else return node
  call = try node.calls.first_where(call => call.function == first)
  node_at(call.node.value, path[1..])
}

// ## Merging

// The total of the node at this path, or 0 if there's none.
pub spec fn total_at(node: Node, path: [FunctionId]) -> Int {
  if node_at(node, path) is some(found) { found.total } else { 0 }
}

// Returns the tree with a batch's samples merged into it.
pub fn Node.merged(self, take batch: List<Sample>, period: Period) -> Node {
  claim result.total == @total + time_of(batch, period) and result.paid == @paid
  claim every f: FunctionId {
    time_in(result.calls, f) == time_in(@calls, f) + time_with(batch, period, f, 0)
  }

  claim every f: FunctionId {
    time_in_callees(result.calls, f)
      == time_in_callees(@calls, f) + time_calling(batch, period, f, 0)
  }

  // A sample's time goes to each node along its stack, and to no others.
  claim every path: List<FunctionId> {
    total_at(result, path) == total_at(self, path) + time_under(batch, period, path, 0)
  }

  // It adds as much to their credit.
  claim every path: List<FunctionId> { paid_at(result, path) == paid_at(self, path) }
  claim credit_in(result.calls) == credit_in(@calls) + time_in_frames(batch, period, 0)

  batch.sort_by(sample => sample.stack[..])
  @merged_sorted(batch, period, 0)
}

// The stacks are sorted, and their first `depth` functions lead to this node. Each node is rebuilt
// once for the whole batch. To edit it once for each stack would copy its children every time.
fn Node.merged_sorted(self, batch: [Sample], period: Period, depth: Size) -> Node {
  proved require is_sorted_from(batch, depth)
  claim result.total == @total + time_of(batch, period) and result.paid == @paid
  claim every f: FunctionId {
    time_in(result.calls, f) == time_in(@calls, f) + time_with(batch, period, f, depth)
  }

  claim result.own == @own + time_at_depth(batch, period, depth)
  claim callees_add_up(result.calls, @calls, batch, period, depth)
  claim every path: List<FunctionId> {
    total_at(result, path) == total_at(self, path) + time_under(batch, period, path, depth)
  }

  claim every path: List<FunctionId> { paid_at(result, path) == paid_at(self, path) }
  claim credit_in(result.calls) == credit_in(@calls) + time_in_frames(batch, period, depth)

  var own = @own, calls = List<Call>(), next_call = 0, start = 0
  while start < batch.size {
    invariant own + calls.sum(call => call.node.total)
      == @own + @calls[..next_call].sum(call => call.node.total) + time_of(batch[..start], period)
    invariant every f: FunctionId {
      time_in(calls, f)
        == time_in(@calls[..next_call], f) + time_with(batch[..start], period, f, depth)
    }

    invariant in_order(calls) and all_precede(calls, @calls[next_call..], batch[start..], depth)
    invariant paths_add_up(calls, @calls[..next_call], batch[..start], period, depth)
    invariant own == @own + time_at_depth(batch[..start], period, depth)
    invariant callees_add_up(calls, @calls[..next_call], batch[..start], period, depth)
    invariant have_at_most(calls, @credit() + time_of(batch[..start], period))
    invariant have_paid_same(calls, @calls[..next_call])
    invariant credit_in(calls)
      == credit_in(@calls[..next_call]) + time_in_frames(batch[..start], period, depth)

    function = batch[start].stack.get(depth) else {
      own += samples.weight(batch[start].count, period)
      start += 1
      continue
    }

    proof first_is_least(batch, start, depth)
    while next_call < @calls.size and @calls[next_call].function < function {
      invariant own + calls.sum(call => call.node.total)
        == @own + @calls[..next_call].sum(call => call.node.total) + time_of(batch[..start], period)
      invariant every f: FunctionId {
        time_in(calls, f)
          == time_in(@calls[..next_call], f) + time_with(batch[..start], period, f, depth)
      }

      invariant in_order(calls) and all_precede(calls, @calls[next_call..], batch[start..], depth)
      invariant paths_add_up(calls, @calls[..next_call], batch[..start], period, depth)
      invariant callees_add_up(calls, @calls[..next_call], batch[..start], period, depth)
      invariant have_at_most(calls, @credit() + time_of(batch[..start], period))
      invariant have_paid_same(calls, @calls[..next_call])
      invariant credit_in(calls)
        == credit_in(@calls[..next_call]) + time_in_frames(batch[..start], period, depth)

      calls.push(@calls[next_call])
      next_call += 1
    }

    is_known = next_call < @calls.size and @calls[next_call].function == function
    before = if is_known { @calls[next_call].node } else { Frozen.of(Node()) }
    if is_known { next_call += 1 }
    end = end_of_run(batch, start, depth)
    proof run_is_sorted(batch, start, end, function, depth)

    // allow(may-not-terminate): it goes no deeper than the longest stack.
    child = before.merged_sorted(batch[start..end], period, depth + 1)
    proof run_adds_up(batch, period, start, end, function, depth)
    proof run_has_callees(batch, period, start, end, function, depth)
    proof run_has_frames(batch, period, start, end, depth)
    proof run_follows_paths(batch, period, start, end, function, depth)
    calls.push(Call { function, node: Frozen.of(child) })
    start = end
  }

  calls.extend(@calls[next_call..])
  node = node_of(own, @folded, @paid, calls)
  proof total_is_below(self)
  proof total_is_below(node)
  proof paid_is_below(self)
  proof paid_is_below(node)
  node
}

// Finds the first stack after `start` that has something else at `depth`.
fn end_of_run(batch: [Sample], start: Size, depth: Size) -> Size {
  require start < batch.size
  claim start < result <= batch.size
  claim every i in start..result { batch[i].stack.get(depth) == batch[start].stack.get(depth) }
  claim result == batch.size or batch[result].stack.get(depth) != batch[start].stack.get(depth)

  var end = start + 1
  while end < batch.size and batch[end].stack.get(depth) == batch[start].stack.get(depth) {
    end += 1
  }

  end
}

fn node_of(own: Micros, folded: Micros, paid: Micros, take calls: List<Call>) -> Node {
  spec credit = own + folded + (old calls).sum(call => call.node.total) - paid
  proved require in_order(calls), credit >= 0, have_at_most(calls, credit)

  total = own + folded + calls.sum(call => call.node.total)
  Node { own, folded, total, paid, size: calls.sum(call => 1 + call.node.size), calls }
}

// ## Callers

// Time by the function that made a call, or by none if the call began its stack.
pub type TimeByCaller = Map<FunctionId?, Int>

// The time that these branches show for a function, counting each sample once.
pub spec fn time_in(calls: [Call], function: FunctionId) -> Int {
  claim result >= 0

  calls.sum(call => if call.function == function {
    call.node.total
  } else {
    time_in(call.node.calls, function)
  })
}

// Adds the time that `function` takes below this node, which belongs to `caller`. The search stops
// at the outermost call on each path, so that a recursion counts once.
pub fn Node.add_callers(self, function: FunctionId, caller: FunctionId?, edit times: TimeByCaller) {
  claim times.values().sum() == (old times).values().sum() + time_in(@calls, function)

  for at, call in @calls {
    invariant times.values().sum() == (old times).values().sum() + time_in(@calls[..at], function)

    if call.function == function {
      times.get_or_insert(caller, 0) += call.node.total
    } else {
      call.node.add_callers(function, call.function, edit times)
    }
  }
}

// ## One function's tree

// The time that these branches show for `path`, below each outermost call of `function`.
pub spec fn time_from(calls: [Call], function: FunctionId, path: [FunctionId]) -> Int {
  calls.sum(call => if call.function == function {
    total_at(call.node.value, path)
  } else {
    time_from(call.node.calls, function, path)
  })
}

// The time that these branches show in the callees of a function's outermost calls, folded or not.
pub spec fn time_in_callees(calls: [Call], function: FunctionId) -> Int {
  claim result >= 0

  calls.sum(call => if call.function == function {
    call.node.total - call.node.own
  } else {
    time_in_callees(call.node.calls, function)
  })
}

// `tree` has `function` alone at the top, and each path below has all the time that it has in
// `whole`.
pub spec fn starts_at(tree: Node, whole: Node, function: FunctionId, total: Int) -> Bool {
  tree.total == total
    and tree.calls is [top]
    and top.function == function
    and top.node.total == total
    and every path: List<FunctionId> {
      path.is_empty() or total_at(top.node.value, path) == time_from(whole.calls, function, path)
    }
}

// Returns a tree whose only branch is `function`, with its outermost calls added together. `own`
// and `total` are their times before any pruning. What their callees lack of the rest was pruned,
// and is shown as folded.
pub fn Node.starting_at(self, function: FunctionId, own: Micros, total: Micros) -> Node {
  proved require time_in_callees(@calls, function) <= total - own
  claim starts_at(result, self, function, total)
  claim result.calls is [only] and only.node.own == own

  var outermost = List<read Call>()
  @list_outermost(function, edit outermost)
  known = added_up(outermost)
  lost = (total - own) - (known.total - known.own)
  prove lost >= 0  // So giving the top its own time back takes none from a row below it.
  top = node_of(own, known.folded + lost, 0, known.calls)
  node_of(0, 0, 0, [Call { function, node: Frozen.of(top) }])
}

// The search stops at the first call on each path, so that a recursion counts once.
fn Node.list_outermost(self, function: FunctionId, edit found: List<read Call>) {
  from self
  claim found.sum(it => it.node.total) - found.sum(it => it.node.own)
    == (old found).sum(it => it.node.total)
      - (old found).sum(it => it.node.own)
      + time_in_callees(@calls, function)
  claim every path: List<FunctionId> {
    total_in(found, path) == total_in(old found, path) + time_from(@calls, function, path)
  }

  for at, call in @calls {
    invariant found.sum(it => it.node.total) - found.sum(it => it.node.own)
      == (old found).sum(it => it.node.total)
        - (old found).sum(it => it.node.own)
        + time_in_callees(@calls[..at], function)

    if call.function == function {
      found.push(call)
    } else {
      call.node.list_outermost(function, edit found)
    }
  }
}

// Adds these calls' branches together, path by path. It takes them all at once, since adding one at
// a time would copy the children so far for each.
fn added_up(parts: [read Call]) -> Frozen<Node> {
  claim result.total == parts.sum(it => it.node.total)
  claim result.own == parts.sum(it => it.node.own)
  claim every path: List<FunctionId> { total_at(result.value, path) == total_in(parts, path) }

  if parts.size == 1 { return parts[0].node }
  var below = children_of(parts)
  below.sort_by(call => call.function)
  own = parts.sum(it => it.node.own)
  node = node_of(own, parts.sum(it => it.node.folded), 0, added_by_function(below))
  proof total_is_below(node)
  Frozen.of(node)
}

fn children_of(parts: [read Call]) -> List<read Call> {
  claim parts.sum(it => it.node.total)
    == parts.sum(it => it.node.own)
      + parts.sum(it => it.node.folded)
      + result.sum(it => it.node.total)
  claim every path: List<FunctionId> {
    path.is_empty() or total_below(result, path) == total_in(parts, path)
  }

  var children = List<read Call>()
  for part in parts {
    spec before = children
    for done, call in part.node.calls {
      invariant children.sum(it => it.node.total)
        == before.sum(it => it.node.total) + part.node.calls[..done].sum(it => it.node.total)

      children.push(call)
    }

    proof total_is_below(part.node.value)
  }

  children
}

// Returns one call for each function in these, which are sorted by function.
fn added_by_function(parts: [read Call]) -> List<Call> {
  proved require every later in 0..parts.size {
    every earlier in 0..later { parts[earlier].function <= parts[later].function }
  }

  claim in_order(result) and result.sum(it => it.node.total) == parts.sum(it => it.node.total)
  claim every path: List<FunctionId> { total_below(result, path) == total_below(parts, path) }

  var calls = List<Call>(), start = 0
  while start < parts.size {
    invariant in_order(calls) and every call in calls {
      every later in parts[start..] { call.function < later.function }
    }

    function = parts[start].function
    var end = start + 1
    while end < parts.size and parts[end].function == function { end += 1 }
    proof run_is_one_branch(parts, start, end, function)

    // allow(may-not-terminate): it goes no deeper than the longest stack.
    calls.push(Call { function, node: added_up(parts[start..end]) })
    start = end
  }

  calls
}

// ## Pruning

// Heavier nodes rank higher, and then shallower ones. So a node always outranks its children, and a
// long chain of calls with the same total is shortened, and not lost as a whole.
type Rank = (Int, Int)

fn rank(node: Node, depth: Int) -> Rank { (node.total, -depth) }

// Rank alone would shut out new branches. An old node has had the whole release to gain its total,
// and a new one only the time since the last pruning. So each pruning also charges every node the
// same toll, and spares those that can more than pay it. Old nodes that gain little run out of
// credit, and no branch loses more than all of the tolls together. This is Misra and Gries's way of
// finding the frequent items in a stream.
//
// A node's credit is its time, less the tolls that it has paid.
pub fn Node.credit(self) -> Micros { @total - @paid }

pub spec fn paid_at(node: Node, path: [FunctionId]) -> Int {
  if node_at(node, path) is some(found) { found.paid } else { 0 }
}

pub spec fn credit_at(node: Node, path: [FunctionId]) -> Int {
  total_at(node, path) - paid_at(node, path)
}

// The credit of all the nodes in these branches.
pub spec fn credit_in(calls: [Call]) -> Int {
  claim result >= 0

  calls.sum(call => call.node.credit() + credit_in(call.node.calls))
}

// The lowest toll that spares at most `limit` nodes.
pub fn Node.toll(self, limit: Size) -> Micros {
  claim count_spared(@calls, result) <= limit
  claim result == 0 or count_spared(@calls, result - 1) > limit

  var credits = List<Micros>()
  @list_credits(edit credits)
  if credits.size <= limit { return 0 }
  credits.sort()
  credits[credits.size - limit - 1]
}

// How many nodes in these branches have more credit than `toll`.
pub spec fn count_spared(calls: [Call], toll: Int) -> Int {
  claim result >= 0

  calls.sum(call => Int(call.node.credit() > toll) + count_spared(call.node.calls, toll))
}

fn Node.list_credits(self, edit credits: List<Micros>) {
  claim every toll: Int {
    credits.count(it => it > toll)
      == (old credits).count(it => it > toll) + count_spared(@calls, toll)
  }

  for at, call in @calls {
    invariant every toll: Int {
      credits.count(it => it > toll)
        == (old credits).count(it => it > toll) + count_spared(@calls[..at], toll)
    }

    credits.push(call.node.credit())
    call.node.list_credits(edit credits)
  }
}

// Returns the tree with at most `limit` of its highest-ranking nodes, and those that `toll` spares,
// which by default is none. Nodes that tie are kept or folded together, so the result doesn't
// depend on how the functions happen to be numbered.
pub fn Node.pruned(self, limit: Size, toll: Micros = samples.max_micros) -> Node {
  claim result.total == @total and result.own == @own
  claim result.size <= limit + count_spared(@calls, toll)
  claim every f: FunctionId { time_in(result.calls, f) <= time_in(@calls, f) }
  claim every f: FunctionId {
    time_in_callees(result.calls, f) <= time_in_callees(@calls, f)
  }

  claim keeps_heaviest(self, result, limit, toll)

  // No path loses more credit than the toll, and every node that can pay all of it does. A tree
  // that's within the limit pays nothing.
  claim @size <= limit or result.paid == min(@paid + toll, @total)
  claim every path: List<FunctionId> { credit_at(result, path) >= credit_at(self, path) - toll }
  claim @size <= limit
    or credit_in(result.calls) + toll * count_spared(@calls, toll - 1) <= credit_in(@calls)

  proof count_is_within_size(self, 0)
  if @size <= limit { return self }
  var ranks = List<Rank>()
  @list_ranks(0, edit ranks)
  ranks.sort()
  cutoff = ranks[ranks.size - limit - 1]
  proof cutoff_is_exact(ranks, ranks.size - limit - 1)
  @above(cutoff, toll, 0)
}

// A node is kept, with the same times, exactly when it fits along with its equals and betters, or
// has more credit than the toll.
pub spec fn keeps_heaviest(whole: Node, kept: Node, limit: Int, toll: Int) -> Bool {
  every path: List<FunctionId> {
    if node_at(whole, path) is some(node)
        and (path.is_empty()
          or rivals(whole, node.total, path.size) <= limit
          or node.credit() > toll) {
      has_same_times(node_at(kept, path), node)
    } else {
      node_at(kept, path) is none
    }
  }
}

// How many nodes are heavier than `total`, or as heavy and at most `length` calls from the root.
spec fn rivals(root: Node, total: Micros, length: Size) -> Int {
  count_above(root.calls, (total, -length), 0)
}

// How many nodes in these branches outrank `cutoff`.
spec fn count_above(calls: [Call], cutoff: Rank, depth: Int) -> Int {
  claim result >= 0

  calls.sum(
    call => Int((call.node.total, -depth) > cutoff)
      + count_above(call.node.calls, cutoff, depth + 1)
  )
}

spec fn has_same_times(found: Node?, node: Node) -> Bool {
  found is some(kept) and kept.own == node.own and kept.total == node.total
}

// Adds the rank of every node below this one, whose children are at `depth`.
fn Node.list_ranks(self, depth: Int, edit ranks: List<Rank>) {
  claim every cutoff: Rank {
    ranks.count(it => it > cutoff)
      == (old ranks).count(it => it > cutoff) + count_above(@calls, cutoff, depth)
  }

  for at, call in @calls {
    invariant every cutoff: Rank {
      ranks.count(it => it > cutoff)
        == (old ranks).count(it => it > cutoff) + count_above(@calls[..at], cutoff, depth)
    }

    ranks.push(rank(call.node.value, depth))
    call.node.list_ranks(depth + 1, edit ranks)
  }
}

// Returns the tree with every branch that neither outranks `cutoff` nor is spared by `toll` folded
// into its parent's `folded`. The rest pay as much of the toll as they can.
fn Node.above(self, cutoff: Rank, toll: Micros, depth: Int) -> Node {
  claim result.total == @total and result.own == @own
  claim result.credit() == max(@credit() - toll, 0)
  claim result.size <= count_above(@calls, cutoff, depth) + count_spared(@calls, toll)
  claim every f: FunctionId { time_in(result.calls, f) <= time_in(@calls, f) }
  claim every f: FunctionId {
    time_in_callees(result.calls, f) <= time_in_callees(@calls, f)
  }

  claim is_cut(self, result, cutoff, toll, depth)
  claim credit_in(result.calls) + toll * count_spared(@calls, toll - 1) <= credit_in(@calls)

  var calls = List<Call>(), folded = @folded
  for at, call in @calls {
    invariant folded + calls.sum(kept => kept.node.total)
      == @folded + @calls[..at].sum(done => done.node.total)
    invariant calls.sum(kept => 1 + kept.node.size)
      <= count_above(@calls[..at], cutoff, depth) + count_spared(@calls[..at], toll)
    invariant have_at_most(calls, max(@credit() - toll, 0))
    invariant credit_in(calls) + toll * count_spared(@calls[..at], toll - 1)
      <= credit_in(@calls[..at])
    invariant every f: FunctionId { time_in(calls, f) <= time_in(@calls[..at], f) }
    invariant every f: FunctionId {
      time_in_callees(calls, f) <= time_in_callees(@calls[..at], f)
    }

    invariant in_order(calls) and every kept in calls {
      every later in @calls[at..] { kept.function < later.function }
    }

    // So far, a call has been kept exactly when it stays, and cut in the same way.
    invariant are_cut(@calls[..at], calls, cutoff, toll, depth)

    if rank(call.node.value, depth) > cutoff or call.node.credit() > toll {
      child = call.node.above(cutoff, toll, depth + 1)
      calls.push(Call { function: call.function, node: Frozen.of(child) })
    } else {
      proof credit_covers_toll(call.node.calls, toll)
      folded += call.node.total
    }
  }

  cut = node_of(@own, folded, min(@paid + toll, @total), calls)
  proof cut_by_calls(self, cut, cutoff, toll, depth)
  cut
}
