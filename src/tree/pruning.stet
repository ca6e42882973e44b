// Folds a tree's lightest branches into their parents.
part of tree

// Heavier nodes rank higher, and then shallower ones. So a node always outranks its children, and a
// long chain of calls with the same total is shortened, and not lost as a whole.
type Rank = (Int, Int)

fn rank(node: Node, depth: Int) -> Rank { (node.total, -depth) }

// ## Credit and tolls

// Rank alone would shut out new branches. An old node has had the whole release to gain its total,
// and a new one only the time since the last pruning. So each pruning also charges every node the
// same toll, and spares those that can more than pay it. Old nodes that gain little run out of
// credit, and no branch loses more than all of the tolls together. This is Misra and Gries's way of
// finding the frequent items in a stream.
//
// A node's credit is its time, less the tolls that it has paid.
pub fn Node.credit(self) -> Micros { @total - @paid }

pub spec fn paid_at(node: Node, path: [FunctionId]) -> Int {
  if node_at(node, path) is some(found) { found.paid } else { 0 }
}

pub spec fn credit_at(node: Node, path: [FunctionId]) -> Int {
  total_at(node, path) - paid_at(node, path)
}

// The credit of all the nodes in these branches.
pub spec fn credit_in(calls: [Call]) -> Int {
  claim result >= 0

  calls.sum(call => call.node.credit() + credit_in(call.node.calls))
}

// The lowest toll that spares at most `limit` nodes.
pub fn Node.toll(self, limit: Size) -> Micros {
  claim count_spared(@calls, result) <= limit
  claim result == 0 or count_spared(@calls, result - 1) > limit

  var credits = List<Micros>()
  @list_credits(edit credits)
  if credits.size <= limit { return 0 }
  credits.sort()
  proof toll_is_exact(credits, credits.size - limit - 1)
  credits[credits.size - limit - 1]
}

// A toll spares a node that can more than pay it.
pub spec fn spares(toll: Int?, node: Node) -> Bool { toll is some(due) and node.credit() > due }

// How many nodes in these branches `toll` spares.
pub spec fn count_spared(calls: [Call], toll: Int?) -> Int {
  claim result >= 0

  calls.sum(call => Int(spares(toll, call.node.value)) + count_spared(call.node.calls, toll))
}

fn Node.list_credits(self, edit credits: List<Micros>) {
  claim every toll: Int {
    credits.count(it => it > toll)
      == (old credits).count(it => it > toll) + count_spared(@calls, toll)
  }

  for call in @calls {
    credits.push(call.node.credit())
    call.node.list_credits(edit credits)
  }
}

// ## Choosing what stays

// Returns the tree with at most `limit` of its highest-ranking nodes, as TREE shows it.
pub fn Node.heaviest(self, limit: Size) -> Node {
  claim result.total == @total and result.own == @own and result.size <= limit
  claim shows_no_more(result.calls, @calls)
  claim keeps_heaviest(self, result, limit, none)

  proof count_is_within_size(self, 0)
  proof none_are_spared(@calls)
  if @size <= limit { return self }
  @above(@cutoff(limit), none, 0)
}

// Returns the tree with those same nodes and the ones that `toll` spares, for a release to keep.
pub fn Node.pruned(self, limit: Size, toll: Micros) -> Node {
  claim result.total == @total and result.own == @own
  claim result.size <= limit + count_spared(@calls, toll)
  claim shows_no_more(result.calls, @calls)
  claim keeps_heaviest(self, result, limit, toll)

  // No path loses more credit than the toll, and every node that can pay all of it does. A tree
  // that's within the limit pays nothing.
  claim @size <= limit or result.paid == min(@paid + toll, @total)
  claim every path: List<FunctionId> { credit_at(result, path) >= credit_at(self, path) - toll }
  claim @size <= limit
    or credit_in(result.calls) + toll * count_spared(@calls, toll - 1) <= credit_in(@calls)

  proof count_is_within_size(self, 0)
  if @size <= limit { return self }
  @above(@cutoff(limit), toll, 0)
}

// No function has gained any time, and nor have its callees.
pub spec fn shows_no_more(now: [Call], was: [Call]) -> Bool {
  every f: FunctionId {
    time_in(now, f) <= time_in(was, f) and time_in_callees(now, f) <= time_in_callees(was, f)
  }
}

// A node is kept, with the same times, exactly when it fits along with its equals and betters, or
// is spared by the toll, if there is one.
pub spec fn keeps_heaviest(whole: Node, kept: Node, limit: Int, toll: Int?) -> Bool {
  every path: List<FunctionId> {
    if node_at(whole, path) is some(node)
        and (path.is_empty()
          or rivals(whole, node.total, path.size) <= limit
          or spares(toll, node)) {
      has_same_times(node_at(kept, path), node)
    } else {
      node_at(kept, path) is none
    }
  }
}

// How many nodes are heavier than `total`, or as heavy and at most `length` calls from the root.
spec fn rivals(root: Node, total: Micros, length: Size) -> Int {
  count_above(root.calls, (total, -length), 0)
}

// How many nodes in these branches outrank `cutoff`.
spec fn count_above(calls: [Call], cutoff: Rank, depth: Int) -> Int {
  claim result >= 0

  calls.sum(
    call => Int((call.node.total, -depth) > cutoff)
      + count_above(call.node.calls, cutoff, depth + 1)
  )
}

spec fn has_same_times(found: Node?, node: Node) -> Bool {
  found is some(kept) and kept.own == node.own and kept.total == node.total
}

// The lowest rank that at most `limit` nodes outrank. So nodes that tie are kept or folded
// together, and the result doesn't depend on how the functions happen to be numbered.
fn Node.cutoff(self, limit: Size) -> Rank {
  require limit < @size
  claim every other: Rank {
    (count_above(@calls, other, 0) <= limit) == (other >= result)
  }

  var ranks = List<Rank>()
  @list_ranks(0, edit ranks)
  ranks.sort()
  cutoff = ranks[ranks.size - limit - 1]
  proof cutoff_is_exact(ranks, ranks.size - limit - 1)
  cutoff
}

// Adds the rank of every node below this one, whose children are at `depth`.
fn Node.list_ranks(self, depth: Int, edit ranks: List<Rank>) {
  claim every cutoff: Rank {
    ranks.count(it => it > cutoff)
      == (old ranks).count(it => it > cutoff) + count_above(@calls, cutoff, depth)
  }

  for at, call in @calls {
    invariant every cutoff: Rank {
      ranks.count(it => it > cutoff)
        == (old ranks).count(it => it > cutoff) + count_above(@calls[..at], cutoff, depth)
    }

    ranks.push(rank(call.node.value, depth))
    call.node.list_ranks(depth + 1, edit ranks)
  }
}

// ## Folding the rest

// Returns the tree with every branch that neither outranks `cutoff` nor is spared by a toll folded
// into its parent's `folded`. If there's a toll, the rest pay as much of it as they can.
fn Node.above(self, cutoff: Rank, toll: Micros?, depth: Size) -> Node {
  spec due = toll else 0
  claim result.total == @total and result.own == @own
  claim result.credit() == max(@credit() - due, 0)
  claim result.size <= count_above(@calls, cutoff, depth) + count_spared(@calls, toll)
  claim shows_no_more(result.calls, @calls)
  claim is_cut(self, result, cutoff, toll, depth)
  claim credit_in(result.calls) + due * count_spared(@calls, due - 1) <= credit_in(@calls)

  var calls = List<Call>(), folded = @folded
  for at, call in @calls {
    invariant folded + calls.sum(kept => kept.node.total)
      == @folded + @calls[..at].sum(done => done.node.total)
    invariant calls.sum(kept => 1 + kept.node.size)
      <= count_above(@calls[..at], cutoff, depth) + count_spared(@calls[..at], toll)
    invariant have_at_most(calls, max(@credit() - due, 0))
    invariant credit_in(calls) + due * count_spared(@calls[..at], due - 1)
      <= credit_in(@calls[..at])
    invariant shows_no_more(calls, @calls[..at])
    invariant in_order(calls) and every kept in calls {
      every later in @calls[at..] { kept.function < later.function }
    }

    // So far, a call has been kept exactly when it stays, and cut in the same way.
    invariant are_cut(@calls[..at], calls, cutoff, toll, depth)

    if rank(call.node.value, depth) > cutoff
        or (toll is some(amount) and call.node.credit() > amount) {
      child = Frozen.of(call.node.above(cutoff, toll, depth + 1))
      calls.push(Call { function: call.function, node: child })
    } else {
      proof credit_covers_toll(call.node.calls, due)
      folded += call.node.total
    }
  }

  cut = node_of(@own, folded, min(@paid + (toll else 0), @total), calls)
  proof cut_by_calls(self, cut, cutoff, toll, depth)
  cut
}
