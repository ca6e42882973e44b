// Adds a function's calls together into one tree, for TREE with a name.
part of tree

// The time that these branches show for `path`, below each outermost call of `function`.
pub spec fn time_from(calls: [Call], function: FunctionId, path: [FunctionId]) -> Int {
  calls.sum(call => if call.function == function {
    total_at(call.node.value, path)
  } else {
    time_from(call.node.calls, function, path)
  })
}

// `tree` has `function` alone at the top, and each path below has all the time that it has in
// `whole`.
pub spec fn starts_at(tree: Node, whole: Node, function: FunctionId, total: Int) -> Bool {
  tree.total == total
    and tree.calls is [top]
    and top.function == function
    and top.node.total == total
    and every path: List<FunctionId> {
      path.is_empty() or total_at(top.node.value, path) == time_from(whole.calls, function, path)
    }
}

// Returns a tree whose only branch is `function`, with its outermost calls added together. `own`
// and `total` are their times before any pruning. What their callees lack of the rest was pruned,
// and is shown as folded.
pub fn Node.starting_at(self, function: FunctionId, own: Micros, total: Micros) -> Node {
  proved require time_in_callees(@calls, function) <= total - own
  claim starts_at(result, self, function, total)
  claim result.calls is [only] and only.node.own == own

  var outermost = List<read Call>()
  @list_outermost(function, edit outermost)
  known = added_up(outermost)
  lost = (total - own) - (known.total - known.own)
  prove lost >= 0  // So giving the top its own time back takes none from a row below it.
  top = node_of(own, known.folded + lost, 0, known.calls)
  node_of(0, 0, 0, [Call { function, node: Frozen.of(top) }])
}

// The search stops at the first call on each path, so that a recursion counts once.
fn Node.list_outermost(self, function: FunctionId, edit found: List<read Call>) {
  from self
  claim callees_of(found) == callees_of(old found) + time_in_callees(@calls, function)
  claim every path: List<FunctionId> {
    total_in(found, path) == total_in(old found, path) + time_from(@calls, function, path)
  }

  for at, call in @calls {
    invariant callees_of(found) == callees_of(old found) + time_in_callees(@calls[..at], function)

    if call.function == function {
      found.push(call)
    } else {
      call.node.list_outermost(function, edit found)
    }
  }
}

// Adds these calls' branches together, path by path. It takes them all at once, since adding one at
// a time would copy the children so far for each.
fn added_up(parts: [read Call]) -> Frozen<Node> {
  claim result.total == parts.sum(it => it.node.total)
  claim result.own == parts.sum(it => it.node.own)
  claim every path: List<FunctionId> { total_at(result.value, path) == total_in(parts, path) }

  if parts.size == 1 { return parts[0].node }
  var below = children_of(parts)
  below.sort_by(call => call.function)
  own = parts.sum(it => it.node.own)
  node = node_of(own, parts.sum(it => it.node.folded), 0, added_by_function(below))
  proof total_is_below(node)
  Frozen.of(node)
}

fn children_of(parts: [read Call]) -> List<read Call> {
  claim parts.sum(it => it.node.total)
    == parts.sum(it => it.node.own)
      + parts.sum(it => it.node.folded)
      + result.sum(it => it.node.total)
  claim every path: List<FunctionId> {
    path.is_empty() or total_below(result, path) == total_in(parts, path)
  }

  var children = List<read Call>()
  for part in parts {
    spec before = children
    for done, call in part.node.calls {
      invariant children.sum(it => it.node.total)
        == before.sum(it => it.node.total) + part.node.calls[..done].sum(it => it.node.total)

      children.push(call)
    }

    proof total_is_below(part.node.value)
  }

  children
}

// Returns one call for each function in these, which are sorted by function.
fn added_by_function(parts: [read Call]) -> List<Call> {
  proved require every later in 0..parts.size {
    every earlier in 0..later { parts[earlier].function <= parts[later].function }
  }

  claim in_order(result) and result.sum(it => it.node.total) == parts.sum(it => it.node.total)
  claim every path: List<FunctionId> { total_below(result, path) == total_below(parts, path) }

  var calls = List<Call>(), start = 0
  while start < parts.size {
    invariant in_order(calls) and every call in calls {
      every later in parts[start..] { call.function < later.function }
    }

    function = parts[start].function
    var end = start + 1
    while end < parts.size and parts[end].function == function { end += 1 }
    proof run_is_one_branch(parts, start, end, function)

    // allow(may-not-terminate): it goes no deeper than the longest stack.
    calls.push(Call { function, node: added_up(parts[start..end]) })
    start = end
  }

  calls
}
