// The lemmas for one_function.stet, and the terms that only its proofs use.
part of tree

// The total at this path below each of these calls, added up.
spec fn total_in(parts: [read Call], path: [FunctionId]) -> Int {
  parts.sum(part => total_at(part.node.value, path))
}

// The time in these calls' callees, folded or not.
spec fn callees_of(parts: [read Call]) -> Int {
  parts.sum(it => it.node.total) - parts.sum(it => it.node.own)
}

proof fn run_is_one_branch(parts: [read Call], start: Int, end: Int, function: FunctionId) {
  require 0 <= start <= end <= parts.size
  require every i in start..end { parts[i].function == function }
  claim every path: List<FunctionId> {
    total_below(parts[..end], path)
      == total_below(parts[..start], path)
        + if path.first() == function { total_in(parts[start..end], path[1..]) } else { 0 }
  }
}
