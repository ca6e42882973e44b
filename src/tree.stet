// A weighted call tree. Each node stands for one path of calls, and the root for the empty path.
// Each thing that's done with a tree has its own file in tree/.
import ./samples {
  FunctionId, Micros, Period, Sample, time_at_depth, time_calling, time_in_frames, time_of,
  time_under, time_with,
}

part tree/merging, tree/callers, tree/one_function, tree/pruning
part tree/merging_proofs, tree/one_function_proofs, tree/pruning_proofs

// Nodes are Frozen so that the draft of a change copies only the paths that it touches.
pub data Call { function: FunctionId, node: Frozen<Node> }

pub type Node {
  pub readonly own: Micros = 0,     // The time in stacks that end here.
  pub readonly folded: Micros = 0,  // The total of one child that stands for all the pruned ones.
  pub readonly total: Micros = 0,
  pub readonly paid: Micros = 0,  // The part of its total that has gone on tolls. See `credit`.
  pub readonly size: Size = 0,    // How many nodes are below this one.
  pub readonly calls: List<Call> = [],
}
  // **Totals.** A node's total is its own weight plus its children's.
  claim @total == @own + @folded + @calls.sum(call => call.node.total)
  claim @size == @calls.sum(call => 1 + call.node.size)
  // A path has one node, and merging can walk a node's calls in step with the sorted stacks.
  claim in_order(@calls)
  // A node has as much credit as any child, so it's spared whenever one of them is.
  claim @paid <= @total and have_at_most(@calls, @total - @paid)

spec fn have_at_most(calls: [Call], credit: Int) -> Bool {
  every call in calls { call.node.total - call.node.paid <= credit }
}

pub spec fn in_order(calls: [Call]) -> Bool {
  every later in 0..calls.size {
    every earlier in 0..later { calls[earlier].function < calls[later].function }
  }
}

pub fn Node.new() -> Node { Node {} }

fn node_of(own: Micros, folded: Micros, paid: Micros, take calls: List<Call>) -> Node {
  spec credit = own + folded + (old calls).sum(call => call.node.total) - paid
  proved require in_order(calls), credit >= 0, have_at_most(calls, credit)

  total = own + folded + calls.sum(call => call.node.total)
  Node { own, folded, total, paid, size: calls.sum(call => 1 + call.node.size), calls }
}

// ## Terms for claims

// The node that these calls lead to.
pub spec fn node_at(node: Node, path: [FunctionId]) -> Node? {
  claim if result is some(found) {
    found.total <= node.total and found.credit() <= node.credit()
  }

  first = path.first() else return node
  call = try node.calls.first_where(call => call.function == first)
  node_at(call.node.value, path[1..])
}

// The total of the node at this path, or 0 if there's none.
pub spec fn total_at(node: Node, path: [FunctionId]) -> Int {
  if node_at(node, path) is some(found) { found.total } else { 0 }
}

// The time that these branches show for a function, counting each sample once.
pub spec fn time_in(calls: [Call], function: FunctionId) -> Int {
  claim result >= 0

  calls.sum(call => if call.function == function {
    call.node.total
  } else {
    time_in(call.node.calls, function)
  })
}

// The time that these branches show in the callees of a function's outermost calls, folded or not.
pub spec fn time_in_callees(calls: [Call], function: FunctionId) -> Int {
  claim result >= 0

  calls.sum(call => if call.function == function {
    call.node.total - call.node.own
  } else {
    time_in_callees(call.node.calls, function)
  })
}
