// A weighted call tree. Each node stands for one path of calls, and the root for the empty path.
import ./samples { FunctionId, Micros }

// Nodes are Frozen so that the draft of a change copies only the paths that it touches.
pub data Call { function: FunctionId, node: Frozen<Node> }

pub type Node {
  pub readonly own: Micros = 0,  // The time in stacks that end here.
  pub readonly total: Micros = 0,
  pub readonly size: Size = 0,          // How many nodes are below this one.
  pub readonly calls: List<Call> = [],  // Sorted by function, for binary search.
}
  // **Totals.** A node's total is its own weight plus its children's.
  claim @total == @own + @calls.sum(call => call.node.total)
  claim @size == @calls.sum(call => 1 + call.node.size)

pub fn Node.new() -> Node { Node {} }

pub fn Node.add(edit self, stack: [FunctionId], weight: Micros) {
  require @total + weight <= samples.max_micros
  claim @total == old @total + weight
  claim @own == old @own + if stack.is_empty() { weight } else { 0 }
  claim old @size <= @size <= old @size + stack.size

  @total += weight
  [function, ..] = stack else {
    @own += weight
    return
  }

  at = @calls.partition_point(call => call.function < function)
  if @calls.get(at)?.function != function {
    @calls.insert(at, Call { function, node: Frozen.of(Node()) })
    @size += 1
  }

  size_before = @calls[at].node.size

  // allow(may-not-terminate): each level takes a frame off a stack of at most max_depth.
  @calls[at].node.edit_value(child => child.add(stack[1..], weight))
  @size += @calls[at].node.size - size_before
}
