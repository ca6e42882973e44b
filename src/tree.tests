// With so few functions, generated stacks often share a path or recurse.
type FewFunctions = u32 where it < 3
type Stacks = List<(List<FewFunctions>, samples.Count)>

fn ids(stack: [FewFunctions]) -> List<FunctionId> { stack.map(function => u32(function)) }

fn Node.add(edit self, stacks: Stacks) {
  self = @merged(stacks.map(((stack, count)) => Sample { count, stack: ids(stack) }), 1)
}

fn tree_of(stacks: Stacks) -> Node {
  var root = Node()
  root.add(stacks)
  root
}

// Writes each child as function=total, followed by its own children in parentheses. The folded
// child is written as *.
fn Node.outline(self) -> Text {
  var children = @calls.map(call => {
    below = call.node.outline()
    "{call.function}={call.node.total}" + if below.is_empty() { "" } else { "({below})" }
  })

  if @folded > 0 { children.push("*={@folded}") }
  children.join(" ")
}

// The path of every node below this one, with that node's own weight and total.
fn Node.paths(self) -> List<(List<FunctionId>, Int, Int)> {
  var found = List<(List<FunctionId>, Int, Int)>()
  for call in @calls {
    found.push(([call.function], call.node.own, call.node.total))
    for (path, own, total) in call.node.paths() { found.push(([call.function] + path, own, total)) }
  }

  found
}

test "stacks share the nodes of the calls that they begin with" {
  root = tree_of([([0, 2], 5), ([0, 1], 3), ([0], 1), ([0, 2], 2), ([1, 1], 4)])
  expect root.outline() == "0=11(1=3 2=7) 1=4(1=4)"
  expect root.total == 15 and root.size == 5
}

test "each path has one node, which weighs what its stacks do" (stacks: Stacks) {
  var own = Map<List<FunctionId>, Int>(), total = Map<List<FunctionId>, Int>()
  for (stack, weight) in stacks {
    own.get_or_insert(ids(stack), 0) += weight
    for depth in 1..=stack.size { total.get_or_insert(ids(stack[..depth]), 0) += weight }
  }

  expected = total.map((path, weight) => (copy path, own.get(path) else 0, weight))
  expect tree_of(stacks).paths() == expected.sorted()

  // It makes no difference how the stacks are split into batches.
  var root = Node()
  for batch in stacks.chunks(each(1, 3)) { root.add(copy batch) }
  expect root.paths() == expected.sorted()
}

test "a copy of a tree isn't changed by later stacks" {
  var root = tree_of([([0, 1], 1)])
  before = copy root
  root.add([([0, 1, 2], 1)])
  expect before.outline() == "0=1(1=1)" and root.outline() == "0=2(1=2(2=1))"
}

// ## One function's tree

test "a function's calls are added up path by path, from the outermost in each stack" {
  root = tree_of([([0, 1, 2], 5), ([1, 2], 3), ([2, 1, 0, 1], 4), ([0, 2], 90)])
  expect root.starting_at(1, 0, 12).outline() == "1=12(0=4(1=4) 2=8)"
}

test "what was pruned from a function's callees is folded, whether its node was kept or not" {
  root = tree_of([([0, 1], 50), ([0, 1, 2], 2), ([2, 1], 3)]).heaviest(2)
  expect root.outline() == "0=52(1=52(*=2)) *=3"
  expect root.starting_at(1, 53, 55).outline() == "1=55(*=2)"
  expect root.starting_at(2, 2, 5).outline() == "2=5(*=3)"
}

// ## Pruning

test "tiny siblings are folded into one child, and a later stack can grow there again" {
  var root = tree_of([([0, 0], 50), ([0, 1, 1], 2), ([0, 2], 3), ([1], 1)]).heaviest(2)
  expect root.outline() == "0=55(0=50 *=5) *=1"
  root.add([([0, 2], 4)])
  expect root.outline() == "0=59(0=50 2=4 *=5) *=1"
  expect root.heaviest(2).outline() == "0=59(0=50 *=9) *=1"
}

test "a long chain is shortened, and siblings that tie are folded together" {
  expect tree_of([([0, 1, 2, 0, 1], 7)]).heaviest(2).outline() == "0=7(1=7(*=7))"
  expect tree_of([([0], 7), ([1], 7), ([2], 7)]).heaviest(2).outline() == "*=21"
}

test "a node is kept, unchanged, if it and its equals and betters all fit" (stacks: Stacks) {
  limit = each(0, 1, 3, 8)
  root = tree_of(stacks)
  nodes = root.paths()
  expected = nodes.filter(((path, _, total)) => {
    nodes.count(other => other.2 > total or (other.2 == total and other.0.size <= path.size))
      <= limit
  })

  expect root.heaviest(limit).paths() == expected
}

test "a toll spares a light branch that's new, once the heavy one has run out of credit" {
  var root = tree_of([([0], 10), ([1], 6)])
  expect root.toll(0) == 10 and root.toll(1) == 6 and root.toll(2) == 0
  root = root.pruned(1, root.toll(1))
  expect root.outline() == "0=10 *=6"

  root.add([([1], 6), ([2], 1)])
  expect root.toll(1) == 4
  expect root.pruned(1, 4).outline() == "0=10 1=6 *=7"
  expect root.heaviest(1).outline() == "0=10 *=13"
}
