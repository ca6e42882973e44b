// Finds who calls a function, for CALLERS.
part of tree

// Time by the function that made a call, or by none if the call began its stack.
pub type TimeByCaller = Map<FunctionId?, Int>

// Adds the time that `function` takes below this node, which belongs to `caller`. The search stops
// at the outermost call on each path, so that a recursion counts once.
pub fn Node.add_callers(self, function: FunctionId, caller: FunctionId?, edit times: TimeByCaller) {
  claim times.values().sum() == (old times).values().sum() + time_in(@calls, function)

  for at, call in @calls {
    invariant times.values().sum() == (old times).values().sum() + time_in(@calls[..at], function)

    if call.function == function {
      times.get_or_insert(caller, 0) += call.node.total
    } else {
      call.node.add_callers(function, call.function, edit times)
    }
  }
}
