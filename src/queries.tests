// Compares the replies with a plain model, which keeps every sample and shares no code with them.
import ./names { SenderNames }
import ./samples { Batch, ReleaseName, Sample }

// With so few functions, generated stacks often share a path or recurse.
type Function = main | parse | print | read
type Few = Int where 1 <= it <= 9
type Traffic = Int where 0 <= it <= 1_000_000_000
data Seen { count: Few, outer: List<Function>, innermost: Function }
data Sent { numbering: u8, period: Few, window: Few, seen: List<Seen>, requests: Traffic? }

type Batches = List<Sent> where not it.is_empty()  // A release exists once it has a batch.

fn Seen.stack(self) -> List<Function> { @outer + [@innermost] }

// Sends each batch with a table of its own, in which every function has two ids.
fn send(edit collected: State, release: ReleaseName, batches: [Sent]) {
  for sent in batches {
    var sender = SenderNames()
    for id in 0..8 { sender.push(Function.all[(id + sent.numbering) % 4].name) }
    numbered = sent.seen.map(seen => {
      var stack = List<u32>()
      for depth, function in seen.stack() {
        stack.push(u32((Int(function) - sent.numbering).floor_mod(4) + depth % 2 * 4))
      }

      Sample { count: seen.count, stack }
    })

    Sent { period, window, requests, .. } = sent
    collected.merge(Batch { release, period, window, samples: numbered, requests }, sender)
  }
}

fn ask(collected: State, line: Str) -> List<Text> {
  :query(query) = protocol.parse_request(line) else panic("not a query")
  run(collected, query).lines().map(row => "{row}")
}

// ## The model

fn time_where(batches: [Sent], matches: fn([Function]) -> Bool) -> Int {
  batches.sum(sent => sent.seen.sum(seen => if matches(seen.stack()) {
    seen.count * sent.period
  } else {
    0
  }))
}

fn counts_toward(stack: [Function], function: Function, measure: Str) -> Bool {
  if measure == "own" { stack.last() == function } else { stack.has(function) }
}

fn time_of(batches: [Sent], function: Function, measure: Str) -> Int {
  time_where(batches, stack => counts_toward(stack, function, measure))
}

fn observed(batches: [Sent]) -> Int { batches.sum(sent => sent.window) }

fn per_second(batches: [Sent], time: Int) -> Int { time * 1_000 / observed(batches) }

// Each row is a score, a name and the numbers to show.
fn report(summary: Str, rows: [(Int, Str, Text)], limit: Size) -> List<Text> {
  ranked = rows.filter(row => row.0 > 0).sorted_by(row => (-row.0, row.1))
  shown = ranked.first_items(limit)
  ["OK {shown.size} {summary}"] + shown.map(row => "{row.2} {row.1}")
}

// The model's tree is a flat list, with one of these for each node.
data Branch { path: List<Function>, own: Int, total: Int, credit: Int = 0 }

// Keeps each node that fits in `limit` along with its equals and betters.
fn heaviest(branches: [Branch], limit: Size) -> List<Branch> {
  branches.filter(branch => {
    rivals = branches.count(
      other => other.total > branch.total
        or (other.total == branch.total and other.path.size <= branch.path.size)
    )
    rivals <= limit
  })
}

// Keeps the heaviest nodes and those with the most credit, and charges them all a toll.
fn after_pruning(branches: [Branch], max_nodes: Size) -> List<Branch> {
  heavy = heaviest(branches, max_nodes / 2)
  toll = branches.map(it => it.credit).sorted().reversed()[max_nodes / 4]
  kept = branches.filter(it => heavy.has(it) or it.credit > toll)
  kept.map(it => Branch { ..it, credit: max(it.credit - toll, 0) })
}

fn branches_of(batches: [Sent], max_nodes: Size) -> List<Branch> {
  var branches = List<Branch>()
  for sent in batches {
    for seen in sent.seen {
      stack = seen.stack()
      for depth in 1..=stack.size {
        at = branches.find_where(branch => branch.path == stack[..depth]) else branches.size
        if at == branches.size {
          branches.push(Branch { path: stack[..depth], own: 0, total: 0 })
        }

        branches[at].total += seen.count * sent.period
        branches[at].credit += seen.count * sent.period
        if depth == stack.size { branches[at].own += seen.count * sent.period }
      }
    }

    if branches.size > max_nodes { branches = after_pruning(branches, max_nodes) }
  }

  branches
}

// The rows below `parent`. Whatever of its time they don't account for is folded.
fn rows_below(branches: [Branch], parent: Branch) -> List<Text> {
  depth = parent.path.size
  children = branches.filter(it => it.path.size == depth + 1 and it.path[..depth] == parent.path)
  var rows = List<Text>()
  for child in children.sorted_by(it => (-it.total, it.path[depth].name)) {
    rows.push("{depth} {child.own} {child.total} {child.path[depth].name}")
    rows.append(rows_below(branches, child))
  }

  folded = parent.total - parent.own - children.sum(child => child.total)
  if folded != 0 { rows.push("{depth} {folded} {folded} <folded>") }
  rows
}

// One function's tree. Each path is cut to begin at its first call of the function, and equal paths
// are added up. The top has the times that were sent, whatever was pruned.
fn branches_from(branches: [Branch], function: Function, batches: [Sent]) -> List<Branch> {
  own = time_where(batches, stack => stack.find(function) == stack.size - 1)
  total = time_of(batches, function, "total")
  var added: List<Branch> = [Branch { path: [function], own, total }]
  for branch in branches {
    start = branch.path.find(function) else continue
    path = branch.path[start..]
    at = added.find_where(it => it.path == path) else added.size
    if at == added.size { added.push(Branch { path, own: 0, total: 0 }) }
    if at == 0 { continue }
    added[at].own += branch.own
    added[at].total += branch.total
  }

  added
}

// ## The comparisons

test "TOP matches the model, however much is pruned" (batches: Batches) {
  var collected = State(each(2, 10, 100_000))
  send(edit collected, "v1", batches)
  measure = each("own", "total")
  rows = Function.all.map(f => {
    (
      time_of(batches, f, measure),
      f.name,
      "{time_of(batches, f, "own")} {time_of(batches, f, "total")}",
    )
  })

  for limit in [1, 2, 3, 9] {
    expect ask(collected, "TOP v1 {measure} {limit}")
      == report("{time_where(batches, _ => true)} {observed(batches)}", rows, limit)
  }
}

test "DIFF matches the model, however much is pruned" (before: Batches, after: Batches) {
  var collected = State(each(2, 100_000))
  send(edit collected, "v1", before)
  send(edit collected, "v2", after)
  measure = each("own", "total")
  rows = Function.all.map(f => {
    was = per_second(before, time_of(before, f, measure))
    now = per_second(after, time_of(after, f, measure))
    (now - was, f.name, "{now - was} {was} {now}")
  })

  all_before = per_second(before, time_where(before, _ => true))
  all_after = per_second(after, time_where(after, _ => true))
  for limit in [1, 2, 3, 9] {
    expect ask(collected, "DIFF v1 v2 {measure} {limit}")
      == report("{all_before} {all_after}", rows, limit)
  }
}

fn outermost_caller(stack: [Function], function: Function) -> Str? {
  at = try stack.find(function)
  if at == 0 { "<root>" } else { stack[at - 1].name }
}

test "CALLERS matches the model, and pruning only moves time to <folded>" (batches: Batches) {
  var whole = State(100_000), pruned = State(10)
  send(edit whole, "v1", batches)
  send(edit pruned, "v1", batches)
  function = batches[0].seen.first()?.innermost else return
  total = time_of(batches, function, "total")
  rows = ["<root>", "main", "parse", "print", "read"].map(caller => {
    time = time_where(batches, stack => outermost_caller(stack, function) == caller)
    (time, caller, "{time}")
  })

  expect ask(whole, "CALLERS v1 9 {function.name}") == report("{total}", rows, 9)

  var shown = 0
  for line in ask(pruned, "CALLERS v1 9 {function.name}")[1..] {
    (number, caller) = line.cut(' ')
    time = number.to_int() else panic("not a number")
    expect caller == "<folded>" or rows.any(row => row.1 == caller and time <= row.0)
    shown += time
  }

  expect shown == total
}

test "CALLERS matches the model's tree, however much is pruned" (batches: Batches) {
  max_nodes = each(2, 7, 100_000)
  var collected = State(max_nodes)
  send(edit collected, "v1", batches)
  branches = branches_of(batches, max_nodes)
  for function in Function.all {
    total = time_of(batches, function, "total")
    if total == 0 {
      expect ask(collected, "CALLERS v1 9 {function.name}") fails :no_function
      continue
    }

    outermost = branches.filter(it => it.path.find(function) == it.path.size - 1)
    var rows = ["<root>", "main", "parse", "print", "read"].map(caller => {
      time =
        outermost.filter(it => outermost_caller(it.path, function) == caller).sum(it => it.total)
      (time, caller, "{time}")
    })

    folded = total - outermost.sum(it => it.total)
    rows.push((folded, "<folded>", "{folded}"))
    for limit in [1, 2, 9] {
      expect ask(collected, "CALLERS v1 {limit} {function.name}") == report("{total}", rows, limit)
    }
  }
}

test "TREE and RELEASES match the model's tree, however much is pruned" (batches: Batches) {
  max_nodes = each(2, 7, 100_000)
  var collected = State(max_nodes)
  send(edit collected, "v1", batches)
  branches = branches_of(batches, max_nodes)
  cpu = time_where(batches, _ => true)
  expect ask(collected, "RELEASES") == ["OK 1", "{cpu} {observed(batches)} {branches.size} v1"]
  for limit in [1, 2, 5, 1_000] {
    rows = rows_below(heaviest(branches, limit), Branch { path: [], own: 0, total: cpu })
    expect ask(collected, "TREE v1 {limit}") == ["OK {rows.size} {cpu} {observed(batches)}"] + rows
  }
}

test "a function's TREE matches the model's tree, however much is pruned" (batches: Batches) {
  max_nodes = each(2, 7, 30, 100_000)
  var collected = State(max_nodes)
  send(edit collected, "v1", batches)
  branches = branches_of(batches, max_nodes)
  summary = "{time_where(batches, _ => true)} {observed(batches)}"
  for function in Function.all {
    total = time_of(batches, function, "total")
    if total == 0 {
      expect ask(collected, "TREE v1 9 {function.name}") fails :no_function
      continue
    }

    added = branches_from(branches, function, batches)
    for limit in [1, 2, 5, 1_000] {
      rows = rows_below(heaviest(added, limit), Branch { path: [], own: 0, total })
      expect ask(collected, "TREE v1 {limit} {function.name}")
        == ["OK {rows.size} {summary}"] + rows
    }
  }
}

test "pruning never changes the top row of a function's TREE" (batches: Batches) {
  var whole = State(100_000), pruned = State(each(2, 7, 30))
  send(edit whole, "v1", batches)
  send(edit pruned, "v1", batches)
  for function in Function.all {
    if time_of(batches, function, "total") == 0 { continue }
    top = ask(whole, "TREE v1 1000 {function.name}")[1]
    for limit in [1, 2, 1_000] {
      expect ask(pruned, "TREE v1 {limit} {function.name}")[1] == top
    }
  }
}

// The sample without the function's callers, if it has the function at all.
fn Seen.starting_at(self, function: Function) -> Seen? {
  start = try @stack().find(function)
  Seen { ..self, outer: @outer[start..] }
}

test "a function's TREE is that of a release which ran nothing else" (
  batches: Batches,
  function: Function,
) {
  if time_of(batches, function, "total") == 0 { return }
  alone = batches.map(sent => {
    Sent { ..sent, seen: sent.seen.filter_map(seen => seen.starting_at(function)) }
  })

  var collected = State(100_000)
  send(edit collected, "v1", batches)
  send(edit collected, "alone", alone)
  for limit in [1, 2, 5, 1_000] {
    expect ask(collected, "TREE v1 {limit} {function.name}")[1..]
      == ask(collected, "TREE alone {limit}")[1..]
  }
}

test "each row of a TREE is its own time plus the rows just below it" (batches: Batches) {
  var collected = State(each(6, 100_000))
  send(edit collected, "v1", batches)
  lines = ask(collected, "TREE v1 {each(3, 1_000)}")
  rows = lines[1..].map(line => line.split(' ').filter_map(word => word.to_int()))
  expect rows.sum(row => if row[0] == 0 { row[2] } else { 0 }) == time_where(batches, _ => true)
  for at, row in rows {
    [depth, own, total] = row else panic("not three numbers")
    later = rows[at + 1..]
    below = later[..later.find_where(next => next[0] <= depth) else later.size]
    expect total == own + below.sum(next => if next[0] == depth + 1 { next[2] } else { 0 })
  }
}

// ## Cost per request

fn metered(batches: [Sent]) -> List<Sent> { batches.filter(sent => sent.requests is not none) }

fn served(batches: [Sent]) -> Int { batches.sum(sent => sent.requests else 0) }

fn squares_where(batches: [Sent], matches: fn([Function]) -> Bool) -> Int {
  batches.sum(sent => sent.seen.sum(seen => if matches(seen.stack()) {
    seen.count * sent.period * sent.period
  } else {
    0
  }))
}

fn cost_where(batches: [Sent], matches: fn([Function]) -> Bool) -> Int {
  time_where(batches, matches) * 1_000 / served(batches)
}

fn margin_where(batches: [Sent], matches: fn([Function]) -> Bool) -> Int {
  typical = squares_where(batches, _ => true).ceil_div(time_where(batches, _ => true))
  square = squares_where(batches, matches) + 25 * typical * typical
  var spread = 0
  while spread * spread < square { spread += 1 }
  (spread * 3_000).ceil_div(served(batches))
}

// These batches are all metered. It returns none for `not_metered`.
fn regressions_between(before: [Sent], after: [Sent], measure: Str, limit: Size) -> List<Text>? {
  if served(before) == 0 or before.all(sent => sent.seen.is_empty()) { return none }
  if served(after) == 0 or after.all(sent => sent.seen.is_empty()) { return none }
  rows = Function.all.map(f => {
    was = cost_where(before, stack => counts_toward(stack, f, measure))
    now = cost_where(after, stack => counts_toward(stack, f, measure))
    margin = margin_where(before, stack => counts_toward(stack, f, measure))
      + margin_where(after, stack => counts_toward(stack, f, measure))
    (if now - was > margin { now - was } else { 0 }, f.name, "{now - was} {margin} {was} {now}")
  })

  costs = "{cost_where(before, _ => true)} {cost_where(after, _ => true)}"
  report("{costs} {served(before)} {served(after)}", rows, limit)
}

fn ask_regressions(collected: State, arguments: Str) -> List<Text>? {
  ask(collected, "REGRESSIONS {arguments}") catch :not_metered { return none }
}

// Repeats each sample line. A handful of samples seldom beats its margins.
fn amplified(batches: [Sent], times: Size) -> List<Sent> {
  batches.map(sent => Sent { ..sent, seen: sent.seen.flat_map(seen => List.filled(times, seen)) })
}

test "REGRESSIONS matches the model, however much is pruned" (first: Batches, second: Batches) {
  (max_nodes, times) = each((100_000, 1), (100_000, 12), (2, 12))
  before = amplified(first, times)
  after = amplified(second, times)
  var collected = State(max_nodes)
  send(edit collected, "v1", before)
  send(edit collected, "v2", after)
  for measure in ["own", "total"] {
    for limit in [1, 2, 9] {
      expect ask_regressions(collected, "v1 v2 {measure} {limit}")
        == regressions_between(metered(before), metered(after), measure, limit)
    }
  }
}

// Gives each sample line a batch of its own, and the requests another.
fn split_up(sent: Sent) -> List<Sent> {
  sent.seen.map(seen => Sent { ..sent, seen: [seen], requests: 0 }) + [Sent { ..sent, seen: [] }]
}

test "REGRESSIONS ignores unmetered batches, and the order and sizes of the rest" (
  batches: Batches,
) {
  cheap = Sent {
    numbering: 0,
    period: 1,
    window: 1,
    seen: [Seen { count: 1, outer: [], innermost: :main }],
    requests: 1,
  }

  mixed = amplified(batches, 4) + [cheap]
  var collected = State(2)
  send(edit collected, "base", [Sent { ..cheap, requests: 1_000_000_000 }])
  send(edit collected, "mixed", mixed)
  send(edit collected, "split", metered(mixed).flat_map(sent => split_up(sent)).reversed())
  for measure in ["own", "total"] {
    expect ask(collected, "REGRESSIONS base split {measure} 9")
      == ask(collected, "REGRESSIONS base mixed {measure} 9")
  }
}

test "more traffic and a faster rate are never a regression" (batches: Batches, times: Few) {
  var collected = State(100_000)
  send(edit collected, "v1", batches)
  fast = batches.flat_map(sent => amplified([Sent { ..sent, period: 1 }], sent.period))
  for _ in 0..times { send(edit collected, "v2", fast) }
  for arguments in ["v1 v2 own 9", "v2 v1 own 9", "v1 v2 total 9", "v2 v1 total 9"] {
    lines = ask_regressions(collected, arguments) else continue
    cost = cost_where(metered(batches), _ => true)
    expect lines.size == 1 and lines[0].starts_with("OK 0 {cost} {cost} ")
  }
}

// ## What pruning may lose

// A program does the same few things for a while, along with some that are seen only in passing.
type Weight = Int where 1 <= it <= 1_000
type Batchful = Int where 1 <= it <= 30
data Habit { outer: Function, inner: Function?, count: Weight }
data Phase { habits: List<Habit>, strays: Few, batches: Batchful }

// The total of each of a TREE's rows, by its path.
fn totals_shown(collected: State) -> Map<List<Text>, Int> {
  var totals = Map<List<Text>, Int>(), path = List<Text>()
  for line in ask(collected, "TREE v1 1000")[1..] {
    [depth, _, total, name] = line.split(' ').list() else panic("not a row")
    path.truncate(depth.to_int() else panic("not a number"))
    path.push(name)
    totals[path] = total.to_int() else panic("not a number")
  }

  totals
}

// This says nothing about which nodes a pruning picks, only how much they may all lose together.
test "no branch is missing more than a tiny share, whenever it was sampled" (phases: List<Phase>) {
  max_nodes = each(8, 20)
  var collected = State(max_nodes), sender = SenderNames()
  for function in Function.all { sender.push(function.name) }
  for stray in 0..100 { sender.push("stray{stray}") }

  var sent = Map<List<Text>, Int>(), strays = 0
  for phase in phases {
    for _ in 0..phase.batches {
      var seen = phase.habits.map(habit => {
        var stack: List<u32> = [u32(Int(habit.outer))]
        if habit.inner is some(inner) { stack.push(u32(Int(inner))) }
        Sample { count: habit.count, stack }
      })

      for _ in 0..phase.strays {
        seen.push(Sample { count: 1, stack: [u32(Function.all.size + strays % 100)] })
        strays += 1
      }

      for sample in seen {
        var path = List<Text>()
        for id in sample.stack {
          path.push(sender.names[id])
          sent.get_or_insert(path, 0) += sample.count
        }
      }

      collected.merge(Batch { release: "v1", period: 1, window: 1, samples: seen }, sender)
    }

    // The totals of an unpruned tree, shared among a quarter of the nodes that are allowed.
    tiny = sent.values().sum() / (max_nodes / 4 + 1)
    shown = totals_shown(collected)
    for path, time in sent { expect time - tiny <= (shown.get(path) else 0) <= time }
  }
}
