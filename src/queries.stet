// Writes the reply to each report. The rows of TOP, DIFF and REGRESSIONS are found in the files of
// those names, and those of TREE and CALLERS in tree/.
import ./diff
import ./names { ReleaseNames }
import ./protocol { Query }
import ./ranking { Ranking, Row }
import ./regressions
import ./rejection { Rejection }
import ./release { Release }
import ./samples { Measure }
import ./state { State }
import ./top
import ./tree { Node }

pub fn run(state: State, query: Query) -> Text {
  match query {
    :releases => releases_reply(state)
    :top(name, measure, limit) => top_reply(state.release(name), measure, limit)
    :tree(name, limit, function) => tree_reply(state.release(name), function, limit)
    :callers(name, limit, function) => callers_reply(state.release(name), function, limit)
    :diff(before, after, measure, limit) => {
      warning = refused_times(state.refused_ms(before), state.refused_ms(after))
      diff_reply(state.release(before), state.release(after), measure, limit, warning)
    }
    :regressions(before, after, measure, limit) => {
      warning = refused_times(state.refused_ms(before), state.refused_ms(after))
      regressions_reply(state.release(before), state.release(after), measure, limit, warning)
    }
  }
}

fn releases_reply(state: State) -> Text {
  rows = state.releases.keys().sorted().map(name => {
    profile = state.releases.at(name).profile
    Row { numbers: [profile.root.total, profile.observed_ms, profile.root.size], name }
  })

  listing(rows, [])
}

fn top_reply(release: Release, measure: Measure, limit: Size) -> Text {
  profile = release.profile
  listing(top.hottest(release, measure, limit), [profile.root.total, profile.observed_ms])
}

// Shows the heaviest nodes. The rest are folded for this reply, so that its rows still add up.
fn tree_reply(release: Release, function: Text?, limit: Size) -> Text {
  profile = release.profile
  shown = if function is some(name) {
    profile.tree_of(release.names.id(name) else fail Rejection.no_function).heaviest(limit)
  } else {
    profile.root.heaviest(limit)
  }

  var rows = List<Row>()
  list_children(shown, 0, release.names, edit rows)
  listing(rows, [profile.root.total, profile.observed_ms])
}

fn list_children(parent: Node, depth: Int, functions: ReleaseNames, edit rows: List<Row>) {
  for call in parent.calls.sorted_by(call => (-call.node.total, functions.name(call.function))) {
    child = call.node.value
    rows.push(Row { numbers: [depth, child.own, child.total], name: functions.name(call.function) })

    // allow(may-not-terminate): a tree is no deeper than its deepest stack.
    list_children(child, depth + 1, functions, edit rows)
  }

  if parent.folded > 0 {
    rows.push(Row { numbers: [depth, parent.folded, parent.folded], name: names.folded })
  }
}

fn callers_reply(release: Release, name: Str, limit: Size) -> Text {
  function = release.names.id(name) else fail Rejection.no_function
  found = release.profile.callers(function)
  var ranking = Ranking(limit)
  for caller, time in found.known {
    ranking.offer(
      time,
      [time],
      if caller is some(id) { release.names.name(id) } else { names.root },
    )
  }

  ranking.offer(found.folded, [found.folded], names.folded)
  listing(ranking.finish(), [release.profile.cost(function).total])
}

fn diff_reply(
  before: Release,
  after: Release,
  measure: Measure,
  limit: Size,
  warning: Str,
) -> Text {
  proved require before.profile.observed_ms > 0 and after.profile.observed_ms > 0

  rows = diff.grown(before, after, measure, limit)
  listing(rows, [diff.overall_rate(before), diff.overall_rate(after)], warning)
}

fn regressions_reply(
  before: Release,
  after: Release,
  measure: Measure,
  limit: Size,
  warning: Str,
) -> Text {
  found = regressions.find(before, after, measure, limit)
  summary = [found.cost_before, found.cost_after, before.meter.requests, after.meter.requests]
  listing(found.rows, summary, warning)
}

// A release that's missing its busy batches looks cheaper than it is, so a comparison says so.
fn refused_times(before_ms: Int, after_ms: Int) -> Text {
  if before_ms == 0 and after_ms == 0 { "" } else { " refused {before_ms} {after_ms}" }
}

// The first line says how many rows follow. A name comes last in its row, since it may have spaces.
fn listing(rows: [Row], summary: [i128], warning: Str = "") -> Text {
  var reply = "OK {rows.size}"
  for number in summary { reply.add(" {number}") }
  reply.add("{warning}\n")
  for row in rows {
    for number in row.numbers { reply.add("{number} ") }
    reply.add("{row.name}\n")
  }

  reply
}
