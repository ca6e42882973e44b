// The commands that only read. Each returns its whole reply.
import ./profile { Cost }
import ./protocol { Measure, Query }
import ./ranking { Ranking, Row }
import ./release { Release }
import ./samples { Micros }
import ./state { State }

pub fn run(state: State, query: Query) -> Text {
  match query {
    :releases => releases(state)
    :top(name, measure, limit) => top(state.release(name), measure, limit)
  }
}

fn releases(state: State) -> Text {
  rows = state.releases.keys().sorted().map(name => {
    profile = state.releases.at(name).profile
    Row { numbers: [profile.root.total, profile.observed_ms, profile.root.size], name }
  })

  listing(rows, [])
}

fn top(release: Release, measure: Measure, limit: Size) -> Text {
  profile = release.profile
  var ranking = Ranking(limit)
  for id, cost in profile.costs {
    ranking.offer(measured(cost, measure), [cost.own, cost.total], release.names.name(u32(id)))
  }

  listing(ranking.finish(), [profile.root.total, profile.observed_ms])
}

fn measured(cost: Cost, measure: Measure) -> Micros {
  match measure {
    :own => cost.own
    :total => cost.total
  }
}

// The first line says how many rows follow. A name comes last in its row, since it may have spaces.
fn listing(rows: [Row], summary: [Int]) -> Text {
  var reply = "OK {rows.size}"
  for number in summary { reply.add(" {number}") }
  reply.add("\n")
  for row in rows {
    for number in row.numbers { reply.add("{number} ") }
    reply.add("{row.name}\n")
  }

  reply
}
