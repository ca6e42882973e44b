// TOP: finds the functions that cost the most.
import ./ranking { Ranking, Row, covers, is_ranked, rows_named }
import ./release { Release, time_spent }
import ./samples { Measure }

pub fn hottest(release: Release, measure: Measure, limit: Size) -> List<Row> {
  // Each row is right, and a function that took any time is left out only for ones as hot.
  claim result.size <= limit and is_ranked(result)
  claim every name: Text { rows_named(result, name) <= 1 }
  claim every row in result { shows_cost(row, release, measure) }
  claim every name: Text {
    time_spent(release, measure, name) == 0
      or covers(result, limit, name, time_spent(release, measure, name))
  }

  var ranking = Ranking(limit)
  for id, cost in release.profile.costs {
    invariant every name: Text {
      rows_named(ranking.best, name) <= Int(release.names.id(name) is some(done) and done < id)
    }

    invariant ranking.limit == limit
      and every row in ranking.best { shows_cost(row, release, measure) }
    invariant every name: Text {
      if release.names.id(name) is some(done)
          and done < id
          and time_spent(release, measure, name) > 0 {
        covers(ranking.best, limit, name, time_spent(release, measure, name))
      }
    }

    ranking.offer(cost.measured(measure), [cost.own, cost.total], release.names.name(u32(id)))
  }

  ranking.finish()
}

spec fn shows_cost(row: Row, release: Release, measure: Measure) -> Bool {
  cost = release.cost_of(row.name)
  row.numbers.size == 2
    and row.numbers[0] == cost.own
    and row.numbers[1] == cost.total
    and row.score == time_spent(release, measure, row.name)
    and row.score > 0
}
