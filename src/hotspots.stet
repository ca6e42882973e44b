// Finds the functions that cost the most, for TOP, and those that grew the most, for DIFF.
import ./growth { Usage }
import ./profile { Cost }
import ./protocol { Measure }
import ./ranking { Ranking, Row, covers, is_ranked, rows_named }
import ./release { Release }
import ./samples { Micros }

pub fn hottest(release: Release, measure: Measure, limit: Size) -> List<Row> {
  // Each row is right, and a function that took any time is left out only for ones as hot.
  claim result.size <= limit and is_ranked(result)
  claim every name: Text { rows_named(result, name) <= 1 }
  claim every row in result { shows_cost(row, release, measure) }
  claim every name: Text {
    time_spent(release, measure, name) == 0
      or covers(result, limit, name, time_spent(release, measure, name))
  }

  var ranking = Ranking(limit)
  for id, cost in release.profile.costs {
    invariant every name: Text {
      rows_named(ranking.best, name) <= Int(release.names.id(name) is some(done) and done < id)
    }

    invariant ranking.limit == limit
      and every row in ranking.best { shows_cost(row, release, measure) }
    invariant every name: Text {
      if release.names.id(name) is some(done)
          and done < id
          and time_spent(release, measure, name) > 0 {
        covers(ranking.best, limit, name, time_spent(release, measure, name))
      }
    }

    ranking.offer(measured(cost, measure), [cost.own, cost.total], release.names.name(u32(id)))
  }

  ranking.finish()
}

spec fn time_spent(release: Release, measure: Measure, name: Str) -> Int {
  if measure == :own { release.cost_of(name).own } else { release.cost_of(name).total }
}

spec fn shows_cost(row: Row, release: Release, measure: Measure) -> Bool {
  cost = release.cost_of(row.name)
  row.numbers.size == 2
    and row.numbers[0] == cost.own
    and row.numbers[1] == cost.total
    and row.score == time_spent(release, measure, row.name)
    and row.score > 0
}

// Only a function that's in the later release can have grown. The two are matched by name.
pub fn grown(before: Release, after: Release, measure: Measure, limit: Size) -> List<Row> {
  proved require before.profile.observed_ms > 0 and after.profile.observed_ms > 0

  // Each row is right, and a function that grew is left out only for those that grew as much.
  claim result.size <= limit and is_ranked(result)
  claim every name: Text { rows_named(result, name) <= 1 }
  claim every row in result { shows_growth(row, before, after, measure) }
  claim every name: Text {
    increase(before, after, measure, name) <= 0
      or covers(result, limit, name, increase(before, after, measure, name))
  }

  // No function is blamed unless it really takes more of each second, whatever the rounding.
  claim every row in result {
    time_spent(after, measure, row.name) * before.profile.observed_ms
      > time_spent(before, measure, row.name) * after.profile.observed_ms
  } by {
    growth.is_real(
      time_spent(before, measure, row.name),
      before.profile.observed_ms,
      time_spent(after, measure, row.name),
      after.profile.observed_ms,
    )
  }

  var ranking = Ranking(limit)
  for id, cost in after.profile.costs {
    invariant every name: Text {
      rows_named(ranking.best, name) <= Int(after.names.id(name) is some(done) and done < id)
    }

    invariant ranking.limit == limit
    invariant every row in ranking.best { shows_growth(row, before, after, measure) }
    invariant every name: Text {
      if after.names.id(name) is some(done)
          and done < id
          and increase(before, after, measure, name) > 0 {
        covers(ranking.best, limit, name, increase(before, after, measure, name))
      }
    }

    name = after.names.name(u32(id))
    earlier = usage(before, measured(before.cost_of(name), measure))
    later = usage(after, measured(cost, measure))
    change = growth.between(earlier, later)
    ranking.offer(change, [change, earlier.rate(), later.rate()], name)
  }

  ranking.finish()
}

spec fn per_second(release: Release, measure: Measure, name: Str) -> Int {
  time_spent(release, measure, name) * 1_000 / max(release.profile.observed_ms, 1)
}

spec fn increase(before: Release, after: Release, measure: Measure, name: Str) -> Int {
  per_second(after, measure, name) - per_second(before, measure, name)
}

spec fn shows_growth(row: Row, before: Release, after: Release, measure: Measure) -> Bool {
  row.score == increase(before, after, measure, row.name)
    and row.score > 0
    and row.numbers.size == 3
    and row.numbers[0] == row.score
    and row.numbers[1] == per_second(before, measure, row.name)
    and row.numbers[2] == per_second(after, measure, row.name)
}

// Every release has been observed, since its first batch had a window.
fn usage(release: Release, cpu: Micros) -> Usage {
  Usage { cpu, observed_ms: release.profile.observed_ms }
}

pub fn overall_rate(release: Release) -> i128 { usage(release, release.profile.root.total).rate() }

fn measured(cost: Cost, measure: Measure) -> Micros {
  match measure {
    :own => cost.own
    :total => cost.total
  }
}
