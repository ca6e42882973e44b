// DIFF: finds the functions whose cost per second observed grew the most.
import ./growth { Usage }
import ./ranking { Ranking, Row, covers, is_ranked, rows_named }
import ./release { Release, time_spent }
import ./samples { Measure, Micros }

// Only a function that's in the later release can have grown. The two are matched by name.
pub fn grown(before: Release, after: Release, measure: Measure, limit: Size) -> List<Row> {
  proved require before.profile.observed_ms > 0 and after.profile.observed_ms > 0

  // Each row is right, and a function that grew is left out only for those that grew as much.
  claim result.size <= limit and is_ranked(result)
  claim every name: Text { rows_named(result, name) <= 1 }
  claim every row in result { shows_growth(row, before, after, measure) }
  claim every name: Text {
    increase(before, after, measure, name) <= 0
      or covers(result, limit, name, increase(before, after, measure, name))
  }

  // No function is blamed unless it really takes more of each second, whatever the rounding.
  claim every row in result {
    time_spent(after, measure, row.name) * before.profile.observed_ms
      > time_spent(before, measure, row.name) * after.profile.observed_ms
  } by {
    growth.is_real(
      time_spent(before, measure, row.name),
      before.profile.observed_ms,
      time_spent(after, measure, row.name),
      after.profile.observed_ms,
    )
  }

  var ranking = Ranking(limit)
  for id, cost in after.profile.costs {
    invariant every name: Text {
      rows_named(ranking.best, name) <= Int(after.names.id(name) is some(done) and done < id)
    }

    invariant ranking.limit == limit
    invariant every row in ranking.best { shows_growth(row, before, after, measure) }
    invariant every name: Text {
      if after.names.id(name) is some(done)
          and done < id
          and increase(before, after, measure, name) > 0 {
        covers(ranking.best, limit, name, increase(before, after, measure, name))
      }
    }

    name = after.names.name(u32(id))
    earlier = usage(before, before.cost_of(name).measured(measure))
    later = usage(after, cost.measured(measure))
    change = growth.between(earlier, later)
    ranking.offer(change, [change, earlier.rate(), later.rate()], name)
  }

  ranking.finish()
}

spec fn per_second(release: Release, measure: Measure, name: Str) -> Int {
  time_spent(release, measure, name) * 1_000 / max(release.profile.observed_ms, 1)
}

spec fn increase(before: Release, after: Release, measure: Measure, name: Str) -> Int {
  per_second(after, measure, name) - per_second(before, measure, name)
}

spec fn shows_growth(row: Row, before: Release, after: Release, measure: Measure) -> Bool {
  row.score == increase(before, after, measure, row.name)
    and row.score > 0
    and row.numbers.size == 3
    and row.numbers[0] == row.score
    and row.numbers[1] == per_second(before, measure, row.name)
    and row.numbers[2] == per_second(after, measure, row.name)
}

// Every release has been observed, since its first batch had a window.
fn usage(release: Release, cpu: Micros) -> Usage {
  Usage { cpu, observed_ms: release.profile.observed_ms }
}

pub fn overall_rate(release: Release) -> i128 { usage(release, release.profile.root.total).rate() }
