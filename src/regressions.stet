// REGRESSIONS: finds the functions whose cost per request grew by more than chance explains.
import ./growth
import ./per_request { exact_cost, exact_margin, exact_period, is_metered }
import ./ranking { Ranking, Row, covers, is_ranked, rows_named }
import ./rejection { Rejection }
import ./release { Release }
import ./samples { Measure }

// The two costs are the whole program's.
pub data Report { rows: List<Row>, cost_before: i128, cost_after: i128 }

// Only a function that's in the later release can have grown. The two are matched by name.
pub fn find(before: Release, after: Release, measure: Measure, limit: Size) -> Report {
  claim fails == not (is_metered(before.meter) and is_metered(after.meter))
  claim if succeeds {
    result.cost_before == exact_cost(before.meter.whole, before.meter.requests)
      and result.cost_after == exact_cost(after.meter.whole, after.meter.requests)
  }

  // **Listing.** Each row is right and beats its margins. A function that beats its margins is left
  // out only for those that grew as much.
  claim if succeeds { result.rows.size <= limit and is_ranked(result.rows) }
  claim if succeeds {
    every name: Text { rows_named(result.rows, name) <= 1 }
  }

  claim if succeeds {
    every row in result.rows { shows_regression(row, before, after, measure) }
  }

  claim if succeeds {
    every name: Text {
      if stands_out(before, after, measure, name) {
        covers(result.rows, limit, name, increase(before, after, measure, name))
      }
    }
  }

  // No function is blamed unless it really takes more time for each request, whatever the traffic.
  claim if succeeds {
    every row in result.rows {
      after.tally_of(row.name, measure).time * before.meter.requests
        > before.tally_of(row.name, measure).time * after.meter.requests
    }
  } by {
    growth.is_real(
      before.tally_of(row.name, measure).time,
      before.meter.requests,
      after.tally_of(row.name, measure).time,
      after.meter.requests,
    )
  }

  earlier = per_request.scale_of(before.meter) else fail Rejection.not_metered
  later = per_request.scale_of(after.meter) else fail Rejection.not_metered
  var ranking = Ranking(limit)
  for id in 0..after.names.count {
    invariant every name: Text {
      rows_named(ranking.best, name) <= Int(after.names.id(name) is some(done) and done < id)
    }

    invariant ranking.limit == limit
    invariant every row in ranking.best { shows_regression(row, before, after, measure) }
    invariant every name: Text {
      if after.names.id(name) is some(done)
          and done < id
          and stands_out(before, after, measure, name) {
        covers(ranking.best, limit, name, increase(before, after, measure, name))
      }
    }

    name = after.names.name(u32(id))
    was = before.tally_of(name, measure)
    now = after.meter.tally(u32(id), measure)
    change = later.cost(now) - earlier.cost(was)
    margin = earlier.margin(was) + later.margin(now)
    if change > margin {
      ranking.offer(change, [change, margin, earlier.cost(was), later.cost(now)], name)
    }
  }

  Report {
    rows: ranking.finish(),
    cost_before: earlier.cost(before.meter.whole),
    cost_after: later.cost(after.meter.whole),
  }
}

spec fn cost_in(release: Release, measure: Measure, name: Str) -> Int {
  exact_cost(release.tally_of(name, measure), release.meter.requests)
}

spec fn margin_in(release: Release, measure: Measure, name: Str) -> Int {
  meter = release.meter
  exact_margin(release.tally_of(name, measure), meter.requests, exact_period(meter.whole))
}

spec fn increase(before: Release, after: Release, measure: Measure, name: Str) -> Int {
  cost_in(after, measure, name) - cost_in(before, measure, name)
}

spec fn margins(before: Release, after: Release, measure: Measure, name: Str) -> Int {
  margin_in(before, measure, name) + margin_in(after, measure, name)
}

spec fn stands_out(before: Release, after: Release, measure: Measure, name: Str) -> Bool {
  increase(before, after, measure, name) > margins(before, after, measure, name)
}

spec fn shows_regression(row: Row, before: Release, after: Release, measure: Measure) -> Bool {
  stands_out(before, after, measure, row.name)
    and row.score == increase(before, after, measure, row.name)
    and row.numbers.size == 4
    and row.numbers[0] == row.score
    and row.numbers[1] == margins(before, after, measure, row.name)
    and row.numbers[2] == cost_in(before, measure, row.name)
    and row.numbers[3] == cost_in(after, measure, row.name)
}
