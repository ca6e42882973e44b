// Finds the functions whose cost per request grew by more than chance explains.
import ./per_request
import ./protocol { Measure }
import ./ranking { Ranking, Row }
import ./rejection { Rejection }
import ./release { Release }

// The two costs are the whole program's.
pub data Report { rows: List<Row>, cost_before: i128, cost_after: i128 }

// Only a function that's in the later release can have grown. The two are matched by name.
pub fn find(before: Release, after: Release, measure: Measure, limit: Size) -> Report {
  earlier = per_request.scale_of(before.meter) else fail Rejection.not_metered
  later = per_request.scale_of(after.meter) else fail Rejection.not_metered
  var ranking = Ranking(limit)
  for id in 0..after.names.count {
    name = after.names.name(u32(id))
    was = before.tally_of(name, measure)
    now = after.meter.tally(u32(id), measure)
    growth = later.cost(now) - earlier.cost(was)
    margin = earlier.margin(was) + later.margin(now)
    if growth > margin {
      ranking.offer(growth, [growth, margin, earlier.cost(was), later.cost(now)], name)
    }
  }

  Report {
    rows: ranking.finish(),
    cost_before: earlier.cost(before.meter.whole),
    cost_after: later.cost(after.meter.whole),
  }
}
