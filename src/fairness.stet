// Proves that neither how often a release is sampled nor how long it's observed changes what TOP
// and DIFF say about it, and that neither rates nor traffic make a regression. There's no code
// here, only what follows from the claims on merging.
import ./diff
import ./growth
import ./meter { Tally }
import ./names { SenderNames }
import ./per_request { exact_cost, is_metered }
import ./regressions
import ./release { Release, has_counted, has_metered, own_named, total_named }
import ./samples { Batch, Measure, time_of }

// `long` saw the same stacks as `short`, each for `times` as long, in a window `times` as long.
// The two may have been sampled at any rates.
spec fn is_same_work(short: Batch, long: Batch, times: Int) -> Bool {
  long.window == short.window * times and has_same_stacks(short, long, times)
}

spec fn has_same_stacks(short: Batch, long: Batch, times: Int) -> Bool {
  long.samples.size == short.samples.size and every at, sample in short.samples {
    long.samples[at].stack == sample.stack
      and long.samples[at].count * long.period == sample.count * short.period * times
  }
}

// `long` was observed for `times` as long, and every function took `times` as long in it. That's
// true of two new releases.
spec fn in_proportion(short: Release, long: Release, times: Int) -> Bool {
  long.profile.observed_ms == short.profile.observed_ms * times
    and long.profile.root.total == short.profile.root.total * times
    and every name: Text {
      long.cost_of(name).own == short.cost_of(name).own * times
        and long.cost_of(name).total == short.cost_of(name).total * times
    }
}

// **Rates.** Sampling `times` as often, and so seeing each stack `times` as often, gives a release
// the same time and every function the same cost, whatever the release held before.
pub proof fn rate_is_ignored(
  was: Release,
  sender: SenderNames,
  slow: Batch,
  fast: Batch,
  times: Int,
  after_slow: Release,
  after_fast: Release,
) {
  require slow.period == fast.period * times, slow.window == fast.window
  require slow.samples.size == fast.samples.size
  require every at, sample in slow.samples {
    fast.samples[at].stack == sample.stack and fast.samples[at].count == sample.count * times
  }

  require has_counted(after_slow, was, slow, sender), has_counted(after_fast, was, fast, sender)
  claim in_proportion(after_slow, after_fast, 1)

  same_work_stays_in_proportion(was, was, sender, slow, fast, 1, after_slow, after_fast)
}

// Two releases that are sent the same work stay in proportion, batch after batch.
pub proof fn same_work_stays_in_proportion(
  short_was: Release,
  long_was: Release,
  sender: SenderNames,
  short_batch: Batch,
  long_batch: Batch,
  times: Int,
  short: Release,
  long: Release,
) {
  require in_proportion(short_was, long_was, times), is_same_work(short_batch, long_batch, times)
  require has_counted(short, short_was, short_batch, sender)
  require has_counted(long, long_was, long_batch, sender)
  claim in_proportion(short, long, times)

  times_scale(short_batch, long_batch, sender, times)
}

proof fn times_scale(short: Batch, long: Batch, sender: SenderNames, times: Int) {
  require has_same_stacks(short, long, times)
  claim time_of(long.samples, long.period) == time_of(short.samples, short.period) * times
  claim every name: Text {
    total_named(long, sender, name) == total_named(short, sender, name) * times
      and own_named(long, sender, name) == own_named(short, sender, name) * times
  }

  decreases short.samples.size

  if short.samples.size > 0 {
    last = short.samples.size - 1
    times_scale(
      Batch { ..short, samples: short.samples[..last] },
      Batch { ..long, samples: long.samples[..last] },
      sender,
      times,
    )
  }
}

// **Observation.** DIFF has no rows for two releases that are in proportion, in either order, and
// gives the whole program the same rate in both.
pub proof fn length_is_ignored(
  short: Release,
  long: Release,
  times: Int,
  measure: Measure,
  limit: Size,
) {
  require in_proportion(short, long, times), short.profile.observed_ms > 0, times > 0
  claim diff.grown(short, long, measure, limit).is_empty()
  claim diff.grown(long, short, measure, limit).is_empty()
  claim diff.overall_rate(short) == diff.overall_rate(long)
}

// ## Cost per request

// `busy` served `times` as many requests, and every function took `times` as long over them. That's
// true of two new releases.
spec fn serves_in_proportion(quiet: Release, busy: Release, times: Int) -> Bool {
  busy.meter.requests == quiet.meter.requests * times
    and busy.meter.whole.time == quiet.meter.whole.time * times
    and every name: Text {
      every measure: Measure {
        busy.tally_of(name, measure).time == quiet.tally_of(name, measure).time * times
      }
    }
}

// The whole program and every function take the same time for each request, before any rounding.
spec fn is_same_per_request(a: Release, b: Release) -> Bool {
  a.meter.whole.time * b.meter.requests == b.meter.whole.time * a.meter.requests
    and every name: Text {
      every measure: Measure {
        a.tally_of(name, measure).time * b.meter.requests
          == b.tally_of(name, measure).time * a.meter.requests
      }
    }
}

// Two releases that do the same work for each request stay alike, at whatever rates they're
// sampled.
pub proof fn same_work_stays_same_per_request(
  quiet_was: Release,
  busy_was: Release,
  sender: SenderNames,
  quiet_batch: Batch,
  busy_batch: Batch,
  times: Int,
  quiet: Release,
  busy: Release,
) {
  require serves_in_proportion(quiet_was, busy_was, times)
  require has_same_stacks(quiet_batch, busy_batch, times)
  require quiet_batch.requests is some(few)
    and busy_batch.requests is some(many)
    and many == few * times
  require has_metered(quiet, quiet_was, quiet_batch, sender)
  require has_metered(busy, busy_was, busy_batch, sender)
  claim serves_in_proportion(quiet, busy, times)
  claim is_same_per_request(quiet, busy)

  times_scale(quiet_batch, busy_batch, sender, times)
}

// **Traffic.** Such releases have the same costs, and REGRESSIONS has no rows in either order.
pub proof fn traffic_is_ignored(a: Release, b: Release, name: Text, measure: Measure, limit: Size) {
  require is_same_per_request(a, b), is_metered(a.meter), is_metered(b.meter)
  claim exact_cost(a.meter.whole, a.meter.requests) == exact_cost(b.meter.whole, b.meter.requests)
  claim exact_cost(a.tally_of(name, measure), a.meter.requests)
    == exact_cost(b.tally_of(name, measure), b.meter.requests)
  claim if regressions.find(a, b, measure, limit) returns report { report.rows.is_empty() }
  claim if regressions.find(b, a, measure, limit) returns report { report.rows.is_empty() }

  costs_match(a.meter.whole, a.meter.requests, b.meter.whole, b.meter.requests)
  costs_match(
    a.tally_of(name, measure),
    a.meter.requests,
    b.tally_of(name, measure),
    b.meter.requests,
  )
}

proof fn costs_match(a: Tally, a_requests: Int, b: Tally, b_requests: Int) {
  require a_requests > 0, b_requests > 0, a.time * b_requests == b.time * a_requests
  claim exact_cost(a, a_requests) == exact_cost(b, b_requests)

  growth.is_real(a.time, a_requests, b.time, b_requests)
  growth.is_real(b.time, b_requests, a.time, a_requests)
}
