// All that's known about one release.
import shared_state { Visitor }
import ./meter { Meter, Tally, has_gained }
import ./names { ReleaseNames, SenderNames }
import ./profile { Cost, Profile }
import ./samples { Batch, FunctionId, Measure, Sample, time_ending_in, time_of, time_with }

pub type Release {
  pub readonly names: ReleaseNames = ReleaseNames(),
  pub readonly profile: Profile = Profile(),
  pub readonly meter: Meter = Meter(),
}
  // Only a function that has a name has a cost, so a new name starts from nothing.
  claim @profile.costs.size <= @names.count
  claim every id: FunctionId {
    every measure: Measure { id < @names.count or @meter.tally(id, measure) == Tally {} }
  }

pub fn Release.new() -> Release {
  claim result.profile.root.total == 0 and result.profile.observed_ms == 0
  claim result.names.count == 0 and result.profile.lowest_limit == 1 << 56
  claim result.meter.requests == 0 and result.meter.whole == Tally {}

  Release {}
}

pub fn Release.visit_tables(edit self, edit visitor: Visitor) {
  @names.visit_tables(edit visitor)
  @meter.visit_tables(edit visitor)
}

// A function that was never sampled costs nothing.
pub fn Release.cost_of(self, name: Str) -> Cost {
  if @names.id(name) is some(id) { @profile.cost(id) } else { Cost {} }
}

pub spec fn time_spent(release: Release, measure: Measure, name: Str) -> Int {
  if measure == :own { release.cost_of(name).own } else { release.cost_of(name).total }
}

// What the metered batches saw of a function.
pub fn Release.tally_of(self, name: Str, measure: Measure) -> Tally {
  if @names.id(name) is some(id) { @meter.tally(id, measure) } else { Tally {} }
}

// ## Merging

// The time in the samples that have a function with this name, however often and by whatever ids.
pub spec fn total_named(batch: Batch, sender: SenderNames, name: Str) -> Int {
  batch.samples.sum(sample => if sample.stack.any(id => sender.names.get(id) == name) {
    sample.count * batch.period
  } else {
    0
  })
}

// The time in the samples whose innermost function has this name.
pub spec fn own_named(batch: Batch, sender: SenderNames, name: Str) -> Int {
  batch.samples.sum(sample => if sample.stack.last() is some(id) and sender.names.get(id) == name {
    sample.count * batch.period
  } else {
    0
  })
}

// **Recursion, by name.** The release has gained all of the batch, once, and nothing else.
pub spec fn has_counted(now: Release, was: Release, batch: Batch, sender: SenderNames) -> Bool {
  now.profile.root.total == was.profile.root.total + time_of(batch.samples, batch.period)
    and now.profile.observed_ms == was.profile.observed_ms + batch.window
    and every name: Text {
      now.cost_of(name).total == was.cost_of(name).total + total_named(batch, sender, name)
        and now.cost_of(name).own == was.cost_of(name).own + own_named(batch, sender, name)
    }
}

// **Metering.** The meter has gained all of a metered batch, and nothing from any other.
pub spec fn has_metered(now: Release, was: Release, batch: Batch, sender: SenderNames) -> Bool {
  whole = if batch.requests is none { 0 } else { time_of(batch.samples, batch.period) }
  now.meter.requests == was.meter.requests + (batch.requests else 0)
    and has_gained(now.meter.whole, was.meter.whole, whole, batch.period)
    and every name: Text {
      every measure: Measure {
        time = metered_named(batch, sender, name, measure)
        has_gained(now.tally_of(name, measure), was.tally_of(name, measure), time, batch.period)
      }
    }
}

spec fn metered_named(batch: Batch, sender: SenderNames, name: Str, measure: Measure) -> Int {
  if batch.requests is none { return 0 }
  if measure == :own { own_named(batch, sender, name) } else { total_named(batch, sender, name) }
}

// The release has room for all of the sender's names, and for the batch's time.
pub spec fn can_take(release: Release, batch: Batch, sender: SenderNames) -> Bool {
  names.has_room_for(release.names, sender)
    and release.profile.root.total + time_of(batch.samples, batch.period) <= samples.max_micros
}

// If this fails, discard the release, since it may hold part of the batch.
pub fn Release.merge(edit self, batch: Batch, sender: SenderNames, max_nodes: Size) {
  claim if can_take(old self, batch, sender) { succeeds }
  claim if succeeds { has_counted(self, old self, batch, sender) }
  claim if succeeds { has_metered(self, old self, batch, sender) }
  claim if succeeds { @profile.root.size <= max_nodes }
  claim @profile.lowest_limit >= min(old @profile.lowest_limit, max_nodes)

  renumbered = @names.renumber(batch.samples, sender)
  proof times_match(renumbered, @names, batch, sender)
  if batch.requests is some(requests) { @meter.add(renumbered, batch.period, requests) }
  @profile.add(renumbered, batch.period, batch.window)
  @profile.prune(max_nodes)
}

// Adding up renumbered samples by id is the same as adding up the batch by name.
proof fn times_match(ours: [Sample], table: ReleaseNames, batch: Batch, sender: SenderNames) {
  require ours.size == batch.samples.size
  require every at in 0..ours.size {
    ours[at].count == batch.samples[at].count
      and names.same_stack(ours[at].stack, table, batch.samples[at].stack, sender)
  }

  claim time_of(ours, batch.period) == time_of(batch.samples, batch.period)
  claim samples.ids_are_below(ours, table.count)
  claim every name: Text {
    total_named(batch, sender, name)
      == if table.id(name) is some(f) { time_with(ours, batch.period, f, 0) } else { 0 }
  }

  claim every name: Text {
    own_named(batch, sender, name)
      == if table.id(name) is some(f) { time_ending_in(ours, batch.period, f) } else { 0 }
  }
}
