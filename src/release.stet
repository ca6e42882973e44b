// All that's known about one release.
import shared_state { Visitor }
import ./names { ReleaseNames, SenderNames }
import ./profile { Cost, Profile }
import ./samples { Batch, FunctionId, Sample }

pub type Release {
  pub readonly names: ReleaseNames = ReleaseNames(),
  pub readonly profile: Profile = Profile(),
}

pub fn Release.new() -> Release { Release {} }

pub fn Release.visit_tables(edit self, edit visitor: Visitor) { @names.visit_tables(edit visitor) }

// A function that was never sampled costs nothing.
pub fn Release.cost_of(self, name: Str) -> Cost {
  if @names.id(name) is some(id) { @profile.cost(id) } else { Cost {} }
}

// If this fails, discard the release, since it may hold part of the batch.
pub fn Release.merge(edit self, batch: Batch, sender: SenderNames, max_nodes: Size) {
  var our_ids = Map<FunctionId, FunctionId>()  // By the sender's id, so a name is looked up once.
  renumbered = batch.samples.map(sample => Sample {
    count: sample.count,
    stack: sample.stack.map(
      id => our_ids.get_or_insert_by(id, () => @names.intern(sender.names[id]))
    ),
  })

  @profile.add(renumbered, batch.period, batch.window)
  @profile.prune(max_nodes)
}
