// All that's known about one release.
import shared_state { Visitor }
import ./names { ReleaseNames, SenderNames }
import ./rejection { Rejection }
import ./samples { Batch, FunctionId }
import ./tree { Node }

pub type Release {
  pub readonly names: ReleaseNames = ReleaseNames(),
  pub readonly root: Node = Node(),
  pub readonly observed_ms: Int = 0,  // The windows of all its batches, added up.
}

pub fn Release.new() -> Release { Release {} }

pub fn Release.visit_tables(edit self, edit visitor: Visitor) { @names.visit_tables(edit visitor) }

// If this fails, discard the release, since it may hold part of the batch.
pub fn Release.merge(edit self, batch: Batch, sender: SenderNames) {
  var our_ids = Map<FunctionId, FunctionId>()  // By the sender's id, so a name is looked up once.
  for sample in batch.samples {
    stack =
      sample.stack.map(id => our_ids.get_or_insert_by(id, () => @names.intern(sender.names[id])))
    weight = samples.weight(sample.count, batch.period)
    if @root.total + weight > samples.max_micros { fail Rejection.too_much_time }
    @root.add(stack, weight)
  }

  @observed_ms += batch.window
}
