// All that's known about one release.
import ./rejection { Rejection }
import ./samples { Batch }
import ./tree { Node }

pub type Release {
  pub readonly root: Node = Node(),
  pub readonly observed_ms: Int = 0,  // The windows of all its batches, added up.
}

pub fn Release.new() -> Release { Release {} }

// If this fails, discard the release, since it may hold part of the batch.
pub fn Release.merge(edit self, batch: Batch) {
  for sample in batch.samples {
    weight = samples.weight(sample.count, batch.period)
    if @root.total + weight > samples.max_micros { fail Rejection.too_much_time }
    @root.add(sample.stack, weight)
  }

  @observed_ms += batch.window
}
