// All that's known about one release.
import ./rejection { Rejection }
import ./samples { Batch, Micros }

pub type Release {
  pub readonly cpu: Micros = 0,
  pub readonly observed_ms: Int = 0,  // The windows of all its batches, added up.
}

pub fn Release.new() -> Release { Release {} }

// If this fails, discard the release, since it may hold part of the batch.
pub fn Release.merge(edit self, batch: Batch) {
  for sample in batch.samples {
    weight = samples.weight(sample.count, batch.period)
    @cpu = Micros.of(@cpu + weight) else fail Rejection.too_much_time
  }

  @observed_ms += batch.window
}
