// Compares what something costs in two releases that were observed for different lengths of time.
import ./samples { Micros }

// `cpu` was used during `observed_ms`.
pub data Usage { cpu: Micros, observed_ms: Int } where observed_ms > 0

// Microseconds of processor time per second observed, rounded down. A million is one busy core.
pub fn Usage.rate(self) -> i128 {
  claim result * @observed_ms <= @cpu * 1_000 < (result + 1) * @observed_ms

  i128(@cpu) * 1_000 / @observed_ms
}

pub fn between(before: Usage, after: Usage) -> i128 {
  // This is the exact growth, multiplied by both lengths of time.
  spec exact = 1_000 * (after.cpu * before.observed_ms - before.cpu * after.observed_ms)

  // Rounding never invents growth, and never hides a microsecond per second of it.
  claim if exact <= 0 { result <= 0 }
  claim if exact >= before.observed_ms * after.observed_ms { result > 0 }

  after.rate() - before.rate()
}

// **Observation.** Watching the same code for longer doesn't make it look dearer, or cheaper.
pub proof fn length_is_ignored(short: Usage, long: Usage, times: Int) {
  require long.cpu == short.cpu * times and long.observed_ms == short.observed_ms * times

  claim between(short, long) == 0
}

// A rate that's higher after rounding was higher before it.
pub proof fn is_real(cpu_before: Int, ms_before: Int, cpu_after: Int, ms_after: Int) {
  require cpu_before >= 0, cpu_after >= 0, ms_before > 0, ms_after > 0

  spec was = cpu_before * 1_000 / ms_before
  spec now = cpu_after * 1_000 / ms_after
  claim if now > was { cpu_after * ms_before > cpu_before * ms_after }

  prove cpu_before * 1_000 * ms_after < (was + 1) * ms_before * ms_after
}
