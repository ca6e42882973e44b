// Compares what something costs in two releases that were observed for different lengths of time.
import ./samples { Micros }

// `cpu` was used during `observed_ms`.
pub data Usage { cpu: Micros, observed_ms: Int } where observed_ms > 0

// Microseconds of processor time per second observed, rounded down. A million is one busy core.
pub fn Usage.rate(self) -> i128 {
  claim result * @observed_ms <= @cpu * 1_000 < (result + 1) * @observed_ms

  i128(@cpu) * 1_000 / @observed_ms
}

pub fn between(before: Usage, after: Usage) -> i128 {
  // This is the exact growth, multiplied by both lengths of time.
  spec exact = 1_000 * (after.cpu * before.observed_ms - before.cpu * after.observed_ms)

  // Rounding never invents growth, and never hides a microsecond per second of it.
  claim if exact <= 0 { result <= 0 }
  claim if exact >= before.observed_ms * after.observed_ms { result > 0 }

  after.rate() - before.rate()
}

// A cost that's higher after rounding was higher before it. DIFF divides time by milliseconds
// observed, and REGRESSIONS by requests.
pub proof fn is_real(time_before: Int, divisor_before: Int, time_after: Int, divisor_after: Int) {
  require time_before >= 0, time_after >= 0, divisor_before > 0, divisor_after > 0

  spec was = time_before * 1_000 / divisor_before
  spec now = time_after * 1_000 / divisor_after
  claim if now > was { time_after * divisor_before > time_before * divisor_after }

  prove time_before * 1_000 * divisor_after < (was + 1) * divisor_before * divisor_after
}
