expect Usage { cpu: 500_000, observed_ms: 2_000 }.rate() == 250_000
expect between(Usage { cpu: 10, observed_ms: 3 }, Usage { cpu: 70, observed_ms: 21 }) == 0

test "the largest rate doesn't overflow" {
  idle = Usage { cpu: 0, observed_ms: Int.max_value() }
  busy = Usage { cpu: samples.max_micros, observed_ms: 1 }
  expect "{between(idle, busy)}" == "1000000000000000000000"
}
