import ./meter { Tally }
import ./samples { Sample }

test "only a metered batch that's accepted reaches the meter" {
  var state = State(100), sender = SenderNames()
  for name in ["f", "ff"] { sender.push(name) }
  sent: List<Sample> = [Sample { count: 3, stack: [1] }]
  batch = Batch { release: "v1", period: 10, window: 1, samples: sent, requests: 7 }
  heavy = List.filled(101, Sample { count: 1_000_000_000, stack: [0, 1] })
  expect state.offer(batch, sender, true) is none
  expect state.offer(Batch { ..batch, requests: none }, sender, true) is none
  expect state.offer(batch, sender, false) == :out_of_memory
  expect state.offer(Batch { ..batch, period: 10_000_000, samples: heavy }, sender, true)
    == :too_much_time

  v1 = state.release("v1")
  expect v1.meter.requests == 7 and v1.meter.whole == Tally { time: 30, squares: 300 }
  expect v1.tally_of("ff", :own) == v1.meter.whole and v1.tally_of("f", :total) == Tally {}
}
