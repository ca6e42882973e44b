import ./samples { Sample }

type NameSize = Int where 1 <= it <= 4_096

// A name that the batch uses, and the names that come before it in the sender's table, unused.
data Used { size: NameSize, unused: List<NameSize> }

fn needed(sender: SenderNames, stacks: [List<u32>]) -> Int {
  sent = stacks.map(stack => Sample { count: 1, stack })
  for_batch(State(100), Batch { release: "v1", period: 1, window: 1, samples: sent }, sender)
}

fn table_of(sizes: [NameSize]) -> SenderNames {
  var sender = SenderNames()
  for size in sizes { sender.push("f".repeat(size)) }
  sender
}

test "names that a batch doesn't use add nothing to what it needs" (
  used: List<Used>,
  last_unused: List<NameSize>,
) {
  var sizes = List<NameSize>(), ids = List<u32>()
  for name in used {
    sizes.extend(name.unused)
    ids.push(u32(sizes.size))
    sizes.push(name.size)
  }

  expect needed(table_of(sizes + last_unused), ids.map(id => [id]))
    == needed(table_of(used.map(name => name.size)), List.filled_by(used.size, id => [u32(id)]))
}

test "a name that a batch uses is paid for once, however often it's used" (size: NameSize) {
  stacks: List<List<u32>> = each([[0]], [[1, 0]], [[1], [0, 1, 0], [0]])
  expect needed(table_of([size, 9]), stacks) - needed(table_of([1, 9]), stacks)
    == (size - 1) * copies_per_name
}

test "the room that senders' names leave is enough for a small batch that's metered" {
  sender = table_of(List.filled(small_batch_frames, small_batch_name_bytes / small_batch_frames))
  sent = List.filled_by(small_batch_frames, id => Sample { count: 1, stack: [u32(id)] })
  batch = Batch { release: "v1", period: 1, window: 1, samples: sent, requests: 1 }
  state = State(each(2, 100_000))
  expect for_batch(state, batch, sender) <= to_keep_free(state) - bytes_of_drift
}

test "an unmetered batch is charged for its new functions as a metered one is, and for no others" {
  var sender = SenderNames(), state = State(2)
  for id in 0..33_000 { sender.push("{id}") }
  sent = List.filled_by(33_000, id => Sample { count: 1, stack: [u32(id)] })
  batch = Batch { release: "v1", period: 1, window: 1, samples: sent }
  metered = Batch { ..batch, requests: 1 }
  first_peak = to_merge(state.max_nodes, sent.size, sender.names.sum(name => name.size))
  second_peak = for_batch(state, metered, sender)
  expect second_peak > first_peak and for_batch(state, batch, sender) == second_peak

  state.merge(batch, sender)
  state.merge(Batch { ..batch, release: "v2", samples: [] }, sender)
  expect for_batch(state, batch, sender) == first_peak
  expect for_batch(state, Batch { ..batch, release: "v2" }, sender) == second_peak
  expect for_batch(state, metered, sender) == second_peak
}
