// Takes a batch from its first line to its reply. Its samples are read, its memory is estimated,
// and it's offered to the state, which merges or refuses it.
//
// A batch can be refused for want of memory at two moments. Its sender and its release's readers
// see the same either way.
// - Before it's merged, if its estimate doesn't fit. `offer` tells `State.offer` so, which refuses
//   it as it does for any other limit. This is what keeps room for reports.
// - While it's being merged, if the estimate was too low. The runtime then stops `offer` and throws
//   its work away, so nothing in there can refuse it. `refuse_stopped` does that afterward, in a
//   change that needs next to no memory.
import shared_state
import tasks
import server/listener
import ./estimates
import ./names { SenderNames }
import ./packed { PackedSamples }
import ./protocol { BatchHeader, max_line_size }
import ./rejection { Rejection }
import ./room
import ./samples { Batch, Window }
import ./state { Shared, State }

const max_frames_per_batch = 1_000_000

// This owns no memory, so returning it can't be what runs out, once the batch has been committed.
type Outcome = taken(cpu: Int, observed_ms: Int) | refused(Rejection)

// Reads the lines that follow `header`, and returns the reply. A refused batch doesn't fail, since
// its window has to be counted.
pub fn receive(
  edit connection: listener.Connection,
  header: BatchHeader,
  sender: SenderNames,
) -> Text {
  // A batch is offered only when all of its lines have arrived, and as its first line describes it.
  claim before State.offer(_, batch, _, _) { is_described_by(batch, header) }

  // It then reaches the state, which counts it as merged or refused, unless a panic or a limit
  // stops the work and so ends the connection.
  claim if succeeds { State.offer returned _ or State.add_refused returned _ }
  claim if not fails tasks.StopReport(_) {
    after read_samples returned _ { State.offer called or State.add_refused called }
  }

  // It's refused afterward only if it ran out of memory before it had any effect.
  claim before refuse_stopped(release, window) {
    last ran_out_before_commit returned true
      and (release, window) == (header.release, header.window)
  }

  received = read_samples(edit connection, header.lines, sender.names.size)
  outcome = tasks.isolated(() => {
    offer(unpack(header, received), sender)
  }) catch tasks.StopReport(stop) {
    if not ran_out_before_commit(stop) { fail stop }
    tasks.isolated(() => refuse_stopped(header.release, header.window))
  }

  match outcome {
    :taken(cpu, observed_ms) => "OK {cpu} {observed_ms}\n"
    :refused(reason) => reason.reply()
  }
}

spec fn is_described_by(batch: Batch, header: BatchHeader) -> Bool {
  (batch.release, batch.period, batch.window) == (header.release, header.period, header.window)
    and batch.samples.size == header.lines
    and batch.requests == header.requests
}

fn read_samples(
  edit connection: listener.Connection,
  lines: Int,
  name_count: Size,
) -> PackedSamples {
  claim if succeeds and lines >= 0 { result.unpacked().size == lines }

  var received = PackedSamples()
  for _ in 0..lines {
    sample = protocol.parse_sample(connection.read_line(max_line_size), name_count)
    received.push(sample)
    if received.frames.size > max_frames_per_batch { fail Rejection.too_large }
  }

  received
}

// This makes a small block for each stack, so keep it out of the connection's own heap.
fn unpack(header: BatchHeader, received: PackedSamples) -> Batch {
  BatchHeader { release, period, window, requests, .. } = header
  Batch { release, period, window, samples: received.unpacked(), requests }
}

// The whole batch is one change, so nobody sees its samples without its window.
fn offer(batch: Batch, sender: SenderNames) -> Outcome {
  needed = shared_state.read(Shared, state => estimates.for_batch(state, batch, sender))
  has_memory = room.can_spare(needed)
  shared_state.change(Shared, (state, _) => {
    // A change may be run again on a new draft, so this is about one run.
    claim State.offer.calls.size <= 1, State.merge.calls.size <= 1

    if state.offer(batch, sender, has_memory) is some(reason) { return Outcome.refused(reason) }
    merged = state.release(batch.release).profile
    Outcome.taken(merged.root.total, merged.observed_ms)
  })
}

// A commit is a side effect, so if there was none, nothing has been counted.
fn ran_out_before_commit(stop: tasks.StopReport) -> Bool {
  stop.reason == :memory and not stop.had_side_effect
}

fn refuse_stopped(release: Str, window: Window) -> Outcome {
  shared_state.change(Shared, (state, _) => state.add_refused(release, window))
  :refused(:out_of_memory)
}
