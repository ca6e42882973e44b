// Handles one connection: it reads each request, carries it out, and sends the reply.
import net
import shared_state
import tasks
import server/listener
import ./estimates
import ./names { SenderNames }
import ./packed { PackedSamples }
import ./protocol { max_line_size }
import ./queries
import ./rejection { Rejection }
import ./room { Sender }
import ./samples { Batch, Window }
import ./state { Shared, State }

const max_frames_per_batch = 1_000_000

pub const options: listener.Options = listener.Options {
  idle_timeout: 15m,  // A sender is silent between its batches.
  request_read_timeout: 60s,
  shutdown_timeout: 4s,
  // This fits a full table of names, and a batch that brings them all into a new release.
  limits: tasks.Limits { cpu: :per_slice(10s), memory: 512 << 20 },
  files_per_connection: 0,
  memory_per_connection: 1 << 20,  // A typical sender's table of names.
}

pub fn handle_connection(edit connection: listener.Connection) {
  var sender = Sender()
  loop {
    connection.mark_idle()  // A shutdown doesn't wait for a connection that is between requests.
    reply = respond(edit connection, edit sender) catch e {
      match e {
        Rejection(reason) if reason.ends_connection => return connection.send(reason.reply())
        Rejection(reason) => reason.reply()
        tasks.StopReport(stop) => fail listener.EndReason.stopped(stop.reason)
        listener.EndReason(reason) => fail reason
      }
    }

    connection.send(reply)
  }
}

// A connection's heap keeps some of what's freed in it, which would use up the room for reports. So
// work on the state is isolated, with a heap of its own that's all given back at once.
fn respond(edit connection: listener.Connection, edit sender: Sender) -> Text {
  // A panic or a limit can stop the work at any point. This failure ends the connection.
  spec is_stopped = fails tasks.StopReport

  // A request is at most one change, and none if it fails. A refused batch doesn't fail, since its
  // window has to be counted.
  claim shared_state.change.calls.size <= 1 or ran_out_before_commit returned true
  claim if fails and not is_stopped { shared_state.change never returned _ }

  // The only second change is for a batch whose first ran out of memory before it had any effect.
  claim shared_state.change.calls.size <= 2
  claim before refuse(name, ms) {
    last ran_out_before_commit returned true
      and last protocol.parse_request returned :batch(release, _, window, _, _)
      and (name, ms) == (release, window)
  }

  // A batch is offered only when all of its lines have arrived, and as its first line describes it.
  claim if succeeds {
    after protocol.parse_request(_) returned :batch(_, _, _, _, _) {
      State.offer returned _ or State.add_refused returned _
    }
  }

  claim before State.offer(_, batch, _, _) {
    last protocol.parse_request returned :batch(release, period, window, lines, requests)
      and (batch.release, batch.period, batch.window) == (release, period, window)
      and batch.samples.size == lines
      and batch.requests == requests
  }

  // A batch that has arrived whole always reaches the state, which counts it as merged or refused.
  claim if not is_stopped {
    after read_samples returned _ { State.offer called or State.add_refused called }
  }

  claim never uses State.merge except [State.offer]

  match protocol.parse_request(connection.read_line(max_line_size)) {
    :query(query) =>
      tasks.isolated(() => shared_state.read(Shared, state => queries.run(state, query)))
    :drop(release) => {
      tasks.isolated(() => shared_state.change(Shared, (state, _) => state.drop_release(release)))
      "OK\n"
    }
    :names(lines) => {
      read_names(edit connection, lines, edit sender)
      "OK {sender.table.names.size}\n"
    }
    :batch(release, period, window, lines, requests) => {
      received = read_samples(edit connection, lines, sender.table.names.size)
      outcome = tasks.isolated(() => {
        merge(
          Batch { release, period, window, samples: received.unpacked(), requests },
          sender.table,
        )
      }) catch tasks.StopReport(stop) {
        if not ran_out_before_commit(stop) { fail stop }
        tasks.isolated(() => refuse(release, window))
      }

      match outcome {
        :taken(cpu, observed_ms) => "OK {cpu} {observed_ms}\n"
        :refused(reason) => reason.reply()
      }
    }
  }
}

fn read_names(edit connection: listener.Connection, lines: Int, edit sender: Sender) {
  keep_free = shared_state.read(Shared, state => estimates.to_keep_free(state))
  for line in 1..=lines {
    name = protocol.parse_name(connection.read_line(max_line_size))
    sender.add(name, keep_free) catch Rejection(reason) {
      // This ends the connection, so others can have its room at once. But closing it while the
      // sender is still writing would reset it, and lose the reply.
      sender = Sender()
      for _ in line..lines { connection.skip_line() }
      fail reason
    }
  }
}

fn read_samples(
  edit connection: listener.Connection,
  lines: Int,
  name_count: Size,
) -> PackedSamples {
  claim if succeeds and lines >= 0 { result.unpacked().size == lines }

  var received = PackedSamples()
  for _ in 0..lines {
    sample = protocol.parse_sample(connection.read_line(max_line_size), name_count)
    received.push(sample)
    if received.frames.size > max_frames_per_batch { fail Rejection.too_large }
  }

  received
}

// This owns no memory, so returning it can't be what runs out, once the batch has been committed.
type Outcome = taken(cpu: Int, observed_ms: Int) | refused(Rejection)

// The whole batch is one change, so nobody sees its samples without its window.
fn merge(batch: Batch, sender: SenderNames) -> Outcome {
  needed = shared_state.read(Shared, state => estimates.for_batch(state, batch, sender))
  has_memory = room.can_spare(needed)
  shared_state.change(Shared, (state, _) => {
    // A change may be run again on a new draft, so this is about one run.
    claim State.offer.calls.size <= 1, State.merge.calls.size <= 1

    if state.offer(batch, sender, has_memory) is some(reason) { return Outcome.refused(reason) }
    merged = state.release(batch.release).profile
    Outcome.taken(merged.root.total, merged.observed_ms)
  })
}

// What a batch needs is only an estimate, so one that was let in can still run out of memory. A
// commit is a side effect, so if there was none, nothing has been counted.
fn ran_out_before_commit(stop: tasks.StopReport) -> Bool {
  stop.reason == :memory and not stop.had_side_effect
}

fn refuse(release: Str, window: Window) -> Outcome {
  shared_state.change(Shared, (state, _) => state.add_refused(release, window))
  :refused(:out_of_memory)
}

// The listener calls this whenever a connection ends, unless handle_connection returned normally.
pub fn send_goodbye(socket: net.Conn, reason: listener.EndReason) {
  match reason {
    :full => _ = Net.write(socket, Rejection.busy.reply())
    :too_long => _ = Net.write(socket, Rejection.too_large.reply())
    :draining | :idle | :stopped(_) | :closed | :aborted => {}
  }
}
