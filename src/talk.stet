// Handles one connection: it reads each request, carries it out, and sends the reply.
import net
import shared_state
import tasks
import server/listener
import ./estimates
import ./intake
import ./protocol { max_line_size }
import ./queries
import ./rejection { Rejection }
import ./room { Sender }
import ./state { Shared, State }

pub const options: listener.Options = listener.Options {
  idle_timeout: 15m,  // A sender is silent between its batches.
  request_read_timeout: 60s,
  shutdown_timeout: 4s,
  // This fits a full table of names, and a batch that brings them all into a new release.
  limits: tasks.Limits { cpu: :per_slice(10s), memory: 512 << 20 },
  files_per_connection: 0,
  memory_per_connection: 1 << 20,  // A typical sender's table of names.
}

pub fn handle_connection(edit connection: listener.Connection) {
  var sender = Sender()
  loop {
    connection.mark_idle()  // A shutdown doesn't wait for a connection that is between requests.
    reply = respond(edit connection, edit sender) catch e {
      match e {
        Rejection(reason) if reason.ends_connection => return connection.send(reason.reply())
        Rejection(reason) => reason.reply()
        tasks.StopReport(stop) => fail listener.EndReason.stopped(stop.reason)
        listener.EndReason(reason) => fail reason
      }
    }

    connection.send(reply)
  }
}

// A connection's heap keeps some of what's freed in it, which would use up the room for reports. So
// work on the state is isolated, with a heap of its own that's all given back at once.
fn respond(edit connection: listener.Connection, edit sender: Sender) -> Text {
  // A request is one change at most, and none if it's rejected. There's a second only when the
  // first ran out of memory before it had any effect.
  claim shared_state.change.calls.size <= 1
    or (shared_state.change.calls.size == 2 and intake.ran_out_before_commit returned true)
  claim if fails and not fails tasks.StopReport(_) { shared_state.change never returned _ }

  // Every batch goes through `intake.receive`, whose claims say the rest.
  claim before intake.receive(_, header, _) {
    last protocol.parse_request returned :batch(parsed) and header == parsed
  }

  claim if succeeds {
    after protocol.parse_request(_) returned :batch(_) { intake.receive returned _ }
  }

  claim never uses State.offer except [intake.receive]
  claim never uses State.merge except [State.offer]

  match protocol.parse_request(connection.read_line(max_line_size)) {
    :query(query) =>
      tasks.isolated(() => shared_state.read(Shared, state => queries.run(state, query)))
    :drop(release) => {
      tasks.isolated(() => shared_state.change(Shared, (state, _) => state.drop_release(release)))
      "OK\n"
    }
    :names(lines) => {
      read_names(edit connection, lines, edit sender)
      "OK {sender.table.names.size}\n"
    }
    :batch(header) => intake.receive(edit connection, header, sender.table)
  }
}

fn read_names(edit connection: listener.Connection, lines: Int, edit sender: Sender) {
  keep_free = shared_state.read(Shared, state => estimates.to_keep_free(state))
  for line in 1..=lines {
    name = protocol.parse_name(connection.read_line(max_line_size))
    sender.add(name, keep_free) catch Rejection(reason) {
      // This ends the connection, so others can have its room at once. But closing it while the
      // sender is still writing would reset it, and lose the reply.
      sender = Sender()
      for _ in line..lines { connection.skip_line() }
      fail reason
    }
  }
}

// The listener calls this whenever a connection ends, unless handle_connection returned normally.
pub fn send_goodbye(socket: net.Conn, reason: listener.EndReason) {
  match reason {
    :full => _ = Net.write(socket, Rejection.busy.reply())
    :too_long => _ = Net.write(socket, Rejection.too_large.reply())
    :draining | :idle | :stopped(_) | :closed | :aborted => {}
  }
}
