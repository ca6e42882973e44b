// Estimates how much memory names, batches and reports take. room.stet decides whether there's that
// much to spare.
//
// The figures come from measuring the worst cases, and the scripts in test/ try them by filling the
// built server.
import ./names { NamesUsed, SenderNames }
import ./samples { Batch }
import ./state { State }

// ## A batch
//
// Its memory peaks twice: while its tree is built and pruned, and while its rows are committed.

const bytes_per_node = 200        // To build a node, rank it and keep it through a pruning.
const copies_per_name = 8         // One sent, two kept, and the runtime's copies of those.
const bytes_for_rows = 24 << 20   // To pick and write a report's rows, with the longest names.
const bytes_per_slot = 560        // A function's place in the meter and the names, with copies.
const bytes_held_per_frame = 140  // What building the tree hasn't given back by the commit.

// The memory that it may take to merge a batch, and then still answer any report.
pub fn for_batch(state: State, batch: Batch, sender: SenderNames) -> Int {
  frames = batch.samples.sum(sample => sample.stack.size)
  used = sender.used_by(batch.samples, _ => true)
  first_peak = to_merge(state.max_nodes, frames, used.bytes)

  // Looking names up takes time, and is needless if the second peak is lower even with all of them.
  if to_commit(frames, used) <= first_peak { return first_peak }
  max(first_peak, to_commit(frames, names_written(state, batch, sender, used)))
}

// Each of a batch's frames may become a node, and each name that it uses may be new to the release.
// This includes the room for a report.
fn to_merge(max_nodes: Size, frames: Int, name_bytes: Int) -> Int {
  (max_nodes + frames) * bytes_per_node + name_bytes * copies_per_name + bytes_for_rows
}

// No report runs during a commit, and most of this comes back after it, so it can use their room.
fn to_commit(frames: Int, written: NamesUsed) -> Int {
  var slots = 1
  while slots < written.count { slots *= 2 }  // Tables grow by doubling.
  frames * bytes_held_per_frame + slots * bytes_per_slot + written.bytes * copies_per_name
}

// Which of the names that a batch uses have a row to commit. They all do in a metered batch, and in
// any other only those that are new to its release.
fn names_written(state: State, batch: Batch, sender: SenderNames, used: NamesUsed) -> NamesUsed {
  if batch.requests is not none { return used }
  known = state.releases.get(batch.release) else return used
  sender.used_by(batch.samples, name => known.names.id(name) is none)
}

// ## Senders' names

// A connection's heap has separate pages for each size of block, and can't give back a page that
// holds even one name. So however few names a table has, they can keep a nearly empty page of each
// size in use. A table is charged this once, with its first name.
pub const bytes_per_table = 128 << 10

// The memory that one more name takes in a connection's table.
pub fn for_name(name: Str) -> Int {
  allocated = if name.size <= 128 { name.size + 16 } else { name.size * 4 / 3 }
  held = allocated + 48  // Its place in a list that grows by doubling.

  // When connections hold much of the memory, the runtime keeps a seventh back for them to grow.
  held * 7 / 6
}

const small_batch_frames = 5_000
const small_batch_name_bytes = 128 << 10
const bytes_of_drift = 4 << 20  // The runtime counts some freed memory as in use, for a while.

// The memory that senders' names have to leave, for a small batch and any report.
pub fn to_keep_free(state: State) -> Int {
  to_merge(state.max_nodes, small_batch_frames, small_batch_name_bytes) + bytes_of_drift
}
