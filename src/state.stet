// The state that all connections share. A change runs on a draft, so if it fails or panics, the
// state stays as it was and the other connections carry on.
import shared_state { SharedState, Table, Visitor }
import ./names { NamesUsed, SenderNames }
import ./rejection { Rejection }
import ./release { Release }
import ./samples { Batch, Window }

const max_releases = 1_000

// These are estimates, from measuring the worst batches. The scripts in test/ try them.
const bytes_per_node = 200       // To build a node, rank it and keep it through a pruning.
const copies_per_name = 8        // One sent, two kept, and the runtime's copies of those.
const bytes_for_rows = 24 << 20  // To pick and write a report's rows, with the longest names.

// A batch of many functions peaks later, while their rows are committed.
const bytes_per_slot = 560        // A function's place in the meter and the names, with copies.
const bytes_held_per_frame = 140  // What building the tree hasn't given back by then.

// Senders' names leave room for a batch of this size.
const small_batch_frames = 5_000
const small_batch_name_bytes = 128 << 10
const bytes_of_drift = 4 << 20  // The runtime counts some freed memory as in use, for a while.

pub shared port Shared = SharedState<State>

pub type State {
  max_nodes: Size,
  pub readonly releases: Table<Text, Release> = Table(),
  // The windows of each release's refused batches, added up. This has to be counted when memory is
  // full, so its row is made along with the release, and editing it doesn't copy the release.
  refused: Table<Text, Int> = Table(),
}
  claim every name: Text { @refused.has(name) == @releases.has(name) }
  // Every release has been observed, so it has a rate, and its tree is within the limit. It has
  // never been pruned to a lower one.
  claim every name: Text {
    if @releases.get(name) is some(known) {
      known.profile.observed_ms > 0
        and known.profile.root.size <= @max_nodes <= known.profile.lowest_limit
    }
  }

// `max_nodes` limits each release's tree.
pub fn State.new(max_nodes: Size) -> State {
  claim every name: Text { not result.releases.has(name) }

  State { max_nodes }
}

fn State.visit_tables(edit self, edit visitor: Visitor) {
  @releases.visit_with_rows(edit visitor, Release.visit_tables)
  @refused.visit(edit visitor)
}

pub fn new(max_nodes: Size) -> SharedState<State> {
  shared_state.new(State(max_nodes), State.visit_tables)
}

pub fn State.release(self, name: Str) -> read Release {
  @releases.get(name) else fail Rejection.no_release
}

// Nothing is kept for a release that doesn't exist.
pub fn State.refused_ms(self, name: Str) -> Int {
  claim @releases.has(name) or result == 0

  @refused.get(name) else 0
}

// The memory that it may take to merge a batch, and then still answer any report.
pub fn State.memory_needed(self, batch: Batch, sender: SenderNames) -> Int {
  frames = batch.samples.sum(sample => sample.stack.size)
  used = sender.used_by(batch.samples, _ => true)
  to_merge = @memory_for(frames, used.bytes)
  var to_commit = memory_to_commit(frames, used)

  // An unmetered batch has rows only for its new names. Look for those only if it could matter.
  if to_commit > to_merge
      and batch.requests is none
      and @releases.get(batch.release) is some(known) {
    added = sender.used_by(batch.samples, name => known.names.id(name) is none)
    to_commit = memory_to_commit(frames, added)
  }

  max(to_merge, to_commit)
}

// The memory that senders' names have to leave, for a small batch and any report.
pub fn State.memory_to_keep_free(self) -> Int {
  @memory_for(small_batch_frames, small_batch_name_bytes) + bytes_of_drift
}

// Each of a batch's frames may become a node, and each name that it uses may be new to the release.
fn State.memory_for(self, frames: Int, name_bytes: Int) -> Int {
  (@max_nodes + frames) * bytes_per_node + name_bytes * copies_per_name + bytes_for_rows
}

// No report runs during a commit, and most of this comes back after it, so it can use their room.
fn memory_to_commit(frames: Int, used: NamesUsed) -> Int {
  var slots = 1
  while slots < used.count { slots *= 2 }  // Tables grow by doubling.
  frames * bytes_held_per_frame + slots * bytes_per_slot + used.bytes * copies_per_name
}

// Merges the batch, or else returns why it's refused.
pub fn State.offer(edit self, batch: Batch, sender: SenderNames, has_memory: Bool) -> Rejection? {
  spec was = (old @releases).get(batch.release) else Release()
  spec existed = (old @releases).has(batch.release)

  // **Refused time.** A release either gains all of a batch, or is known to be missing its window.
  claim succeeds
  claim if result is none {
    @releases.get(batch.release) is some(now)
      and release.has_counted(now, was, batch, sender)
      and release.has_metered(now, was, batch, sender)
  } else {
    identical(@releases, old @releases)
  }

  claim @refused_ms(batch.release)
    == (old self).refused_ms(batch.release)
      + if existed and result is not none { batch.window } else { 0 }
  claim only_changes(self, old self, batch.release)

  // It's refused only for want of room.
  claim if has_memory {
    if (existed or (old @releases).size() < max_releases) and release.can_take(was, batch, sender) {
      result is none
    }
  } else {
    result == :out_of_memory
  }

  {
    if not has_memory { fail Rejection.out_of_memory }
    @merge(batch, sender)
  } catch Rejection(reason) {
    @add_refused(batch.release, batch.window)
    return reason
  }

  none
}

pub fn State.add_refused(edit self, name: Str, window: Window) {
  claim identical(@releases, old @releases) and only_changes(self, old self, name)
  claim @refused_ms(name)
    == (old self).refused_ms(name) + if @releases.has(name) { window } else { 0 }

  if edit @refused.get_to_edit(name) is some(ms) { ms += window }
}

// A release's first batch creates it.
pub fn State.merge(edit self, batch: Batch, sender: SenderNames) {
  spec was = (old @releases).get(batch.release) else Release()

  // **Whole batches.** A batch counts in full or not at all, and only toward its own release.
  claim if fails { identical(self, old self) }
  claim if succeeds {
    @releases.get(batch.release) is some(now)
      and release.has_counted(now, was, batch, sender)
      and release.has_metered(now, was, batch, sender)
  }

  claim only_changes(self, old self, batch.release)
  claim @refused_ms(batch.release) == (old self).refused_ms(batch.release)

  // It's refused only for want of room.
  spec has_place = (old @releases).has(batch.release) or (old @releases).size() < max_releases
  claim if has_place {
    if release.can_take(was, batch, sender) { succeeds }
  } else {
    fails
  }

  if @releases.size() >= max_releases and not @releases.has(batch.release) {
    fail Rejection.too_many_releases
  }

  // This copy shares its names and its tree's nodes with the original.
  var merged = @releases.get(batch.release) else Release()
  merged.merge(batch, sender, @max_nodes)
  @releases.put(batch.release, merged)
  if not @refused.has(batch.release) { @refused.put(batch.release, 0) }
}

pub fn State.drop_release(edit self, name: Str) {
  claim fails == not (old @releases).has(name)
  claim not @releases.has(name)
  claim only_changes(self, old self, name)

  if not @releases.has(name) { fail Rejection.no_release }
  @releases.remove(name)
  @refused.remove(name)
}

// No other release has been added, removed or changed in any way.
spec fn only_changes(now: State, was: State, name: Str) -> Bool {
  now.max_nodes == was.max_nodes and every other: Text {
    other == name
      or (identical(now.releases.get(other), was.releases.get(other))
        and now.refused.get(other) == was.refused.get(other))
  }
}
