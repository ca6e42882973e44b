// The state that all connections share. A change runs on a draft, so if it fails or panics, the
// state stays as it was and the other connections carry on.
import shared_state { SharedState, Table, Visitor }
import ./names { SenderNames }
import ./rejection { Rejection }
import ./release { Release }
import ./samples { Batch, Window }

const max_releases = 1_000

pub shared port Shared = SharedState<State>

pub type State {
  pub readonly max_nodes: Size,
  pub readonly releases: Table<Text, Release> = Table(),
  // The windows of each release's refused batches, added up. This has to be counted when memory is
  // full, so its row is made along with the release, and editing it doesn't copy the release.
  refused: Table<Text, Int> = Table(),
}
  claim every name: Text { @refused.has(name) == @releases.has(name) }
  // Every release has been observed, so it has a rate, and its tree is within the limit. It has
  // never been pruned to a lower one.
  claim every name: Text {
    if @releases.get(name) is some(known) {
      known.profile.observed_ms > 0
        and known.profile.root.size <= @max_nodes <= known.profile.lowest_limit
    }
  }

// `max_nodes` limits each release's tree.
pub fn State.new(max_nodes: Size) -> State {
  claim every name: Text { not result.releases.has(name) }

  State { max_nodes }
}

fn State.visit_tables(edit self, edit visitor: Visitor) {
  @releases.visit_with_rows(edit visitor, Release.visit_tables)
  @refused.visit(edit visitor)
}

pub fn new(max_nodes: Size) -> SharedState<State> {
  shared_state.new(State(max_nodes), State.visit_tables)
}

pub fn State.release(self, name: Str) -> read Release {
  @releases.get(name) else fail Rejection.no_release
}

// Nothing is kept for a release that doesn't exist.
pub fn State.refused_ms(self, name: Str) -> Int {
  claim @releases.has(name) or result == 0

  @refused.get(name) else 0
}

// Merges the batch, or else returns why it's refused. `has_memory` says whether its estimate fits.
pub fn State.offer(edit self, batch: Batch, sender: SenderNames, has_memory: Bool) -> Rejection? {
  spec was = (old @releases).get(batch.release) else Release()
  spec existed = (old @releases).has(batch.release)

  // **Refused time.** A release either gains all of a batch, or is known to be missing its window.
  claim succeeds
  claim if result is none {
    @releases.get(batch.release) is some(now)
      and release.has_counted(now, was, batch, sender)
      and release.has_metered(now, was, batch, sender)
  } else {
    identical(@releases, old @releases)
  }

  claim @refused_ms(batch.release)
    == (old self).refused_ms(batch.release)
      + if existed and result is not none { batch.window } else { 0 }
  claim only_changes(self, old self, batch.release)

  // It's refused only for want of room.
  claim if has_memory {
    if (existed or (old @releases).size() < max_releases) and release.can_take(was, batch, sender) {
      result is none
    }
  } else {
    result == :out_of_memory
  }

  {
    if not has_memory { fail Rejection.out_of_memory }
    @merge(batch, sender)
  } catch Rejection(reason) {
    @add_refused(batch.release, batch.window)
    return reason
  }

  none
}

// Counts a refused batch's window. intake.stet calls this too, if `offer` was stopped partway.
pub fn State.add_refused(edit self, name: Str, window: Window) {
  claim identical(@releases, old @releases) and only_changes(self, old self, name)
  claim @refused_ms(name)
    == (old self).refused_ms(name) + if @releases.has(name) { window } else { 0 }

  if edit @refused.get_to_edit(name) is some(ms) { ms += window }
}

// A release's first batch creates it.
pub fn State.merge(edit self, batch: Batch, sender: SenderNames) {
  spec was = (old @releases).get(batch.release) else Release()

  // **Whole batches.** A batch counts in full or not at all, and only toward its own release.
  claim if fails { identical(self, old self) }
  claim if succeeds {
    @releases.get(batch.release) is some(now)
      and release.has_counted(now, was, batch, sender)
      and release.has_metered(now, was, batch, sender)
  }

  claim only_changes(self, old self, batch.release)
  claim @refused_ms(batch.release) == (old self).refused_ms(batch.release)

  // It's refused only for want of room.
  spec has_place = (old @releases).has(batch.release) or (old @releases).size() < max_releases
  claim if has_place {
    if release.can_take(was, batch, sender) { succeeds }
  } else {
    fails
  }

  if @releases.size() >= max_releases and not @releases.has(batch.release) {
    fail Rejection.too_many_releases
  }

  // This copy shares its names and its tree's nodes with the original.
  var merged = @releases.get(batch.release) else Release()
  merged.merge(batch, sender, @max_nodes)
  @releases.put(batch.release, merged)
  if not @refused.has(batch.release) { @refused.put(batch.release, 0) }
}

pub fn State.drop_release(edit self, name: Str) {
  claim fails == not (old @releases).has(name)
  claim not @releases.has(name)
  claim only_changes(self, old self, name)

  if not @releases.has(name) { fail Rejection.no_release }
  @releases.remove(name)
  @refused.remove(name)
}

// No other release has been added, removed or changed in any way.
spec fn only_changes(now: State, was: State, name: Str) -> Bool {
  now.max_nodes == was.max_nodes and every other: Text {
    other == name
      or (identical(now.releases.get(other), was.releases.get(other))
        and now.refused.get(other) == was.refused.get(other))
  }
}
