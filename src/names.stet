// Function names. Each sender numbers them in its own way, and so does each release.
import bitset { BitSet }
import shared_state { Table, Visitor }
import ./rejection { Rejection }
import ./samples { FunctionId, Sample }

// These limit both a sender's table and a release's.
const max_names = 200_000
const max_name_bytes = 64 << 20

// Reports use these in place of a function, so no function can have them.
pub const folded = "<folded>"  // Branches that were pruned.
pub const root = "<root>"      // The caller of a stack's outermost function.

pub type FunctionName = Text where is_function_name(it)

// Names end up on readers' terminals, so they can't hold control characters.
fn is_function_name(text: Str) -> Bool {
  1 <= text.size <= 4_096
    and text != folded
    and text != root
    and not text.chars.any(c => c.is_unsafe_to_print())
}

fn has_room(count: Size, bytes: Size, name: Str) -> Bool {
  count < max_names and bytes + name.size <= max_name_bytes
}

// The names that one connection has sent, in order. A name may be there more than once.
pub type SenderNames { pub readonly names: List<FunctionName> = [], bytes: Size = 0 }

pub fn SenderNames.new() -> SenderNames { SenderNames {} }

pub fn SenderNames.push(edit self, take name: FunctionName) {
  if not has_room(@names.size, @bytes, name) { fail Rejection.too_many_names }
  @bytes += name.size
  @names.push(name)
}

pub data NamesUsed { count: Int = 0, bytes: Int = 0 }

// The names that are in these samples and pass `is_counted`, counting each id once.
pub fn SenderNames.used_by(self, sent: [Sample], is_counted: fn(Str) -> Bool) -> NamesUsed {
  var seen = BitSet(), used = NamesUsed {}
  for sample in sent {
    for id in sample.stack {
      if seen.add(id) and is_counted(@names[id]) {
        used.count += 1
        used.bytes += @names[id].size
      }
    }
  }

  used
}

// The names that have been in a release's samples.
pub type ReleaseNames {
  ids: Table<Text, FunctionId> = Table(),
  names: Table<FunctionId, Text> = Table(),
  pub readonly count: Size = 0,
  bytes: Size = 0,
}
  // **Names.** Each name has one id and each id has one name, and the ids count up from 0.
  claim every name: Text {
    if @ids.get(name) is some(id) { @names.get(id) == name }
  }
  claim every id: FunctionId {
    if @names.get(id) is some(name) { @ids.get(name) == id }
  }
  claim every id: FunctionId { @names.has(id) == (id < @count) }

pub fn ReleaseNames.new() -> ReleaseNames {
  claim result.count == 0

  ReleaseNames {}
}

pub fn ReleaseNames.visit_tables(edit self, edit visitor: Visitor) {
  claim @count == old @count
  claim every name: Text { @id(name) == (old self).id(name) }

  @ids.visit(edit visitor)
  @names.visit(edit visitor)
}

pub fn ReleaseNames.id(self, name: Str) -> FunctionId? {
  claim if result is some(id) { id < @count }

  @ids.get(name)
}

pub fn ReleaseNames.name(self, id: FunctionId) -> Str {
  claim @id(result) == id

  @names.get(id) else panic("every id comes from `intern`")
}

// Returns the name's id, and gives it the next one if it's new.
pub fn ReleaseNames.intern(edit self, name: Str) -> FunctionId {
  spec is_new = old @id(name) is none
  claim fails == (is_new and (old @count >= max_names or old @bytes + name.size > max_name_bytes))
  claim if fails or not is_new { identical(self, old self) }
  claim if succeeds { @id(name) == result }
  claim if succeeds and is_new { result == old @count and @count == old @count + 1 }
  claim every other: Text { other == name or @id(other) == (old self).id(other) }

  if @id(name) is some(known) { return known }
  if not has_room(@count, @bytes, name) { fail Rejection.too_many_functions }
  id = u32(@count)
  @ids.put(name, id)
  @names.put(id, name)
  @count += 1
  @bytes += name.size
  id
}

// ## Renumbering

// The table would still be within its limits if it took every one of the sender's names.
pub spec fn has_room_for(table: ReleaseNames, sender: SenderNames) -> Bool {
  table.count + sender.names.count(name => table.id(name) is none) <= max_names
    and table.bytes + sender.names.sum(name => if table.id(name) is none { name.size } else { 0 })
      <= max_name_bytes
}

// Every name has kept its id, and no new name has taken one that was in use.
pub spec fn extends(now: ReleaseNames, was: ReleaseNames) -> Bool {
  now.count >= was.count and every name: Text {
    if was.id(name) is some(id) {
      now.id(name) == id
    } else {
      now.id(name) is none or (now.id(name) is some(added) and added >= was.count)
    }
  }
}

// The two stacks name the same functions, one by the release's ids and one by the sender's.
pub spec fn same_stack(
  ours: [FunctionId],
  table: ReleaseNames,
  theirs: [FunctionId],
  sender: SenderNames,
) -> Bool {
  ours.size == theirs.size and every depth in 0..ours.size {
    sender.names.get(theirs[depth]) is some(name) and table.id(name) == ours[depth]
  }
}

// Returns the samples with the release's ids in place of the sender's. If it fails, it may have
// added some of their names.
pub fn ReleaseNames.renumber(edit self, sent: [Sample], sender: SenderNames) -> List<Sample> {
  claim extends(self, old self)
  claim if has_room_for(old self, sender) { succeeds }
  claim if succeeds {
    result.size == sent.size and every at in 0..sent.size {
      result[at].count == sent[at].count
        and same_stack(result[at].stack, self, sent[at].stack, sender)
    }
  }

  var our_ids = Map<FunctionId, FunctionId>()  // By the sender's id, so a name is looked up once.
  var renumbered = List<Sample>()
  renumbered.reserve(sent.size)
  for at, sample in sent {
    invariant if has_room_for(old self, sender) { has_room_for(self, sender) }
    invariant renumbered.size == at and every done in 0..at {
      renumbered[done].count == sent[done].count
        and same_stack(renumbered[done].stack, self, sent[done].stack, sender)
    }

    stack = @renumber_stack(sample.stack, sender, edit our_ids)
    renumbered.push(Sample { count: sample.count, stack })
  }

  renumbered
}

spec fn is_cache(
  our_ids: Map<FunctionId, FunctionId>,
  table: ReleaseNames,
  sender: SenderNames,
) -> Bool {
  every theirs, ours in our_ids {
    sender.names.get(theirs) is some(name) and table.id(name) == ours
  }
}

fn ReleaseNames.renumber_stack(
  edit self,
  stack: [FunctionId],
  sender: SenderNames,
  edit our_ids: Map<FunctionId, FunctionId>,
) -> List<FunctionId> {
  proved require is_cache(our_ids, self, sender)
  claim extends(self, old self) and is_cache(our_ids, self, sender)
  claim if has_room_for(old self, sender) { succeeds and has_room_for(self, sender) }
  claim if succeeds { same_stack(result, self, stack, sender) }

  var ours = List<FunctionId>()
  ours.reserve(stack.size)
  for depth, id in stack {
    invariant extends(self, old self) and is_cache(our_ids, self, sender)
    invariant if has_room_for(old self, sender) { has_room_for(self, sender) }
    invariant same_stack(ours, self, stack[..depth], sender)

    ours.push(our_ids.get_or_insert_by(id, () => @intern_from(sender, id)))
  }

  ours
}

fn ReleaseNames.intern_from(edit self, sender: SenderNames, id: FunctionId) -> FunctionId {
  claim extends(self, old self)
  claim if has_room_for(old self, sender) { succeeds and has_room_for(self, sender) }
  claim if succeeds { sender.names.get(id) is some(name) and @id(name) == result }

  @intern(sender.names[id])
}
