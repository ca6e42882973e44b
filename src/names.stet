// Function names. Each sender numbers them in its own way, and so does each release.
import shared_state { Table, Visitor }
import ./rejection { Rejection }
import ./samples { FunctionId }

// These limit both a sender's table and a release's.
const max_names = 200_000
const max_name_bytes = 64 << 20

// Reports use these in place of a function, so no function can have them.
pub const folded = "<folded>"  // Branches that were pruned.
pub const root = "<root>"      // The caller of a stack's outermost function.

pub type FunctionName = Text where is_function_name(it)

// Names end up on readers' terminals, so they can't hold control characters.
fn is_function_name(text: Str) -> Bool {
  1 <= text.size <= 4_096
    and text != folded
    and text != root
    and not text.chars.any(c => c.is_unsafe_to_print())
}

fn has_room(count: Size, bytes: Size, name: Str) -> Bool {
  count < max_names and bytes + name.size <= max_name_bytes
}

// The names that one connection has sent, in order. A name may be there more than once.
pub type SenderNames { pub readonly names: List<FunctionName> = [], pub readonly bytes: Size = 0 }

pub fn SenderNames.new() -> SenderNames { SenderNames {} }

pub fn SenderNames.push(edit self, take name: FunctionName) {
  if not has_room(@names.size, @bytes, name) { fail Rejection.too_many_names }
  @bytes += name.size
  @names.push(name)
}

// The names that have been in a release's samples.
pub type ReleaseNames {
  ids: Table<Text, FunctionId> = Table(),
  names: Table<FunctionId, Text> = Table(),
  pub readonly count: Size = 0,
  bytes: Size = 0,
}
  // **Names.** Each name has one id and each id has one name, and the ids count up from 0.
  claim every name: Text {
    if @ids.get(name) is some(id) { @names.get(id) == name }
  }
  claim every id: FunctionId {
    if @names.get(id) is some(name) { @ids.get(name) == id }
  }
  claim every id: FunctionId { @names.has(id) == (id < @count) }

pub fn ReleaseNames.new() -> ReleaseNames {
  claim result.count == 0

  ReleaseNames {}
}

pub fn ReleaseNames.visit_tables(edit self, edit visitor: Visitor) {
  claim @count == old @count
  claim every name: Text { @id(name) == (old self).id(name) }

  @ids.visit(edit visitor)
  @names.visit(edit visitor)
}

pub fn ReleaseNames.id(self, name: Str) -> FunctionId? {
  claim if result is some(id) { id < @count }

  @ids.get(name)
}

pub fn ReleaseNames.name(self, id: FunctionId) -> Str {
  claim @id(result) == id

  @names.get(id) else panic("every id comes from `intern`")
}

// Returns the name's id, and gives it the next one if it's new.
pub fn ReleaseNames.intern(edit self, name: Str) -> FunctionId {
  spec is_new = old @id(name) is none
  claim fails == (is_new and (old @count >= max_names or old @bytes + name.size > max_name_bytes))
  claim if fails or not is_new { identical(self, old self) }
  claim if succeeds { @id(name) == result }
  claim if succeeds and is_new { result == old @count and @count == old @count + 1 }
  claim every other: Text { other == name or @id(other) == (old self).id(other) }

  if @id(name) is some(known) { return known }
  if not has_room(@count, @bytes, name) { fail Rejection.too_many_functions }
  id = u32(@count)
  @ids.put(name, id)
  @names.put(id, name)
  @count += 1
  @bytes += name.size
  id
}
