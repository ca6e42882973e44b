// Function names. Each sender numbers them in its own way, and so does each release.
import shared_state { Queue, Table, Visitor }
import ./rejection { Rejection }
import ./samples { FunctionId }

// These limit both a sender's table and a release's.
const max_names = 200_000
const max_name_bytes = 64 << 20

// Reports use these in place of a function, so no function can have them.
pub const folded = "<folded>"  // Branches that were pruned.
pub const root = "<root>"      // The caller of a stack's outermost function.

pub type FunctionName = Text where is_function_name(it)

// Names end up on readers' terminals, so they can't hold control characters.
fn is_function_name(text: Str) -> Bool {
  1 <= text.size <= 4_096
    and text != folded
    and text != root
    and not text.chars.any(c => c.is_unsafe_to_print())
}

fn has_room(count: Size, bytes: Size, name: Str) -> Bool {
  count < max_names and bytes + name.size <= max_name_bytes
}

// The names that one connection has sent, in order. A name may be there more than once.
pub type SenderNames { pub readonly names: List<FunctionName> = [], pub readonly bytes: Size = 0 }

pub fn SenderNames.new() -> SenderNames { SenderNames {} }

pub fn SenderNames.push(edit self, take name: FunctionName) {
  if not has_room(@names.size, @bytes, name) { fail Rejection.too_many_names }
  @bytes += name.size
  @names.push(name)
}

// The names that have been in a release's samples. Each one has a single id.
pub type ReleaseNames {
  ids: Table<Text, FunctionId> = Table(),
  names: Queue<Text> = Queue(),
  bytes: Size = 0,
}

pub fn ReleaseNames.new() -> ReleaseNames { ReleaseNames {} }

pub fn ReleaseNames.visit_tables(edit self, edit visitor: Visitor) {
  @ids.visit(edit visitor)
  @names.visit(edit visitor)
}

pub fn ReleaseNames.id(self, name: Str) -> FunctionId? { @ids.get(name) }

pub fn ReleaseNames.name(self, id: FunctionId) -> Str {
  @names.get(id) else panic("every id comes from `intern`")
}

// Returns the name's id, and gives it the next one if it's new.
pub fn ReleaseNames.intern(edit self, name: Str) -> FunctionId {
  if @id(name) is some(known) { return known }
  if not has_room(@names.size(), @bytes, name) { fail Rejection.too_many_functions }
  id = u32(@names.size())
  @ids.put(name, id)
  @names.push_back(name)
  @bytes += name.size
  id
}
