// Decides whether there's memory to spare. The runtime's test for that counts the releases, but not
// what connections hold, so their tables of names are counted here.
import server/config
import ./estimates { bytes_per_table }
import ./names { FunctionName, SenderNames }
import ./rejection { Rejection }

pub shared port Tables = Ledger { open, charge, close, total }

// The memory that each connection's table takes, by its account's id.
pub type Ledger { accounts: Map<Int, Int> = Map(), bytes: Int = 0, next_id: Int = 0 }
  claim @bytes == @accounts.values().sum()

pub fn Ledger.new() -> Ledger { Ledger {} }

fn Ledger.open(edit self) -> Account {
  @next_id += 1
  Account { id: @next_id }
}

fn Ledger.charge(edit self, id: Int, bytes: Int) {
  claim @bytes == old @bytes + bytes

  @accounts.get_or_insert(id, 0) += bytes
  @bytes += bytes
}

// This is safe to repeat, as a cleanup has to be.
fn Ledger.close(edit self, id: Int) {
  claim not @accounts.has(id)
  claim every other: Int {
    other == id or @accounts.get(other) == (old @accounts).get(other)
  }

  if @accounts.swap_remove(id) is some(held) { @bytes -= held }
}

fn Ledger.total(self) -> Int { @bytes }

// Its room comes back when it's dropped, and also if a panic or a limit ends its connection.
pub unique type Account { id: Int } cleanup Tables.close(id)

pub fn can_spare(bytes: Int) -> Bool { config.has_memory_for_growth(Tables.total() + bytes) }

// A connection's table of names, which can grow only by being counted.
pub unique type Sender { pub readonly table: SenderNames, account: Account }

pub fn Sender.new() -> Sender { Sender { table: SenderNames(), account: Tables.open() } }

// Nothing waits between the test and the charge, so two senders can't be given the same room.
pub fn Sender.add(edit self, take name: FunctionName, keep_free: Int) {
  claim before SenderNames.push(_, added) {
    last can_spare(bytes) returned true and bytes > keep_free + added.size
  }

  bytes = estimates.for_name(name) + if @table.names.is_empty() { bytes_per_table } else { 0 }
  if not can_spare(bytes + keep_free) { fail Rejection.no_room_for_names }
  @table.push(name)
  Tables.charge(@account.id, bytes)
}
