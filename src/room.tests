import runtime
import sim
import tasks

with Tables = Ledger()

test "a sender's room comes back however its connection ends, and nobody else's does" {
  var staying = Sender()
  staying.add("main", 0)
  before = Tables.total()
  ending = each("return", "fail", "panic")
  if ending == "panic" { sim.allow_panics(1) }
  tasks.isolated(() => {
    var leaving = Sender()
    for name in ["main", "parse"] { leaving.add(name, 0) }
    expect Tables.total()
      == before + bytes_per_table + estimates.for_name("main") + estimates.for_name("parse")
    if ending == "fail" { fail Rejection.bad_name }
    if ending == "panic" { panic("a bug") }
  }) catch _ {}

  expect before > 0 and Tables.total() == before
  expect staying.table.names == ["main"]
}

test "a name that's refused takes no room" {
  var sender = Sender()
  runtime.simulate_memory_shortage(true)
  expect sender.add("main", 0) fails :no_room_for_names
  expect Tables.total() == 0 and sender.table.names.is_empty()
}
