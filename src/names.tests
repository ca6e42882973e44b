test "a name keeps its id" {
  var names = ReleaseNames()
  expect ["main", "parse", "main"].map(name => names.intern(name)) == [0, 1, 0]
  expect names.name(1) == "parse" and names.id("print") is none
}

test "a full release takes the names that it knows, and no others" {
  var names = ReleaseNames { bytes: max_name_bytes - 4 }
  expect names.intern("main") == 0
  expect names.intern("f") fails :too_many_functions
  expect names.intern("main") == 0
}

test "a sender's table has a limit" {
  var table = SenderNames()
  for _ in 0..200_000 { table.push("f") }
  expect table.push("f") fails :too_many_names
}
