// These tests run the real main on a simulated network and clock.
import random
import runtime
import tasks
import server/scenarios { checkpoint, close, send_sigterm, wait, write_bytes }
import ./rejection { Rejection }

// The limit on nodes is small, so that a few stacks are enough to prune a tree.
fn with_server(max_nodes: Int = 8, scenario: fn()) {
  scenarios.run(
    main,
    settings: ["--listen", "127.0.0.1:8090", "--max-nodes", "{max_nodes}"],
    scenario,
  )
}

// Sends text on the named connection, which stays open, and returns what arrives within a second.
fn send(connection: Str, text: Str) -> Text {
  write_bytes(connection, text, 1s).bytes().utf8_lossy()
}

// Gives the connection's next ids to these names, which are separated by spaces.
fn name_functions(connection: Str, functions: Str) {
  words = functions.words().list()
  expect send(connection, "NAMES {words.size}\n{words.join("\n")}\n").starts_with("OK ")
}

// All that a reader can find out about the server's releases, v1 and v2, and these functions.
fn every_report(functions: Str) -> Text {
  var requests = "RELEASES\nDIFF v1 v2 total 9\nDIFF v2 v1 total 9\n"
  for release in ["v1", "v2"] {
    requests.add("TOP {release} total 9\nTREE {release} 9\n")
    for function in functions.words() { requests.add("CALLERS {release} 9 {function}\n") }
  }

  send("r", requests)
}

// Too much time for any release, which is found only after the stacks' names have been looked up.
fn overflowing_batch(release: Str, stack: Str, window: Int = 5, requests: Int? = none) -> Text {
  ending = if requests is some(count) { " {count}" } else { "" }
  "BATCH {release} 10000000 {window} 101{ending}\n{"1000000000 {stack}\n".repeat(101)}"
}

// Returns the replies to a reader that asks for `report` three times, while "a" sends one batch in
// two pieces and "b" sends others in one.
fn replies_during_batches(report: Str, in_pieces: Str, at_once: Str) -> List<Text> {
  (_, _, replies) = simulate(
    only: [],
    () => tasks.all(
      () => {
        _ = send("a", in_pieces[..in_pieces.size - 4])
        send("a", in_pieces[in_pieces.size - 4..])
      },
      () => send("b", at_once),
      () => List.filled_by(3, _ => send("r", report)),
    ),
  )
  replies
}

// ## Sending

test "each connection has its own table of names, which it can add to" with scenarios {
  with_server(() => {
    expect send("a", "NAMES 2\nmain\noperator new(unsigned long)\n") == "OK 2\n"
    expect send("a", "NAMES 1\r\ngröße\r\nBATCH v1 10 1 1\n1 0 2\n") == "OK 3\nOK 10 1\n"
    expect send("b", "BATCH v1 10 1 1\n1 0\n") == Rejection.bad_id.reply()
  })
}

test "a table may be given no names, and a number may begin with zeros" with scenarios {
  with_server(max_nodes: 100_000, () => {
    expect send("a", "NAMES 0\n") == "OK 0\n"
    expect send("a", "NAMES 5\nmain\néclair\nalpha\nZeta\nlog\nNAMES 0\n") == "OK 5\nOK 5\n"
    expect send("a", "BATCH z 010 01000 01\n03 00 04\n") == "OK 30 1000\n"
    expect send("a", "TREE z 010\n") == "OK 2 30 1000\n0 0 30 main\n1 30 30 log\n"
  })
}

test "a name past the end of a full table ends the connection" with scenarios {
  with_server(() => {
    half = "NAMES 100000\n{"f\n".repeat(100_000)}"
    expect send("a", half) == "OK 100000\n"
    expect send("a", half) == "OK 200000\n"
    reply = write_bytes("a", "NAMES 2\ng\nh\n", 1s)
    expect reply.bytes() == Rejection.too_many_names.reply() and reply.is_closed()
  })
}

test "batches add up by release, whoever sends them" with scenarios {
  with_server(() => {
    name_functions("a", "main parse")
    name_functions("b", "main")
    expect send("a", "BATCH v1 10000 1000 2\n3 0 1\n2 0\n") == "OK 50000 1000\n"
    expect send("b", "BATCH v1 1000 500 1\n7 0\n") == "OK 57000 1500\n"
    expect send("b", "BATCH v2 1000 500 0\n") == "OK 0 500\n"
  })
}

test "a metered batch is answered and reported like any other" with scenarios {
  with_server(() => {
    name_functions("a", "main parse")
    seen = ["", " 0", " 7"].map(requests => {
      expect send("a", "BATCH v1 10 5 1{requests}\n3 0 1\nBATCH v2 10 5 0{requests}\n")
        == "OK 30 5\nOK 0 5\n"
      reports = every_report("main parse")
      expect send("a", "DROP v1\nDROP v2\n") == "OK\nOK\n"
      reports
    })

    expect seen[1] == seen[0] and seen[2] == seen[0]
    expect send("a", "BATCH d 1 1 0 1000000000\n") == "OK 0 1\n"
  })
}

test "a request that can't be read ends the connection, and counts for nothing" with scenarios {
  with_server(() => {
    cases: List<(Text, Rejection)> = [
      ("HELLO\n", :bad_request),
      ("NAMES 1\n\n", :bad_name),
      ("NAMES 1\n<root>\n", :bad_name),
      ("NAMES 1\n<folded>\n", :bad_name),
      ("NAMES 1\nred\u{1b}[31m\n", :bad_name),
      ("NAMES 1\n{"f".repeat(4097)}\n", :bad_name),
      ("BATCH v1 10 10 1\n1 0 1\n", :bad_id),
      ("TOP v1 hot 10\n", :bad_measure),
      ("TOP v1 own 1001\n", :bad_number),
      ("TREE v1 10 <folded>\n", :bad_name),
      ("TREE v1 0 encode\n", :bad_number),
      ("TREE v1\n", :bad_request),
      ("REGRESSIONS v1 v2 hot 10\n", :bad_measure),
      ("REGRESSIONS v1 v2 own 1001\n", :bad_number),
      ("REGRESSIONS v1 v2 own\n", :bad_request),
      ("BATCH v1 10 10\n", :bad_request),
      ("BATCH é 10 10 0\n", :bad_release),
      ("BATCH v1 0 10 0\n", :bad_number),
      ("BATCH v1 10 0 0\n", :bad_number),
      ("BATCH v1 10 10 100001\n", :bad_number),
      ("BATCH d 1 1 0 1000000001\n", :bad_number),
      ("BATCH d 1 1 0 -1\n", :bad_number),
      ("BATCH d 1 1 0 1 1\n", :bad_request),
      ("BATCH v1 10 10 2\n1 0\n-1 0\n", :bad_number),
      ("BATCH v1 10 10 2\n1 0\n1\n", :bad_stack),
      ("BATCH v1 10 10 1\n1{" 0".repeat(1025)}\n", :bad_stack),
      ("BATCH v1 10 10 1\n{"1".repeat(20_000)}\n", :too_large),
    ]
    for index, (request, reason) in cases {
      name_functions("bad-{index}", "main")
      reply = write_bytes("bad-{index}", request + "BATCH v1 10 10 0\n", 1s)
      expect reply.bytes() == reason.reply() and reply.is_closed()
    }

    expect send("a", "BATCH v1 10 1 0\n") == "OK 0 1\n"
  })
}

test "a batch that's cut off counts for nothing" with scenarios {
  with_server(() => {
    name_functions("a", "main")
    expect send("a", "BATCH v1 10 1000 2\n3 0\n3 0") == ""
    close("a")
    expect send("b", "BATCH v1 10 1 0\n") == "OK 0 1\n"
  })
}

test "a batch that's refused partway through counts for nothing" with scenarios {
  with_server(() => {
    name_functions("a", "main")
    heaviest = "1000000000 0\n"
    expect send("a", "BATCH v1 10000000 5 99\n{heaviest.repeat(99)}") == "OK 990000000000000000 5\n"
    expect send("a", "BATCH v1 10000000 5 2\n{heaviest}{heaviest}")
      == Rejection.too_much_time.reply()
    expect send("a", "BATCH v1 10000000 5 1\n{heaviest}") == "OK 1000000000000000000 10\n"
  })
}

test "a batch that's refused leaves no names behind, and begins no release" with scenarios {
  with_server(() => {
    name_functions("a", "main parse print")
    expect send("a", "BATCH v1 10 5 1\n3 0\n") == "OK 30 5\n"
    before = every_report("main parse print")
    expect send("a", overflowing_batch(each("v1", "v2"), "0 1 2"))
      == Rejection.too_much_time.reply()
    expect every_report("main parse print") == before
    expect send("r", "RELEASES\n") == "OK 1\n30 5 1 v1\n"
    expect send("r", "CALLERS v1 9 parse\n") == Rejection.no_function.reply()

    // The names can still be used, in another order.
    expect send("a", "BATCH v1 10 5 1\n2 2 1\n") == "OK 50 10\n"
    expect send("r", "TREE v1 9\n") == "OK 3 50 10\n0 30 30 main\n0 0 20 print\n1 20 20 parse\n"
  })
}

test "a batch that ends badly leaves no names behind, and begins no release" with scenarios {
  with_server(() => {
    name_functions("a", "main parse")
    expect send("a", "BATCH v1 10 5 1\n3 0\n") == "OK 30 5\n"
    before = every_report("main parse")
    (ending, reply) = each(("1 2\n", Rejection.bad_id.reply()), ("1 0", ""))
    expect send("a", "BATCH {each("v1", "v2")} 10 5 2\n3 0 1\n{ending}") == reply
    close("a")
    expect every_report("main parse") == before
  })
}

test "a batch that's refused takes nothing from those that arrive with it" with scenarios {
  with_server(() => {
    name_functions("a", "main parse")
    name_functions("b", "print main")
    name_functions("c", "refused parse")
    replies = simulate(
      only: [],
      () => tasks.all(
        () => send("a", "BATCH v1 10 1 1\n3 0 1\n"),
        () => send("b", "BATCH v1 10 1 1\n3 1 0\n"),
        () => send("c", overflowing_batch("v1", "0 1")),
      ),
    )
    expect [replies.0, replies.1].sorted() == ["OK 30 1\n", "OK 60 2\n"]
    expect replies.2 == Rejection.too_much_time.reply()
    expect send("r", "TREE v1 9\n") == "OK 3 60 2\n0 0 60 main\n1 30 30 parse\n1 30 30 print\n"
    expect send("r", "CALLERS v1 9 refused\n") == Rejection.no_function.reply()
  })
}

test "batches that arrive together are each counted once" with scenarios {
  with_server(() => {
    for i in 0..3 { name_functions("host-{i}", "main") }
    replies = simulate(only: [], () => {
      tasks.map_index(3, i => send("host-{i}", "BATCH v1 10 1 2\n1 0\n2 0\n"))
    })

    expect replies.sorted() == ["OK 30 1\n", "OK 60 2\n", "OK 90 3\n"]
  })
}

// ## The hottest functions

test "functions are ranked by own or total time, and merged by name across senders" with scenarios {
  with_server(() => {
    name_functions("a", "main parse print unused")
    name_functions("b", "print main")
    _ = send("a", "BATCH v1 10 1000 2\n5 0 1\n2 0 2\n")
    _ = send("b", "BATCH v1 10 1000 1\n3 1 0\n")
    expect send("r", "TOP v1 own 9\n") == "OK 2 100 2000\n50 50 parse\n50 50 print\n"
    expect send("r", "TOP v1 total 2\n") == "OK 2 100 2000\n0 100 main\n50 50 parse\n"
    expect send("r", "TOP v2 own 9\n") == Rejection.no_release.reply()
  })
}

test "a recursive function counts once, even if its sender has two ids for it" with scenarios {
  with_server(() => {
    name_functions("a", "walk walk")
    _ = send("a", "BATCH v1 10 1000 1\n1 0 1 0 1\n")
    expect send("r", "TOP v1 total 9\n") == "OK 1 10 1000\n10 10 walk\n"
  })
}

test "the host that's sampled more often doesn't look more expensive" with scenarios {
  with_server(() => {
    name_functions("slow", "encode")
    name_functions("fast", "decode")
    _ = send("slow", "BATCH v1 100000 1000 1\n6 0\n")
    _ = send("fast", "BATCH v1 1000 1000 1\n500 0\n")
    expect send("r", "TOP v1 own 9\n")
      == "OK 2 1100000 2000\n600000 600000 encode\n500000 500000 decode\n"
  })
}

// ## Ties and idle releases

fn send_tied_and_idle_releases() {
  name_functions("a", "main éclair alpha Zeta log")
  expect send("a", "BATCH z 10 1000 1\n3 0 4\n") == "OK 30 1000\n"
  expect send("a", "BATCH v9 1 1000 4\n5 0 1 4\n5 0 2 4\n5 0 3 4\n5 4\n") == "OK 20 1000\n"
  expect send("a", "BATCH v10 1 500 0\n") == "OK 0 500\n"
}

test "releases, and rows that tie, are in the order of their names' bytes" with scenarios {
  with_server(max_nodes: 100_000, () => {
    send_tied_and_idle_releases()
    expect send("a", "RELEASES\n") == "OK 3\n0 500 0 v10\n20 1000 8 v9\n30 1000 2 z\n"
    expect send("a", "CALLERS v9 10 log\n") == "OK 4 20\n5 <root>\n5 Zeta\n5 alpha\n5 éclair\n"
    expect send("a", "TOP v9 total 4\n")
      == "OK 4 20 1000\n20 20 log\n0 15 main\n0 5 Zeta\n0 5 alpha\n"
  })
}

test "a release that has only been idle has no rows, and can be compared" with scenarios {
  with_server(max_nodes: 100_000, () => {
    send_tied_and_idle_releases()
    expect send("a", "TOP v10 total 10\nTREE v10 10\n") == "OK 0 0 500\n".repeat(2)
    expect send("a", "TREE v10 10 main\n") == Rejection.no_function.reply()
    expect send("a", "DIFF v10 v9 own 10\n") == "OK 1 0 20\n20 0 20 log\n"
  })
}

// ## Pruning

test "a function that's called a little from many places is still hottest after pruning"
    with scenarios {
  with_server(() => {
    name_functions("a", "main malloc a b c d")
    expect send("r", "RELEASES\n") == "OK 0\n"
    _ = send("a", "BATCH v2 1 10 4\n5 0\n2 0 2 1\n2 0 3 1\n2 0 4 1\nBATCH v1 1 20 0\n")
    expect send("r", "RELEASES\n") == "OK 2\n0 20 0 v1\n11 10 7 v2\n"

    _ = send("a", "BATCH v2 1 10 1\n2 0 5 1\n")
    expect send("r", "RELEASES\n") == "OK 2\n0 20 0 v1\n13 20 1 v2\n"
    expect send("r", "TOP v2 own 9\n") == "OK 2 13 20\n8 8 malloc\n5 13 main\n"
  })
}

test "a branch that turns hot after the tree has filled is shown, with its caller" with scenarios {
  with_server(() => {
    name_functions("a", "a b c d retry spin")
    _ = send("a", "BATCH v1 1 10 4\n100 0\n100 1\n100 2\n100 3\n")

    // Each batch has enough stray calls to cause a pruning, and less of spin than any old node has.
    _ = send("a", "BATCH v1 1 10 2\n90 4 5\n1 0 1 2 3 0\n".repeat(50))
    expect send("r", "TOP v1 own 1\n") == "OK 1 4950 510\n4500 4500 spin\n"
    expect send("r", "CALLERS v1 9 spin\n") == "OK 2 4500\n4410 retry\n90 <folded>\n"
    expect send("r", "TREE v1 2\n")
      == "OK 3 4950 510\n0 0 4410 retry\n1 4410 4410 spin\n0 540 540 <folded>\n"
  })
}

// ## Trees

test "a tree is shown heaviest first, and what doesn't fit is shown folded" with scenarios {
  with_server(() => {
    name_functions("a", "main parse print read")
    _ = send("a", "BATCH v1 1 10 4\n1 0\n2 0 1\n3 0 1 3\n9 0 2\n")
    whole = "OK 4 15 10\n0 1 15 main\n1 9 9 print\n1 2 5 parse\n2 3 3 read\n"
    expect send("r", "TREE v1 9\n") == whole
    expect send("r", "TREE v1 2\n") == "OK 3 15 10\n0 1 15 main\n1 9 9 print\n1 5 5 <folded>\n"
    expect send("r", "TREE v1 9\n") == whole
  })
}

test "a tree can start at one function, wherever that was called from" with scenarios {
  with_server(max_nodes: 100_000, () => {
    expect send("a", "NAMES 8\nmain\napi\ncron\nencode\nescape\nalloc\nwrite all\nunused\n")
      == "OK 8\n"
    lines = "500 0 1\n10 0 1 3\n30 0 1 3 4\n40 0 1 3 5\n5 0 2 3\n20 0 2 3 4 5\n7 0 2 6\n"
    expect send("a", "BATCH v1 1 1000 7\n{lines}") == "OK 612 1000\n"
    before = every_report("encode escape alloc")
    expect send("a", "TREE v1 10 encode\n")
      == "OK 4 612 1000\n0 15 105 encode\n1 30 50 escape\n2 20 20 alloc\n1 40 40 alloc\n"
    expect send("a", "TREE v1 2 encode\n")
      == "OK 4 612 1000\n0 15 105 encode\n1 30 50 escape\n2 20 20 <folded>\n1 40 40 <folded>\n"
    expect send("a", "TREE v1 1 encode\n") == "OK 2 612 1000\n0 15 105 encode\n1 90 90 <folded>\n"
    expect send("a", "TREE v1 10 alloc\n") == "OK 1 612 1000\n0 60 60 alloc\n"
    expect send("a", "TREE v1 10 write all\n") == "OK 1 612 1000\n0 7 7 write all\n"
    whole = "OK 4 612 1000\n0 0 612 main\n1 500 580 api\n2 80 80 <folded>\n1 32 32 <folded>\n"
    expect send("a", "TREE v1 2\n") == whole and send("a", "TREE v1 2 main\n") == whole
    expect every_report("encode escape alloc") == before

    // The two children now tie.
    expect send("a", "BATCH v1 10 500 1 9\n1 3 5\n") == "OK 622 1500\n"
    expect send("a", "TREE v1 10 encode\n")
      == "OK 4 622 1500\n0 15 115 encode\n1 50 50 alloc\n1 30 50 escape\n2 20 20 alloc\n"
    expect send("a", "TREE v1 2 encode\n") == "OK 2 622 1500\n0 15 115 encode\n1 100 100 <folded>\n"

    expect send("a", "TREE v1 10 unused\n") == Rejection.no_function.reply()
    expect send("a", "TREE nope 10 encode\n") == Rejection.no_release.reply()
    reply = write_bytes("a", "TREE v1 10 <folded>\n", 1s)
    expect reply.bytes() == Rejection.bad_name.reply() and reply.is_closed()
  })
}

test "a recursive function's tree counts each sample once" with scenarios {
  with_server(() => {
    name_functions("a", "main walk visit")
    _ = send("a", "BATCH v1 1 10 3\n1 0 1\n2 0 1 1\n4 1 2 1\n")
    expect send("r", "TREE v1 9 walk\n")
      == "OK 4 7 10\n0 1 7 walk\n1 0 4 visit\n2 4 4 walk\n1 2 2 walk\n"
  })
}

test "a function's tree has all of its time, even if all of its nodes were pruned" with scenarios {
  with_server(() => {
    name_functions("a", "main malloc a b c d")
    _ = send("a", "BATCH v1 1 10 4\n50 0 2 1\n2 0 3 1\n2 0 4 1\n2 0 5 1\n")
    expect send("r", "TREE v1 9 malloc\n") == "OK 1 56 10\n0 56 56 malloc\n"
    expect send("r", "TREE v1 9 b\n") == "OK 2 56 10\n0 0 2 b\n1 2 2 <folded>\n"
  })
}

test "pruning doesn't turn a function's own time into time in callees" with scenarios {
  with_server(max_nodes: 6, () => {
    expect send("a", "NAMES 6\nmain\napi\ncron\nadmin\nmalloc\nparse\n") == "OK 6\n"
    expect send("a", "BATCH v 1 1000 3\n50 0 1 4\n3 0 2 4\n2 0 3 4\n") == "OK 55 1000\n"
    expect send("a", "TREE v 10 malloc\n") == "OK 1 55 1000\n0 55 55 malloc\n"
    expect send("a", "TREE v 10\n")
      == "OK 4 55 1000\n0 0 55 main\n1 0 50 api\n2 50 50 malloc\n1 5 5 <folded>\n"

    // The own time of parse's recursive call belongs to a row further down.
    expect send("a", "BATCH w 1 1000 4 7\n50 0 1 5\n3 0 2 5\n2 0 2 5 5\n4 0 3 5 4\n")
      == "OK 59 1000\n"
    expect send("a", "TREE w 10 parse\n") == "OK 2 59 1000\n0 53 59 parse\n1 6 6 <folded>\n"
    expect send("a", "TOP w own 10\n") == "OK 2 59 1000\n55 59 parse\n4 4 malloc\n"
    expect send("a", "TREE w 10 malloc\n") == "OK 1 59 1000\n0 4 4 malloc\n"

    expect send("a", "BATCH w 10 1000 1\n1 0 1 5 4\n") == "OK 69 2000\n"
    expect send("a", "TREE w 10 parse\n")
      == "OK 3 69 2000\n0 53 69 parse\n1 10 10 malloc\n1 6 6 <folded>\n"
    expect send("a", "TREE w 1 parse\n") == "OK 2 69 2000\n0 53 69 parse\n1 16 16 <folded>\n"
  })
}

test "a function's tree never shows part of a batch" with scenarios {
  with_server(() => {
    batch = "BATCH v1 1 1 2\n1 0 1 2\n2 1 2\n"
    for host in ["a", "b"] { name_functions(host, "main parse read") }
    _ = send("a", batch)
    seen = replies_during_batches("TREE v1 9 parse\n", batch, batch)
    replies = [1, 2, 3].map(n => "OK 2 {3 * n} {n}\n0 0 {3 * n} parse\n1 {3 * n} {3 * n} read\n")
    expect seen.all(reply => replies.has(reply))
    expect send("r", "TREE v1 9 parse\n") == replies[2]
  })
}

// ## Callers

test "a function's time is split among its callers, and a recursion counts once" with scenarios {
  with_server(() => {
    _ = send("a", "NAMES 3\nmain\nparse\noperator  new(int)\n")
    _ = send("a", "BATCH v1 1 10 4\n1 2\n2 0 2\n3 0 1 2\n4 0 1 2 1 2\n")
    expect send("r", "CALLERS v1 9 operator  new(int)\n") == "OK 3 10\n7 parse\n2 main\n1 <root>\n"
    expect send("r", "CALLERS v1 9 parse\n") == "OK 1 7\n7 main\n"
    expect send("r", "CALLERS v1 1 operator  new(int)\n") == "OK 1 10\n7 parse\n"
    expect send("r", "CALLERS v1 9 print\n") == Rejection.no_function.reply()
  })
}

test "time whose caller was pruned is reported as folded" with scenarios {
  with_server(() => {
    name_functions("a", "main malloc a b c d")
    _ = send("a", "BATCH v1 1 10 4\n50 0 2 1\n2 0 3 1\n2 0 4 1\n2 0 5 1\n")
    expect send("r", "CALLERS v1 9 malloc\n") == "OK 2 56\n50 a\n6 <folded>\n"
  })
}

// ## Comparing releases

test "a comparison lists what grew per second observed, including what's new" with scenarios {
  with_server(() => {
    name_functions("a", "main parse print gone")
    name_functions("b", "added print parse main")
    _ = send("a", "BATCH v1 1000 1000 3\n100 0 1\n50 0 2\n10 0 3\n")
    _ = send("b", "BATCH v2 1000 4000 3\n1000 3 2\n160 3 1\n20 3 0\n")
    expect send("r", "DIFF v1 v2 own 9\n")
      == "OK 2 160000 295000\n150000 100000 250000 parse\n5000 0 5000 added\n"
    expect send("r", "DIFF v1 v2 total 2\n")
      == "OK 2 160000 295000\n150000 100000 250000 parse\n135000 160000 295000 main\n"
    expect send("r", "DIFF v2 v1 own 9\n")
      == "OK 2 295000 160000\n10000 0 10000 gone\n10000 40000 50000 print\n"
    expect send("r", "DIFF v1 v3 own 9\nDIFF v3 v1 own 9\n")
      == Rejection.no_release.reply().repeat(2)
  })
}

test "more hosts, more time and a faster rate aren't growth, and idle time counts" with scenarios {
  with_server(() => {
    for host in ["a", "b", "c"] {
      name_functions(host, "main")
      _ = send(host, "BATCH v2 1000 7000 1\n700 0\n".repeat(2))
    }

    _ = send("a", "BATCH v1 10000 1000 1\n10 0\n")
    expect send("r", "DIFF v1 v2 own 9\n") == "OK 0 100000 100000\n"
    _ = send("a", "BATCH v1 10000 1000 0\n")
    expect send("r", "DIFF v1 v2 own 9\n") == "OK 1 50000 100000\n50000 50000 100000 main\n"
  })
}

test "a comparison rounds each rate before it subtracts" with scenarios {
  with_server(max_nodes: 100_000, () => {
    name_functions("a", "main")
    _ = send("a", "BATCH a 1 3 1\n2 0\nBATCH b 1 2999 1\n2000 0\nBATCH c 1 2998 1\n2000 0\n")
    expect send("a", "DIFF a b own 10\n") == "OK 0 666 666\n"
    expect send("a", "DIFF a c own 10\n") == "OK 1 666 667\n1 666 667 main\n"
  })
}

test "a reader never sees part of a batch" with scenarios {
  with_server(() => {
    batch = "BATCH v2 10 1000 2\n1 0\n2 0\n"
    for host in ["a", "b"] { name_functions(host, "main") }
    _ = send("a", "BATCH v1 10 1000 1\n3 0\n{batch}")
    seen = replies_during_batches("DIFF v1 v2 own 9\n", batch, batch)
    expect seen.all(reply => reply == "OK 0 30 30\n")
    expect send("r", "TOP v2 own 9\n") == "OK 1 90 3000\n90 90 main\n"
  })
}

// ## Cost per request

fn send_metered_releases() {
  expect send("a", "NAMES 4\nmain\nparse\nrender\nlog\n") == "OK 4\n"
  expect send("a", "BATCH v1 10000 100000 2 1000\n375 0 1\n1575 0 2\n") == "OK 19500000 100000\n"
  expect send("a", "BATCH v2 10000 100000 2 400\n299 0 1 1\n651 0 2\n") == "OK 9500000 100000\n"
}

test "what costs more per request is listed, though its release has less traffic" with scenarios {
  with_server(max_nodes: each(2, 100_000), () => {
    send_metered_releases()
    main_row = "4250000 3675105 19500000 23750000 main\n"
    parse_row = "3725000 1950000 3750000 7475000 parse\n"
    expect send("a", "DIFF v1 v2 own 10\n") == "OK 0 195000 95000\n"
    expect send("a", "REGRESSIONS v1 v2 own 10\n") == "OK 1 19500000 23750000 1000 400\n{parse_row}"
    expect send("a", "REGRESSIONS v1 v2 total 10\n")
      == "OK 2 19500000 23750000 1000 400\n{main_row}{parse_row}"
    expect send("a", "REGRESSIONS v1 v2 total 1\n") == "OK 1 19500000 23750000 1000 400\n{main_row}"
    expect send("a", "REGRESSIONS v2 v1 own 10\n") == "OK 0 23750000 19500000 400 1000\n"

    // Sampling ten times as often narrows the margin, and changes no cost.
    _ = send("a", "BATCH fast 1000 100000 2 400\n2990 0 1 1\n6510 0 2\n")
    expect send("a", "REGRESSIONS v1 fast own 10\n")
      == "OK 1 19500000 23750000 1000 400\n3725000 1011825 3750000 7475000 parse\n"
  })
}

test "only metered batches count, including those with no requests or no samples" with scenarios {
  with_server(max_nodes: each(2, 100_000), () => {
    send_metered_releases()
    expect send("a", "BATCH v2 1000000 100000 1\n50 0 2\n") == "OK 59500000 200000\n"
    expect send("a", "REGRESSIONS v1 v2 own 10\n")
      == "OK 1 19500000 23750000 1000 400\n3725000 1950000 3750000 7475000 parse\n"

    _ = send("a", "BATCH v2 1000 1000 1 0\n700 0 3\n")
    expect send("a", "REGRESSIONS v1 v2 own 10\n").lines() == [
      "OK 2 19500000 25500000 1000 400",
      "3725000 1943760 3750000 7475000 parse",
      "1750000 553965 0 1750000 log",
    ]

    _ = send("a", "BATCH v2 100000 1000 0 100\n")
    expect send("a", "REGRESSIONS v1 v2 own 10\n").lines() == [
      "OK 2 19500000 20400000 1000 500",
      "2230000 1675008 3750000 5980000 parse",
      "1400000 473172 0 1400000 log",
    ]
  })
}

test "a metered batch that's sent twice keeps its cost, and narrows its margin" with scenarios {
  with_server(max_nodes: 100_000, () => {
    name_functions("a", "main éclair alpha")
    dearer = "BATCH n 1000 1000 1 50\n170 0 2\n"
    _ = send("a", "BATCH m 1000 1000 1 50\n100 0 2\n{dearer}")
    expect send("a", "REGRESSIONS m n own 10\n") == "OK 0 2000000 3400000 50 50\n"
    expect send("a", dearer) == "OK 340000 2000\n"
    expect send("a", "REGRESSIONS m n own 10\n")
      == "OK 1 2000000 3400000 50 100\n1400000 1244010 2000000 3400000 alpha\n"
  })
}

// Each request has one sample, which falls by chance in one of 1,000 equal functions. f0 is then
// given `f0_times` its share.
fn batch_by_chance(edit rng: random.Rng, release: Str, requests: Int, f0_times: Int) -> Text {
  var counts = Map<Int, Int>()
  for _ in 0..requests { counts.increment(rng.below(1_000)) }
  lines = counts.map((id, count) => "{if id == 0 { count * f0_times } else { count }} {id}\n")
  "BATCH {release} 10000 1000 {lines.size} {requests}\n{lines.join("")}"
}

test "a function that doubled is the only row among noisy ones, at any traffic" with scenarios {
  with_server(() => {
    var rng = random.new(1)
    requests = 3_000 * each(40, 130)
    name_functions("a", List.filled_by(1_000, id => "f{id}").join(" "))
    _ = send("a", batch_by_chance(edit rng, "v1", 300_000, 1))
    _ = send("a", batch_by_chance(edit rng, "same", requests, 1))
    _ = send("a", batch_by_chance(edit rng, "doubled", requests, 2))
    expect send("r", "REGRESSIONS v1 same own 1000\n").starts_with("OK 0 ")
    reply = send("r", "REGRESSIONS v1 doubled own 1000\n")
    expect reply.starts_with("OK 1 ") and reply.ends_with(" f0\n")
  })
}

// In b, parse has grown by just as much as its margins, and the others by one more.
fn send_narrow_growth() {
  name_functions("a", "main parse render log")
  expect send("a", "BATCH a 1 1 1 1000\n1 0\nBATCH b 1 1 3 1000\n42 1\n43 2\n43 3\n")
    == "OK 1 1\nOK 128 1\n"
}

test "growth has to beat its margins, and a refused batch adds only refused time" with scenarios {
  with_server(max_nodes: each(2, 100_000), () => {
    send_narrow_growth()
    rows = "43 42 0 43 log\n43 42 0 43 render\n"
    expect send("a", "REGRESSIONS a b own 10\n") == "OK 2 1 128 1000 1000\n{rows}"

    expect send("a", overflowing_batch("b", "1", window: 3000, requests: 5000))
      == Rejection.too_much_time.reply()
    expect send("a", "REGRESSIONS a b own 10\n") == "OK 2 1 128 1000 1000 refused 0 3000\n{rows}"

    runtime.simulate_memory_shortage(true)
    expect send("a", "BATCH a 1 70 1 5000\n9 2\n") == Rejection.out_of_memory.reply()
    expect send("a", "REGRESSIONS a b own 10\n") == "OK 2 1 128 1000 1000 refused 70 3000\n{rows}"
  })
}

test "the greatest cost per request is exact" with scenarios {
  with_server(max_nodes: each(2, 100_000), () => {
    send_narrow_growth()
    expect send("a", "BATCH big 10000000 1 100 1\n{"1000000000 1\n".repeat(100)}")
      == "OK 1000000000000000000 1\n"
    cost = "1000000000000000000000"
    expect send("a", "REGRESSIONS a big own 10\n")
      == "OK 1 1 {cost} 1000 1\n{cost} 9486832981692015 0 {cost} parse\n"
  })
}

test "both releases need requests and metered samples, and DROP forgets those" with scenarios {
  with_server(max_nodes: each(2, 100_000), () => {
    send_narrow_growth()
    expect send("a", "DROP b\nREGRESSIONS a b own 10\n") == "OK\n" + Rejection.no_release.reply()
    _ = send("a", "BATCH b 1 1 1 0\n1 0\nBATCH c 1 1 0 5\nBATCH c 1 1 1\n1 0\n")
    for pair in ["a b", "b a", "c a", "a c"] {
      expect send("a", "REGRESSIONS {pair} own 10\n") == Rejection.not_metered.reply()
    }

    for pair in ["b nope", "nope b"] {
      expect send("a", "REGRESSIONS {pair} own 10\n") == Rejection.no_release.reply()
    }
  })
}

test "a reader never sees a batch's samples without its requests" with scenarios {
  with_server(() => {
    batch = "BATCH v1 10 1 2 5\n1 0\n2 0\n"
    for host in ["a", "b"] { name_functions(host, "main") }
    _ = send("a", batch)
    seen =
      replies_during_batches("REGRESSIONS v1 v1 own 9\n", batch, "BATCH v1 10 1 1\n9 0\n{batch}")
    expect seen.all(reply => [5, 10, 15].any(n => reply == "OK 0 6000 6000 {n} {n}\n"))
    expect send("r", "REGRESSIONS v1 v1 own 9\n") == "OK 0 6000 6000 15 15\n"
  })
}

// ## Refused time

test "a comparison says how much of each release was refused, until it's dropped" with scenarios {
  with_server(() => {
    refusal = Rejection.too_much_time.reply()
    expect send("a", "NAMES 2\nmain\nparse\n") == "OK 2\n"
    expect send("a", "BATCH v1 10000 1000 1\n50 0 1\n") == "OK 500000 1000\n"
    expect send("a", "BATCH v1 10000 1000 0\n") == "OK 500000 2000\n"
    expect send("a", "BATCH v2 10000 1000 0\n") == "OK 0 1000\n"
    expect send("a", "DIFF v1 v2 own 10\n") == "OK 0 250000 0\n"

    expect send("a", overflowing_batch("v2", "0 1", window: 3000)) == refusal
    expect send("a", "DIFF v1 v2 own 10\n") == "OK 0 250000 0 refused 0 3000\n"
    expect send("a", "DIFF v2 v1 own 10\n")
      == "OK 1 0 250000 refused 3000 0\n250000 0 250000 parse\n"
    expect send("a", "DIFF v1 v1 own 10\n") == "OK 0 250000 250000\n"
    expect send("a", "RELEASES\n") == "OK 2\n500000 2000 2 v1\n0 1000 0 v2\n"

    expect send("a", "BATCH v2 10000 1000 1\n60 0 1\n") == "OK 600000 2000\n"
    expect send("a", overflowing_batch("v2", "0 1", window: 500)) == refusal
    expect send("a", "DIFF v1 v2 own 10\n")
      == "OK 1 250000 300000 refused 0 3500\n50000 250000 300000 parse\n"
    expect send("a", "DROP v2\nBATCH v2 10000 1000 0\n") == "OK\nOK 0 1000\n"
    expect send("a", "DIFF v1 v2 own 10\n") == "OK 0 250000 0\n"

    expect send("a", overflowing_batch("v3", "0 1", window: 3000)) == refusal
    expect send("a", "DIFF v1 v3 own 10\n") == Rejection.no_release.reply()
    expect send("a", "BATCH v3 10000 1000 0\n") == "OK 0 1000\n"
    expect send("a", "DIFF v1 v3 own 10\n") == "OK 0 250000 0\n"
  })
}

type Version = v1 | v2
type Window = Int where 1 <= it <= 86_400_000
type Fate = taken | too_heavy | short_of_memory | unreadable | cut_off
type Event = batch(Version, Window, Fate) | drop(Version)
type Events = List<Event> where it.size <= 12

// Sends a batch that takes a microsecond for each millisecond, unless it's too heavy.
fn send_fated(release: Str, window: Window, fate: Fate) {
  name_functions("a", "main")
  runtime.simulate_memory_shortage(fate == :short_of_memory)
  whole = "BATCH {release} 1 {window} 1\n{window} 0\n"
  match fate {
    :taken => expect send("a", whole).starts_with("OK ")
    :too_heavy =>
      expect send("a", overflowing_batch(release, "0", window)) == Rejection.too_much_time.reply()
    :short_of_memory => expect send("a", whole) == Rejection.out_of_memory.reply()
    :unreadable => expect send("a", whole.replace(" 0\n", " 9\n")) == Rejection.bad_id.reply()
    :cut_off => expect send("a", whole.trim_end()) == ""
  }

  runtime.simulate_memory_shortage(false)
  close("a")
}

// The windows of a release's batches, added up by what became of them.
data WindowSums { observed: Int = 0, refused: Int = 0 }

test "every window that a release is sent is either observed or shown as refused" (events: Events)
    with scenarios {
  with_server(() => {
    var windows = Map<Text, WindowSums>()
    for event in [Event.batch(:v1, 1, :taken), :batch(:v2, 1, :taken)][..] + events {
      match event {
        :drop(release) => {
          _ = send("r", "DROP {release.name}\n")
          windows.swap_remove(release.name)
        }
        :batch(release, window, fate) => {
          send_fated(release.name, window, fate)
          if fate == :taken {
            windows.get_or_insert(release.name, WindowSums {}).observed += window
          }

          if fate is :too_heavy | :short_of_memory and edit windows.get(release.name) is some(it) {
            it.refused += window
          }
        }
      }

      rows = windows
        .map((name, it) => "{it.observed} {it.observed} 1 {name}\n")
        .sorted_by(row => row.last_bytes(3))
      expect send("r", "RELEASES\n") == "OK {rows.size}\n{rows.join("")}"
      for before, a in windows {
        for after, b in windows {
          warning = if a.refused + b.refused > 0 { " refused {a.refused} {b.refused}" } else { "" }
          expect send("r", "DIFF {before} {after} own 9\n") == "OK 0 1000 1000{warning}\n"
        }
      }
    }
  })
}

test "batches that are refused together are each counted once" with scenarios {
  with_server(() => {
    for i in 0..3 { name_functions("host-{i}", "main") }
    expect send("a", "BATCH v1 1 1 0\n") == "OK 0 1\n"
    _ = simulate(only: [], () => {
      tasks.map_index(3, i => send("host-{i}", overflowing_batch("v1", "0") + "BATCH v1 1 1 0\n"))
    })

    expect send("r", "DIFF v1 v1 own 9\nRELEASES\n") == "OK 0 0 0 refused 15 15\nOK 1\n0 4 0 v1\n"
  })
}

// ## Dropping releases

test "a dropped release starts again from nothing, and its senders carry on" with scenarios {
  with_server(() => {
    name_functions("a", "main parse")
    _ = send("a", "BATCH v1 1 10 1\n5 0 1\nBATCH v2 1 10 1\n7 0\n")
    expect send("r", "DROP v1\nDROP v1\n") == "OK\n" + Rejection.no_release.reply()
    expect send("r", "RELEASES\n") == "OK 1\n7 10 1 v2\n"
    expect send("a", "BATCH v1 1 20 1\n3 1\n") == "OK 3 20\n"
    expect send("r", "TOP v1 total 9\n") == "OK 1 3 20\n3 3 parse\n"
  })
}

test "a full server refuses only new releases, until one is dropped" with scenarios {
  with_server(() => {
    batches = List.filled_by(1_000, i => "BATCH v{i} 1 1 0\n").join("")
    expect send("a", batches) == "OK 0 1\n".repeat(1_000)
    before = send("r", "RELEASES\n")
    expect send("a", "BATCH new 1 1 0\n") == Rejection.too_many_releases.reply()
    expect before.starts_with("OK 1000\n") and send("r", "RELEASES\n") == before
    expect send("a", "BATCH v7 1 1 0\nDROP v0\nBATCH new 1 1 0\n") == "OK 0 2\nOK\nOK 0 1\n"
  })
}

// ## Running short of memory

test "a sender whose names don't fit is told so and closed, however slowly it writes"
    with scenarios {
  with_server(() => {
    name_functions("a", "main")
    expect send("a", "BATCH v1 10 1 1\n1 0\n") == "OK 10 1\n"
    runtime.simulate_memory_shortage(true)
    sender = each("a", "new")
    expect send(sender, "NAMES 3\nparse\n") == ""
    wait(each(0s, 5s, 50s))
    reply = write_bytes(sender, "print\nread\nBATCH v1 10 1 1\n1 0\n", 1s)
    expect reply.bytes() == Rejection.out_of_memory.reply() and reply.is_closed()
    expect send("r", "TOP v1 own 9\nDROP v1\n") == "OK 1 10 1\n10 10 main\nOK\n"
  })
}

test "a batch that doesn't fit leaves its sender connected, with its names" with scenarios {
  with_server(() => {
    name_functions("a", "main")
    runtime.simulate_memory_shortage(true)
    expect send("a", "BATCH v1 10 1 1\n1 0\n") == Rejection.out_of_memory.reply()
    runtime.simulate_memory_shortage(false)
    expect send("a", "BATCH v1 10 1 1\n1 0\n") == "OK 10 1\n"
  })
}

// ## Silent and slow clients

fn is_closed(connection: Str) -> Bool { write_bytes(connection, "", 100ms).is_closed() }

test "a connection is closed after 15 minutes of silence, and its names go with it" with scenarios {
  with_server(() => {
    name_functions("a", "main")
    wait(14m + 55s, jumps: 10)
    expect send("a", "BATCH v1 10 1 1\n1 0\n") == "OK 10 1\n"
    wait(14m + 55s, jumps: 10)
    expect not is_closed("a")
    wait(10s)
    expect is_closed("a")

    close("a")
    expect send("a", "BATCH v1 10 1 1\n1 0\n") == Rejection.bad_id.reply()
    expect send("r", "TOP v1 own 9\n") == "OK 1 10 1\n10 10 main\n"
  })
}

test "a request that takes over a minute ends its connection, and counts for nothing"
    with scenarios {
  with_server(() => {
    name_functions("a", "main")

    // The client stalls, or trickles its first line, or trickles its samples.
    header = "BATCH v1 10 1 99\n"
    (start, trickle) = each((header, ""), ("BATCH v1", "1"), (header, "1 0\n"))
    expect send("a", start) == ""
    for _ in 0..5 {
      wait(10s)
      expect not write_bytes("a", trickle, 1s).is_closed()
    }

    wait(8s)
    expect is_closed("a")
    expect send("r", "RELEASES\n") == "OK 0\n"
  })
}

test "each request has a minute of its own, even if it follows another with no pause"
    with scenarios {
  with_server(() => {
    name_functions("a", "main")
    wait(5m, jumps: 10)
    expect send("a", "BATCH v1 10 1 1\n") == ""
    for sent in 1..=3 {
      wait(55s)
      expect send("a", "1 0\nBATCH v1 10 1 1\n") == "OK {sent * 10} {sent}\n"
    }
  })
}

// ## Stopping

test "a shutdown doesn't wait for an idle sender" with scenarios {
  with_server(() => {
    expect send("a", "BATCH v1 10 1 0\n") == "OK 0 1\n"
    since = checkpoint()
    send_sigterm()
    expect since.exit_codes() == [0]
    expect checkpoint().at - since.at < 1000
  })
}
