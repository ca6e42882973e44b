test "a function that recurses counts once, directly or through another" {
  var profile = Profile()
  profile.add([Sample { count: 2, stack: [0, 1, 1, 1] }], 10, 1)
  profile.add([Sample { count: 1, stack: [0, 1, 2, 1, 2] }], 10, 1)
  expect profile.costs
    == [Cost { total: 30 }, Cost { own: 20, total: 30 }, Cost { own: 10, total: 10 }]
}

test "ten times the samples at ten times the rate cost the same" {
  var slow = Profile(), fast = Profile()
  slow.add([Sample { count: 3, stack: [0, 1] }], 10_000, 1)
  fast.add([Sample { count: 30, stack: [0, 1] }], 1_000, 1)
  expect (slow.root, slow.costs, slow.observed_ms) == (fast.root, fast.costs, fast.observed_ms)
}
