test "a function that recurses counts once, directly or through another" {
  var profile = Profile()
  profile.add([0, 1, 1, 1], 2, 10)
  profile.add([0, 1, 2, 1, 2], 1, 10)
  expect profile.costs
    == [Cost { total: 30 }, Cost { own: 20, total: 30 }, Cost { own: 10, total: 10 }]
}

test "ten times the samples at ten times the rate cost the same" {
  var slow = Profile(), fast = Profile()
  slow.add([0, 1], 3, 10_000)
  fast.add([0, 1], 30, 1_000)
  expect slow == fast
}
