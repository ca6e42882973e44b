test "a function that recurses counts once, in its time and in its squares" {
  var meter = Meter()
  meter.add([Sample { count: 2, stack: [0, 1, 1, 1] }], 10, 3)
  meter.add([Sample { count: 1, stack: [0, 1, 2, 1, 2] }], 5, 4)
  expect meter.requests == 7 and meter.whole == Tally { time: 25, squares: 225 }
  expect meter.tally(1, :total) == meter.whole
  expect meter.tally(1, :own) == Tally { time: 20, squares: 200 }
  expect meter.tally(2, each(Measure.all)) == Tally { time: 5, squares: 25 }
  expect meter.tally(0, :own) == Tally {} and meter.tally(3, :total) == Tally {}
}

test "the squares of a release's greatest time don't overflow" {
  var meter = Meter()
  meter.add(List.filled(100, Sample { count: 1_000_000_000, stack: [0] }), 10_000_000, 1)
  expect "{meter.tally(0, :own).squares}" == "1{"0".repeat(25)}"
}
