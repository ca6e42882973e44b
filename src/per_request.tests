import ./samples { Sample }

test "a cost is rounded down, and a margin up" {
  scale = Scale { requests: 7, typical_period: 1 }
  expect scale.cost(Tally { time: 1, squares: 1 }) == 142
  expect scale.margin(Tally { time: 1, squares: 1 }) == 2_572
  expect scale.cost(Tally {}) == 0 and scale.margin(Tally {}) == 2_143
}

test "the typical period is weighed by time, and rounded up" {
  var meter = Meter()
  meter.add([Sample { count: 1, stack: [0] }], 10, 0)
  expect scale_of(meter) is none
  meter.add([Sample { count: 1, stack: [0] }], 1, 4)
  expect scale_of(meter) == Scale { requests: 4, typical_period: 10 }
}

expect root_up(0) == 0 and root_up(1) == 1

test "a root is exact on both sides of a perfect square, however large" {
  root: Sum = each(2, 3, 4, 94_906_267, 3_037_000_500, 3_162_277_660_564)
  expect root_up(root * root - 1) == root and root_up(root * root) == root
  expect root_up(root * root + 1) == root + 1
}
