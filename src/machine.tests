test "free bins leave out the reserved ones, in whatever order they were given" {
  machine = Machine(8, [8, 1, 4, 5], 3)
  expect machine.free_count() == 4
  expect machine.free_bins(4) == [2, 3, 6, 7]
  expect machine.free_bins(1) == [2]
}

test "another pass is needed just past each power of the free bins" {
  machine = Machine(12, [1, 12], 3)
  passes = [1, 10, 11, 100, 101, 1000, 1001].map(stops => machine.passes_for(stops))
  expect passes == [1, 1, 2, 2, 3, 3, 4]
  expect machine.fits(1000) and not machine.fits(1001)
}

test "a bin of the last pass holds as many stops as the earlier passes can tell apart" {
  machine = Machine(12, [1, 12], 3)
  expect [1, 10, 11, 100, 101].map(stops => machine.stops_per_bin(stops)) == [1, 1, 10, 10, 100]
}

test "a machine that can't sort is refused" {
  expect Machine(5, [6], 2) fails :no_such_bin(6)
  expect Machine(5, [0], 2) fails :no_such_bin(0)
  expect Machine(5, [2, 3, 2], 2) fails :reserved_twice(2)
  expect Machine(3, [1, 3], 2) fails :too_few_bins
  expect Machine(5, [], 0) fails :no_passes
  expect Machine(5, [], 1, max_spread: 0) fails :no_spread
}

test "the largest numbers don't overflow" {
  largest = Int.max_value()
  expect Machine(largest, [2], largest).free_bins(2) == [1, 3]
  expect Machine(largest, [2], 2).passes_for(largest) == 2
  expect Machine(2, [], largest).passes_for(largest) == 63
}
