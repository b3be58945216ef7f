// Feeds a deck through the machine, a letter at a time.
fn feed(deck: [Int], passes: [Pass]) -> List<Int> {
  var letters = copy deck
  for pass in passes {
    var bins = Map<Int, List<Int>>()
    for stop in letters { bins.get_or_insert(pass.bin_of_stop[stop], []).push(stop) }
    letters.clear()
    for bin in pass.sweep { letters.extend(bins[bin]) }
  }

  letters
}

test "each pass sorts on one digit, the lowest first" {
  passes = assign_bins(Machine(4, [2], 3), [7])
  expect passes == [
    Pass { bin_of_stop: [1, 3, 4, 1, 3, 4, 1], sweep: [1, 3, 4] },
    Pass { bin_of_stop: [1, 1, 1, 3, 3, 3, 4], sweep: [1, 3, 4] },
  ]
}

test "a route starts a new bin when there's room, and shares one sooner than add a pass" {
  machine = Machine(3, [], 3)
  expect assign_bins(machine, [2, 4])[1].bin_of_stop == [1, 1, 2, 2, 2, 3]
  expect assign_bins(machine, [4, 4])[1].bin_of_stop == [1, 1, 1, 2, 2, 2, 3, 3]
  expect assign_bins(machine, [4, 4]).size == 2
}

test "when there's room for only some routes to start a bin, the earliest that can do" {
  machine = Machine(3, [], 3)
  expect assign_bins(machine, [2, 1, 5])[1].bin_of_stop == [1, 1, 2, 2, 2, 3, 3, 3]
  expect assign_bins(machine, [1, 4, 3])[1].bin_of_stop == [1, 1, 1, 2, 2, 3, 3, 3]
}

test "a bin that gets no mail isn't swept" {
  expect assign_bins(Machine(4, [], 2), [5])[1].sweep == [1, 2]
  expect assign_bins(Machine(9, [1], 2), [1]) == [Pass { bin_of_stop: [2], sweep: [2] }]
}

type FewBins = Int where 2 <= it <= 6
type FewStops = Int where 1 <= it <= 40

test "a backward deck is sorted, and routes share no bin if they could all have their own" (
  bin_count: FewBins,
  first: FewStops,
  others: List<FewStops>,
) {
  sizes = ([first] + others).map(size => Size(size))
  passes = assign_bins(Machine(bin_count, [], 99), sizes)
  route_of_stop = List.filled_by(sizes.size, route => List.filled(sizes[route], route)).join([])
  in_order = List.filled_by(route_of_stop.size, stop => Int(stop))
  expect feed(in_order.reversed(), passes) == in_order

  per_bin = bin_count.pow(passes.size - 1)
  if sizes.sum(size => size.ceil_div(per_bin)) <= bin_count {
    last_bins = passes[passes.size - 1].bin_of_stop
    for stop in 1..in_order.size {
      expect route_of_stop[stop - 1] == route_of_stop[stop]
        or last_bins[stop - 1] != last_bins[stop]
    }
  }
}
