import ./stretches { Stop }

fn routes_of(sizes: [Size]) -> List<Route> {
  stop = Stop { line: 2, street: "Elm St", houses: ["1"] }
  sizes.map(size => Route { line: 1, name: "A", stops: List.filled(size, stop) })
}

// Returns each run's routes, by their sizes, and its number of passes.
fn grouped(machine: Machine, sizes: [Size], own_bins: Bool = false) -> List<(List<Int>, Int)> {
  make_runs(machine, routes_of(sizes), own_bins)
    .map(run => (run.routes.map(route => Int(route.stops.size)), Int(run.passes.size)))
}

test "a run is filled to its last stop, and a small one takes fewer passes" {
  machine = Machine(4, [4], 2)
  expect grouped(machine, [4, 5, 1]) == [([4, 5], 2), ([1], 1)]
  expect grouped(machine, [4, 6, 3, 9]) == [([4], 2), ([6, 3], 2), ([9], 2)]
}

test "a route that's too long for the machine is refused, and not split" {
  expect grouped(Machine(4, [4], 2), [3, 10], own_bins: each(false, true)) fails Problem {
    line: 1,
    message: "route A has 10 stops, which take 3 passes with 3 free bins, but the plan allows 2",
  }
}

type FittingSize = Int where 1 <= it <= 27

test "a run ends only when the next route wouldn't fit" (sizes: List<FittingSize>) {
  runs = grouped(Machine(3, [], 3), sizes.map(size => Size(size)))
  for at in 1..runs.size { expect runs[at - 1].0.sum() + runs[at].0[0] > 27 }
}

test "with own bins, a run ends sooner than share a bin or take an extra pass" {
  machine = Machine(3, [], 3)
  expect grouped(machine, [4, 4]) == [([4, 4], 2)]
  expect grouped(machine, [4, 4], own_bins: true) == [([4], 2), ([4], 2)]
  expect grouped(machine, [1, 1, 1, 1], own_bins: true) == [([1, 1, 1], 1), ([1], 1)]
}

test "with own bins, a later route can make room, by requiring another pass" {
  expect grouped(Machine(3, [], 3), [4, 4, 2], own_bins: true) == [([4, 4, 2], 3)]
  expect grouped(Machine(3, [], 3), [4, 4, 1], own_bins: true) == [([4], 2), ([4, 1], 2)]
  expect grouped(Machine(3, [], 2), [4, 4, 2], own_bins: true) == [([4], 2), ([4, 2], 2)]
}

test "with own bins, the largest machine doesn't overflow" {
  largest = Int.max_value()
  expect grouped(Machine(largest, [], largest), [4, 4], own_bins: true) == [([4, 4], 1)]
  expect grouped(Machine(2, [], largest), [4, 4, 1], own_bins: true) == [([4, 4], 3), ([1], 1)]
}

// A plain model of a run with own bins. Returns each stop's bin in the last pass, or none if
// there's no room for these routes.
fn own_last_pass(sizes: [Size], bin_count: Int, max_passes: Int) -> List<Int>? {
  var passes = 1
  while bin_count.pow(passes) < sizes.sum() { passes += 1 }

  var bins = List<Int>(), bin = 0
  for size in sizes {
    for stop in 0..size {
      if stop % bin_count.pow(passes - 1) == 0 { bin += 1 }
      bins.push(bin)
    }
  }

  if passes <= max_passes and bin <= bin_count { bins } else { none }
}

type FewBins = Int where 2 <= it <= 6
type FewPasses = Int where 1 <= it <= 4

test "with own bins, each run takes the most routes that it can, and each fills its bins in turn" (
  bin_count: FewBins,
  max_passes: FewPasses,
  picks: List<u8>,
) {
  longest = bin_count.pow(min(each(1, 2, 3), max_passes))
  var left = picks.map(pick => Size(1 + Int(pick) % longest))
  for run in make_runs(Machine(bin_count, [], max_passes), routes_of(left), own_bins: true) {
    count = run.routes.size
    expect run.passes.last()?.bin_of_stop == own_last_pass(left[..count], bin_count, max_passes)
    for more in count + 1..=min(left.size, 2 * bin_count) {
      expect own_last_pass(left[..more], bin_count, max_passes) is none
    }

    left = left[count..]
  }

  expect left.is_empty()
}
