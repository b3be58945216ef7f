import ./stretches { Stop }

pub fn routes_of(sizes: [Size]) -> List<Route> {
  stop = Stop { line: 2, street: "Elm St", houses: ["1"] }
  sizes.map(size => Route { line: 1, name: "A", stops: List.filled(size, stop) })
}

// Returns each run's routes, by their sizes, and its number of passes.
pub fn grouped(machine: Machine, sizes: [Size], own_bins: Bool = false) -> List<(List<Int>, Int)> {
  make_runs(machine, routes_of(sizes), own_bins)
    .map(run => (run.routes.map(route => Int(route.stops.size)), Int(run.passes.size)))
}

test "a run is filled to its last stop, and a small one takes fewer passes" {
  machine = Machine(4, [4], 2)
  expect grouped(machine, [4, 5, 1]) == [([4, 5], 2), ([1], 1)]
  expect grouped(machine, [4, 6, 3, 9]) == [([4], 2), ([6, 3], 2), ([9], 2)]
}

test "a route that's too long for the machine is refused, and not split" {
  expect grouped(Machine(4, [4], 2), [3, 10], own_bins: each(false, true)) fails Problem {
    line: 1,
    message: "route A has 10 stops, which take 3 passes with 3 free bins, but the plan allows 2",
  }
}

type FittingSize = Int where 1 <= it <= 27

test "a run ends only when the next route wouldn't fit" (sizes: List<FittingSize>) {
  runs = grouped(Machine(3, [], 3), sizes.map(size => Size(size)))
  for at in 1..runs.size { expect runs[at - 1].0.sum() + runs[at].0[0] > 27 }
}
