// Groups routes into runs that fit the machine, and gives each run its passes.
import ./machine { Machine }
import ./passes { Pass }
import ./problem { Problem }
import ./routes { Route }
import ./stretches { Stop }

part proofs/runs

// A pass knows a stop by its index among the stops of these routes, taken in order.
pub data Run { routes: List<Route>, passes: List<Pass> }

pub data Delivery {
  street: Str,
  house: Str,
  route: Str,
  stop: Int,   // Counted from 1 along the route, as the carrier does.
  index: Int,  // Counted from 0 through the run, as a pass does.
}

// Every address of a town, in delivery order.
pub data TownDeliveries { by_run: List<List<Delivery>> }

pub spec fn stops_in(routes: [Route]) -> Int { routes.sum(route => route.stops.size) }

// What the planner is promised of every run.
pub spec fn Run.is_sound(self, machine: Machine) -> Bool {
  passes.sorts_any_deck(@passes, stops_in(@routes))
    and passes.uses_only_free_bins(@passes, machine)
    and passes.are_well_formed(@passes, stops_in(@routes))
    and 1 <= @passes.size <= machine.max_passes
    and (@passes.size == 1 or stops_in(@routes) > machine.capacity(@passes.size - 1))
}

// True if no bin of the last pass has stops of two routes.
pub spec fn Run.has_own_bins(self) -> Bool {
  @passes.last() is some(last) and passes.parts_routes(last.bin_of_stop, sizes_of(@routes))
}

// A run's passes follow from its routes alone, and give them their own bins whenever there are
// enough.
pub spec fn Run.is_planned(self, machine: Machine) -> Bool {
  passes.assign_bins(machine, sizes_of(@routes)) returns _
    and @passes == passes.assign_bins(machine, sizes_of(@routes))
    and @has_own_bins() == passes.has_bins_for_each(machine, sizes_of(@routes))
}

// True if one run can take routes of these sizes.
pub spec fn has_room(machine: Machine, sizes: [Size], own_bins: Bool) -> Bool {
  sizes.sum() <= machine.capacity(machine.max_passes)
    and (not own_bins or passes.has_bins_for_each(machine, sizes))
}

// True if a run that begins with route `start` has room for `count` routes, and for no more.
pub spec fn is_most(
  count: Int,
  machine: Machine,
  sizes: [Size],
  start: Int,
  own_bins: Bool,
) -> Bool {
  0 <= start < start + count <= sizes.size
    and has_room(machine, sizes[start..start + count], own_bins)
    and every end in start + count + 1..=sizes.size {
      not has_room(machine, sizes[start..end], own_bins)
    }
}

pub spec fn routes_in(runs: [Run]) -> Int { runs.sum(run => run.routes.size) }

// True if each run in turn takes as many of the routes of these sizes as it has room for.
pub spec fn are_full(runs: [Run], machine: Machine, sizes: [Size], own_bins: Bool) -> Bool {
  every at, run in runs {
    is_most(run.routes.size, machine, sizes, routes_in(runs[..at]), own_bins)
  }
}

// The run's stops, in delivery order.
pub spec fn Run.stops(self) -> [Stop] { @routes.flat_map(route => route.stops) }

// True if each delivery has its own stop's index, and each house of each stop has a delivery.
pub spec fn lists_stops(deliveries: [Delivery], stops: [Stop]) -> Bool {
  (every delivery in deliveries {
    stops.get(delivery.index) is some(stop)
      and stop.street == delivery.street
      and stop.houses.has(delivery.house)
  })
    and every index, stop in stops {
      every house in stop.houses { is_listed(deliveries, index, house) }
    }
}

pub spec fn is_listed(deliveries: [Delivery], index: Int, house: Text) -> Bool {
  any delivery in deliveries { delivery.index == index and delivery.house == house }
}

pub fn Run.stop_count(self) -> Int { @routes.sum(route => route.stops.size) }

// Returns every address in the run, in delivery order.
pub fn Run.deliveries(self) -> List<Delivery> {
  claim lists_stops(result, @stops())

  var deliveries = List<Delivery>(), index = 0
  for done, route in @routes {
    spec earlier = @routes[..done].flat_map(other => other.stops)

    invariant index == earlier.size and lists_stops(deliveries, earlier)

    for at, stop in route.stops {
      invariant index == earlier.size + at and lists_stops(deliveries, earlier + route.stops[..at])

      for count, house in stop.houses {
        invariant lists_stops(
          deliveries,
          earlier + route.stops[..at] + [Stop { ..stop, houses: stop.houses[..count] }],
        )

        deliveries.push(Delivery {
          street: stop.street,
          house,
          route: route.name,
          stop: at + 1,
          index,
        })
      }

      index += 1
    }
  }

  deliveries
}

// Keeps the routes in order, and gives each run as many of them as it has room for.
pub fn make_runs(machine: Machine, routes: [Route], own_bins: Bool) -> List<Run> {
  claim fails == any route in routes { route.stops.size > machine.capacity(machine.max_passes) }
  claim if succeeds { result.flat_map(run => run.routes) == routes }
  claim if succeeds {
    every run in result { run.is_sound(machine) }
  }

  claim if succeeds { are_full(result, machine, sizes_of(routes), own_bins) }
  claim if succeeds {
    every run in result { run.is_planned(machine) }
  }

  claim if succeeds and own_bins {
    every run in result { run.has_own_bins() }
  }

  for route in routes {
    if not machine.fits(route.stops.size) { fail too_long(machine, route) }
  }

  sizes = sizes_of(routes)
  var runs = List<Run>(), start = 0
  while start < routes.size {
    invariant start == routes_in(runs) and are_full(runs, machine, sizes, own_bins)

    end = start + count_fitting(machine, sizes[start..], own_bins)
    runs.push(make_run(machine, routes[start..end]))
    start = end
  }

  runs
}

// Returns the most routes of these sizes, from the first on, that one run has room for.
fn count_fitting(machine: Machine, sizes: [Size], own_bins: Bool) -> Int {
  proved require each_fits(machine, sizes), sizes.size >= 1
  claim 1 <= result <= sizes.size and has_room(machine, sizes[..result], own_bins)
  claim every more in result + 1..=sizes.size { not has_room(machine, sizes[..more], own_bins) }

  if own_bins {
    count_with_own_bins(machine, sizes)
  } else {
    count_with_shared_bins(machine, sizes)
  }
}

// Only the number of stops matters, so the run ends before the first route that makes too many.
fn count_with_shared_bins(machine: Machine, sizes: [Size]) -> Int {
  proved require each_fits(machine, sizes)
  claim is_best(result, machine, sizes, tried: sizes.size, own_bins: false)

  var stop_count = 0
  for at, size in sizes {
    invariant stop_count == sizes[..at].sum()

    stop_count += size
    if not machine.fits(stop_count) { return at }
  }

  sizes.size
}

// A run is never given an extra pass for the sake of own bins. But more stops may require one, and
// its bins then hold more, so the search goes on past a route that finds no bins left.
fn count_with_own_bins(machine: Machine, sizes: [Size]) -> Int {
  proved require each_fits(machine, sizes)
  claim is_best(result, machine, sizes, tried: sizes.size, own_bins: true)

  var count = 0, stop_count = 0, per_bin = 1, filled = 0
  for at, size in sizes {
    invariant stop_count == sizes[..at].sum() and per_bin >= 1
    invariant filled == passes.bins_filled(sizes[..at], per_bin)
    invariant is_best(count, machine, sizes, tried: at, own_bins: true)

    stop_count += size

    // Each route takes a bin, however much a bin holds.
    if not machine.fits(stop_count) or at >= machine.free_count() {
      proof no_room_for_more(machine, sizes, at + 1, own_bins: true)
      break
    }

    if machine.stops_per_bin(stop_count) != per_bin {
      per_bin = machine.stops_per_bin(stop_count)
      filled = count_bins(sizes[..at], per_bin)
    }

    filled += count_bins([size], per_bin)
    proof passes.counts_own_bins(machine, sizes[..at + 1], machine.passes_for(stop_count))
    if filled <= machine.free_count() { count = at + 1 }
  }

  count
}

fn count_bins(sizes: [Size], per_bin: Int) -> Int {
  proved require per_bin >= 1
  claim result == passes.bins_filled(sizes, per_bin)

  sizes.sum(size => Int(size).ceil_div(per_bin))
}

pub fn sizes_of(routes: [Route]) -> List<Size> { routes.map(route => route.stops.size) }

fn make_run(machine: Machine, take routes: List<Route>) -> Run {
  proved require routes.size >= 1, stops_in(routes) <= machine.capacity(machine.max_passes)
  claim result.routes == old routes and result.is_sound(machine)
  claim result.is_planned(machine)

  assigned = passes.assign_bins(machine, sizes_of(routes))
  proof power_grows_with_exponent(machine.free_count(), machine.max_passes, assigned.size - 1)
  Run { routes, passes: assigned }
}

fn too_long(machine: Machine, route: Route) -> Problem {
  size = "route {route.name} has {route.stops.size.with_commas()} stops"
  needed = "{machine.passes_for(route.stops.size)} passes with {machine.free_count()} free bins"
  Problem {
    line: route.line,
    message: "{size}, which take {needed}, but the plan allows {machine.max_passes}",
  }
}
