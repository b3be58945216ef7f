// Groups routes into runs that fit the machine, and gives each run its passes.
import ./machine { Machine }
import ./passes { Pass }
import ./problem { Problem }
import ./routes { Route }
import ./stretches { Stop }

// A pass knows a stop by its index among the stops of these routes, taken in order.
pub data Run { routes: List<Route>, passes: List<Pass> }

pub data Delivery {
  street: Str,
  house: Str,
  route: Str,
  stop: Int,   // Counted from 1 along the route, as the carrier does.
  index: Int,  // Counted from 0 through the run, as a pass does.
}

pub spec fn stops_in(routes: [Route]) -> Int { routes.sum(route => route.stops.size) }

// What the planner is promised of every run.
pub spec fn Run.is_sound(self, machine: Machine) -> Bool {
  passes.sorts_any_deck(@passes, stops_in(@routes))
    and passes.uses_only_free_bins(@passes, machine)
    and passes.are_well_formed(@passes, stops_in(@routes))
    and 1 <= @passes.size <= machine.max_passes
    and (@passes.size == 1 or stops_in(@routes) > machine.capacity(@passes.size - 1))
}

// The run's stops, in delivery order.
pub spec fn Run.stops(self) -> [Stop] { @routes.flat_map(route => route.stops) }

// True if each delivery has its own stop's index, and each house of each stop has a delivery.
pub spec fn lists_stops(deliveries: [Delivery], stops: [Stop]) -> Bool {
  (every delivery in deliveries {
    stops.get(delivery.index) is some(stop)
      and stop.street == delivery.street
      and stop.houses.has(delivery.house)
  })
    and every index, stop in stops {
      every house in stop.houses { is_listed(deliveries, index, house) }
    }
}

pub spec fn is_listed(deliveries: [Delivery], index: Int, house: Text) -> Bool {
  any delivery in deliveries { delivery.index == index and delivery.house == house }
}

pub fn Run.stop_count(self) -> Int { @routes.sum(route => route.stops.size) }

// Returns every address in the run, in delivery order.
pub fn Run.deliveries(self) -> List<Delivery> {
  claim lists_stops(result, @stops())

  var deliveries = List<Delivery>(), index = 0
  for done, route in @routes {
    spec earlier = @routes[..done].flat_map(other => other.stops)

    invariant index == earlier.size and lists_stops(deliveries, earlier)

    for at, stop in route.stops {
      invariant index == earlier.size + at and lists_stops(deliveries, earlier + route.stops[..at])

      for count, house in stop.houses {
        invariant lists_stops(
          deliveries,
          earlier + route.stops[..at] + [Stop { ..stop, houses: stop.houses[..count] }],
        )

        deliveries.push(Delivery {
          street: stop.street,
          house,
          route: route.name,
          stop: at + 1,
          index,
        })
      }

      index += 1
    }
  }

  deliveries
}

// Keeps the routes in order, and starts a new run only when the next route wouldn't fit.
pub fn make_runs(machine: Machine, routes: [Route]) -> List<Run> {
  claim fails == any route in routes { route.stops.size > machine.capacity(machine.max_passes) }
  claim if succeeds { result.flat_map(run => run.routes) == routes }
  claim if succeeds {
    every run in result { run.is_sound(machine) }
  }

  var runs = List<Run>(), waiting = List<Route>(), waiting_stops = 0
  for at, route in routes {
    invariant runs.flat_map(run => run.routes) + waiting == routes[..at]

    if not machine.fits(route.stops.size) { fail too_long(machine, route) }
    if not machine.fits(waiting_stops + route.stops.size) {
      runs.push(run_of(machine, replace(edit waiting, [])))
      waiting_stops = 0
    }

    waiting.push(route)
    waiting_stops += route.stops.size
  }

  if not waiting.is_empty() { runs.push(run_of(machine, waiting)) }
  runs
}

fn run_of(machine: Machine, take routes: List<Route>) -> Run {
  proved require routes.size >= 1, stops_in(routes) <= machine.capacity(machine.max_passes)
  claim result.routes == old routes and result.is_sound(machine)

  assigned = passes.assign_bins(machine, routes.map(route => route.stops.size))
  proof power_grows_with_exponent(machine.free_count(), machine.max_passes, assigned.size - 1)
  Run { routes, passes: assigned }
}

fn too_long(machine: Machine, route: Route) -> Problem {
  size = "route {route.name} has {route.stops.size.with_commas()} stops"
  needed = "{machine.passes_for(route.stops.size)} passes with {machine.free_count()} free bins"
  Problem {
    line: route.line,
    message: "{size}, which take {needed}, but the plan allows {machine.max_passes}",
  }
}
