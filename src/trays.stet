// Works out what the last pass leaves in each bin. A tray holds one route's mail from one bin.
import ./runs { Run }
import ./stretches { Stop }

pub data Tray {
  bin: Int,
  route: Text,
  number: Int,      // Among the route's trays, from 1.
  count: Int,       // How many trays the route has.
  first_stop: Int,  // Along the route, from 1.
  last_stop: Int,
  first_address: Text,
  last_address: Text,
}

// Returns the run's trays in delivery order.
pub fn of_run(run: Run) -> List<Tray> {
  last_pass = run.passes.last() else panic("every run has a pass")
  var trays = List<Tray>(), route_start = 0
  for route in run.routes {
    bins = last_pass.bin_of_stop[route_start..route_start + route.stops.size]
    groups = bins.chunks_by(bin => bin)
    var done = 0
    for index, group in groups {
      trays.push(Tray {
        bin: group[0],
        route: route.name,
        number: index + 1,
        count: groups.size,
        first_stop: done + 1,
        last_stop: done + group.size,
        first_address: address(route.stops[done]),
        last_address: address(route.stops[done + group.size - 1]),
      })

      done += group.size
    }

    route_start += route.stops.size
  }

  trays
}

pub fn Tray.stop_range(self) -> Text {
  if @first_stop == @last_stop {
    "stop {@first_stop}"
  } else {
    "stops {@first_stop} to {@last_stop}"
  }
}

pub fn Tray.address_range(self) -> Text {
  if @first_stop == @last_stop { @first_address } else { "{@first_address} to {@last_address}" }
}

// A stop that several houses share goes by the first of them.
fn address(stop: Stop) -> Text { "{stop.houses[0]} {stop.street}" }
