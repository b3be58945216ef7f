// Turns the planner's description of each route into its stops, and finds overlaps.
import ./problem { Problem }
import ./stretches { Stop, Stretch }

pub data Description { line: Int, name: Text, stretches: List<Stretch> = [] }
pub data Route { line: Int, name: Text, stops: List<Stop> } where stops.size >= 1

// An address, with the line of the stretch that has it.
pub data Listing { line: Int, street: Text, house: Text }

// True if the planner gave this address to this route.
pub spec fn Description.describes(self, street: Text, house: Text) -> Bool {
  any stretch in @stretches { stretch.street == street and stretch.describes(house) }
}

pub spec fn Route.serves(self, street: Text, house: Text) -> Bool {
  any stop in @stops { stop.street == street and stop.houses.has(house) }
}

pub fn Description.expand(self) -> Route {
  claim if every stretch in @stretches { stretch.stops() returns _ } {
    succeeds == any stretch in @stretches { stretch.stops().size >= 1 }
  }

  claim if succeeds {
    result.name == @name and result.stops == @stretches.flat_map(stretch => stretch.stops())
  }

  claim if succeeds {
    every street: Text {
      every house: Text { result.serves(street, house) == @describes(street, house) }
    }
  }

  claim if succeeds {
    every stretch in @stretches {
      result.stops.size >= stretches.fewest_stops(stretch.houses, stretch.exceptions)
    }
  }

  stops = @stretches.flat_map(stretch => stretch.stops())
  if stops.is_empty() {
    fail Problem { line: @line, message: "route {@name} has no stops" }
  }

  Route { line: @line, name: @name, stops }
}

// True if no address is at two stops, or twice at one.
pub spec fn each_address_has_one_stop(routes: [Route]) -> Bool {
  has_no_repeats(routes.flat_map(route => route.stops.flat_map(stop => {
    stop.houses.map(house => Listing { line: stop.line, street: stop.street, house })
  })))
}

pub spec fn has_no_repeats(listings: [Listing]) -> Bool {
  every j in 0..listings.size {
    every i in 0..j {
      listings[i].street != listings[j].street or listings[i].house != listings[j].house
    }
  }
}

// Returns a problem for each pair of stretches that share an address. An address that's in three
// or more is reported against the first of them.
pub fn find_overlaps(routes: [Route]) -> List<Problem> {
  claim result.is_empty() == each_address_has_one_stop(routes)

  find_repeats(routes.flat_map(route => route.stops.flat_map(stop => {
    stop.houses.map(house => Listing { line: stop.line, street: stop.street, house })
  })))
}

fn find_repeats(listings: [Listing]) -> List<Problem> {
  claim result.is_empty() == has_no_repeats(listings)

  var first_seen_at = Map<(Text, Text), Int>(), overlaps = Map<(Int, Int), Problem>()
  for at, listing in listings {
    invariant overlaps.is_empty() == has_no_repeats(listings[..at])
    invariant every i in 0..at { first_seen_at.has((listings[i].street, listings[i].house)) }
    invariant every address, i in first_seen_at {
      0 <= i < at and address == (listings[i].street, listings[i].house)
    }

    first_at = first_seen_at.get_or_insert((listing.street, listing.house), at)
    if first_at == at { continue }
    lines = (listings[first_at].line, listing.line)
    if not overlaps.has(lines) { overlaps[lines] = overlap(listing, lines.0) }
  }

  overlaps.values()
}

fn overlap(listing: Listing, earlier_line: Int) -> Problem {
  address = "{listing.house} {listing.street}"
  Problem {
    line: listing.line,
    message: "this stretch overlaps the one on line {earlier_line}: both have {address}",
  }
}
