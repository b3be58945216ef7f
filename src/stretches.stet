// Expands a stretch of a street into its stops, in walking order.
import ./problem { Problem }

part proofs/stretches

pub type HouseNumber = Int where it >= 0

pub table Side | step: Int {
  odd          | 2
  even         | 2
  both         | 1
}

// A walk from one house number to another, which may be lower.
pub data Walk { side: Side, from: HouseNumber, to: HouseNumber }
  where side.has(from) and side.has(to)

// A house is text, since it may be 12A or 7/2.
pub type Houses = walk(Walk) | single(Text)

pub type Place = before | after

pub type Change =
  | skip(houses: List<Text>)
  | add(houses: List<Text>, place: Place, neighbor: Text)
  | together(first: Text, others: List<Text>)

pub data Exception { line: Int, change: Change }
pub data Stretch { line: Int, street: Text, houses: Houses, exceptions: List<Exception> = [] }

// One place where the carrier leaves mail. `line` is that of its stretch.
pub data Stop { line: Int, street: Text, houses: List<Text> }

// True if the walk goes past this number. It doesn't rely on `Side.has`, so that it checks it.
pub spec fn Walk.passes(self, number: Int) -> Bool {
  min(@from, @to) <= number <= max(@from, @to) and match @side {
    :odd => number % 2 != 0
    :even => number % 2 != 1
    :both => true
  }
}

pub spec fn Houses.has(self, house: Text) -> Bool {
  match self {
    :walk(walk) => any number: HouseNumber { walk.passes(number) and house == "{number}" }
    :single(only) => house == only
  }
}

// The last exception that skips or adds a house decides whether the stretch has it.
pub spec fn is_included(house: Text, houses: Houses, exceptions: [Exception]) -> Bool {
  last = exceptions.last() else return houses.has(house)
  if last.change is :skip(skipped) and skipped.has(house) { return false }
  if last.change is :add(added, _, _) and added.has(house) { return true }
  is_included(house, houses, exceptions[..exceptions.size - 1])
}

// True if the planner gave this house to this stretch.
pub spec fn Stretch.describes(self, house: Text) -> Bool {
  is_included(house, @houses, @exceptions)
}

pub spec fn has_house(stops: [Stop], house: Text) -> Bool {
  any stop in stops { stop.houses.has(house) }
}

// True if each stop that has `first` comes before each that has `second`.
pub spec fn comes_before(stops: [Stop], first: Text, second: Text) -> Bool {
  every i, earlier in stops {
    every j, later in stops {
      if earlier.houses.has(first) and later.houses.has(second) { i < j }
    }
  }
}

// True if the change gives this house a place of its own choosing.
pub spec fn Change.moves(self, house: Text) -> Bool {
  match self {
    :skip(_) => false
    :add(houses, _, _) => houses.has(house)
    :together(_, others) => others.has(house)
  }
}

// True if the walk reaches `first` sooner than `second`.
pub spec fn Houses.reaches_sooner(self, first: Text, second: Text) -> Bool {
  self is :walk(walk)
    and parsed_int(first) is some(a)
    and parsed_int(second) is some(b)
    and if walk.from < walk.to { a < b } else { a > b }
}

pub spec fn keeps_walking_order(stops: [Stop], houses: Houses, exceptions: [Exception]) -> Bool {
  every first: Text {
    every second: Text {
      is_moved =
        exceptions.any(exception => exception.change.moves(first) or exception.change.moves(second))
      if houses.reaches_sooner(first, second) and not is_moved {
        comes_before(stops, first, second)
      }
    }
  }
}

// True if each stop is on the stretch's street, and has a house.
pub spec fn Stretch.are_own_stops(self, stops: [Stop]) -> Bool {
  every stop in stops { stop.street == @street and stop.houses.size >= 1 }
}

pub fn Side.has(self, number: HouseNumber) -> Bool {
  match self {
    :odd => number % 2 == 1
    :even => number % 2 == 0
    :both => true
  }
}

fn Walk.step_count(self) -> Int { (@to - @from).abs() / @side.step }

fn Walk.numbers(self) -> List<Int> {
  claim every number: HouseNumber { result.has(number) == @passes(number) } by {
    spec at = (number - @from).abs() / @side.step
    prove if @passes(number) { result[at] == number }
  }

  claim every number in result { number >= 0 }
  claim every at in 1..result.size {
    if @from < @to { result[at - 1] < result[at] } else { result[at - 1] > result[at] }
  }

  stride = if @from < @to { @side.step } else { -@side.step }
  List.filled_by(@step_count() + 1, at => @from + at * stride)
}

// Returns a number of stops that the stretch has at least, without expanding it.
pub fn Stretch.least_stops(self) -> Int {
  :walk(walk) = @houses else return 0
  removed = @exceptions.sum(exception => match exception.change {
    :skip(houses) => houses.size
    :together(_, others) => others.size
    :add(_, _, _) => 0
  })

  max(walk.step_count() - removed, 0)
}

// Exceptions apply in the order they're written, so one may name a house that another added.
pub fn Stretch.stops(self) -> List<Stop> {
  // Every house that's described is at a stop, and no other is.
  claim if succeeds {
    every house: Text { has_house(result, house) == @describes(house) }
  }

  // The houses that no exception moves have stops of their own, in walking order.
  claim if succeeds { keeps_walking_order(result, @houses, @exceptions) }
  claim if succeeds { @are_own_stops(result) }

  var stops = @plain_stops()
  for done, exception in @exceptions {
    invariant @are_own_stops(stops) and are_apart(stops)
    invariant every house: Text {
      has_house(stops, house) == is_included(house, @houses, @exceptions[..done])
    }

    invariant keeps_walking_order(stops, @houses, @exceptions[..done])

    line = exception.line
    match exception.change {
      :skip(houses) => @skip(houses, line, edit stops)
      :add(houses, place, neighbor) => @add(houses, place, neighbor, line, edit stops)
      :together(first, others) => @join(first, others, line, edit stops)
    }
  }

  stops
}

// Returns the stops before any exception.
fn Stretch.plain_stops(self) -> List<Stop> {
  claim @are_own_stops(result) and are_apart(result)
  claim every house: Text { has_house(result, house) == @houses.has(house) }
  claim keeps_walking_order(result, @houses, [])

  match @houses {
    :walk(walk) => walk.numbers().map(number => @stop_at("{number}"))
    :single(house) => [@stop_at(house)]
  }
}

fn Stretch.stop_at(self, house: Str) -> Stop {
  Stop { line: @line, street: @street, houses: [house] }
}

fn Stretch.skip(self, houses: [Text], line: Int, edit stops: List<Stop>) {
  proved require @are_own_stops(stops), are_apart(stops)
  claim if succeeds { @are_own_stops(stops) and are_apart(stops) }
  claim if succeeds {
    every house: Text {
      has_house(stops, house) == (has_house(old stops, house) and not houses.has(house))
    }
  }

  claim keeps_order(old stops, stops, [])

  for done, house in houses {
    invariant keeps_order(old stops, stops, [])
    invariant @are_own_stops(stops) and are_apart(stops)
    invariant every other: Text {
      has_house(stops, other) == (has_house(old stops, other) and not houses[..done].has(other))
    }

    @remove(house, line, edit stops)
  }
}

fn Stretch.add(
  self,
  houses: [Text],
  place: Place,
  neighbor: Text,
  line: Int,
  edit stops: List<Stop>,
) {
  proved require @are_own_stops(stops), are_apart(stops)
  claim if succeeds { @are_own_stops(stops) and are_apart(stops) }
  claim if succeeds {
    every house: Text {
      has_house(stops, house) == (has_house(old stops, house) or houses.has(house))
    }
  }

  claim keeps_order(old stops, stops, houses)

  first_at = @find(neighbor, line, stops) + (if place is :after { 1 } else { 0 })
  for offset, house in houses {
    invariant keeps_order(old stops, stops, houses)
    invariant @are_own_stops(stops) and are_apart(stops)
    invariant every other: Text {
      has_house(stops, other) == (has_house(old stops, other) or houses[..offset].has(other))
    }

    if stops.any(stop => stop.houses.has(house)) {
      fail Problem { line, message: "{house} {@street} is already in this stretch" }
    }

    stops.insert(first_at + offset, @stop_at(house))
  }
}

fn Stretch.join(self, first: Text, others: [Text], line: Int, edit stops: List<Stop>) {
  proved require @are_own_stops(stops), are_apart(stops)
  claim if succeeds { @are_own_stops(stops) and are_apart(stops) }
  claim if succeeds {
    every house: Text { has_house(stops, house) == has_house(old stops, house) }
  }

  claim keeps_order(old stops, stops, others)

  for house in others {
    invariant keeps_order(old stops, stops, others)
    invariant @are_own_stops(stops) and are_apart(stops)
    invariant every other: Text { has_house(stops, other) == has_house(old stops, other) }

    if @find(house, line, stops) == @find(first, line, stops) {
      fail Problem { line, message: "{house} {@street} is already at the stop for {first}" }
    }

    @remove(house, line, edit stops)
    stops[@find(first, line, stops)].houses.push(house)
  }
}

// Returns the index of the house's stop, or fails with a problem on `line`.
fn Stretch.find(self, house: Str, line: Int, stops: [Stop]) -> Int {
  claim succeeds == has_house(stops, house)
  claim if succeeds { 0 <= result < stops.size and stops[result].houses.has(house) }

  stops.find_where(stop => stop.houses.has(house))
    else fail Problem { line, message: "{house} {@street} isn't in this stretch" }
}

fn Stretch.remove(self, house: Str, line: Int, edit stops: List<Stop>) {
  proved require @are_own_stops(stops), are_apart(stops)
  claim succeeds == has_house(old stops, house)
  claim @are_own_stops(stops) and are_apart(stops)
  claim every other: Text {
    has_house(stops, other) == (has_house(old stops, other) and other != house)
  }

  claim keeps_order(old stops, stops, [])

  at = @find(house, line, stops)
  stops[at].houses.retain(other => other != house)
  if stops[at].houses.is_empty() { _ = stops.remove(at) }
}
