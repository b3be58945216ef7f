// Expands a stretch of a street into its stops, in walking order.
import ./problem { Problem }

part stretch_rules

pub type HouseNumber = Int where it >= 0

pub table Side | step: Int {
  odd          | 2
  even         | 2
  both         | 1
}

// No carrier walks this far, so a longer stretch has a mistyped number, which could fill the
// memory. The owner has agreed to this limit.
pub const max_span = 1_000_000

// A walk from one house number to another, which may be lower.
pub data Walk { side: Side, from: HouseNumber, to: HouseNumber }
  where side.has(from) and side.has(to) and -max_span <= to - from <= max_span

// A house is text, since it may be 12A or 7/2.
pub type Houses = walk(Walk) | single(Text)

// A # begins a comment, so a name that had one would have taken in part of a comment.
pub type StreetName = Text where not it.has('#')

pub type Place = before | after

pub type Change =
  | skip(houses: List<Text>)
  | add(houses: List<Text>, place: Place, neighbor: Text)
  | together(first: Text, others: List<Text>)

pub data Exception { line: Int, change: Change }
pub data Stretch { line: Int, street: StreetName, houses: Houses, exceptions: List<Exception> = [] }

// One place where the carrier leaves mail. `line` is that of its stretch.
pub data Stop { line: Int, street: Text, houses: List<Text> }

pub fn Side.has(self, number: HouseNumber) -> Bool {
  match self {
    :odd => number % 2 == 1
    :even => number % 2 == 0
    :both => true
  }
}

fn Walk.step_count(self) -> Int { (@to - @from).abs() / @side.step }

fn Walk.numbers(self) -> List<Int> {
  claim every number: HouseNumber { result.has(number) == @passes(number) } by {
    spec at = (number - @from).abs() / @side.step
    prove if @passes(number) { result[at] == number }
  }

  claim every number in result { number >= 0 }
  claim every at in 1..result.size {
    if @from < @to { result[at - 1] < result[at] } else { result[at - 1] > result[at] }
  }

  stride = if @from < @to { @side.step } else { -@side.step }
  List.filled_by(@step_count() + 1, at => @from + at * stride)
}

// Returns how many steps from one stop to the next the stretch has at least, without expanding it.
// The first stop takes no step, so a plain stretch of 10 stops has 9.
pub fn Stretch.least_steps(self) -> Int {
  claim result == max(fewest_stops(@houses, @exceptions) - 1, 0)

  :walk(walk) = @houses else return 0
  removed = @exceptions.sum(exception => match exception.change {
    :skip(houses) => houses.size
    :together(_, others) => others.size
    :add(_, _, _) => 0
  })

  max(walk.step_count() - removed, 0)
}

// Exceptions apply in the order they're written, so one may name a house that another added.
pub fn Stretch.stops(self) -> List<Stop> {
  // Every house that's described is at a stop, and no other is.
  claim if succeeds {
    every house: Text { has_house(result, house) == @describes(house) }
  }

  // The houses that no exception moves are at different stops, in walking order.
  claim if succeeds { keeps_walking_order(result, @houses, @exceptions) }
  claim if succeeds { @are_own_stops(result) }
  claim if succeeds { result.size >= fewest_stops(@houses, @exceptions) }

  // The others are on the right side of their neighbor, or at the stop that they were to share.
  claim if succeeds { keeps_exceptions(result, @exceptions) }

  // Only `skip` takes a house away from those that it was put together with.
  claim if succeeds { keeps_together(result, @exceptions) }

  // No exception is passed over, and nothing else refuses a stretch.
  claim if succeeds { Stretch.apply.calls.size == @exceptions.size } else { Stretch.apply failed _ }

  var stops = @plain_stops()
  for done, exception in @exceptions {
    // Each claim holds of the exceptions that are done.
    invariant @are_own_stops(stops) and keeps_walking_order(stops, @houses, @exceptions[..done])
    invariant stops.size >= fewest_stops(@houses, @exceptions[..done])
    invariant keeps_exceptions(stops, @exceptions[..done])
    invariant keeps_together(stops, @exceptions[..done])
    invariant Stretch.apply.calls.size == done
    invariant every house: Text {
      has_house(stops, house) == is_included(house, @houses, @exceptions[..done])
    }

    @apply(exception, edit stops)
  }

  stops
}

// Returns the stops before any exception.
fn Stretch.plain_stops(self) -> List<Stop> {
  claim @are_own_stops(result) and keeps_walking_order(result, @houses, [])
  claim every house: Text { has_house(result, house) == @houses.has(house) }
  claim result.size == fewest_stops(@houses, [])

  match @houses {
    :walk(walk) => walk.numbers().map(number => @stop_at("{number}"))
    :single(house) => [@stop_at(house)]
  }
}

fn Stretch.stop_at(self, house: Str) -> Stop {
  Stop { line: @line, street: @street, houses: [house] }
}

fn Stretch.apply(self, exception: Exception, edit stops: List<Stop>) {
  proved require @are_own_stops(stops)
  claim succeeds == exception.change.suits(old stops)
  claim if succeeds {
    exception.change.is_done(old stops, stops) and @are_own_stops(stops)
  }

  claim if succeeds { leaves_others(old stops, stops, exception.change.named()) }
  claim stops.size >= old stops.size - exception.change.most_removed()

  line = exception.line
  match exception.change {
    :skip(houses) => @skip(houses, line, edit stops)
    :add(houses, place, neighbor) => @add(houses, place, neighbor, line, edit stops)
    :together(first, others) => @join(first, others, line, edit stops)
  }
}

fn Stretch.skip(self, houses: [Text], line: Int, edit stops: List<Stop>) {
  proved require @are_own_stops(stops)
  claim succeeds == can_skip(houses, old stops)
  claim stops.size >= old stops.size - houses.size
  claim if succeeds {
    @are_own_stops(stops) and leaves_others(old stops, stops, houses)
  }

  claim if succeeds {
    every house in houses { not has_house(stops, house) }
  }

  for done, house in houses {
    invariant @are_own_stops(stops) and leaves_others(old stops, stops, houses[..done])

    // Removing a later house doesn't bring an earlier one back.
    invariant every skipped in houses[..done] { not has_house(stops, skipped) }

    @remove(house, line, edit stops)
  }
}

fn Stretch.add(
  self,
  houses: [Text],
  place: Place,
  neighbor: Text,
  line: Int,
  edit stops: List<Stop>,
) {
  proved require @are_own_stops(stops)
  claim succeeds == (has_house(old stops, neighbor) and can_add(houses, old stops))
  claim if succeeds {
    @are_own_stops(stops) and leaves_others(old stops, stops, houses)
  }

  claim if succeeds { are_added(houses, place, neighbor, old stops, stops) }

  first_at = @find(neighbor, line, stops) + (if place is :after { 1 } else { 0 })
  for offset, house in houses {
    invariant @are_own_stops(stops) and leaves_others(old stops, stops, houses[..offset])
    invariant can_add(houses[..offset], old stops)
    invariant are_inserted(houses[..offset], first_at, old stops, stops)

    if stops.any(stop => stop.houses.has(house)) {
      fail Problem { line, message: "{house} {@street} is already in this stretch" }
    }

    stops.insert(first_at + offset, @stop_at(house))
  }
}

fn Stretch.join(self, first: Text, others: [Text], line: Int, edit stops: List<Stop>) {
  proved require @are_own_stops(stops)
  claim succeeds == can_join(first, others, old stops)
  claim stops.size >= old stops.size - others.size
  claim if succeeds {
    @are_own_stops(stops) and leaves_others(old stops, stops, others)
  }

  claim if succeeds { are_put_together(first, others, old stops, stops) }

  for done, house in others {
    invariant @are_own_stops(stops) and leaves_others(old stops, stops, others[..done])
    invariant can_join(first, others[..done], old stops) and stops.size >= old stops.size - done
    invariant are_put_together(first, others[..done], old stops, stops)

    at = @find(house, line, stops)
    if at == @find(first, line, stops) {
      fail Problem { line, message: "{house} {@street} is already at the stop for {first}" }
    }

    if stops[at].houses.any(other => other != house) {
      advice =
        "Put it first to bring other houses to that stop, or merge the together lines into one"
      fail Problem { line, message: "{house} {@street} already shares a stop. {advice}" }
    }

    @remove(house, line, edit stops)
    stops[@find(first, line, stops)].houses.push(house)
  }
}

// Returns the index of the house's stop, or fails with a problem on `line`.
fn Stretch.find(self, house: Str, line: Int, stops: [Stop]) -> Int {
  stops.find_where(stop => stop.houses.has(house))
    else fail Problem { line, message: "{house} {@street} isn't in this stretch" }
}

fn Stretch.remove(self, house: Text, line: Int, edit stops: List<Stop>) {
  proved require @are_own_stops(stops)
  claim succeeds == has_house(old stops, house)
  claim @are_own_stops(stops) and not has_house(stops, house)
  claim leaves_others(old stops, stops, [house]) and stops.size >= old stops.size - 1

  at = @find(house, line, stops)
  stops[at].houses.retain(other => other != house)
  if stops[at].houses.is_empty() { _ = stops.remove(at) }
}
