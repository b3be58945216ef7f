// What a stretch and its exceptions mean, in the terms that the claims use. None of this runs.
part of stretches

// True if the walk goes past this number. It doesn't call `Side.has`, so that it checks it.
pub spec fn Walk.passes(self, number: Int) -> Bool {
  min(@from, @to) <= number <= max(@from, @to) and match @side {
    :odd => number % 2 != 0
    :even => number % 2 != 1
    :both => true
  }
}

pub spec fn Houses.has(self, house: Text) -> Bool {
  match self {
    :walk(walk) => any number: HouseNumber { walk.passes(number) and house == "{number}" }
    :single(only) => house == only
  }
}

// The last exception that skips or adds a house decides whether the stretch has it.
pub spec fn is_included(house: Text, houses: Houses, exceptions: [Exception]) -> Bool {
  last = exceptions.last() else return houses.has(house)
  if last.change is :skip(skipped) and skipped.has(house) { return false }
  if last.change is :add(added, _, _) and added.has(house) { return true }
  is_included(house, houses, exceptions[..exceptions.size - 1])
}

// True if the planner gave this house to this stretch.
pub spec fn Stretch.describes(self, house: Text) -> Bool {
  is_included(house, @houses, @exceptions)
}

pub spec fn has_house(stops: [Stop], house: Text) -> Bool {
  any stop in stops { stop.houses.has(house) }
}

// True if each stop is on the stretch's street and has a house, and no house is at two of them.
pub spec fn Stretch.are_own_stops(self, stops: [Stop]) -> Bool {
  (every stop in stops { stop.street == @street and stop.houses.size >= 1 })
    and share_no_house(stops)
}

spec fn share_no_house(stops: [Stop]) -> Bool {
  every j in 0..stops.size {
    every i in 0..j {
      every house in stops[i].houses { not stops[j].houses.has(house) }
    }
  }
}

// True if each stop that has `first` comes before each that has `second`.
pub spec fn comes_before(stops: [Stop], first: Text, second: Text) -> Bool {
  every i, earlier in stops {
    every j, later in stops {
      if earlier.houses.has(first) and later.houses.has(second) { i < j }
    }
  }
}

spec fn share_a_stop(stops: [Stop], first: Text, second: Text) -> Bool {
  any stop in stops { stop.houses.has(first) and stop.houses.has(second) }
}

// True if the walk's direction puts `first` before `second`.
pub spec fn Houses.reaches_sooner(self, first: Text, second: Text) -> Bool {
  self is :walk(walk)
    and parsed_int(first) is some(a)
    and parsed_int(second) is some(b)
    and if walk.from < walk.to { a < b } else { a > b }
}

// The houses that the change drops, adds or moves. The one that it puts them by stays where it is.
pub spec fn Change.named(self) -> [Text] {
  match self {
    :skip(houses) => houses
    :add(houses, _, _) => houses
    :together(_, others) => others
  }
}

// The most stops that the change can do away with.
pub spec fn Change.most_removed(self) -> Int {
  if self is :add(_, _, _) { 0 } else { @named().size }
}

// How many stops are left if each exception does away with as many as it can.
pub spec fn fewest_stops(houses: Houses, exceptions: [Exception]) -> Int {
  at_first = if houses is :walk(walk) { walk.step_count() + 1 } else { 1 }
  at_first - exceptions.sum(exception => exception.change.most_removed())
}

pub spec fn keeps_walking_order(stops: [Stop], houses: Houses, exceptions: [Exception]) -> Bool {
  every first: Text {
    every second: Text {
      is_moved = exceptions
        .map(exception => exception.change)
        .any(change => change.named().has(first) or change.named().has(second))
      if houses.reaches_sooner(first, second) and not is_moved {
        comes_before(stops, first, second)
      }
    }
  }
}

// True if the houses are where `add` and `together` put them, unless a later exception moves one.
pub spec fn keeps_exceptions(stops: [Stop], exceptions: [Exception]) -> Bool {
  every first: Text {
    every second: Text {
      match last_to_move(first, second, exceptions) {
        some(change) => change.has_placed(first, second, stops)
        none => true
      }
    }
  }
}

spec fn last_to_move(first: Text, second: Text, exceptions: [Exception]) -> Change? {
  last = try exceptions.last()
  if last.change.named().has(first) or last.change.named().has(second) { return last.change }
  last_to_move(first, second, exceptions[..exceptions.size - 1])
}

// False if the change asks for these two houses to be in order, or together, and they aren't.
spec fn Change.has_placed(self, first: Text, second: Text, stops: [Stop]) -> Bool {
  match self {
    :skip(_) => true
    :add(houses, :before, neighbor) => if houses.has(first) and second == neighbor {
      comes_before(stops, first, second)
    }
    :add(houses, :after, neighbor) => if first == neighbor and houses.has(second) {
      comes_before(stops, first, second)
    }
    :together(host, others) => if first == host and others.has(second) {
      share_a_stop(stops, first, second)
    }
  }
}

// True if any two houses that a `together` names share a stop, unless one is skipped after it.
pub spec fn keeps_together(stops: [Stop], exceptions: [Exception]) -> Bool {
  every first: Text {
    every second: Text {
      if belong_together(first, second, exceptions) { share_a_stop(stops, first, second) }
    }
  }
}

spec fn belong_together(first: Text, second: Text, exceptions: [Exception]) -> Bool {
  last = exceptions.last() else return false
  if last.change is :skip(skipped) and (skipped.has(first) or skipped.has(second)) { return false }
  if last.change is :together(host, others) and first != second {
    if (first == host or others.has(first)) and (second == host or others.has(second)) {
      return true
    }
  }

  belong_together(first, second, exceptions[..exceptions.size - 1])
}

// True if all but the named houses are as they were: there or not, in order, and sharing or not.
spec fn leaves_others(before: [Stop], after: [Stop], named: [Text]) -> Bool {
  (every house: Text {
    named.has(house) or has_house(after, house) == has_house(before, house)
  })
    and every first: Text {
      every second: Text {
        if not named.has(first) and not named.has(second) {
          share_a_stop(after, first, second) == share_a_stop(before, first, second)
            and if comes_before(before, first, second) { comes_before(after, first, second) }
        }
      }
    }
}

// True if the change makes sense for these stops.
spec fn Change.suits(self, stops: [Stop]) -> Bool {
  match self {
    :skip(houses) => can_skip(houses, stops)
    :add(houses, _, neighbor) => has_house(stops, neighbor) and can_add(houses, stops)
    :together(first, others) => can_join(first, others, stops)
  }
}

spec fn can_skip(houses: [Text], stops: [Stop]) -> Bool {
  are_different(houses) and every house in houses { has_house(stops, house) }
}

spec fn can_add(houses: [Text], stops: [Stop]) -> Bool {
  are_different(houses) and every house in houses { not has_house(stops, house) }
}

spec fn can_join(first: Text, others: [Text], stops: [Stop]) -> Bool {
  are_different(others) and every house in others {
    has_house(stops, first)
      and has_house(stops, house)
      and house != first
      and is_alone(stops, house)
  }
}

spec fn is_alone(stops: [Stop], house: Text) -> Bool {
  every other: Text { other == house or not share_a_stop(stops, house, other) }
}

spec fn are_different(houses: [Text]) -> Bool {
  every j in 0..houses.size {
    every i in 0..j { houses[i] != houses[j] }
  }
}

// True if the houses that the change names are where it asks for them.
spec fn Change.is_done(self, before: [Stop], after: [Stop]) -> Bool {
  match self {
    :skip(houses) => every house in houses { not has_house(after, house) }
    :add(houses, place, neighbor) => are_added(houses, place, neighbor, before, after)
    :together(first, others) => are_put_together(first, others, before, after)
  }
}

spec fn are_added(
  houses: [Text],
  place: Place,
  neighbor: Text,
  before: [Stop],
  after: [Stop],
) -> Bool {
  at = before.find_where(stop => stop.houses.has(neighbor)) else return false
  are_inserted(houses, if place is :before { at } else { at + 1 }, before, after)
}

// True if the stop of `first` has gained just these houses.
spec fn are_put_together(first: Text, others: [Text], before: [Stop], after: [Stop]) -> Bool {
  every house: Text {
    share_a_stop(after, first, house) == (share_a_stop(before, first, house) or others.has(house))
  }
}

// True if the houses have new stops in a row, one each, starting at `at`.
spec fn are_inserted(houses: [Text], at: Int, before: [Stop], after: [Stop]) -> Bool {
  0 <= at <= before.size
    and after.size == before.size + houses.size
    and after[..at] == before[..at]
    and after[at + houses.size..] == before[at..]
    and every offset, house in houses { after[at + offset].houses == [house] }
}
