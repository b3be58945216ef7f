// Expands a stretch of a street into its stops, in walking order.
import ./problem { Problem }

pub type HouseNumber = Int where it >= 0

pub table Side | step: Int {
  odd          | 2
  even         | 2
  both         | 1
}

// A walk from one house number to another, which may be lower.
pub data Walk { side: Side, from: HouseNumber, to: HouseNumber }
  where side.has(from) and side.has(to)

// A house is text, since it may be 12A or 7/2.
pub type Houses = walk(Walk) | single(Text)

pub type Place = before | after

pub type Change =
  | skip(houses: List<Text>)
  | add(houses: List<Text>, place: Place, neighbor: Text)
  | together(first: Text, others: List<Text>)

pub data Exception { line: Int, change: Change }
pub data Stretch { line: Int, street: Text, houses: Houses, exceptions: List<Exception> = [] }

// One place where the carrier leaves mail. `line` is that of its stretch.
pub data Stop { line: Int, street: Text, houses: List<Text> }

pub fn Side.has(self, number: HouseNumber) -> Bool {
  match self {
    :odd => number % 2 == 1
    :even => number % 2 == 0
    :both => true
  }
}

fn Walk.step_count(self) -> Int { (@to - @from).abs() / @side.step }

fn Walk.numbers(self) -> List<Int> {
  claim every number: HouseNumber {
    result.has(number) == (@side.has(number) and min(@from, @to) <= number <= max(@from, @to))
  } by {
    spec at = (number - @from).abs() / @side.step
    prove if @side.has(number) and min(@from, @to) <= number <= max(@from, @to) {
      result[at] == number
    }
  }

  claim every number in result { number >= 0 }
  claim every at in 1..result.size {
    if @from < @to { result[at - 1] < result[at] } else { result[at - 1] > result[at] }
  }

  stride = if @from < @to { @side.step } else { -@side.step }
  List.filled_by(@step_count() + 1, at => @from + at * stride)
}

// Returns a number of stops that the stretch has at least, without expanding it.
pub fn Stretch.least_stops(self) -> Int {
  :walk(walk) = @houses else return 0
  removed = @exceptions.sum(exception => match exception.change {
    :skip(houses) => houses.size
    :together(_, others) => others.size
    :add(_, _, _) => 0
  })

  max(walk.step_count() - removed, 0)
}

// Exceptions apply in the order they're written, so one may name a house that another added.
pub fn Stretch.stops(self) -> List<Stop> {
  var stops = match @houses {
    :walk(walk) => walk.numbers().map(number => @stop_at("{number}"))
    :single(house) => [@stop_at(house)]
  }

  for exception in @exceptions { @apply(exception, edit stops) }
  stops
}

fn Stretch.stop_at(self, house: Str) -> Stop {
  Stop { line: @line, street: @street, houses: [house] }
}

fn Stretch.apply(self, exception: Exception, edit stops: List<Stop>) {
  line = exception.line
  match exception.change {
    :skip(houses) => for house in houses { @remove(house, line, edit stops) }
    :add(houses, place, neighbor) => {
      first_at = @find(neighbor, line, stops) + (if place is :after { 1 } else { 0 })
      for offset, house in houses {
        if stops.any(stop => stop.houses.has(house)) {
          fail Problem { line, message: "{house} {@street} is already in this stretch" }
        }

        stops.insert(first_at + offset, @stop_at(house))
      }
    }
    :together(first, others) => for house in others {
      if @find(house, line, stops) == @find(first, line, stops) {
        fail Problem { line, message: "{house} {@street} is already at the stop for {first}" }
      }

      @remove(house, line, edit stops)
      stops[@find(first, line, stops)].houses.push(house)
    }
  }
}

// Returns the index of the house's stop, or fails with a problem on `line`.
fn Stretch.find(self, house: Str, line: Int, stops: [Stop]) -> Int {
  stops.find_where(stop => stop.houses.has(house))
    else fail Problem { line, message: "{house} {@street} isn't in this stretch" }
}

fn Stretch.remove(self, house: Str, line: Int, edit stops: List<Stop>) {
  at = @find(house, line, stops)
  stops[at].houses.retain(other => other != house)
  if stops[at].houses.is_empty() { _ = stops.remove(at) }
}
