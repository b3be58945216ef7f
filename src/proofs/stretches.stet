// What the exceptions keep true of a stretch's stops.
part of stretches

// True if no house is at two stops.
spec fn are_apart(stops: [Stop]) -> Bool {
  every j in 0..stops.size {
    every i in 0..j {
      every house in stops[i].houses { not stops[j].houses.has(house) }
    }
  }
}

// True if any two houses are still in the order they were in, unless one of them was moved.
spec fn keeps_order(before: [Stop], after: [Stop], moved: [Text]) -> Bool {
  every first: Text {
    every second: Text {
      if comes_before(before, first, second) and not moved.has(first) and not moved.has(second) {
        comes_before(after, first, second)
      }
    }
  }
}
