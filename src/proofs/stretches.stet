// What the exceptions keep true of a stretch's stops.
part of stretches

// True if no house is at two stops.
spec fn are_apart(stops: [Stop]) -> Bool {
  every j in 0..stops.size {
    every i in 0..j {
      every house in stops[i].houses { not stops[j].houses.has(house) }
    }
  }
}
