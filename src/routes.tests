import ./stretches { Exception, Side, Walk }

fn elm(line: Int, side: Side, from: Size, to: Size, skipped: [Text] = []) -> Stretch {
  Stretch {
    line,
    street: "Elm St",
    houses: :walk(Walk { side, from, to }),
    exceptions: [Exception { line, change: :skip(skipped) }],
  }
}

fn route(stretches: [Stretch]) -> Route { Description { line: 1, name: "A", stretches }.expand() }

test "a route's stops are those of its stretches, in order" {
  stops = route([elm(2, :odd, 1, 3), elm(3, :even, 4, 2)]).stops
  expect stops.flat_map(stop => stop.houses) == ["1", "3", "4", "2"]
}

test "a route with no stops is refused" {
  expect route([]) fails Problem { line: 1, message: "route A has no stops" }
  expect route([elm(2, :odd, 1, 1, ["1"])]) fails Problem { line: 1, .. }
}

test "each pair of overlapping stretches is reported once, within a route or across two" {
  first = route([elm(2, :odd, 1, 9), elm(3, :odd, 9, 11)])
  second = route([elm(5, :both, 6, 2)])
  expect find_overlaps([first, second]) == [
    Problem { line: 3, message: "this stretch overlaps the one on line 2: both have 9 Elm St" },
    Problem { line: 5, message: "this stretch overlaps the one on line 2: both have 5 Elm St" },
  ]
}

test "other sides, other streets and skipped houses don't overlap" {
  oak = Stretch { ..elm(5, :odd, 1, 9), street: "Oak St" }
  first = route([elm(2, :odd, 1, 9, ["5"]), elm(3, :even, 2, 8)])
  expect find_overlaps([first, route([oak, elm(6, :odd, 5, 5)])]) == []
}
