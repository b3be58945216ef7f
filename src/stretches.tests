import server/scenarios
import ./commands { expect_refused, with_tool }

fn stretch(side: Side, from: HouseNumber, to: HouseNumber, changes: [Change] = []) -> Stretch {
  Stretch {
    line: 1,
    street: "Elm St",
    houses: :walk(Walk { side, from, to }),
    exceptions: changes.map(change => Exception { line: 2, change }),
  }
}

// Writes the stops in order, with a + between houses that share one.
fn walked(side: Side, from: HouseNumber, to: HouseNumber, changes: [Change] = []) -> Text {
  stretch(side, from, to, changes).stops().map(stop => stop.houses.join("+")).join(" ")
}

test "a stretch keeps to its side and its direction" {
  expect walked(:odd, 1, 7) == "1 3 5 7"
  expect walked(:even, 6, 0) == "6 4 2 0"
  expect walked(:both, 11, 8) == "11 10 9 8"
  expect walked(:odd, 5, 5) == "5"
}

test "exceptions skip, add and join houses" {
  expect walked(:odd, 1, 7, [:skip(["1", "5"])]) == "3 7"
  expect walked(:odd, 1, 5, [:add(["3A", "3B"], :after, "3")]) == "1 3 3A 3B 5"
  expect walked(:odd, 5, 1, [:add(["5B", "5A"], :before, "5")]) == "5B 5A 5 3 1"
  expect walked(:odd, 1, 9, [:together("5", ["1", "9"])]) == "3 5+1+9 7"
}

test "an exception builds on those before it" {
  expect walked(:odd, 1, 5, [:skip(["1"]), :add(["1"], :after, "5")]) == "3 5 1"
  expect walked(:odd, 1, 5, [:add(["3A"], :after, "3"), :together("3", ["3A"])]) == "1 3+3A 5"
  expect walked(:odd, 1, 5, [:together("1", ["3"]), :skip(["1"])]) == "3 5"
}

test "together doesn't take a house away from one that it was put with" with scenarios {
  text = "bins 30\nroute North\nodd 1 to 9 Elm St\ntogether 1 3\ntogether 5 3"
  message = "3 Elm St already shares a stop. Put it first to bring other houses to that stop, "
    + "or merge the together lines into one"
  with_tool(() => expect_refused(text, 5, message))
}

test "together can't move a house that shares a stop, even with the rest of that stop" {
  (others, shared) = each(("3", "3"), ("1", "1"), ("7 3", "3"), ("1 3", "1"), ("3 1", "3"))
  changes: List<Change> = [
    :together("1", ["3"]),
    :together("5", others.words().map(house => copy house)),
  ]
  outcome = walked(:odd, 1, 7, changes) catch e { e.message }
  expect outcome.starts_with("{shared} Elm St already shares a stop.")
}

test "together may add to a shared stop, or move a house that skip has left alone" {
  pair: Change = :together("1", ["3"])
  expect walked(:odd, 1, 7, [pair, :together("3", ["5"])]) == "1+3+5 7"
  expect walked(:odd, 1, 7, [pair, :together("3", ["5"]), :skip(["3"])]) == "1+5 7"
  expect walked(:odd, 1, 7, [pair, :skip(["1"]), :together("7", ["3"])]) == "5 7+3"
}

test "a stop is never split to add a house" {
  expect walked(:odd, 1, 5, [:together("1", ["3"]), :add(["1A"], :after, "1")]) == "1+3 1A 5"
}

test "an exception that doesn't match its stretch is refused" {
  absent = Problem { line: 2, message: "4 Elm St isn't in this stretch" }
  change: Change =
    each(:skip(["4"]), :add(["4A"], :after, "4"), :together("4", ["3"]), :together("3", ["4"]))

  expect walked(:odd, 1, 5, [change]) fails absent
}

test "a house can't be added or joined twice" {
  expect walked(:odd, 1, 5, [:add(["5"], :after, "1")]) fails Problem {
    line: 2,
    message: "5 Elm St is already in this stretch",
  }

  expect walked(:odd, 1, 5, [:together("1", ["1"])]) fails Problem {
    line: 2,
    message: "1 Elm St is already at the stop for 1",
  }
}

test "the estimate of a stretch's steps is below its stops, and doesn't overflow" {
  expect stretch(:both, 1, 10).least_steps() == 9
  shortened = stretch(:odd, 1, 19, [:skip(["1", "3"]), :together("5", ["7", "9"])])
  expect shortened.least_steps() == 5 and shortened.stops().size == 6
  expect stretch(:both, Int.max_value(), Int.max_value() - max_span).least_steps() == max_span
}
