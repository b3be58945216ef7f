import tasks
import ./commands { example }
import ./towns { Block }

test "a stretch that could never fit is refused without being expanded" {
  message = "this stretch has too many stops for 3 passes with 20 free bins"
  expect Plan.from_text("bins 20\nroute A\nboth 0 to 1000000 Elm St") fails Refusal {
    problems: [Problem { line: 3, message }],
  }
}

test "one stop too many is refused on the route's line, and two on the stretch's" {
  (stop_count, line, message) = each(
    (10, 3, "route A has 10 stops, which take 3 passes with 3 free bins, but the plan allows 2"),
    (11, 4, "this stretch has too many stops for 2 passes with 3 free bins"),
  )

  expect Plan.from_text("bins 3\npasses 2\nroute A\nboth 1 to {stop_count} Elm St") fails Refusal {
    problems: [Problem { line, message }],
  }
}

test "a mistyped number is refused, even if the machine could sort that many stops" {
  stretch = each("both 0 to 9223372036854775807", "even 8 to 294967296", "odd 19999999 to 1")
  expect Plan.from_text("bins 3333\npasses 6\nroute A\n{stretch} Elm St") fails Refusal {
    problems: [Problem { line: 4, message: "a stretch's ends can't be more than 1,000,000 apart" }],
  }
}

test "a long stretch is accepted if its exceptions make it fit" {
  plan = Plan.from_text("bins 2\npasses 1\nroute A\nboth 1 to 6 Elm St\nskip 1 2\ntogether 3 4 5")
  expect plan.summary() == "Run 1: 2 stops, 1 pass\n  Route A: 2 stops, 4 addresses\n"
}

// Returns the lines that a plan is refused for, which are none if it's accepted.
pub fn refused_lines(text: Str) -> List<Int> {
  _ = Plan.from_text(text) catch e { return e.problems.map(problem => problem.line else 0) }
  []
}

test "a town is accepted with just enough passes, and refused with one fewer" (
  first: Block,
  others: List<Block>,
) {
  town = towns.town_of([first] + others)
  free_count = each(2, 3)
  passes = town.least_passes(free_count)
  expect refused_lines(town.plan_text("bins {free_count}\npasses {passes}")) == []
  expect refused_lines(town.plan_text("bins {free_count}\npasses {passes - 1}")).size == 1
}

test "the summary counts each run's stops, and each route's stops and addresses" {
  plan = Plan.from_text("""
    bins 2
    passes 1
    route A
      both 1 to 3 Elm St
        together 1 2
    route B
      at 4 Elm St
    route C
      at 5 Elm St
    route D
      at 6 Elm St
    """)

  expect plan.summary() == """
    Separation 1: runs 1 to 3
      Bin 1: run 1, 2 stops
      Bin 2: runs 2 to 3, 3 stops
    Separation 2: runs 2 to 3
      Bin 1: run 2, 2 stops
      Bin 2: run 3, 1 stop
    Run 1: 2 stops, 1 pass
      Route A: 2 stops, 3 addresses
    Run 2: 2 stops, 1 pass
      Route B: 1 stop, 1 address
      Route C: 1 stop, 1 address
    Run 3: 1 stop, 1 pass
      Route D: 1 stop, 1 address

    """
}

// Changes one byte of a valid plan, or cuts the plan short there.
test "a damaged plan is planned or refused, with no crash or hang" (position: u16, new_byte: u8?) {
  var damaged = copy example.bytes
  index = Int(position) % damaged.size
  if new_byte is some(byte) { damaged[index] = byte } else { damaged.truncate(index) }
  _ = tasks.isolated(limits: tasks.Limits { cpu: :total(1s), memory: 1 << 28 }, () => {
    plan = Plan.from_text(damaged.utf8_lossy()) catch _ { return 0 }
    plan.summary().size
  })
}
