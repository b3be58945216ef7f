import server/scenarios { CommandResult, run_command, write_file }
import ./commands { expect_summary, with_tool }

// Returns the line and the message, or "accepted".
pub fn refusal(text: Str) -> Text {
  _ = parse(text) catch e { return "{e.line else 0}: {e.message}" }
  "accepted"
}

// Returns the streets that the tables would name, for two stretches with these spellings.
pub fn streets_of(first: Str, second: Str) -> List<Text> {
  file = parse("bins 2\nroute A\nat 1 {first}\nat 2 {second}")
  file.routes[0].stretches.map(stretch => stretch.street)
}

test "every kind of line is read" {
  file = parse("""
    #A comment
    bins 12  # and another
    reserve 12, 1
    reserve 5
    passes 2

    route North #1
      odd 9 to 1 County Road 5
        skip 3, 5
        add 7a 7b before 7
        together 1 9
      at 02b Mill Lane #the old forge
    """)

  expect file.machine.bin_count == 12 and file.machine.max_passes == 2
  expect file.machine.reserved == [1, 5, 12]
  county_road = Stretch {
    line: 8,
    street: "County Road 5",
    houses: :walk(Walk { side: :odd, from: 9, to: 1 }),
    exceptions: [
      Exception { line: 9, change: :skip(["3", "5"]) },
      Exception { line: 10, change: :add(["7A", "7B"], :before, "7") },
      Exception { line: 11, change: :together("1", ["9"]) },
    ],
  }

  mill_lane = Stretch { line: 12, street: "Mill Lane", houses: :single("2B") }
  expect file.routes
    == [Description { line: 7, name: "North #1", stretches: [county_road, mill_lane] }]
}

test "comments, fractions, shared stops and lists are accepted when they're clear" with scenarios {
  with_tool(() => {
    write_file(
      "a.plan",
      """
        bins 8
        reserve 1, 8  # 2 bins, for 1,000 rejects
        route #5
          odd 1 to 11 Elm St  # No. 13 is vacant, as is #15
            together 1 3
            together 3 5
            add 7A,7B after 7
            skip 9, 11  # 2 empty lots
          at 12-1/2 Elm St
        route West  # 2 carriers
          even 2 to 8 25 1/2 Road
            together 2 4
            skip 2
            together 8 4
          at 7/2 County Road 5
        """,
    )
    stdout = """
      Run 1: 8 stops, 2 passes
        Route #5: 5 stops, 7 addresses
        Route West: 3 stops, 4 addresses

      """

    expect run_command("check a.plan") == CommandResult { stdout }
  })
}

test "halves and spellings are accepted when they're clear" with scenarios {
  text = """
    bins 40
    route A
      odd 1 to 9 Road 25½
        add 9½ 91/2 after 9
        together 9 9-1/2
        add 1/1 1/2 after 1
      odd 1 to 3 Road 251/2
    route B
      odd 1 to 3 St.John Rd
        add 11, 1/2 after 3
      even 2 to 4 St John Rd
        add 7 7/2 after 4
      at 2 25½ Road
    """
  summary = """
    Run 1: 19 stops, 1 pass
      Route A: 10 stops, 11 addresses
      Route B: 9 stops, 9 addresses

    """
  with_tool(() => expect_summary(text, summary))
}

test "a mistake in a route is refused" {
  expect refusal("walk 1").starts_with("1: a line begins with bins, reserve,")
  expect refusal("route") == `1: expected "route NAME"`
  expect refusal("route A\u{1b}[2J") == "1: this line has a control character"
  expect refusal("route A\nroute a") == "2: route a is already on line 1"
  expect refusal("at 1 Elm St") == "1: a stretch has to come after a route's line"
  expect refusal("route A\nodd 1 to 8 Elm St") == "2: 8 isn't on the odd side"
  expect refusal("route A\neven 1 to 8 Elm St") == "2: 1 isn't on the even side"
  expect refusal("route A\nodd 1-9 Elm St") == `2: expected "odd NUMBER to NUMBER STREET"`
  expect refusal("route A\nboth 1 to 9 ...") == "2: this stretch has no street"
  expect refusal("route A\nat 1") == `2: expected "at HOUSE STREET"`
}

test "a mistake in an exception is refused" {
  expect refusal("route A\nat 1 Elm St\nroute B\nskip 1")
    == "4: skip has to come after the stretch that it changes"
  expect refusal("route A\nodd 1 to 9 Elm St{each(" skip 3", ", except 3, 5")}")
    == "2: an exception needs a line of its own"
  expect refusal("bins 2\nroute A\nat 1 Old Skip Lane") == "accepted"
  expect refusal("skip ,") == `1: expected "skip HOUSE..."`
  expect refusal("add 1A to 1F after 1") == `1: "to" isn't a house, such as 12, 12A or 7/2`
  expect refusal(each("add 1A", "add after 1", "add 1A near 1"))
    == `1: expected "add HOUSE... before|after HOUSE"`
  expect refusal("together 1") == `1: expected "together HOUSE HOUSE..."`
}

test "a stretch's ends may be a million apart, and no more" {
  expect refusal("bins 2\nroute A\nboth {each("1 to 1000001", "1000001 to 1")} Elm St")
    == "accepted"
  expect refusal("route A\nboth {each("1 to 1000002", "1000002 to 1")} Elm St")
    == "2: a stretch's ends can't be more than 1,000,000 apart"
}
