// A plan is refused if two stretches have one address, however it's typed.
import server/scenarios
import ./commands { expect_overlap, with_tool }
import ./plan { Plan, Refusal, refused_lines }
import ./towns { Block }

test "a town is refused for each pair of stretches that overlap, and otherwise accepted" (
  first: Block,
  others: List<Block>,
) {
  town = towns.town_of([first] + others, may_overlap: true)
  var first_line_of = Map<Text, Int>(), pairs = List<(Int, Int)>()
  for stop in town.stops {
    for address in stop.addresses {
      first_line = first_line_of.get_or_insert(address, stop.line)
      if first_line != stop.line { _ = pairs.push_unique((first_line, stop.line)) }
    }
  }

  expect refused_lines(town.plan_text("bins 99")) == pairs.map(pair => pair.1)
}

test "another spelling doesn't hide an overlap" {
  stretches = "odd 1 to 3 Elm St\nadd 3A after 3\n{each("at 003 elm  st.", "at 3a ELM ST")}"
  expect Plan.from_text("bins 9\nroute A\n{stretches}") fails Refusal { .. }
}

test "a missing space or a curly apostrophe doesn't hide an overlap" with scenarios {
  (first, second) = each(
    ("St. John St", "St.John St"),
    ("Mill Row, Upper", "Mill Row,Upper"),
    ("N. W. 5th Ave", "N.W. 5th Ave"),
    ("King's Row", "King\u{2019}s Row"),
    ("Rue Saint-Denis", "Rue Saint\u{2011}Denis"),
  )

  with_tool(() => expect_overlap("at 1 {first}", "at 1 {second}", "1 {first}"))
}

test "punctuation doesn't hide an overlap" with scenarios {
  with_tool(() => {
    expect_overlap("odd 1 to 3 King's Row", "odd 1 to 3 King\u{ff07}s Row", "1 King's Row")

    plain = `"Doc" Ash-Elm St., Upper Town`
    fancy = "\u{201c}Doc\u{201d} Ash\u{ff0d}Elm St\u{ff0e}\u{ff0c} Upper Town"
    expect_overlap("odd 1 to 3 {plain}", "at 3 {fancy}", "3 {plain}")
  })
}

test "a half doesn't hide an overlap" with scenarios {
  with_tool(() => {
    expect_overlap("even 10 to 14 Elm St\nadd 12½ after 12", "at 12-1/2 Elm St", "12-1/2 Elm St")
    expect_overlap("odd 1 to 3 25 1/2 Road", "odd 1 to 3 25 ½ Road", "1 25 1/2 Road")
  })
}
