import server/scenarios
import ./commands { expect_refused, with_tool }
import ./plan_file { parse, refusal, streets_of }
import ./stretches { Stretch }

test "an exception or a second range doesn't become part of a street's name" {
  expect refusal("route A\nodd 1 to 9 {each("Elm St (skip 3)", "Elm St,skip 3", "skip 3 Elm St")}")
    == "2: an exception needs a line of its own"
  expect refusal("route A\n{each("odd 1 to 9 and 13 to 19", "at 1 to 9")} Elm St")
    == "2: each range of houses needs an odd, even or both line of its own"
}

test "however it's set off, what belongs on another line is refused on a stretch's line" {
  stretch = each("odd 1 to 9", "at 1")
  (keyword, houses) = each(
    ("skip", "3, 5"),
    ("EXCEPT", "3"),
    ("Add", "1A after 1"),
    ("together", "1 3"),
    ("13 to", "19"),
    ("even 2 TO", "8"),
  )
  (open, close) =
    each((" ", " "), (",", ","), (" (", ") "), ("[", "]"), ("; ", ". "), ("\u{2014}", "\u{2014}"))
  stray = "{open}{keyword}{each(" ", ": ", ":", " #")}{houses}{close}"
  street = each("Elm St{stray}", "{stray}Elm St", "Elm St{stray}Upper Town")
  problem = refusal("bins 2\nroute A\n{stretch} {street}")
  expect problem.starts_with("3: ") and problem.ends_with("line of its own")
}

test "a street's name may have numbers, and words that are also keywords" {
  street = each(
    "8 Mile Rd",
    "Old Skip Lane",
    "Add Lane 2",
    "Road to 5 Points",
    "5th to Main Link",
    "Skipton 2",
  )
  expect streets_of(street, street) == [street, street]
}

test "a # that could be part of a street's name or begin a comment is refused" with scenarios {
  stretch = each(
    "odd 1 to 19 Elm St #13 is vacant",
    "odd 1 to 19 Elm St # 13 is vacant",
    "odd 1 to 19 Elm St# north side",
    "both 1 to 8 County Road # 5",
    "both 1 to 8 County Road #5",
  )
  message = "a street's name can't have a #, and a comment here needs a space before its # and "
    + `can't begin with a digit. Write "County Road 5" or "Elm St # No. 13 is vacant"`
  with_tool(() => expect_refused("bins 30\nroute North\neven 2 to 8 Elm St\n{stretch}", 4, message))
}

test "a stretch with a # is on the street before it if that's plainly a comment, or else refused" {
  stretch = each("odd 1 to 9", "EVEN 2 to 8", "both 1 to 8", "at 1")
  before = each("", " ", "\t", "\u{a0}")
  after = each("", " ", "\t\u{2003} ")
  (rest, is_number) = each(
    ("13 is vacant", true),
    ("5 # north side", true),
    ("\u{ff15}", true),
    ("No. 13, as is#15 and # 17", false),
    ("#5", false),
    ("", false),
  )
  is_comment = before != "" and not is_number
  file = parse("bins 2\nroute A\n{stretch} Road 7{before}#{after}{rest}") catch e {
    expect e.line == 3 and not is_comment
    return
  }

  expect file.routes[0].stretches[0].street == "Road 7" and is_comment
}

test "a house's fraction isn't taken for the start of its street" with scenarios {
  text = "bins 30\nroute North\neven 2 to 12 Elm St\nat 12 {each("1/2", "½")} Elm St"
  message = "a street's name can't begin with a fraction. Write the house as one word, as in 12-1/2"
  with_tool(() => expect_refused(text, 4, message))
}

test "a fraction stays with its house, or else the stretch is refused" {
  stretch = each("at 12", "at 12A", "odd 1 to 9", "even 2 to 12", "both 1 to 12")
  gap = each("-", " ", "\t", "\u{a0}")
  fraction = each("1/2", "3/4", "11/016", "½")
  after = each(" ", "\u{2003}", ", ", ",", ". ", "\u{ff0c}", "\u{fe52} ")
  is_one_house = stretch.starts_with("at") and gap == "-" and after is " " | "\u{2003}"
  file = parse("bins 2\nroute A\n{stretch}{gap}{fraction}{after}Elm St") catch e {
    expect e.line == 3 and not is_one_house
    return
  }

  house = "{stretch.trim_prefix("at ")}-{fraction.replace("½", "1/2")}"
  expect file.routes[0].stretches == [Stretch { line: 3, street: "Elm St", houses: :single(house) }]
  expect is_one_house
}

test "a street's name may have a fraction, unless that's its whole first word" {
  street =
    each("25 1/2 Road", "Road ½", "1/2-Mile Rd", "½Mile Rd", "1/2/3 Rd", "1/ Rd", "/2 Rd", "A/2 Rd")
  expect streets_of(street, street) == [street, street]
  expect refusal("route A\nat 1 {each("1/2", "½ # note", "\u{ff11}/\u{ff12} Rd")}")
    .starts_with("2: a street's name can't begin with a fraction")
}

test "a street is refused with ½ just as it is with 1/2" {
  street = each(
    "½ Rd",
    "25 ½ Rd",
    "½-Mile Rd",
    "Elm St add ½ after 1",
    "Elm St ½ to 9",
    "Rd ½\u{665} to 9",
  )
  typed = "bins 2\nroute A\nat 1 {street}"
  expect refusal(typed) == refusal(typed.replace("½", "1/2"))
  expect refusal("bins 40\nroute A\nodd 1 to 9 Elm St add ½ after 1")
    == "3: an exception needs a line of its own"
}
