import server/scenarios
import ./commands { expect_refused, with_tool }
import ./plan_file { parse, refusal }

test "a number with a comma in it isn't taken for two houses or bins" with scenarios {
  (text, line, number) = each(
    ("bins 30\nroute North\nodd 1 to 1205 Elm St\nskip 1,203", 4, "1,203"),
    ("bins 1100\nreserve 1,024\nroute North\nboth 1 to 1090 Elm St", 2, "1,024"),
  )
  message = "\"{number}\" has a comma between digits. "
    + "Leave it out of one number, as in 1203, or put a space after it, as in 3, 5"
  with_tool(() => expect_refused(text, line, message))
}

test "in any list, a comma means a space, unless it could be inside a number and is refused" {
  (keyword, ending) =
    each(("reserve", ""), ("skip", ""), ("together", ""), ("add", " after 9"), ("add", " before 9"))
  first = if keyword == "reserve" { "1" } else { each("1", "1/2", "1A", "1½") }
  comma = each(",", ", ", " ,", ",\u{a0}", ",,")
  start = "bins 999\nroute A\nat 9 Elm St\n{keyword} {each("", "7 ", "7, ")}{first}"
  end = "{each("5", "024", "203, 8")}{ending}"
  could_be_one_number = comma == "," and first is "1" | "1/2"
  is_unclear = could_be_one_number or start.ends_with("7 1/2")
  file = parse("{start}{comma}{end}") catch e {
    expect e.line == 4 and is_unclear
    return
  }

  expect file == parse("{start} {end}") and not is_unclear
}

test "a comma between digits is refused in a lone number, and allowed in a name or a comment" {
  typed = each("bins 1,024", "passes 1,2", "odd 1 to 1,203 A", "at 1,203 A", "add 5 after 1,203")
  expect refusal("route A\nat 1 Elm St\n{typed}").starts_with("3: ")
  expect refusal("bins 2\nroute 1,2\nat 1 Road 1,5\nskip 1 # 1,000 letters") == "accepted"
}

test "a half in a list isn't taken for a house of its own" with scenarios {
  text = "bins 40\nroute A\n  odd 1 to 9 Elm St\n    add 11 1/2 after 9\n"
  message = `"11 1/2" could be one house or two. Write 11-1/2 for one, or 11, 1/2 for two`
  with_tool(() => expect_refused(text, 4, message))
}

test "a list of houses is read item by item, unless only space parts a whole number from 1/2" {
  (keyword, ending) = each(("skip", ""), ("together", ""), ("add", " before 9"))
  first = each("11", "0", "011", "11A", "1/1", "5-9", "11½")
  gap = each(" ", "\t ", "\u{a0}", ", ", " ,", " , ")
  second = each("1/2", "7/2", "1/4", "1/20", "11/2", "01/2", "1/2A")
  start = "bins 2\nroute A\nat 9 Elm St\n{keyword} {each("", "3 ", "3A,")}{first}"
  end = "{second}{each("", " 5", ", 5")}{ending}"
  could_be_one_house = first is "11" | "0" | "011" and not gap.has(',') and second == "1/2"
  file = parse("{start}{gap}{end}") catch e {
    expect e.line == 4 and could_be_one_house
    expect e.message.ends_with("Write {first}-1/2 for one, or {first}, 1/2 for two")
    return
  }

  expect file == parse("{start}, {end}") and not could_be_one_house
}
