// Which houses are the same, and which are refused. streets.tests has the same for names.
import server/scenarios
import ./commands { expect_summary, with_tool, written_addresses }
import ./plan_file { parse }

pub fn chars_where(is_wanted: fn(Char) -> Bool) -> List<Char> {
  var chars = List<Char>()
  for code in 0..=0x10ffff {
    if Char.of(u32(code)) is some(char) and is_wanted(char) { chars.push(char) }
  }

  chars
}

// The files have it composed, and it's the same house if it's typed apart or copied from them.
fn expect_house(typed: Str) {
  name = house(typed) else panic("{typed} was refused")
  expect name == unicode.nfc(name)
  expect house(unicode.nfd(typed)) == name and house(name) == name
}

test "a house may have any letter" {
  for letter in chars_where(unicode.is_letter) { expect_house("12/{letter}") }
}

test "a house's letter may have any visible accents or vowel signs, which make it another house" {
  letter = each("a", "\u{130}", "ब", "ก")
  for mark in chars_where(char => unicode.category(char) is :nonspacing_mark | :spacing_mark) {
    if unicode.is_default_ignorable(mark) {
      expect house("12{letter}{mark}") is none
    } else {
      expect_house("12{letter}{mark}")
      expect_house("12{letter}{mark}\u{301}-3")
      expect house("12{letter}{mark}") != house("12{letter}")
    }
  }
}

test "a dotted I is one character however it's typed, and isn't I" {
  expect house("12/{each("\u{130}", "I\u{307}", "i\u{307}")}") == "12/\u{130}"
  expect house("12/{each("I", "i", "\u{131}")}") == "12/I"
}

test "a house may have a dotted capital I, or a letter with a vowel sign" with scenarios {
  text = "bins 40\nroute A\nat 12/\u{130} Elm St\nat 12/i Elm St\nat 12बी Elm St\nat 12ब Elm St\n"
  with_tool(() => {
    expect_summary(text, "Run 1: 4 stops, 1 pass\n  Route A: 4 stops, 4 addresses\n")
    expect written_addresses(text)
      == ["Elm St,12/\u{130}", "Elm St,12/I", "Elm St,12बी", "Elm St,12ब"]
  })
}

test "an accent or a vowel sign that isn't on a letter is refused" {
  expect house("{each("12", "12/", "12A-", "12A3", "12½")}{each("\u{301}", "\u{940}")}") is none
}

// Reads the house in each place where a line can have one, and returns what the files would call
// it.
fn house_in_each_place(typed: Str) -> Text {
  line = each(
    "at {typed} Oak St",
    "skip 7A {typed}",
    "add {typed}, 7A after 9",
    "add 7A before {typed}",
    "together {typed} 7A",
    "together 7A,{typed}",
  )
  file = parse("bins 2\nroute A\nat 9 Elm St\n{line}")
  if file.routes[0].stretches.get(1)?.houses is some(:single(house)) { return house }
  match file.routes[0].stretches[0].exceptions[0].change {
    :skip(houses) => houses[1]
    :add(houses, :after, _) => houses[0]
    :add(_, :before, neighbor) => neighbor
    :together(first, others) => if first == "7A" { others[0] } else { first }
  }
}

test "a house with a half has one name on every kind of line, however the half is typed" {
  (typed_start, start) = each(("12", "12"), ("012", "12"), ("0", "0"), ("7b", "7B"), ("5-9", "5-9"))
  (typed_end, end) = each(("", ""), ("a", "A"), ("-A", "-A"), ("/3", "/3"))
  typed = "{typed_start}{each("½", "-½", "-1/2")}{typed_end}"
  expect house_in_each_place(typed) == "{start}-1/2{end}"
}

test "a house's half never runs into a digit" {
  (typed, house) = each(("121/2", "121/2"), ("12½3", "12-1/2-3"), ("12½½", "12-1/2-1/2"))
  expect house_in_each_place(typed) == house
}

test "the files have a house's half as -1/2, and a street's as it was first typed" with scenarios {
  text = "bins 40\nroute A\nat 12½ Road 25½\nadd 12-½a after 12-1/2\nat 121/2 Road 25 1/2"
  with_tool(() => {
    expect written_addresses(text) == ["Road 25½,12-1/2", "Road 25½,12-1/2A", "Road 25½,121/2"]
  })
}
