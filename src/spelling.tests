fn chars_where(is_wanted: fn(Char) -> Bool) -> List<Char> {
  var chars = List<Char>()
  for code in 0..=0x10ffff {
    if Char.of(u32(code)) is some(char) and is_wanted(char) { chars.push(char) }
  }

  chars
}

// The files have it composed, and it's the same house if it's typed apart or copied from them.
fn expect_house(typed: Str) {
  name = house(typed) else panic("{typed} was refused")
  expect name == unicode.nfc(name)
  expect house(unicode.nfd(typed)) == name and house(name) == name
}

test "a house may have any letter" {
  for letter in chars_where(unicode.is_letter) { expect_house("12/{letter}") }
}

test "a house's letter may have any visible accents or vowel signs, which make it another house" {
  letter = each("a", "\u{130}", "ब", "ก")
  for mark in chars_where(char => unicode.category(char) is :nonspacing_mark | :spacing_mark) {
    if unicode.is_default_ignorable(mark) {
      expect house("12{letter}{mark}") is none
    } else {
      expect_house("12{letter}{mark}")
      expect_house("12{letter}{mark}\u{301}-3")
      expect house("12{letter}{mark}") != house("12{letter}")
    }
  }
}

test "a dotted I is one character however it's typed, and isn't I" {
  expect house("12/{each("\u{130}", "I\u{307}", "i\u{307}")}") == "12/\u{130}"
  expect house("12/{each("I", "i", "\u{131}")}") == "12/I"
}

test "an accent or a vowel sign that isn't on a letter is refused" {
  expect house("{each("12", "12/", "12A-", "12A3", "12½")}{each("\u{301}", "\u{940}")}") is none
}
