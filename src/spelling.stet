// Reads words, names and houses as people type them, so that a second spelling of an address can't
// hide an overlap.
import unicode

// Splits at any kind of space, since text that's pasted in may have no-break spaces.
pub fn words(line: Str) -> List<Text> {
  var spaced = ""
  for char in line.chars {
    spaced.push_char(if char.is_space() { ' ' } else { char })
  }

  spaced.words().map(word => copy word)
}

// Two names are the same if their keys are. A gap between digits counts, since 1.5 isn't 15.
pub fn name_key(name: Str) -> Text {
  var kept = "", previous = Char(' '), is_after_gap = false
  for char in name.chars {
    if char is '.' | ',' {
      is_after_gap = true
    } else if not unicode.is_default_ignorable(char) {
      if is_after_gap and unicode.is_digit(previous) and unicode.is_digit(char) { kept.push(' ') }
      kept.push_char(char)
      previous = char
      is_after_gap = false
    }
  }

  unicode.name_key(words(kept).join(" "))
}

// Returns a house such as 12, 12A or 7/2 in capitals and without leading zeros, or none if the
// word isn't a house.
pub fn house(word: Str) -> Text? {
  if not (try word.get(0)).is_digit() { return none }
  rest = unicode.upper(unicode.name_key(word))
  if not rest.chars.all(char => char is '0'..='9' | '/' | '-' | '½' or unicode.is_letter(char)) {
    return none
  }

  var start = 0
  while rest[start] == '0' and rest.get(start + 1) is some(next) and next.is_digit() { start += 1 }
  rest[start..]
}

expect words(" 1\tElm\u{a0} St ") == ["1", "Elm", "St"]
expect name_key("St. JOHN\u{200b}'s  Rd,") == name_key("st john's rd")
expect name_key("Rue Cre\u{301}py") == name_key("rue crépy")
expect name_key("Elm St") != name_key("Elm Street")
expect house("012a") == "12A" and house("00") == "0" and house("0a") == "0A"
expect house("7/2") == "7/2" and house("12½") == "12½" and house("3б") == "3Б"
expect house(each("", "to", "-3", "12,", "12.")) is none
