// Reads words, names and houses as people type them, so that a second spelling of an address can't
// hide an overlap.
import unicode

// Splits at any kind of space, since text that's pasted in may have no-break spaces.
pub fn words(line: Str) -> List<Text> {
  var spaced = ""
  for char in line.chars {
    spaced.push_char(if char.is_space() { ' ' } else { char })
  }

  spaced.words().map(word => copy word)
}

// Two names can be the same only if their keys are. A key has no spaces, periods or commas, except
// that a gap between digits counts, since 1.5 isn't 15.
pub fn name_key(name: Str) -> Text {
  var key = "", previous = Char(' '), is_after_gap = false
  for char in folded(name).chars {
    if is_gap(char) {
      is_after_gap = true
      continue
    }

    if is_after_gap and unicode.is_digit(previous) and unicode.is_digit(char) { key.push(' ') }
    key.push_char(char)
    previous = char
    is_after_gap = false
  }

  key
}

// Returns the name's first word, folded.
pub fn first_word(name: Str) -> Text? {
  plain = folded(name)
  unicode.split_where(plain, is_gap).first_where(word => not word.is_empty())
}

fn is_gap(char: Char) -> Bool { char.is_space() or char is '.' | ',' }

pub fn is_number(word: Str) -> Bool { not word.is_empty() and word.chars.all(unicode.is_digit) }

// Evens out case, and what a word processor puts in: invisible characters, ½ and other forms of
// punctuation.
pub fn folded(name: Str) -> Text {
  if name.is_ascii() and not name.has('`') { return unicode.name_key(name) }  // This is quicker.
  var plain = ""
  for char in name.chars {
    if not unicode.is_default_ignorable(char) { plain.push_char(plain_mark(char)) }
  }

  unicode.name_key(spell_out_halves(plain, " ", gap_after: unicode.is_digit))
}

// Returns the plain form of a mark that README.md lists, and any other character as it is.
fn plain_mark(char: Char) -> Char {
  match char {
    '`' | '\u{b4}' | '\u{2bb}' | '\u{2bc}' | '\u{5f3}' => '\''
    '\u{2018}' | '\u{2019}' | '\u{201b}' | '\u{2032}' | '\u{ff07}' => '\''
    '\u{5f4}' | '\u{201c}'..='\u{201f}' | '\u{ff02}' => '"'
    '\u{fe52}' | '\u{ff0e}' => '.'
    '\u{fe50}' | '\u{ff0c}' => ','
    '\u{2212}' => '-'
    else => if unicode.category(char) == :dash_punctuation { '-' } else { char }
  }
}

// Writes each ½ as 1/2. `gap` parts it from a digit that follows, and from the character before it
// if `gap_after` says so, since 12½ isn't 121/2.
fn spell_out_halves(take text: Text, gap: Str, gap_after: fn(Char) -> Bool) -> Text {
  if not text.contains("½") { return text }
  var spelled = "", previous = Char(' ')
  for char in text.chars {
    if char == '½' {
      if previous == '½' or gap_after(previous) { spelled.add(gap) }
      spelled.add("1/2")
    } else {
      if previous == '½' and unicode.is_digit(char) { spelled.add(gap) }
      spelled.push_char(char)
    }

    previous = char
  }

  spelled
}

// Returns a house such as 12, 12A or 7/2 in capitals, without leading zeros and with any half as in
// 12-1/2, or none if the word isn't a house.
pub fn house(word: Str) -> Text? {
  if not (try word.get(0)).is_digit() { return none }
  spelled = spell_out_halves(word, "-", gap_after: char => char is not '-' | '/')
  rest = unicode.nfc(unicode.upper(unicode.name_key(spelled)))  // Changing case takes İ apart.
  if not has_only_house_chars(rest) { return none }

  var start = 0
  while rest[start] == '0' and rest.get(start + 1) is some(next) and next.is_digit() { start += 1 }
  rest[start..]
}

// True if the word has only digits, slashes, dashes, and letters with any accents or vowel signs.
fn has_only_house_chars(word: Str) -> Bool {
  var is_in_letter = false
  for char in word.chars {
    is_in_letter = unicode.is_letter(char) or (is_in_letter and is_accent_or_vowel_sign(char))
    if not is_in_letter and char is not '0'..='9' | '/' | '-' { return false }
  }

  true
}

// An invisible mark isn't one, since it would make a second house that looks like the first.
fn is_accent_or_vowel_sign(char: Char) -> Bool {
  unicode.category(char) is :nonspacing_mark | :spacing_mark
    and not unicode.is_default_ignorable(char)
}

expect words(" 1\tElm\u{a0} St ") == ["1", "Elm", "St"]
expect name_key("St. JOHN\u{200b}'s  Rd,") == name_key("st john's rd")
expect name_key("Rue Cre\u{301}py") == name_key("rue crépy")
expect name_key("Elm St") != name_key("Elm Street")
expect house("012a") == "12A" and house("00") == "0" and house("0a") == "0A"
expect house("7/2") == "7/2" and house("12½") == "12-1/2" and house("3б") == "3Б"
expect house(each("", "to", "-3", "12,", "12.")) is none
