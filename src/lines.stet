// Splits a line of the plan into its words and its comment, and reads single words.
import unicode
import ./problem { Problem }
import ./spelling

// A line of the file, in words. Its comment, if it has one, starts with the #.
pub data Line { number: Int, keyword: Text, rest: List<Text>, comment: Text }

// Returns none for a blank line or a comment. Within a line, a # before a digit doesn't begin a
// comment, since a route's name may be North #5.
pub fn split(number: Int, typed: Str) -> Line? {
  words = spelling.words(typed)
  if (try words.first()).starts_with("#") and not has_line_break(typed) { return none }
  if typed.chars.any(char => char != '\t' and char.is_unsafe_to_print()) {
    fail Problem { line: number, message: "this line has a control character" }
  }

  end = words.find_where(word => word.starts_with("#") and word.get(1) is not some('0'..='9'))
    else words.size
  comment = words[end..].join(" ")
  Line { number, keyword: words[0].lower_ascii(), rest: words[1..end], comment }
}

// An editor may show what follows one of these on a new line, so a comment mustn't hide it.
fn has_line_break(typed: Str) -> Bool {
  unicode.trim(typed).chars
    .any(char => char is '\r' | '\u{b}' | '\u{c}' | '\u{85}' | '\u{2028}' | '\u{2029}')
}

pub fn Line.house(self, word: Str) -> Text {
  spelling.house(word) else fail @problem("\"{word}\" isn't a house, such as 12, 12A or 7/2")
}

pub fn Line.whole_number(self, word: Str) -> Int {
  if not word.bytes.all(byte => byte.is_digit()) {
    fail @problem("\"{word}\" isn't a whole number")
  }

  word.parse_digits(10) else fail @problem("{word} is too large")
}

pub fn Line.expected(self, operands: Str) -> Problem {
  @problem("expected \"{@keyword} {operands}\"")
}

pub fn Line.problem(self, message: Str) -> Problem { Problem { line: @number, message } }
