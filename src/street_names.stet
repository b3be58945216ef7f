// Refuses a street's name that may have taken in something else from its line. There's no list of
// streets, so such a name would make a new street, and might hide an overlap.
import unicode
import ./lines { Line }
import ./spelling

// If there are several things wrong, the planner is told of the first of these.
pub fn refuse_unclear(line: Line, name: Str) {
  refuse_strays(line, name)
  refuse_unclear_comment(line, name)
  refuse_leading_fraction(line, name)
}

// A stray belongs on a line of its own, as "(skip 13)" and "and 21 to 29" do.
fn refuse_strays(line: Line, name: Str) {
  // ½ has to count as a number here, as 1/2 does. This only asks where there are numbers, so unlike
  // spelling.stet, which compares them, it needn't keep 12½ apart from 121/2.
  in_digits = name.replace("½", "1/2")
  parts = unicode
    .split_where(in_digits, char => char.is_space() or unicode.is_punctuation_or_symbol(char))
    .filter(part => not part.is_empty())
  for at in 0..parts.size - 1 {
    if not parts[at + 1][0].is_digit() { continue }
    keyword = parts[at].lower_ascii()
    if keyword is "skip" | "add" | "together" | "except" {
      fail line.problem("an exception needs a line of its own")
    }

    // The street comes straight after a house, so that's what its first word follows.
    if keyword == "to" and (at == 0 or parts[at - 1][0].is_digit()) {
      fail line.problem("each range of houses needs an odd, even or both line of its own")
    }
  }
}

// Nothing tells the comment in "Elm St #13 is vacant" from the name in "County Road # 5".
fn refuse_unclear_comment(line: Line, name: Str) {
  opening = line.comment.trim_prefix("#").trim_start().chars.first()
  if name.has('#') or (opening is some(char) and unicode.is_digit(char)) {
    fail line.problem(
      "a street's name can't have a #, and a comment here needs a space before its # and "
        + `can't begin with a digit. Write "County Road 5" or "Elm St # No. 13 is vacant"`
    )
  }
}

// In "at 12 1/2 Elm St", the fraction is likely to be the house's.
fn refuse_leading_fraction(line: Line, name: Str) {
  if starts_with_fraction(name) {
    fail line.problem(
      "a street's name can't begin with a fraction. Write the house as one word, as in 12-1/2"
    )
  }
}

// True if the name's first word is ½, or a fraction such as 1/2.
fn starts_with_fraction(name: Str) -> Bool {
  if not name.has('/') and not name.contains("½") { return false }  // Finding words is slow.
  word = spelling.first_word(name) else return false
  (top, some(bottom)) = word.cut('/') else return false
  spelling.is_number(top) and spelling.is_number(bottom)
}
