// Where a line ends, and what's a comment. street_names.tests has the comments after a stretch.
import ./plan_file { parse, refusal }

test "a route's name may have a #, and a comment on any other line may begin with a digit" {
  name = each("#5", "North# side", "North #1 and #2")
  lines: List<Text> = ["bins 4", "reserve 1", "passes 2", "route {name}"]
  exceptions: List<Text> = ["skip 3", "add 1A after 1", "together 5 7", "#5"]
  comment = each(" # 13 is vacant\n", " #note\n")
  file = parse("{lines.join(comment)}{comment}odd 1 to 9 Elm St\n{exceptions.join(comment)}")
  expect file == parse("{lines.join("\n")}\nodd 1 to 9 Elm St\n{exceptions.join("\n")}")
  expect file.routes[0].name == name
}

test "a comment doesn't swallow the stretch that an editor shows on the next line" {
  expect refusal("bins 2\nroute A\nat 1 Elm St\n# the far end\rat 9 Elm St")
    == "4: this line has a control character"
}

// These are all of the line breaks that Unicode has.
test "however the line before it ends, a stretch is read or the plan is refused" {
  line_break = each("\n", "\r\n", "\r", "\u{b}", "\u{c}", "\u{85}", "\u{2028}", "\u{2029}")
  earlier =
    each("", "  ", "# note", "  #note", "#5", "at 1 Oak St", "at 1 Oak St # note", "passes 2")
  file = parse("bins 2\nroute A\n{earlier}{line_break}at 9 Elm St") catch e {
    expect e.line == 3 and not line_break.ends_with("\n")
    return
  }

  expect file.routes[0].stretches.last()?.street == "Elm St"
}

test "a comment may have marks of direction, and a page break beside it" {
  expect refusal("\u{c}# \u{200f}note\u{c}\nbins 2\nroute A") == "accepted"
}
