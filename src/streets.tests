// Which names are the same, for streets and for routes.
import unicode
import server/scenarios
import ./commands { expect_refused, with_tool }
import ./plan_file { parse, refusal, streets_of }

// Two streets with the same name are called by the first spelling, and two such routes are refused.
fn expect_same_name(first: Str, second: Str, is_same: Bool) {
  expect streets_of(first, second) == [first, if is_same { first } else { second }]
  expect refusal("bins 2\nroute {first}\nroute {second}")
    == if is_same { "3: route {second} is already on line 2" } else { "accepted" }
}

test "a street keeps its first spelling, in a file from any editor" {
  file = parse("\u{feff}BINS 4\r\nRoute A\r\n\tEven 2 TO 4 Elm St.\r\nboth 7 to 9 ELM  st")
  expect file.machine.max_passes == 3
  expect file.routes[0].stretches.map(stretch => stretch.street) == ["Elm St.", "Elm St."]
}

test "1.5 isn't 15, in a street's name or a route's" {
  expect streets_of("Road 1.5", "Road 15") == ["Road 1.5", "Road 15"]
  expect parse("bins 2\nroute 1.1\nroute 11").routes.size == 2
}

// Returns each way to type the digits 1, 2 and 3 in a name, with the numbers that a person reads.
fn each_numbering() -> (Text, List<Int>) {
  var typed = "1", numbers: List<Int> = [1]
  for digit in 2..=3 {
    gap = each("", " ", ".", ",", ", ")
    typed.add("{gap}{digit}")
    numbers.push(
      if gap == "" { 10 * (numbers.pop() else panic("it starts with 1")) + digit } else { digit }
    )
  }

  (typed, numbers)
}

test "numbered streets are one street just if they have the same numbers" {
  (first, first_numbers) = each_numbering()
  (second, second_numbers) = each_numbering()
  expected = if first_numbers == second_numbers { first } else { second }
  expect streets_of("Road {first}", "Road {second}") == ["Road {first}", "Road {expected}"]
}

// Returns each way to type a half among numbers, with what a person reads.
fn each_half() -> (Text, Text) {
  half = each("½", "1/2")
  touching = if half == "½" { " " } else { "" }
  (typed_start, start) = each(
    ("", ""),
    ("25 ", "25 "),
    ("25", "25{touching}"),
    ("25\u{200b}", "25{touching}"),
    ("\u{665}", "\u{665}{touching}"),
    ("½", "1/2 "),
    ("1/2,", "1/2 "),
  )
  (typed_end, end) = each(("", ""), (" 3", " 3"), ("3", "{touching}3"), ("A", "A"))
  ("{typed_start}{half}{typed_end}", "{start}1/2{end}")
}

test "names with a half are the same just if a person reads the same numbers" {
  (first, first_read) = each_half()
  (second, second_read) = each_half()
  expect_same_name("Road {first}", "Road {second}", first_read == second_read)
}

// Unicode 17's dash punctuation, and the minus sign.
const all_dashes = "-\u{58a}\u{5be}\u{1400}\u{1806}\u{2010}\u{2011}\u{2012}\u{2013}\u{2014}\u{2015}"
  + "\u{2e17}\u{2e1a}\u{2e3a}\u{2e3b}\u{2e40}\u{2e5d}\u{301c}\u{3030}\u{30a0}\u{fe31}\u{fe32}"
  + "\u{fe58}\u{fe63}\u{ff0d}\u{10d6e}\u{10ead}\u{2212}"

// The ways to type each mark in a name, with the plain one first.
table Mark        | ways: Str {
  apostrophe      | "'`\u{b4}\u{2bb}\u{2bc}\u{2018}\u{2019}\u{201b}\u{2032}\u{5f3}\u{ff07}"
  dash            | all_dashes
  period_or_comma | ".\u{fe52}\u{ff0e},\u{fe50}\u{ff0c}"
  double_quote    | "\"\u{201c}\u{201d}\u{201e}\u{201f}\u{5f4}\u{ff02}"
}

test "names are the same however a mark is typed, and differ if it's another mark" {
  (first, second) = (each(Mark.all), each(Mark.all))
  (start, end) = each(("Ash", "Elm St"), ("Road 1", "5"))
  for first_way in first.ways.chars {
    for second_way in second.ways.chars {
      expect_same_name("{start}{first_way}{end}", "{start}{second_way}{end}", first == second)
    }
  }
}

fn is_mark(char: Char) -> Bool {
  unicode.is_punctuation_or_symbol(char) or unicode.category(char) == :modifier_letter
}

test "no other punctuation, symbol or modifier letter is taken for one of those marks" {
  keys = Mark.all.map(mark => spelling.name_key("a{mark.ways[..1]}b"))
  for char in spelling.chars_where(is_mark) {
    expect keys.find(spelling.name_key("a{char}b"))
      == Mark.all.find_where(mark => mark.ways.chars.has(char))
  }
}

// One person's way of typing a street's name. Each number picks from a list of ways.
data Typing { gaps: [u8; 4], apostrophe: u8, dash: u8, is_upper: Bool }

const visible_gaps: List<Text> = [" ", "  ", "\u{a0}", ".", ". ", ",", ", ", "., "]
const any_gaps: List<Text> = visible_gaps + ["", "\u{200b}"]

fn Typing.street(self, gaps: [Text]) -> Text {
  apostrophes = Mark.apostrophe.ways.char_list()
  dashes = Mark.dash.ways.char_list()
  johns = "John{apostrophes[@apostrophe % apostrophes.size]}s"
  by_pass = "By{dashes[@dash % dashes.size]}Pass"
  var name = "N"
  for at, word in ["W", "St", johns, by_pass] { name.add("{gaps[@gaps[at] % gaps.size]}{word}") }
  if @is_upper { name.upper_ascii() } else { name }
}

test "a street is one street, whatever is typed between its words" (first: Typing, second: Typing) {
  streets = streets_of(first.street(visible_gaps), second.street(visible_gaps))
  expect streets[0] == streets[1]
}

test "a street never becomes two, even if its words are run together" (
  first: Typing,
  second: Typing,
) {
  streets = streets_of(first.street(any_gaps), second.street(any_gaps)) catch e {
    expect e.line == 4
    return
  }

  expect streets[0] == streets[1]
}

test "initials may have periods, but names with different words aren't taken for one street" {
  expect streets_of("Avenue A NW", "Avenue A N.W.") == ["Avenue A NW", "Avenue A NW"]
  expect streets_of("S Park St", "Spark St") fails Problem {
    line: 4,
    message: "is Spark St the same street as S Park St on line 3? "
      + "Type them alike, or make them differ by more than spacing",
  }
}

test "S Park St isn't taken for Spark St, though S.Park St could be either" with scenarios {
  text = """
    bins 40
    route A
      odd 1 to 3 S.Park St
      even 2 to 4 S Park St
    route B
      at 5 Spark St
    """
  message = "is Spark St the same street as S Park St on line 4? "
    + "Type them alike, or make them differ by more than spacing"
  with_tool(() => expect_refused(text, 6, message))
}

// What is typed between the letters of A B C Road.
data Gaps { left: Text, right: Text }

fn each_gaps() -> Gaps { Gaps { left: each("", " ", "."), right: each("", " ", ",") } }

fn Gaps.street(self) -> Text { "A{@left}B{@right}C Road" }

// True if the words break in different places, both if marks part them and if only spaces do.
fn Gaps.clashes_with(self, other: Gaps) -> Bool {
  (@left == "", @right == "") != (other.left == "", other.right == "")
    and (@left == " ", @right == " ") != (other.left == " ", other.right == " ")
}

test "spellings are refused just if two of them clash, whatever the others and their order" {
  typed = [each_gaps(), each_gaps(), each_gaps(), each_gaps()]
  answer = refusal("bins 2\nroute A\n" + typed.map(gaps => "at 1 {gaps.street()}").join("\n"))
  for at, later in typed {
    earlier_at = typed[..at].find_where(gaps => gaps.clashes_with(later)) else continue
    earlier = "{typed[earlier_at].street()} on line {earlier_at + 3}"
    expect answer.starts_with("{at + 3}: is {later.street()} the same street as {earlier}?")
    return
  }

  expect answer == "accepted"
}
