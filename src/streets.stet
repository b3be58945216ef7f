// Decides which street a stretch is on, and so which spellings are one street.
//
// Names with different keys are different streets. Names with the same key are one street if their
// wordings agree, and otherwise the later one is refused. Mc Donald St may be McDonald St, but
// S Park St isn't Spark St, and only the planner can say.
import ./lines { Line }
import ./problem { Problem }
import ./spelling
import ./street_names
import ./stretches { StreetName }

pub type Streets { by_key: Map<Text, Street> }

// A new spelling has to agree with every earlier one, but it's enough to keep the first, and the
// next that's worded differently. two_wordings_stand_for_all, below, says why.
data Street { first: Spelling, reworded: Spelling? = none }

data Spelling { line: Int, name: StreetName }

pub fn Streets.new() -> Streets { Streets { by_key: Map() } }

// Returns the street's first spelling, which is the one that the files use.
pub fn Streets.identify(edit self, line: Line, take name: Text) -> StreetName {
  key = spelling.name_key(name)
  if key.is_empty() { fail line.problem("this stretch has no street") }
  street_names.refuse_unclear(line, name)

  typed = Spelling { line: line.number, name }
  edit street = @by_key.get_or_insert_by(key, () => Street { first: typed })
  if typed.name == street.first.name { return typed.name }  // Finding words is slow.
  street.add_spelling(typed)
  street.first.name
}

fn Street.add_spelling(edit self, typed: Spelling) {
  if typed.name == @reworded?.name { return }
  (words, first_words) = (wording(typed.name), wording(@first.name))
  if words == first_words { return }
  if not words.agrees_with(first_words) { fail clash(typed, @first) }
  match @reworded {
    some(other) => if not words.agrees_with(wording(other.name)) { fail clash(typed, other) }
    none => @reworded = typed
  }
}

fn clash(typed: Spelling, earlier: Spelling) -> Problem {
  question = "is {typed.name} the same street as {earlier.name} on line {earlier.line}?"
  advice = "Type them alike, or make them differ by more than spacing"
  Problem { line: typed.line, message: "{question} {advice}" }
}

// A name's words, read in both ways. Periods and commas may part words, as in St.John, or count for
// nothing, as in N.W.
pub data Wording { parted: List<Text>, joined: List<Text> }

fn wording(name: Str) -> Wording {
  plain = spelling.folded(name).replace(",", ".")
  parted = spelling.words(plain.replace(".", " "))
  joined = if plain.has('.') { spelling.words(plain.replace(".", "")) } else { parted }
  Wording { parted, joined }
}

// Two names that agree with a third needn't agree: S.Park St could be S Park St or Spark St.
pub fn Wording.agrees_with(self, other: Wording) -> Bool {
  @parted == other.parted or @joined == other.joined
}

// Two wordings that differ but agree settle how the marks are read, so any others that agree with
// both also agree with each other.
pub proof fn two_wordings_stand_for_all(first: Wording, second: Wording, a: Wording, b: Wording) {
  require first != second and first.agrees_with(second)
  require a.agrees_with(first) and a.agrees_with(second)
  require b.agrees_with(first) and b.agrees_with(second)
  claim a.agrees_with(b)
}
