// Reads the planner's file into a machine and the descriptions of its routes. README.md describes
// its lines.
import ./lines { Line }
import ./lists
import ./machine { Machine }
import ./problem { Problem }
import ./routes { Description }
import ./settings { Settings }
import ./spelling
import ./streets { Streets }
import ./stretches { Change, Exception, HouseNumber, Houses, Place, Side, Stretch, Walk }

pub data PlanFile { machine: Machine, own_bins: Bool, routes: List<Description> }

type Reader {
  settings: Settings = Settings(),
  routes: List<Description> = [],
  route_lines: Map<Text, Int> = Map(),  // By the key of each route's name.
  streets: Streets = Streets(),
}

// Fails with one problem, which needn't be the earliest in the file.
pub fn parse(text: Str) -> PlanFile {
  var reader = Reader {}
  for index, typed in text.lines() {
    if lines.split(index + 1, typed) is some(line) { reader.read_line(line) }
  }

  built = reader.settings.machine()
  if reader.routes.is_empty() {
    fail Problem { line: none, message: "the plan has no routes" }
  }

  PlanFile { machine: built, own_bins: reader.settings.own_bins(), routes: reader.routes }
}

fn Reader.read_line(edit self, line: Line) {
  match line.keyword {
    "bins" => @settings.set_bins(line)
    "passes" => @settings.set_passes(line)
    "spread" => @settings.set_spread(line)
    "own" => @settings.set_own_bins(line)
    "reserve" => @settings.reserve(line)
    "route" => @start_route(line)
    "odd" => @add_walk(line, :odd)
    "even" => @add_walk(line, :even)
    "both" => @add_walk(line, :both)
    "at" => @add_single(line)
    "skip" => @add_exception(line, read_skip(line))
    "add" => @add_exception(line, read_add(line))
    "together" => @add_exception(line, read_together(line))
    else => {
      keywords =
        "bins, reserve, passes, spread, own, route, odd, even, both, at, skip, add or together"
      fail line.problem("a line begins with {keywords}, and not with \"{line.keyword}\"")
    }
  }
}

fn Reader.start_route(edit self, line: Line) {
  name = line.rest.join(" ")
  key = spelling.name_key(name)
  if key.is_empty() { fail line.expected("NAME") }
  if @route_lines.get(key) is some(earlier) {
    fail line.problem("route {name} is already on line {earlier}")
  }

  @route_lines[key] = line.number
  @routes.push(Description { line: line.number, name })
}

fn Reader.add_walk(edit self, line: Line, side: Side) {
  if line.rest.size < 4 or line.rest[1].lower_ascii() != "to" {
    fail line.expected("NUMBER to NUMBER STREET")
  }

  from = read_end(line, line.rest[0], side)
  to = read_end(line, line.rest[2], side)
  if (to - from).abs() > stretches.max_span {
    fail line.problem(
      "a stretch's ends can't be more than {stretches.max_span.with_commas()} apart"
    )
  }

  @add_stretch(line, :walk(Walk { side, from, to }), line.rest[3..])
}

fn read_end(line: Line, word: Str, side: Side) -> HouseNumber {
  number = line.whole_number(word)
  if not side.has(number) { fail line.problem("{number} isn't on the {side.name} side") }
  number
}

fn Reader.add_single(edit self, line: Line) {
  if line.rest.size < 2 { fail line.expected("HOUSE STREET") }
  @add_stretch(line, :single(line.house(line.rest[0])), line.rest[1..])
}

fn Reader.add_stretch(edit self, line: Line, houses: Houses, street_words: [Text]) {
  edit route = @routes.last() else fail line.problem("a stretch has to come after a route's line")
  street = @streets.identify(line, street_words.join(" "))
  route.stretches.push(Stretch { line: line.number, street, houses })
}

fn Reader.add_exception(edit self, line: Line, change: Change) {
  misplaced = line.problem("{line.keyword} has to come after the stretch that it changes")
  edit route = @routes.last() else fail misplaced
  edit stretch = route.stretches.last() else fail misplaced
  stretch.exceptions.push(Exception { line: line.number, change })
}

fn read_skip(line: Line) -> Change {
  houses = lists.houses(line, line.rest)
  if houses.is_empty() { fail line.expected("HOUSE...") }
  :skip(houses)
}

fn read_add(line: Line) -> Change {
  malformed = line.expected("HOUSE... before|after HOUSE")
  [.., place_word, neighbor] = line.rest else fail malformed
  place = Place.from_name(place_word.lower_ascii()) else fail malformed
  houses = lists.houses(line, line.rest[..line.rest.size - 2])
  if houses.is_empty() { fail malformed }
  :add(houses, place, line.house(neighbor))
}

fn read_together(line: Line) -> Change {
  houses = lists.houses(line, line.rest)
  if houses.size < 2 { fail line.expected("HOUSE HOUSE...") }
  :together(houses[0], houses[1..])
}
