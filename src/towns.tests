// Makes a plan's text from generated values, and works out the town's stops from README.md's rules.
// It uses none of the program's code, so that a mistake there can't be in both.

type Few = Int where 0 <= it <= 2
type LowNumber = Int where 0 <= it <= 9
type Kind = odd | even | both | at
type Suffix = plain | letter | fraction

data House { number: LowNumber, suffix: Suffix }

// A pick chooses among the houses that the stretch has by then.
type Oddity =
  | skip(pick: u8, more: Few)
  | add(house: House, second: House?, is_after: Bool, pick: u8)
  | together(pick: u8, other: u8, more: Few)

type Oddities = List<Oddity> where it.size <= 5

pub data Block {
  starts_route: Bool,
  has_own_street: Bool,
  street: Few,
  is_respelled: Bool,
  kind: Kind,
  from: House,
  to: LowNumber,
  exceptions: Oddities,
}

// `route` counts from 1 through the town, and `number` from 1 along the route. `line` is that of
// the stop's stretch.
pub data TownStop { addresses: List<Text>, route: Int, number: Int, line: Int }

// The stops are in delivery order.
pub data Town { lines: List<Text> = [], stops: List<TownStop> = [] }

// A stretch's lines so far, and the houses at each of its stops.
data Draft { lines: List<Text>, stops: List<List<Text>> }

// Unless it may overlap, a stretch skips the houses that an earlier one has.
pub fn town_of(blocks: [Block], may_overlap: Bool = false) -> Town {
  var town = Town {}, streets = Set<Text>(), taken = Set<Text>(), route = 0, number = 0
  for index, block in blocks {
    street = if block.has_own_street { "Street {index}" } else { shared_streets[block.street] }
    is_respelled = block.is_respelled and streets.has(street)
    var draft = block.draft(if is_respelled { "{street.upper_ascii()}." } else { street })
    for oddity in block.exceptions { draft.apply(oddity) }
    if not may_overlap {
      draft.skip(draft.houses().filter(house => taken.has("{house} {street}")))
    }

    if route == 0 or (block.starts_route and not draft.stops.is_empty()) {
      route += 1
      number = 0
      town.lines.push("route {route}")
    }

    for houses in draft.stops {
      number += 1
      addresses = houses.map(house => "{house} {street}")
      taken.extend(addresses)
      town.stops.push(TownStop { addresses, route, number, line: town.lines.size + 1 })
    }

    streets.add(street)
    town.lines.extend(draft.lines)
  }

  town
}

pub fn Town.addresses(self) -> List<Text> { @stops.flat_map(stop => stop.addresses) }

// Returns the fewest passes that can sort the longest route.
pub fn Town.least_passes(self, free_count: Int) -> Int {
  var passes = 1
  while @stops.any(stop => stop.number > free_count.pow(passes)) { passes += 1 }
  passes
}

// The machine's lines go last, so that they don't move the stretches'.
pub fn Town.plan_text(self, machine: Str) -> Text { "{@lines.join("\n")}\n{machine}" }

const shared_streets: List<Text> = ["Elm St", "King's Row, Upper", "Road 5"]

fn House.name(self) -> Text {
  match @suffix {
    :plain => "{@number}"
    :letter => "{@number}A"
    :fraction => "{@number}/2"
  }
}

fn Block.draft(self, street: Str) -> Draft {
  (from, to) = match @kind {
    :at => {
      typed = if @is_respelled { "0{@from.name().lower_ascii()}" } else { @from.name() }
      return Draft { lines: ["at {typed} {street}"], stops: [[@from.name()]] }
    }
    :odd => (2 * @from.number + 1, 2 * @to + 1)
    :even => (2 * @from.number, 2 * @to)
    :both => (Int(@from.number), Int(@to))
  }

  var stops = List<List<Text>>()
  for number in min(from, to)..=max(from, to) {
    if @kind is :both or number % 2 == from % 2 { stops.push(["{number}"]) }
  }

  if from > to { stops.reverse() }
  Draft { lines: ["{@kind.name} {from} to {to} {street}"], stops }
}

fn Draft.houses(self) -> List<Text> { @stops.flat_map(stop => stop) }

// Returns up to `count` different houses.
fn pick_from(houses: [Text], pick: u8, count: Int) -> List<Text> {
  var left = copy houses, picked = List<Text>()
  while picked.size < count and not left.is_empty() { picked.push(left.remove(pick % left.size)) }
  picked
}

// Leaves the stretch at least one house.
fn Draft.apply(edit self, oddity: Oddity) {
  houses = @houses()
  match oddity {
    :skip(pick, more) => @skip(pick_from(houses, pick, min(1 + more, houses.size - 1)))
    :add(house, second, is_after, pick) => {
      var added: List<Text> = [house.name()]
      if second is some(other) { _ = added.push_unique(other.name()) }
      @add(added.filter(name => not houses.has(name)), is_after, houses[pick % houses.size])
    }
    :together(pick, other, more) => {
      first = houses[pick % houses.size]
      alone = @stops.filter(stop => stop.size == 1 and not stop.has(first)).flat_map(stop => stop)
      @join(first, pick_from(alone, other, 1 + more))
    }
  }
}

fn Draft.skip(edit self, houses: [Text]) {
  if houses.is_empty() { return }
  @lines.push("skip {houses.join(", ")}")
  @stops = without(@stops, houses)
}

fn Draft.add(edit self, houses: [Text], is_after: Bool, neighbor: Text) {
  if houses.is_empty() { return }
  @lines.push("add {listed(houses)} {if is_after { "after" } else { "before" }} {neighbor}")
  added = houses.map(house => List.filled(1, house))
  @stops = @stops.flat_map(stop => {
    own = List.filled(1, stop)
    if not stop.has(neighbor) { own } else if is_after { own + added } else { added + own }
  })
}

fn Draft.join(edit self, first: Text, others: List<Text>) {
  if others.is_empty() { return }
  @lines.push("together {listed([first] + others)}")
  @stops = without(@stops, others).map(stop => if stop.has(first) { stop + others } else { stop })
}

// 1/2 needs a comma before it, or it could be the half of another house.
fn listed(houses: [Text]) -> Text { houses.join(" ").replace(" 1/2", ", 1/2") }

fn without(stops: [List<Text>], houses: [Text]) -> List<List<Text>> {
  stops.map(stop => stop.filter(house => not houses.has(house))).filter(stop => stop.size > 0)
}
