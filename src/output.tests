// Acts as the operator and the machine, who have only the written files to go by. The order that's
// expected is worked out here from the generated town, without the program's code.
import csv

type FewBins = Int where 2 <= it <= 5
type LowBin = Int where 1 <= it <= 4
type HouseCount = Int where 1 <= it <= 9
type Oddity = ordinary | skip_first | add_at_end | join_ends

data Block {
  starts_route: Bool,
  is_odd: Bool,
  is_backward: Bool,
  house_count: HouseCount,
  exception: Oddity,
}

// `stops` has the addresses at each stop of the town, in delivery order.
data Town { text: Text = "", stops: List<List<Text>> = [], route_of_stop: List<Int> = [] }

fn town_of(blocks: [Block]) -> Town {
  var town = Town {}, route = 0, blocks_in_route = 0
  for index, block in blocks {
    // Three blocks have at most 30 stops, which fit in 5 passes on the smallest machine.
    if index == 0 or block.starts_route or blocks_in_route == 3 {
      route += 1
      blocks_in_route = 0
      town.text.add("route {route}\n")
    }

    blocks_in_route += 1
    var houses =
      List.filled_by(block.house_count, at => "{2 * at + (if block.is_odd { 1 } else { 2 })}")
    if block.is_backward { houses.reverse() }
    first = copy houses[0]
    last = copy houses[houses.size - 1]
    town.text.add("{if block.is_odd { "odd" } else { "even" }} {first} to {last} Street {index}\n")

    var stops = houses.map(house => List.filled(1, "{house} Street {index}"))
    if block.exception is :add_at_end {
      town.text.add("add {last}A after {last}\n")
      stops.push(["{last}A Street {index}"])
    } else if block.exception is :skip_first and stops.size > 1 {
      town.text.add("skip {first}\n")
      _ = stops.remove(0)
    } else if block.exception is :join_ends and stops.size > 1 {
      town.text.add("together {first} {last}\n")
      _ = stops.pop()
      stops[0].push("{last} Street {index}")
    }

    town.route_of_stop.grow_by(stops.size, route)
    town.stops.append(stops)
  }

  town
}

fn number(text: Str) -> Int { text.to_int() else panic("not a number: {text}") }

fn contents(written: [File], name: Str) -> Text {
  written.first_where(file => file.name == name)?.text else panic("no file named {name}")
}

// Returns one column of a CSV file by address, in the file's order.
fn column(text: Str, name: Str) -> Map<Text, Int> {
  var values = Map<Text, Int>(), reader = csv.named_reader(text, ',')
  while reader.next() {
    address = "{reader.row[1]} {reader.row[0]}"
    expect not values.has(address)
    values[address] = number(reader.get(name) else panic("no column named {name}"))
  }

  values
}

// Follows one run's part of the instructions, and returns the letters as they come out.
fn operate(
  written: [File],
  section: Str,
  take letters: List<Text>,
  free_bins: [Int],
) -> List<Text> {
  var bin_of = Map<Text, Int>(), bins = Map<Int, List<Text>>()
  for line in section.lines() {
    if line.strip_prefix("  Load the table ") is some(name) {
      bin_of = column(contents(written, name), "bin")
      expect bin_of.all((_, bin) => free_bins.has(bin))
    } else if line.starts_with("  Feed ") {
      bins.clear()
      for letter in letters { bins.get_or_insert(bin_of[letter], []).push(letter) }
      letters.clear()
    } else if line.strip_prefix("  Empty these bins into trays, in this order: ") is some(list) {
      for item in list.split_text(", ") {
        (from, to) = item.cut_text(" to ")
        for bin in number(from)..=number(to else from) {
          expect free_bins.has(bin)
          if bins.swap_remove(bin) is some(stack) { letters.append(stack) }
        }
      }
    }
  }

  letters
}

test "following the written instructions sorts any mail, in the fewest passes" (
  first: Block,
  others: List<Block>,
  free_count: FewBins,
  reserved: Set<LowBin>,
  picks: List<u16>,
  seed: Int,
) {
  town = town_of([first] + others)
  bin_count = max(free_count + reserved.size, 4)
  free_bins =
    List.filled_by(bin_count, at => at + 1).filter(bin => not reserved.any(other => other == bin))
  var machine = "bins {bin_count}\npasses {if free_bins.size == 2 { 5 } else { 4 }}\n"
  for bin in reserved { machine.add("reserve {bin}\n") }
  written = files(Plan.from_text(machine + town.text), seed)

  addresses = town.stops.flat_map(stop => stop)
  run_of = column(contents(written, "addresses.csv"), "run")
  route_of = column(contents(written, "addresses.csv"), "route")
  expect run_of.keys() == addresses
  var stop_of = Map<Text, Int>()
  for at, stop in town.stops {
    for address in stop {
      stop_of[address] = at
      expect route_of[address] == town.route_of_stop[at]
    }
  }

  // Some addresses get no mail, and some get several letters.
  mail = picks.map(pick => addresses[Int(pick) % addresses.size])
  var delivered = List<Text>()
  for run, section in contents(written, "instructions.txt").split_text("\nRUN ").list() {
    if run == 0 { continue }
    delivered.append(
      operate(written, section, mail.filter(letter => run_of[letter] == run), free_bins)
    )

    place_of = column(contents(written, "run-{run}-deck.csv"), "place")
    cards = operate(written, section, place_of.keys(), free_bins)
    expect cards.sorted() == addresses.filter(address => run_of[address] == run).sorted()
    expect cards.map(card => stop_of[card]).is_sorted()
    expect cards.map(card => place_of[card]) == List.filled_by(cards.size, at => at + 1)

    stop_count = town.stops.count(stop => run_of[stop[0]] == run)
    pass_count = section.count("\nPass ")
    expect pass_count == 1 or Int(free_bins.size).pow(pass_count - 1) < stop_count
  }

  expect delivered == mail.sorted_by(letter => stop_of[letter])
}
