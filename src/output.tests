// Acts as the operator and the machine, who have only the written files to go by. The order that's
// expected is worked out here from the generated town, without the program's code.
import csv
import ./towns { Block }

type FewBins = Int where 2 <= it <= 5
type LowBin = Int where 1 <= it <= 4
type SparePasses = Int where 0 <= it <= 4

fn number(text: Str) -> Int { text.to_int() else panic("not a number: {text}") }

fn contents(written: [File], name: Str) -> Text {
  written.first_where(file => file.name == name)?.text else panic("no file named {name}")
}

// Returns one column of a CSV file by address, in the file's order.
fn column(text: Str, name: Str) -> Map<Text, Int> {
  var values = Map<Text, Int>(), reader = csv.named_reader(text, ',')
  while reader.next() {
    address = "{reader.row[1]} {reader.row[0]}"
    expect not values.has(address)
    values[address] = number(reader.get(name) else panic("no column named {name}"))
  }

  values
}

// Follows one run's part of the instructions, and returns the letters as they come out.
fn operate(
  written: [File],
  section: Str,
  take letters: List<Text>,
  free_bins: [Int],
) -> List<Text> {
  var bin_of = Map<Text, Int>(), bins = Map<Int, List<Text>>()
  for line in section.lines() {
    if line.strip_prefix("  Load the table ") is some(name) {
      bin_of = column(contents(written, name), "bin")
      expect bin_of.all((_, bin) => free_bins.has(bin))
    } else if line.starts_with("  Feed ") {
      bins.clear()
      for letter in letters { bins.get_or_insert(bin_of[letter], []).push(letter) }
      letters.clear()
    } else if line.strip_prefix("  Empty these bins into trays, in this order: ") is some(list) {
      for item in list.split_text(", ") {
        (from, to) = item.cut_text(" to ")
        for bin in number(from)..=number(to else from) {
          expect free_bins.has(bin)
          if bins.swap_remove(bin) is some(stack) { letters.append(stack) }
        }
      }
    }
  }

  letters
}

test "following the written instructions sorts any mail, in the fewest passes" (
  first: Block,
  others: List<Block>,
  free_count: FewBins,
  reserved: Set<LowBin>,
  spare_passes: SparePasses,
  picks: List<u16>,
  seed: Int,
) {
  town = towns.town_of([first] + others)
  bin_count = max(free_count + reserved.size, 4)
  free_bins =
    List.filled_by(bin_count, at => at + 1).filter(bin => not reserved.any(other => other == bin))
  max_passes = town.least_passes(free_bins.size) + spare_passes
  var machine = "bins {bin_count}\npasses {max_passes}\n"
  for bin in reserved { machine.add("reserve {bin}\n") }
  written = files(Plan.from_text(town.plan_text(machine)), seed)

  addresses = town.addresses()
  run_of = column(contents(written, "addresses.csv"), "run")
  route_of = column(contents(written, "addresses.csv"), "route")
  number_of = column(contents(written, "addresses.csv"), "stop")
  expect run_of.keys() == addresses
  var stop_of = Map<Text, Int>()
  for at, stop in town.stops {
    for address in stop.addresses {
      stop_of[address] = at
      expect route_of[address] == stop.route and number_of[address] == stop.number
    }
  }

  // Some addresses get no mail, and some get several letters.
  mail = picks.map(pick => addresses[Int(pick) % addresses.size])
  var delivered = List<Text>()
  for run, section in contents(written, "instructions.txt").split_text("\nRUN ").list() {
    if run == 0 { continue }
    delivered.append(
      operate(written, section, mail.filter(letter => run_of[letter] == run), free_bins)
    )

    deck = contents(written, "run-{run}-deck.csv")
    expect column(deck, "route").all((card, route) => route == route_of[card])
    expect column(deck, "stop").all((card, stop) => stop == number_of[card])
    place_of = column(deck, "place")
    cards = operate(written, section, place_of.keys(), free_bins)
    expect cards.sorted() == addresses.filter(address => run_of[address] == run).sorted()
    expect cards.map(card => stop_of[card]).is_sorted()
    expect cards.map(card => place_of[card]) == List.filled_by(cards.size, at => at + 1)

    stop_count = town.stops.count(stop => run_of[stop.addresses[0]] == run)
    pass_count = section.count("\nPass ")
    expect pass_count <= max_passes
    expect pass_count == 1 or Int(free_bins.size).pow(pass_count - 1) < stop_count
  }

  expect delivered == mail.sorted_by(letter => stop_of[letter])
}
