// Acts as the operator and the machine, who have only the written files to go by. The order that's
// expected is worked out here from the generated town, without the program's code.
import csv
import ./towns { Block, Town }

type FewBins = Int where 2 <= it <= 5
type LowBin = Int where 1 <= it <= 4
type SparePasses = Int where 0 <= it <= 4
type Spread = Int where 1 <= it <= 4

fn number(text: Str) -> Int { text.to_int() else panic("not a number: {text}") }

fn contents(written: [File], name: Str) -> Text {
  written.first_where(file => file.name == name)?.text else panic("no file named {name}")
}

// Returns one column of a CSV file by address, in the file's order.
fn column(text: Str, name: Str) -> Map<Text, Int> {
  var values = Map<Text, Int>(), reader = csv.named_reader(text, ',')
  while reader.next() {
    address = "{reader.row[1]} {reader.row[0]}"
    expect not values.has(address)
    values[address] = number(reader.get(name) else panic("no column named {name}"))
  }

  values
}

// What came out of one bin.
data Stack { bin: Int, letters: List<Text> }

// Follows one run's part of the instructions with the mail for its first pass, and returns the
// stacks that each pass leaves, in the order in which they're emptied.
fn operate(written: [File], section: Str, mail: [Text], free_bins: [Int]) -> List<List<Stack>> {
  var bin_of = Map<Text, Int>(), bins = Map<Int, List<Text>>(), passes = List<List<Stack>>()
  for line in section.lines() {
    if line.strip_prefix("  Load the table ") is some(name) {
      bin_of = column(contents(written, name), "bin")
      expect bin_of.all((_, bin) => free_bins.has(bin))
    } else if line.strip_prefix("  Feed ") is some(feed) {
      var letters = copy mail
      if not passes.is_empty() {
        expect feed == "the trays from pass {passes.size}, in the order in which you emptied them."
        letters = last_out(passes)
      }

      for letter in letters { bins.get_or_insert(bin_of[letter], []).push(letter) }
    } else if line.strip_prefix("  Empty these bins into trays, in this order: ") is some(list) {
      emptied = bins_in(list)
      expect emptied.all(bin => free_bins.has(bin))
      passes.push(emptied.map(bin => Stack { bin, letters: bins.swap_remove(bin) else [] }))
      expect bins.is_empty()
    }
  }

  passes
}

fn last_out(passes: [List<Stack>]) -> List<Text> {
  passes[passes.size - 1].flat_map(stack => stack.letters)
}

fn bins_in(list: Str) -> List<Int> {
  var bins = List<Int>()
  for item in list.split_text(", ") {
    (from, to) = item.cut_text(" to ")
    for bin in number(from)..=number(to else from) { bins.push(bin) }
  }

  bins
}

// A town, and the files that were written for it. `stop_of` is an index in the town's stops.
data Office {
  town: Town,
  free_bins: List<Int>,
  max_passes: Int,
  written: List<File>,
  stop_of: Map<Text, Int>,
  run_of: Map<Text, Int>,
}

data Setup {
  first: Block,
  others: List<Block>,
  free_count: FewBins,
  reserved: Set<LowBin>,
  spare_passes: SparePasses,
  spread: Spread,
  seed: Int,
}

fn Office.new(setup: Setup, own_bins: Bool = false) -> Office {
  town = towns.town_of([setup.first] + setup.others)
  bin_count = max(setup.free_count + setup.reserved.size, 4)
  free_bins = List
    .filled_by(bin_count, at => at + 1)
    .filter(bin => not setup.reserved.any(other => other == bin))
  max_passes = town.least_passes(free_bins.size) + setup.spare_passes
  var machine = "bins {bin_count}\npasses {max_passes}\nspread {setup.spread}\n"
  var stop_of = Map<Text, Int>()
  if own_bins { machine.add("own bins\n") }
  for bin in setup.reserved { machine.add("reserve {bin}\n") }
  for at, stop in town.stops {
    for address in stop.addresses { stop_of[address] = at }
  }

  written = files(Plan.from_text(town.plan_text(machine)), setup.seed)
  run_of = column(contents(written, "addresses.csv"), "run")
  Office { town, free_bins, max_passes, written, stop_of, run_of }
}

// Returns each run's part of the instructions.
fn Office.sections(self) -> List<Text> {
  contents(@written, "instructions.txt").split_text("\nRUN ").map(part => copy part)[1..]
}

fn Office.addresses_of(self, run: Int) -> List<Text> {
  @town.addresses().filter(address => @run_of[address] == run)
}

// What a separation left in one bin, and what the instructions say of it.
data Pile { separation: Int, bin: Int, runs: Text, destination: Text, letters: List<Text> }

// Returns what follows these words, on the first line that begins with them.
fn after(section: Str, words: Str) -> Text {
  section.lines().filter_map(line => line.strip_prefix(words)).first() else panic("no {words}")
}

// Follows the separations' part of the instructions.
fn Office.separate(self, mail: [Text]) -> List<Pile> {
  opening = contents(@written, "instructions.txt").cut_text("\nRUN ").0
  var piles = List<Pile>()
  for separation, section in opening.split_text("\nSEPARATION ").list() {
    if separation == 0 { continue }
    expect section.starts_with("{separation}: ")
    bin_of = column(contents(@written, after(section, "  Load the table ")), "bin")
    expect bin_of.all((_, bin) => @free_bins.has(bin))

    feed = after(section, "  Feed ")
    expect (feed == "all of the town's mail, in any order.") == (separation == 1)
    letters = if separation == 1 {
      copy mail
    } else {
      fetch(piles, feed, "separation {separation}")
    }

    var bins = Map<Int, List<Text>>()
    for letter in letters { bins.get_or_insert(bin_of[letter], []).push(letter) }

    for line in section.lines().filter_map(line => line.strip_prefix("    Bin ")) {
      (digits, some(rest)) = line.cut_text(" (") else panic("no runs in {line}")
      (runs, some(destination)) = rest.cut_text(") goes to ") else panic("no pass in {line}")
      bin = number(digits)
      piles.push(Pile {
        separation,
        bin,
        runs,
        destination: destination.trim_suffix("."),
        letters: bins.swap_remove(bin) else [],
      })
    }

    expect bins.is_empty()
  }

  piles
}

// Returns the letters that a pass is told to take, which have to be those that were kept for it.
fn fetch(piles: [Pile], feed: Str, pass: Str) -> List<Text> {
  named = feed.strip_prefix("the trays from separation ") else panic("no separation in {feed}")
  (separation, some(list)) = named.trim_suffix(".").cut_text(", bin") else panic("no bin in {feed}")
  kept = piles.filter(pile => pile.destination == pass)
  expect kept.all(pile => pile.separation == number(separation))
  expect kept.map(pile => pile.bin) == bins_in(list.trim_prefix("s").trim())
  kept.flat_map(pile => pile.letters)
}

// Follows all of the instructions, and returns the mail as it leaves, run after run.
fn Office.sort(self, mail: [Text]) -> List<Text> {
  piles = @separate(mail)
  var sorted = List<Text>()
  for index, section in @sections() {
    feed = after(section, "  Feed ")
    expect (feed == "this run's mail, in any order.") == piles.is_empty()
    fed = if piles.is_empty() { copy mail } else { fetch(piles, feed, "run {index + 1}, pass 1") }
    sorted.append(last_out(operate(@written, section, fed, @free_bins)))
  }

  sorted
}

// Some addresses get no mail, and some get several letters.
fn Office.expect_sorted(self, picks: [u16]) {
  addresses = @town.addresses()
  mail = picks.map(pick => addresses[Int(pick) % addresses.size])
  expect @sort(mail) == mail.sorted_by(letter => @stop_of[letter])
}

test "following the written instructions sorts any mail, in the fewest passes" (
  setup: Setup,
  picks: List<u16>,
) {
  office = Office(setup, own_bins: each(false, true))
  office.expect_sorted(picks)

  Office { town, free_bins, max_passes, written, stop_of, run_of } = office
  addresses = town.addresses()
  route_of = column(contents(written, "addresses.csv"), "route")
  number_of = column(contents(written, "addresses.csv"), "stop")
  expect run_of.keys() == addresses
  for stop in town.stops {
    for address in stop.addresses {
      expect route_of[address] == stop.route and number_of[address] == stop.number
    }
  }

  for run, section in contents(written, "instructions.txt").split_text("\nRUN ").list() {
    if run == 0 { continue }
    deck = contents(written, "run-{run}-deck.csv")
    expect column(deck, "route").all((card, route) => route == route_of[card])
    expect column(deck, "stop").all((card, stop) => stop == number_of[card])
    place_of = column(deck, "place")
    cards = last_out(operate(written, section, place_of.keys(), free_bins))
    expect cards.sorted() == addresses.filter(address => run_of[address] == run).sorted()
    expect cards.map(card => stop_of[card]).is_sorted()
    expect cards.map(card => place_of[card]) == List.filled_by(cards.size, at => at + 1)

    stop_count = town.stops.count(stop => run_of[stop.addresses[0]] == run)
    pass_count = section.count("\nPass ")
    expect pass_count <= max_passes
    expect pass_count == 1 or Int(free_bins.size).pow(pass_count - 1) < stop_count
    expect section.starts_with("{run}: {stop_count.with_commas()} stop")
      and section.contains("feed run-{run}-deck.csv")
  }
}

// The same stretches in as many runs as they can make, since most setups have only a few.
fn Setup.crowded(self) -> Setup {
  Setup {
    ..self,
    others: @others.map(block => Block { ..block, starts_route: true }),
    spare_passes: 0,
  }
}

test "the separations divide any mail among many runs, in the fewest steps" (
  setup: Setup,
  picks: List<u16>,
) {
  office = Office(setup.crowded())
  office.expect_sorted(picks)

  addresses = office.town.addresses()
  piles = office.separate(addresses)
  var depth = 0
  while Int(office.free_bins.size).pow(depth) < office.sections().size { depth += 1 }
  expect addresses.all(address => piles.count(pile => pile.letters.has(address)) <= depth)

  // With a letter for every address, each bin has the runs that it's said to, and each table has
  // just the addresses that reach it.
  for pile in piles {
    runs = Set.of(pile.letters.map(letter => office.run_of[letter])).keys()
    expect pile.runs
      == if runs.size == 1 {
        "run {runs[0]}"
      } else {
        "runs {runs[0]} to {runs[0] + runs.size - 1}"
      }
  }

  for own in piles.chunks_by(pile => pile.separation) {
    table = column(contents(office.written, "separation-{own[0].separation}.csv"), "bin")
    expect table.keys() == addresses.filter(address => own.any(pile => pile.letters.has(address)))
  }
}

test "the town's deck has every address, and comes out with its places in order" (setup: Setup) {
  office = Office(setup.crowded())
  has_deck = office.written.any(file => file.name == "town-deck.csv")
  expect has_deck == (office.sections().size > 1)
  expect contents(office.written, "instructions.txt").contains("town-deck.csv") == has_deck
  if not has_deck { return }

  deck = contents(office.written, "town-deck.csv")
  for name in ["run", "route", "stop"] {
    expect column(deck, name) == column(contents(office.written, "addresses.csv"), name)
  }

  place_of = column(deck, "place")
  expect not place_of.values().is_sorted()
  expect office.sort(place_of.keys()).map(card => place_of[card])
    == List.filled_by(place_of.size, at => at + 1)
}

test "spread changes nothing but the separations, and so nothing in a plan with one run" (
  setup: Setup,
) {
  (spread, plain) = (Office(setup), Office(Setup { ..setup, spread: 1 }))
  expect spread.written.map(file => file.name) == plain.written.map(file => file.name)
  for at, file in spread.written {
    may_differ =
      file.name.starts_with("separation-") or file.name is "instructions.txt" | "labels.html"
    expect file == plain.written[at] or (may_differ and plain.sections().size > 1)
  }
}

// One route's mail from one bin of the last pass.
data FilledTray { bin: Int, route: Int, starts_bin: Bool, stops: Text, addresses: Text }

// Splits each stack where the route changes, and notes what's really in each part.
fn Office.fill_trays(self, stacks: [Stack]) -> List<FilledTray> {
  var trays = List<FilledTray>()
  for stack in stacks {
    stops = stack.letters.map(letter => @town.stops[@stop_of[letter]])
    for at, part in stops.chunks_by(stop => stop.route) {
      (first, last) = (part[0], part[part.size - 1])
      is_one = first == last
      trays.push(FilledTray {
        bin: stack.bin,
        route: first.route,
        starts_bin: at == 0,
        stops: if is_one { "stop {first.number}" } else { "stops {first.number} to {last.number}" },
        addresses: if is_one {
          first.addresses[0]
        } else {
          "{first.addresses[0]} to {last.addresses[0]}"
        },
      })
    }
  }

  trays
}

// Returns a tray's place among its route's, such as "2 of 3".
fn turn(trays: [FilledTray], at: Int) -> Text {
  route = trays[at].route
  "{trays[..=at].count(tray => tray.route == route)} of {trays.count(tray => tray.route == route)}"
}

// Returns the words on each label of the page.
fn labels_on(page: Str) -> List<Text> {
  page.split_text("<div").list()[1..].map(label => {
    pieces = label.cut_text("</div>").0.split('<').map(piece => copy piece.cut('>').1 else "")
    squeezed(pieces.join("").replace("&#39;", "'"))
  })
}

fn squeezed(text: Str) -> Text { text.words().list().join(" ") }

test "the labels and the list of trays say what each bin holds, and shared bins are announced" (
  setup: Setup,
) {
  office =
    Office(if each(false, true) { setup.crowded() } else { setup }, own_bins: each(false, true))
  var labels = office.separate(office.town.addresses()).map(pile => {
    source = "Separation {pile.separation}, bin {pile.bin}"
    "{source} Mail for {pile.runs} Feed into {pile.destination}. Not for delivery."
  })

  for index, section in office.sections() {
    run = index + 1

    // With a letter for every address, a bin that stays empty shouldn't be listed.
    passes = operate(office.written, section, office.addresses_of(run).reversed(), office.free_bins)
    expect passes.all(stacks => stacks.all(stack => not stack.letters.is_empty()))
    for pass in 1..passes.size {
      stacks = passes[pass - 1]
      for at, stack in stacks {
        reload = "Reload {at + 1} of {stacks.size} Feed into pass {pass + 1}. Not for delivery."
        labels.push("Run {run}, pass {pass}, bin {stack.bin} {reload}")
      }
    }

    trays = office.fill_trays(passes[passes.size - 1])
    var rows = List<Text>(), splits = List<Text>()
    for at, tray in trays {
      (place, holds) = (turn(trays, at), "{tray.stops} {tray.addresses}")
      source = "Run {run}, pass {passes.size}, bin {tray.bin}"
      labels.push("{source} Route {tray.route} Tray {place}, {holds}")
      rows.push("Bin {tray.bin} Route {tray.route}, tray {place} {holds}")
      if not tray.starts_bin {
        splits.push("Bin {tray.bin} is shared. Start a new tray where route {tray.route} begins.")
      }
    }

    listed = section.cut_text("The mail is now in delivery order:\n").1 else ""
    expect listed.trim().lines().map(line => squeezed(line)) == rows + splits
  }

  expect labels_on(contents(office.written, "labels.html")) == labels
}

test "the instructions name the reserved bins, and say when mail has to be separated" (
  setup: Setup,
) {
  office = Office(setup)
  lines = contents(office.written, "instructions.txt").lines()
  reserved = lines.filter_map(line => line.strip_prefix("Reserved bins, which no table uses: "))
  expect reserved.flat_map(list => bins_in(list)) == setup.reserved.map(bin => Int(bin)).sorted()

  run_count = Set.of(office.run_of.values()).size
  expect office.sections().size == run_count
  expect lines.any(line => line.starts_with("First separate the mail into its {run_count} runs,"))
    == (run_count > 1)
  expect not lines.any(line => line.contains("addresses.csv"))
}

// True if some bin of a last pass gets mail for two routes.
fn Office.shares_a_bin(self) -> Bool {
  for index, section in @sections() {
    passes = operate(@written, section, @addresses_of(index + 1), @free_bins)
    if @fill_trays(passes[passes.size - 1]).any(tray => not tray.starts_bin) { return true }
  }

  false
}

test "own bins leaves no bin shared, and changes the files only if one was" (setup: Setup) {
  chosen = if each(false, true) { setup.crowded() } else { setup }
  (own, plain) = (Office(chosen, own_bins: true), Office(chosen))
  expect not own.shares_a_bin()
  expect not contents(own.written, "instructions.txt").contains("is shared")
  expect (own.written != plain.written) == plain.shares_a_bin()
}
