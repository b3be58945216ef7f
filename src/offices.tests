// A post office for the tests. Its operator and its machine have only the written files to go by.
// The order that's expected comes from the generated town, without the program's code.
import csv
import ./output { File }
import ./plan { Plan }
import ./towns { Block, Town }

pub type FewBins = Int where 2 <= it <= 5
pub type LowBin = Int where 1 <= it <= 4
pub type SparePasses = Int where 0 <= it <= 4
pub type Spread = Int where 1 <= it <= 4

pub data Setup {
  first: Block,
  others: List<Block>,
  free_count: FewBins,
  reserved: Set<LowBin>,
  spare_passes: SparePasses,
  spread: Spread,
  seed: Int,
}

// The same stretches in as many runs as they can make, since most setups have only a few.
pub fn Setup.crowded(self) -> Setup {
  Setup {
    ..self,
    others: @others.map(block => Block { ..block, starts_route: true }),
    spare_passes: 0,
  }
}

// A town, and the files that were written for it. `stop_of` is an index in the town's stops.
pub data Office {
  town: Town,
  free_bins: List<Int>,
  max_passes: Int,
  written: List<File>,
  stop_of: Map<Text, Int>,
  run_of: Map<Text, Int>,
}

pub fn Office.new(setup: Setup, own_bins: Bool = false) -> Office {
  town = towns.town_of([setup.first] + setup.others)
  bin_count = max(setup.free_count + setup.reserved.size, 4)
  free_bins = List
    .filled_by(bin_count, at => at + 1)
    .filter(bin => not setup.reserved.any(other => other == bin))
  max_passes = town.least_passes(free_bins.size) + setup.spare_passes
  var machine = "bins {bin_count}\npasses {max_passes}\nspread {setup.spread}\n"
  var stop_of = Map<Text, Int>()
  if own_bins { machine.add("own bins\n") }
  for bin in setup.reserved { machine.add("reserve {bin}\n") }
  for at, stop in town.stops {
    for address in stop.addresses { stop_of[address] = at }
  }

  written = output.files(Plan.from_text(town.plan_text(machine)), setup.seed)
  run_of = column(contents(written, "addresses.csv"), "run")
  Office { town, free_bins, max_passes, written, stop_of, run_of }
}

fn contents(written: [File], name: Str) -> Text {
  written.first_where(file => file.name == name)?.text else panic("no file named {name}")
}

pub fn Office.file(self, name: Str) -> Text { contents(@written, name) }

// Returns one column of a CSV file by address, in the file's order.
pub fn column(text: Str, name: Str) -> Map<Text, Int> {
  var values = Map<Text, Int>(), reader = csv.named_reader(text, ',')
  while reader.next() {
    address = "{reader.row[1]} {reader.row[0]}"
    expect not values.has(address)
    values[address] = number(reader.get(name) else panic("no column named {name}"))
  }

  values
}

fn number(text: Str) -> Int { text.to_int() else panic("not a number: {text}") }

pub fn Office.addresses_of(self, run: Int) -> List<Text> {
  @town.addresses().filter(address => @run_of[address] == run)
}

// Returns each run's part of the instructions.
pub fn Office.sections(self) -> List<Text> {
  @file("instructions.txt").split_text("\nRUN ").map(part => copy part)[1..]
}

// Returns what follows these words, on the first line that begins with them.
fn after(section: Str, words: Str) -> Text {
  section.lines().filter_map(line => line.strip_prefix(words)).first() else panic("no {words}")
}

pub fn bins_in(list: Str) -> List<Int> {
  var bins = List<Int>()
  for item in list.split_text(", ") {
    (from, to) = item.cut_text(" to ")
    for bin in number(from)..=number(to else from) { bins.push(bin) }
  }

  bins
}

// What a separation left in one bin, and what the instructions say of it.
pub data Pile { separation: Int, bin: Int, runs: Text, destination: Text, letters: List<Text> }

// Follows the separations' part of the instructions.
pub fn Office.separate(self, mail: [Text]) -> List<Pile> {
  opening = @file("instructions.txt").cut_text("\nRUN ").0
  var piles = List<Pile>()
  for separation, section in opening.split_text("\nSEPARATION ").list() {
    if separation == 0 { continue }
    expect section.starts_with("{separation}: ")
    bin_of = column(@file(after(section, "  Load the table ")), "bin")
    expect bin_of.all((_, bin) => @free_bins.has(bin))

    feed = after(section, "  Feed ")
    expect (feed == "all of the town's mail, in any order.") == (separation == 1)
    letters = if separation == 1 {
      copy mail
    } else {
      fetch(piles, feed, "separation {separation}")
    }

    var bins = Map<Int, List<Text>>()
    for letter in letters { bins.get_or_insert(bin_of[letter], []).push(letter) }

    for line in section.lines().filter_map(line => line.strip_prefix("    Bin ")) {
      (digits, some(rest)) = line.cut_text(" (") else panic("no runs in {line}")
      (runs, some(destination)) = rest.cut_text(") goes to ") else panic("no pass in {line}")
      bin = number(digits)
      piles.push(Pile {
        separation,
        bin,
        runs,
        destination: destination.trim_suffix("."),
        letters: bins.swap_remove(bin) else [],
      })
    }

    expect bins.is_empty()
  }

  piles
}

// Returns the letters that a pass is told to take, which have to be those that were kept for it.
fn fetch(piles: [Pile], feed: Str, pass: Str) -> List<Text> {
  named = feed.strip_prefix("the trays from separation ") else panic("no separation in {feed}")
  (separation, some(list)) = named.trim_suffix(".").cut_text(", bin") else panic("no bin in {feed}")
  kept = piles.filter(pile => pile.destination == pass)
  expect kept.all(pile => pile.separation == number(separation))
  expect kept.map(pile => pile.bin) == bins_in(list.trim_prefix("s").trim())
  kept.flat_map(pile => pile.letters)
}

// What came out of one bin.
pub data Stack { bin: Int, letters: List<Text> }

// Follows one run's part of the instructions with the mail for its first pass, and returns the
// stacks that each pass leaves, in the order in which they're emptied.
pub fn Office.operate(self, section: Str, mail: [Text]) -> List<List<Stack>> {
  var bin_of = Map<Text, Int>(), bins = Map<Int, List<Text>>(), passes = List<List<Stack>>()
  for line in section.lines() {
    if line.strip_prefix("  Load the table ") is some(name) {
      bin_of = column(@file(name), "bin")
      expect bin_of.all((_, bin) => @free_bins.has(bin))
    } else if line.strip_prefix("  Feed ") is some(feed) {
      var letters = copy mail
      if not passes.is_empty() {
        expect feed == "the trays from pass {passes.size}, in the order in which you emptied them."
        letters = last_out(passes)
      }

      for letter in letters { bins.get_or_insert(bin_of[letter], []).push(letter) }
    } else if line.strip_prefix("  Empty these bins into trays, in this order: ") is some(list) {
      emptied = bins_in(list)
      expect emptied.all(bin => @free_bins.has(bin))
      passes.push(emptied.map(bin => Stack { bin, letters: bins.swap_remove(bin) else [] }))
      expect bins.is_empty()
    }
  }

  passes
}

pub fn last_out(passes: [List<Stack>]) -> List<Text> {
  passes[passes.size - 1].flat_map(stack => stack.letters)
}

// Follows all of the instructions, and returns the mail as it leaves, run after run.
pub fn Office.sort(self, mail: [Text]) -> List<Text> {
  piles = @separate(mail)
  var sorted = List<Text>()
  for index, section in @sections() {
    feed = after(section, "  Feed ")
    expect (feed == "this run's mail, in any order.") == piles.is_empty()
    fed = if piles.is_empty() { copy mail } else { fetch(piles, feed, "run {index + 1}, pass 1") }
    sorted.append(last_out(@operate(section, fed)))
  }

  sorted
}

// Some addresses get no mail, and some get several letters.
pub fn Office.expect_sorted(self, picks: [u16]) {
  addresses = @town.addresses()
  mail = picks.map(pick => addresses[Int(pick) % addresses.size])
  expect @sort(mail) == mail.sorted_by(letter => @stop_of[letter])
}

// One route's mail from one bin of the last pass.
pub data FilledTray { bin: Int, route: Int, starts_bin: Bool, stops: Text, addresses: Text }

// Splits each stack where the route changes, and notes what's really in each part.
pub fn Office.fill_trays(self, stacks: [Stack]) -> List<FilledTray> {
  var trays = List<FilledTray>()
  for stack in stacks {
    stops = stack.letters.map(letter => @town.stops[@stop_of[letter]])
    for at, part in stops.chunks_by(stop => stop.route) {
      (first, last) = (part[0], part[part.size - 1])
      is_one = first == last
      trays.push(FilledTray {
        bin: stack.bin,
        route: first.route,
        starts_bin: at == 0,
        stops: if is_one { "stop {first.number}" } else { "stops {first.number} to {last.number}" },
        addresses: if is_one {
          first.addresses[0]
        } else {
          "{first.addresses[0]} to {last.addresses[0]}"
        },
      })
    }
  }

  trays
}

// True if some bin of a last pass gets mail for two routes.
pub fn Office.shares_a_bin(self) -> Bool {
  for index, section in @sections() {
    passes = @operate(section, @addresses_of(index + 1))
    if @fill_trays(passes[passes.size - 1]).any(tray => not tray.starts_bin) { return true }
  }

  false
}
