// Checks the files that are written for generated towns, by having an Office follow them.
import ./offices { FilledTray, Office, Setup, bins_in, column, last_out }

test "following the written instructions sorts any mail" (setup: Setup, picks: List<u16>) {
  Office(setup, own_bins: each(false, true)).expect_sorted(picks)
}

test "each run takes the fewest passes for its stops, and no more than are allowed" (setup: Setup) {
  office = Office(setup, own_bins: each(false, true))
  for index, section in office.sections() {
    run = index + 1
    stop_count = office.town.stops.count(stop => office.run_of[stop.addresses[0]] == run)
    pass_count = section.count("\nPass ")
    expect pass_count <= office.max_passes
    expect pass_count == 1 or Int(office.free_bins.size).pow(pass_count - 1) < stop_count
    expect section.starts_with("{run}: {stop_count.with_commas()} stop")
  }
}

test "the separations divide any mail among many runs, in the fewest steps" (
  setup: Setup,
  picks: List<u16>,
) {
  office = Office(setup.crowded())
  office.expect_sorted(picks)

  addresses = office.town.addresses()
  piles = office.separate(addresses)
  var depth = 0
  while Int(office.free_bins.size).pow(depth) < office.sections().size { depth += 1 }
  expect addresses.all(address => piles.count(pile => pile.letters.has(address)) <= depth)

  // With a letter for every address, each bin has the runs that it's said to, and each table has
  // just the addresses that reach it.
  for pile in piles {
    runs = Set.of(pile.letters.map(letter => office.run_of[letter])).keys()
    expect pile.runs
      == if runs.size == 1 {
        "run {runs[0]}"
      } else {
        "runs {runs[0]} to {runs[0] + runs.size - 1}"
      }
  }

  for own in piles.chunks_by(pile => pile.separation) {
    table = column(office.file("separation-{own[0].separation}.csv"), "bin")
    expect table.keys() == addresses.filter(address => own.any(pile => pile.letters.has(address)))
  }
}

test "addresses.csv has every address in delivery order, with its route and stop" (setup: Setup) {
  office = Office(setup, own_bins: each(false, true))
  listed = office.file("addresses.csv")
  (route_of, number_of) = (column(listed, "route"), column(listed, "stop"))
  expect column(listed, "run").keys() == office.town.addresses()
  for stop in office.town.stops {
    for address in stop.addresses {
      expect route_of[address] == stop.route and number_of[address] == stop.number
    }
  }
}

test "a run's deck has its addresses, and comes out with its places in order" (setup: Setup) {
  office = Office(setup, own_bins: each(false, true))
  listed = office.file("addresses.csv")
  (route_of, number_of) = (column(listed, "route"), column(listed, "stop"))
  for index, section in office.sections() {
    name = "run-{index + 1}-deck.csv"
    expect section.contains("feed {name}")

    deck = office.file(name)
    expect column(deck, "route").all((card, route) => route == route_of[card])
    expect column(deck, "stop").all((card, stop) => stop == number_of[card])

    place_of = column(deck, "place")
    cards = last_out(office.operate(section, place_of.keys()))
    expect cards.sorted() == office.addresses_of(index + 1).sorted()
    expect cards.map(card => office.stop_of[card]).is_sorted()
    expect cards.map(card => place_of[card]) == List.filled_by(cards.size, at => at + 1)
  }
}

test "the town's deck has every address, and comes out with its places in order" (setup: Setup) {
  office = Office(setup.crowded())
  has_deck = office.written.any(file => file.name == "town-deck.csv")
  expect has_deck == (office.sections().size > 1)
  expect office.file("instructions.txt").contains("town-deck.csv") == has_deck
  if not has_deck { return }

  deck = office.file("town-deck.csv")
  for name in ["run", "route", "stop"] {
    expect column(deck, name) == column(office.file("addresses.csv"), name)
  }

  place_of = column(deck, "place")
  expect not place_of.values().is_sorted()
  expect office.sort(place_of.keys()).map(card => place_of[card])
    == List.filled_by(place_of.size, at => at + 1)
}

test "spread changes nothing but the separations, and so nothing in a plan with one run" (
  setup: Setup,
) {
  (spread, plain) = (Office(setup), Office(Setup { ..setup, spread: 1 }))
  expect spread.written.map(file => file.name) == plain.written.map(file => file.name)
  for at, file in spread.written {
    may_differ =
      file.name.starts_with("separation-") or file.name is "instructions.txt" | "labels.html"
    expect file == plain.written[at] or (may_differ and plain.sections().size > 1)
  }
}

// Returns a tray's place among its route's, such as "2 of 3".
fn turn(trays: [FilledTray], at: Int) -> Text {
  route = trays[at].route
  "{trays[..=at].count(tray => tray.route == route)} of {trays.count(tray => tray.route == route)}"
}

// Returns the words on each label of the page.
fn labels_on(page: Str) -> List<Text> {
  page.split_text("<div").list()[1..].map(label => {
    pieces = label.cut_text("</div>").0.split('<').map(piece => copy piece.cut('>').1 else "")
    squeezed(pieces.join("").replace("&#39;", "'"))
  })
}

fn squeezed(text: Str) -> Text { text.words().list().join(" ") }

test "the labels and the list of trays say what each bin holds, and shared bins are announced" (
  setup: Setup,
) {
  office =
    Office(if each(false, true) { setup.crowded() } else { setup }, own_bins: each(false, true))
  var labels = office.separate(office.town.addresses()).map(pile => {
    source = "Separation {pile.separation}, bin {pile.bin}"
    "{source} Mail for {pile.runs} Feed into {pile.destination}. Not for delivery."
  })

  for index, section in office.sections() {
    run = index + 1

    // With a letter for every address, a bin that stays empty shouldn't be listed.
    passes = office.operate(section, office.addresses_of(run).reversed())
    expect passes.all(stacks => stacks.all(stack => not stack.letters.is_empty()))
    for pass in 1..passes.size {
      stacks = passes[pass - 1]
      for at, stack in stacks {
        reload = "Reload {at + 1} of {stacks.size} Feed into pass {pass + 1}. Not for delivery."
        labels.push("Run {run}, pass {pass}, bin {stack.bin} {reload}")
      }
    }

    trays = office.fill_trays(passes[passes.size - 1])
    var rows = List<Text>(), splits = List<Text>()
    for at, tray in trays {
      (place, holds) = (turn(trays, at), "{tray.stops} {tray.addresses}")
      source = "Run {run}, pass {passes.size}, bin {tray.bin}"
      labels.push("{source} Route {tray.route} Tray {place}, {holds}")
      rows.push("Bin {tray.bin} Route {tray.route}, tray {place} {holds}")
      if not tray.starts_bin {
        splits.push("Bin {tray.bin} is shared. Start a new tray where route {tray.route} begins.")
      }
    }

    listed = section.cut_text("The mail is now in delivery order:\n").1 else ""
    expect listed.trim().lines().map(line => squeezed(line)) == rows + splits
  }

  expect labels_on(office.file("labels.html")) == labels
}

test "the instructions name the reserved bins, and say when mail has to be separated" (
  setup: Setup,
) {
  office = Office(setup)
  lines = office.file("instructions.txt").lines()
  reserved = lines.filter_map(line => line.strip_prefix("Reserved bins, which no table uses: "))
  expect reserved.flat_map(list => bins_in(list)) == setup.reserved.map(bin => Int(bin)).sorted()

  run_count = Set.of(office.run_of.values()).size
  expect office.sections().size == run_count
  expect lines.any(line => line.starts_with("First separate the mail into its {run_count} runs,"))
    == (run_count > 1)
  expect not lines.any(line => line.contains("addresses.csv"))
}
