// The reloading instructions, for whoever operates the machine.
import unicode
import ./file_names
import ./plan { Plan }
import ./runs { Run }
import ./separations { Scheme, Source }
import ./trays

pub fn text(plan: Plan) -> Text {
  var out = """
    RELOADING INSTRUCTIONS

    Keep the letters of a bin in the order in which they arrived. The first letter
    into a bin is the first to be fed again, or the first in its tray. Never turn a
    stack around, and feed all of one bin before the next.

    Start each pass with empty bins. Set aside any letter that isn't in the table.
    Every tray has a label in {file_names.labels}.

    """

  if not plan.machine.reserved.is_empty() {
    out.add("Reserved bins, which no table uses: {bin_list(plan.machine.reserved)}\n")
  }

  if plan.has_separations() {
    out.add("\nFirst separate the mail into its {plan.runs.size} runs, by machine.\n")
    out.add(
      "To test it all, feed {file_names.town_deck} to separation 1. After the separations and every\n"
    )
    out.add("run, its places should come out as 1, 2, 3... on through the runs in order.\n")
  }

  for index in 0..plan.scheme.separations.size { out.add(separation_section(plan.scheme, index)) }
  for index, run in plan.runs {
    out.add(run_section(index + 1, run, plan.scheme.run_sources.get(index)))
  }

  out
}

fn separation_section(scheme: Scheme, index: Int) -> Text {
  separation = scheme.separations[index]
  feed =
    separation.source.map(source => trays_from(source)) else "all of the town's mail, in any order"
  var out = "\n\nSEPARATION {index + 1}: {separation.runs.name()}\n"
  out.add("  Load the table {file_names.separation_table(index + 1)}\n")
  out.add("  Feed {feed}.\n")
  out.add("  Empty each of these bins into trays of its own:\n")
  for outlet in separation.outlets() {
    destination = scheme.destination(outlet.runs)
    out.add("    Bin {outlet.bin} ({outlet.runs.name()}) goes to {destination}.\n")
  }

  out
}

fn trays_from(source: Source) -> Text {
  noun = if source.bins.size == 1 { "bin" } else { "bins" }
  "the trays from separation {source.separation + 1}, {noun} {bin_list(source.bins)}"
}

fn run_section(number: Int, run: Run, source: Source?) -> Text {
  size =
    "{run.stop_count().with_noun("stop", "stops")}, {run.passes.size.with_noun("pass", "passes")}"
  var out = "\n\nRUN {number}: {size}\n"
  out.add("To test it, feed {file_names.deck(number)}. Its places should come out as 1, 2, 3...\n")
  for index, pass in run.passes {
    feed = if index == 0 {
      source.map(from => trays_from(from)) else "this run's mail, in any order"
    } else {
      "the trays from pass {index}, in the order in which you emptied them"
    }

    out.add("\nPass {index + 1}\n")
    out.add("  Load the table {file_names.bin_table(number, index + 1)}\n")
    out.add("  Feed {feed}.\n")
    out.add("  Empty these bins into trays, in this order: {bin_list(pass.sweep)}\n")
  }

  out.add("\nThe mail is now in delivery order:\n{tray_table(run)}")
  out
}

fn tray_table(run: Run) -> Text {
  run_trays = trays.of_run(run)
  var rows = List<List<Text>>(), splits = ""
  for at, tray in run_trays {
    rows.push([
      "  Bin {tray.bin}",
      "Route {tray.route}, tray {tray.number} of {tray.count}",
      tray.stop_range(),
      tray.address_range(),
    ])

    if at > 0 and run_trays[at - 1].bin == tray.bin {
      splits.add("Bin {tray.bin} is shared. Start a new tray where route {tray.route} begins.\n")
    }
  }

  unicode.format_table(rows, []) + splits
}

// Writes three or more bins in a row as a range, as in "1, 2, 4 to 9".
fn bin_list(bins: [Int]) -> Text {
  var parts = List<Text>(), start = 0
  while start < bins.size {
    var end = start + 1
    while end < bins.size and bins[end] - 1 == bins[end - 1] { end += 1 }
    if end - start >= 3 {
      parts.push("{bins[start]} to {bins[end - 1]}")
    } else {
      parts.append(bins[start..end].map(bin => "{bin}"))
    }

    start = end
  }

  parts.join(", ")
}
