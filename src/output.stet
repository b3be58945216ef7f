// Gathers the files that a plan is written to.
import random
import ./decks
import ./file_names
import ./instructions
import ./labels
import ./plan { Plan }
import ./runs { Run, TownDeliveries }
import ./separations { Separation }
import ./tables

pub data File { name: Text, text: Text }

// True if the files have the table for this pass, under its own name.
spec fn has_table(written: [File], run: Run, run_index: Int, pass_index: Int) -> Bool {
  any file in written {
    file.name == "run-{run_index + 1}-pass-{pass_index + 1}.csv"
      and file.text == tables.csv_of(tables.pass_rows(run.deliveries(), run.passes[pass_index]))
  }
}

spec fn has_separation_table(
  written: [File],
  town: TownDeliveries,
  separation: Separation,
  index: Int,
) -> Bool {
  any file in written {
    file.name == "separation-{index + 1}.csv"
      and file.text == tables.csv_of(tables.separation_rows(town, separation.shares))
  }
}

pub fn files(plan: Plan, seed: Int) -> List<File> {
  claim every run_index, run in plan.runs {
    every pass_index in 0..run.passes.size { has_table(result, run, run_index, pass_index) }
  }

  claim every index, separation in plan.scheme.separations {
    has_separation_table(result, plan.deliveries(), separation, index)
  }

  town = plan.deliveries()
  var files: List<File> = [
    File { name: file_names.addresses, text: tables.addresses_csv(town) },
    File { name: file_names.instructions, text: instructions.text(plan) },
    File { name: file_names.labels, text: labels.page(plan.scheme, plan.runs).text() },
  ]

  for index, separation in plan.scheme.separations {
    name = file_names.separation_table(index + 1)
    files.push(File { name, text: tables.separation_csv(town, separation) })
  }

  if plan.has_separations() {
    var rng = random.stream(seed, plan.runs.size)  // The streams below this one are the runs'.
    files.push(File { name: file_names.town_deck, text: decks.for_town(town, edit rng) })
  }

  for run_index, run in plan.runs {
    deliveries = town.by_run[run_index]
    prove deliveries == run.deliveries()  // This spares the prover a long search.
    for pass_index, pass in run.passes {
      name = file_names.bin_table(run_index + 1, pass_index + 1)
      files.push(File { name, text: tables.pass_csv(deliveries, pass) })
    }

    var rng = random.stream(seed, run_index)
    files.push(File {
      name: file_names.deck(run_index + 1),
      text: decks.for_run(deliveries, edit rng),
    })
  }

  files
}
