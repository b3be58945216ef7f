// Gathers the files that a plan is written to.
import random
import ./decks
import ./file_names
import ./instructions
import ./labels
import ./plan { Plan }
import ./tables

pub data File { name: Text, text: Text }

pub fn files(plan: Plan, seed: Int) -> List<File> {
  var files: List<File> = [
    File { name: file_names.addresses, text: tables.addresses(plan.runs) },
    File { name: file_names.instructions, text: instructions.text(plan) },
    File { name: file_names.labels, text: labels.page(plan.runs).text() },
  ]

  for run_index, run in plan.runs {
    deliveries = run.deliveries()
    for pass_index, pass in run.passes {
      name = file_names.bin_table(run_index + 1, pass_index + 1)
      files.push(File { name, text: tables.bins(deliveries, pass) })
    }

    var rng = random.stream(seed, run_index)
    files.push(File {
      name: file_names.deck(run_index + 1),
      text: decks.shuffled(deliveries, edit rng),
    })
  }

  files
}
