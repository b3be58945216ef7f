// The command line. It exits with 1 if the plan is refused, with 2 for a wrong option or a plan
// that can't be read, and with 3 if the output can't be written.
import cli
import file_trees
import io
import system
import ./output
import ./plan { Plan, Refusal }

// Turns carriers' walking routes into bin tables for a mail sorting machine.
data Options { command: Command }

type Command =
  | check(plan: cli.File)                           // check a plan, and list its runs
  | write(plan: cli.File, folder: cli.File, Write)  // write a plan's files to a new or empty folder

data Write {
  seed: Int = 1,  // choose another shuffle for the test decks
}

Options is cli.Cli { command as "COMMAND" }
Write is cli.Cli { seed as "--seed N" }

// Files are only written as part of a folder that is saved whole. How it is saved is only tested.
claim never uses files except [
  files.read,
  file_trees.save_tree_with,
  file_trees.TreeWriter.add_file,
]

type Failure = unreadable(io.Error) | refused(file: Text, Refusal) | unwritable(Text)

fn load(file: cli.File) -> Plan {
  text = io.read_text(file.path()) catch e { fail Failure.unreadable(e) }
  Plan.from_text(text) catch refusal { fail Failure.refused("{file}", refusal) }
}

fn print(text: Str) {
  io.with_stdout(add => add(text)) catch e { fail Failure.unwritable("output was lost: {e}") }
}

// The folder appears whole or not at all, so the machine can't be given tables from two plans.
fn save(folder: cli.File, files: [output.File]) {
  options = system.TreeOptions {
    max_total_bytes: Size.largest(),
    max_entries: Size.largest(),
    mode: 0o666,
    allow_empty_target: true,
  }

  file_trees.save_tree_with(folder.path(), options, tree => {
    for file in files { tree.add_file(file.name, fill: add => add(file.text)) }
  }) catch e {
    fail Failure.unwritable("can't make the folder {folder}: {e}")
  }
}

fn run(command: Command) {
  // `check` writes nothing, and neither does a plan that's refused.
  claim file_trees.save_tree_with.calls.size <= if command is :check(_) { 0 } else { 1 }
  claim before file_trees.save_tree_with(_, _, _) { load returned _ }

  match command {
    :check(file) => print(load(file).summary())
    :write(file, folder, write) => {
      loaded = load(file)
      save(folder, output.files(loaded, write.seed))
      print(loaded.summary())
    }
  }
}

fn report(failure: Failure) -> u8 {
  match failure {
    :refused(file, refusal) => {
      for problem in refusal.problems {
        place = if problem.line is some(line) { "{file}:{line}" } else { file }
        io.print_error("{place}: {problem.message}")
      }

      1
    }
    :unreadable(e) => io.report(2, "mailsort: {e}")
    :unwritable(message) => io.report(3, "mailsort: {system.unquoted_line(message)}")
  }
}

pub fn main() -> u8 {
  options = cli.read<Options>("mailsort") catch e { return cli.report(e) }
  run(options.command) catch failure { return report(failure) }
  0
}
