// Helpers that run the real main on a simulated machine, for any module's tests.
import server/scenarios { CommandResult, read_file, run_command, write_file }
import ./main

pub const example: Str = embed "../examples/millbrook.plan"

// The machine begins with the example, in a file called town. Call the other helpers in the scene.
pub fn with_tool(scene: fn()) {
  scenarios.run(main.main, autostart: false, files: [("town", example)], scene)
}

// Both commands have to accept the plan, and print this summary.
pub fn expect_summary(text: Str, stdout: Str) {
  write_file("a.plan", text)
  expect run_command("check a.plan") == CommandResult { stdout }
  expect run_command("write a.plan out") == CommandResult { stdout }
}

// Both commands have to refuse the plan in the same words, and write nothing.
pub fn expect_refused(text: Str, line: Int, message: Str) {
  write_file("a.plan", text)
  refused = CommandResult { exit_code: 1, stderr: "a.plan:{line}: {message}\n" }
  expect run_command("check a.plan") == refused
  expect run_command("write a.plan out") == refused
  expect read_file("out/addresses.csv") is none
}

// Both stretches have the address, so they have to be refused, whether on one route or on two.
pub fn expect_overlap(first: Str, second: Str, address: Str) {
  message = "this stretch overlaps the one on line 3: both have {address}"
  for between in ["\n", "\nroute B\n"] {
    text = "bins 40\nroute A\n{first}{between}{second}"
    expect_refused(text, text.lines().size, message)
  }
}

// Returns the street and house in each row of a plan's first table.
pub fn written_addresses(text: Str) -> List<Text> {
  write_file("a.plan", text)
  expect run_command("write a.plan tables").exit_code == 0
  written = read_file("tables/run-1-pass-1.csv") else panic("every plan has a first pass")
  written.lines()[1..].map(row => copy row.cut_last(',').0)
}
