// These tests run the real main on a simulated machine.
import server/scenarios { CommandResult, run_command, write_file }

const example: Str = embed "../examples/millbrook.plan"

const example_summary = """
  Run 1: 24 stops, 2 passes
    Route North: 15 stops, 17 addresses
    Route Mill: 9 stops, 9 addresses
  Run 2: 26 stops, 2 passes
    Route Harbor: 26 stops, 26 addresses

  """

fn with_tool(scene: fn()) {
  scenarios.run(main, autostart: false, files: [("town", example)], scene)
}

test "check lists the runs" with scenarios {
  with_tool(() => {
    expect run_command("check town") == CommandResult { stdout: example_summary }
  })
}

test "a refused plan exits with 1, and names every overlap" with scenarios {
  with_tool(() => {
    write_file("bad", "{example}at 3 Mill Lane\nboth 10 to 14 elm street\n")
    stderr = """
      bad:20: this stretch overlaps the one on line 14: both have 3 Mill Lane
      bad:21: this stretch overlaps the one on line 10: both have 10 Elm Street
      bad:21: this stretch overlaps the one on line 7: both have 11 Elm Street
      bad:21: this stretch overlaps the one on line 15: both have 13 Elm Street

      """

    expect run_command("check bad") == CommandResult { exit_code: 1, stderr }

    write_file("bad", "bins 4")
    expect run_command("check bad")
      == CommandResult { exit_code: 1, stderr: "bad: the plan has no routes\n" }
  })
}

test "a wrong option or a plan that can't be read exits with 2" with scenarios {
  with_tool(() => {
    expect run_command("check x")
      == CommandResult { exit_code: 2, stderr: "mailsort: \"x\": no such file or folder\n" }
    write_file("latin1", [0xe9])
    expect run_command("check latin1").exit_code == 2
    expect run_command("check").exit_code == 2
    expect run_command("--help").stdout.contains("usage")
  })
}
