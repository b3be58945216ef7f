// The command line: its options, its exit codes, and how it saves a folder.
import server/scenarios {
  CommandResult, check_all_or_nothing, check_concurrent, read_file, run_command, write_file,
}
import ./commands { example, with_tool }

const example_summary = """
  Separation 1: runs 1 to 2
    Bin 2: run 1, 24 stops
    Bin 3: run 2, 26 stops
  Run 1: 24 stops, 2 passes
    Route North: 15 stops, 17 addresses
    Route Mill: 9 stops, 9 addresses
  Run 2: 26 stops, 2 passes
    Route Harbor: 26 stops, 26 addresses

  """

const small_plan = "bins 2\nroute A\nat 1 Oak St"

test "check lists the runs" with scenarios {
  with_tool(() => {
    expect run_command("check town") == CommandResult { stdout: example_summary }
  })
}

test "a refused plan exits with 1, and names every overlap" with scenarios {
  with_tool(() => {
    write_file("bad", "{example}at 3 Mill Lane\nboth 10 to 14 elm street\n")
    stderr = """
      bad:20: this stretch overlaps the one on line 14: both have 3 Mill Lane
      bad:21: this stretch overlaps the one on line 10: both have 10 Elm Street
      bad:21: this stretch overlaps the one on line 7: both have 11 Elm Street
      bad:21: this stretch overlaps the one on line 15: both have 13 Elm Street

      """

    expect run_command("check bad") == CommandResult { exit_code: 1, stderr }

    write_file("bad", "bins 4")
    expect run_command("check bad")
      == CommandResult { exit_code: 1, stderr: "bad: the plan has no routes\n" }
  })
}

test "a wrong option or a plan that can't be read exits with 2" with scenarios {
  with_tool(() => {
    expect run_command("check x")
      == CommandResult { exit_code: 2, stderr: "mailsort: \"x\": no such file or folder\n" }
    write_file("latin1", [0xe9])
    expect run_command("check latin1").exit_code == 2
    expect run_command("check").exit_code == 2
    expect run_command("write town out --seed seven") == CommandResult {
      exit_code: 2,
      stderr: "mailsort: --seed has to be an integer (see --help)\n",
    }

    expect run_command("--help").stdout.contains("usage")
  })
}

test "write saves a table for each separation, and each pass of each run" with scenarios {
  with_tool(() => {
    expect run_command("write town out") == CommandResult { stdout: example_summary }
    for name in ["addresses", "run-1-pass-1", "run-1-pass-2", "run-2-pass-1", "run-2-pass-2"] {
      expect read_file("out/{name}.csv") is not none
    }

    expect read_file("out/separation-1.csv") is not none
    expect read_file("out/separation-2.csv") is none
  })
}

test "the seed decides the shuffle" with scenarios {
  with_tool(() => {
    for arguments in ["a", "b --seed 1", "c --seed 2"] {
      expect run_command("write town {arguments}").exit_code == 0
    }

    for deck in ["run-1-deck.csv", "town-deck.csv"] {
      expect read_file("a/{deck}") == read_file("b/{deck}")
      expect read_file("a/{deck}") != read_file("c/{deck}")
    }
  })
}

test "a plan with CR LF is written with its seed's deck, and not a second time" with scenarios {
  text = """
    bins 4
    reserve 2
    route North
      odd 9 to 1 Elm St
        skip 5
        add 9B 9A before 9
    route Mill
      both 4 to 1 Mill Lane
      at 05 ELM ST.

    """

  stdout = """
    Run 1: 11 stops, 3 passes
      Route North: 6 stops, 6 addresses
      Route Mill: 5 stops, 5 addresses

    """

  with_tool(() => {
    write_file("a.plan", text.replace("\n", "\r\n"))
    expect run_command("write a.plan out --seed 7") == CommandResult { stdout }
    deck = read_file("out/run-1-deck.csv") else panic("every run has a deck")
    expect deck.lines()[1..3] == ["Mill Lane,1,Mill,4,10", "Elm St,7,North,4,4"]

    again = run_command("write a.plan out")
    expect again.exit_code == 3 and again.stdout == "" and again.stderr.contains("exists")
    expect read_file("out/run-1-deck.csv") == deck
  })
}

test "a refused plan writes nothing" with scenarios {
  with_tool(() => {
    write_file("bad", "{example}at 3 Mill Lane")
    expect run_command("write bad out").exit_code == 1
    expect read_file("out/addresses.csv") is none
  })
}

test "write replaces no file, and adds to no folder" with scenarios {
  with_tool(() => {
    expect run_command("write town town").exit_code == 3
    expect read_file("town") == example

    expect run_command("write town out").exit_code == 0
    written = read_file("out/addresses.csv")
    write_file("other", small_plan)
    expect run_command("write other out") == CommandResult {
      exit_code: 3,
      stderr: "mailsort: can't make the folder out: it already exists\n",
    }

    expect read_file("out/addresses.csv") == written
  })
}

test "whatever fails, the folder is whole or absent" with scenarios {
  with_tool(() => {
    write_file("small", small_plan)
    check_all_or_nothing("write small out")
  })
}

test "two plans written at once to one folder aren't mixed" with scenarios {
  with_tool(() => {
    write_file("small", small_plan)
    check_concurrent("write small out", "write town out", busy: ["busy"])
  })
}
