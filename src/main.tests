// The command line: its options, its exit codes, and how it saves a folder.
import server/scenarios {
  CommandResult, check_all_or_nothing, check_concurrent, read_file, run_command, write_file,
}
import ./commands {
  example, expect_overlap, expect_refused, expect_summary, with_tool, written_addresses,
}

const example_summary = """
  Separation 1: runs 1 to 2
    Bin 2: run 1, 24 stops
    Bin 3: run 2, 26 stops
  Run 1: 24 stops, 2 passes
    Route North: 15 stops, 17 addresses
    Route Mill: 9 stops, 9 addresses
  Run 2: 26 stops, 2 passes
    Route Harbor: 26 stops, 26 addresses

  """

const small_plan = "bins 2\nroute A\nat 1 Oak St"

test "check lists the runs" with scenarios {
  with_tool(() => {
    expect run_command("check town") == CommandResult { stdout: example_summary }
  })
}

test "a refused plan exits with 1, and names every overlap" with scenarios {
  with_tool(() => {
    write_file("bad", "{example}at 3 Mill Lane\nboth 10 to 14 elm street\n")
    stderr = """
      bad:20: this stretch overlaps the one on line 14: both have 3 Mill Lane
      bad:21: this stretch overlaps the one on line 10: both have 10 Elm Street
      bad:21: this stretch overlaps the one on line 7: both have 11 Elm Street
      bad:21: this stretch overlaps the one on line 15: both have 13 Elm Street

      """

    expect run_command("check bad") == CommandResult { exit_code: 1, stderr }

    write_file("bad", "bins 4")
    expect run_command("check bad")
      == CommandResult { exit_code: 1, stderr: "bad: the plan has no routes\n" }
  })
}

test "a wrong option or a plan that can't be read exits with 2" with scenarios {
  with_tool(() => {
    expect run_command("check x")
      == CommandResult { exit_code: 2, stderr: "mailsort: \"x\": no such file or folder\n" }
    write_file("latin1", [0xe9])
    expect run_command("check latin1").exit_code == 2
    expect run_command("check").exit_code == 2
    expect run_command("write town out --seed seven") == CommandResult {
      exit_code: 2,
      stderr: "mailsort: --seed has to be an integer (see --help)\n",
    }

    expect run_command("--help").stdout.contains("usage")
  })
}

test "write saves a table for each separation, and each pass of each run" with scenarios {
  with_tool(() => {
    expect run_command("write town out") == CommandResult { stdout: example_summary }
    for name in ["addresses", "run-1-pass-1", "run-1-pass-2", "run-2-pass-1", "run-2-pass-2"] {
      expect read_file("out/{name}.csv") is not none
    }

    expect read_file("out/separation-1.csv") is not none
    expect read_file("out/separation-2.csv") is none
  })
}

test "the seed decides the shuffle" with scenarios {
  with_tool(() => {
    for arguments in ["a", "b --seed 1", "c --seed 2"] {
      expect run_command("write town {arguments}").exit_code == 0
    }

    for deck in ["run-1-deck.csv", "town-deck.csv"] {
      expect read_file("a/{deck}") == read_file("b/{deck}")
      expect read_file("a/{deck}") != read_file("c/{deck}")
    }
  })
}

test "a plan with CR LF is written with its seed's deck, and not a second time" with scenarios {
  text = """
    bins 4
    reserve 2
    route North
      odd 9 to 1 Elm St
        skip 5
        add 9B 9A before 9
    route Mill
      both 4 to 1 Mill Lane
      at 05 ELM ST.

    """

  stdout = """
    Run 1: 11 stops, 3 passes
      Route North: 6 stops, 6 addresses
      Route Mill: 5 stops, 5 addresses

    """

  with_tool(() => {
    write_file("a.plan", text.replace("\n", "\r\n"))
    expect run_command("write a.plan out --seed 7") == CommandResult { stdout }
    deck = read_file("out/run-1-deck.csv") else panic("every run has a deck")
    expect deck.lines()[1..3] == ["Mill Lane,1,Mill,4,10", "Elm St,7,North,4,4"]

    again = run_command("write a.plan out")
    expect again.exit_code == 3 and again.stdout == "" and again.stderr.contains("exists")
    expect read_file("out/run-1-deck.csv") == deck
  })
}

test "a refused plan writes nothing" with scenarios {
  with_tool(() => {
    write_file("bad", "{example}at 3 Mill Lane")
    expect run_command("write bad out").exit_code == 1
    expect read_file("out/addresses.csv") is none
  })
}

test "write replaces no file, and adds to no folder" with scenarios {
  with_tool(() => {
    expect run_command("write town town").exit_code == 3
    expect read_file("town") == example

    expect run_command("write town out").exit_code == 0
    written = read_file("out/addresses.csv")
    write_file("other", small_plan)
    expect run_command("write other out") == CommandResult {
      exit_code: 3,
      stderr: "mailsort: can't make the folder out: it already exists\n",
    }

    expect read_file("out/addresses.csv") == written
  })
}

test "whatever fails, the folder is whole or absent" with scenarios {
  with_tool(() => {
    write_file("small", small_plan)
    check_all_or_nothing("write small out")
  })
}

test "two plans written at once to one folder aren't mixed" with scenarios {
  with_tool(() => {
    write_file("small", small_plan)
    check_concurrent("write small out", "write town out", busy: ["busy"])
  })
}

test "a # that could be part of a street's name or begin a comment is refused" with scenarios {
  stretch = each(
    "odd 1 to 19 Elm St #13 is vacant",
    "odd 1 to 19 Elm St # 13 is vacant",
    "odd 1 to 19 Elm St# north side",
    "both 1 to 8 County Road # 5",
    "both 1 to 8 County Road #5",
  )
  message = "a street's name can't have a #, and a comment here needs a space before its # and "
    + `can't begin with a digit. Write "County Road 5" or "Elm St # No. 13 is vacant"`
  with_tool(() => expect_refused("bins 30\nroute North\neven 2 to 8 Elm St\n{stretch}", 4, message))
}

test "a house's fraction isn't taken for the start of its street" with scenarios {
  text = "bins 30\nroute North\neven 2 to 12 Elm St\nat 12 {each("1/2", "½")} Elm St"
  message = "a street's name can't begin with a fraction. Write the house as one word, as in 12-1/2"
  with_tool(() => expect_refused(text, 4, message))
}

test "together doesn't take a house away from one that it was put with" with scenarios {
  text = "bins 30\nroute North\nodd 1 to 9 Elm St\ntogether 1 3\ntogether 5 3"
  message = "3 Elm St already shares a stop. Put it first to bring other houses to that stop, "
    + "or merge the together lines into one"
  with_tool(() => expect_refused(text, 5, message))
}

test "a number with a comma in it isn't taken for two houses or bins" with scenarios {
  (text, line, number) = each(
    ("bins 30\nroute North\nodd 1 to 1205 Elm St\nskip 1,203", 4, "1,203"),
    ("bins 1100\nreserve 1,024\nroute North\nboth 1 to 1090 Elm St", 2, "1,024"),
  )
  message = "\"{number}\" has a comma between digits. "
    + "Leave it out of one number, as in 1203, or put a space after it, as in 3, 5"
  with_tool(() => expect_refused(text, line, message))
}

test "a spread of no bins is refused" with scenarios {
  routes = "route A\nboth 1 to 3 Ash St\n{each("route B\nboth 1 to 3 Bay St", "")}"
  message = "a run takes at least 1 bin"
  with_tool(() => expect_refused("bins 4\npasses 1\nspread 0\n{routes}", 3, message))
}

test "comments, fractions, shared stops and lists are accepted when they're clear" with scenarios {
  with_tool(() => {
    write_file(
      "a.plan",
      """
        bins 8
        reserve 1, 8  # 2 bins, for 1,000 rejects
        route #5
          odd 1 to 11 Elm St  # No. 13 is vacant, as is #15
            together 1 3
            together 3 5
            add 7A,7B after 7
            skip 9, 11  # 2 empty lots
          at 12-1/2 Elm St
        route West  # 2 carriers
          even 2 to 8 25 1/2 Road
            together 2 4
            skip 2
            together 8 4
          at 7/2 County Road 5
        """,
    )
    stdout = """
      Run 1: 8 stops, 2 passes
        Route #5: 5 stops, 7 addresses
        Route West: 3 stops, 4 addresses

      """

    expect run_command("check a.plan") == CommandResult { stdout }
  })
}

test "a second or a mistyped own bins is refused, with its line" with scenarios {
  with_tool(() => {
    write_file("a.plan", "bins 8\nown bins\nroute Ash\n  both 1 to 9 Ash St\nown bins\n")
    expect run_command("check a.plan")
      == CommandResult { exit_code: 1, stderr: "a.plan:5: own bins is already set on line 2\n" }

    write_file("a.plan", "bins 8\nown bins 2\nroute Ash\n  both 1 to 9 Ash St\n")
    expect run_command("check a.plan")
      == CommandResult { exit_code: 1, stderr: "a.plan:2: expected \"own bins\"\n" }
  })
}

test "S Park St isn't taken for Spark St, though S.Park St could be either" with scenarios {
  text = """
    bins 40
    route A
      odd 1 to 3 S.Park St
      even 2 to 4 S Park St
    route B
      at 5 Spark St
    """
  message = "is Spark St the same street as S Park St on line 4? "
    + "Type them alike, or make them differ by more than spacing"
  with_tool(() => expect_refused(text, 6, message))
}

test "a half doesn't hide an overlap" with scenarios {
  with_tool(() => {
    expect_overlap("even 10 to 14 Elm St\nadd 12½ after 12", "at 12-1/2 Elm St", "12-1/2 Elm St")
    expect_overlap("odd 1 to 3 25 1/2 Road", "odd 1 to 3 25 ½ Road", "1 25 1/2 Road")
  })
}

test "the files have a house's half as -1/2, and a street's as it was first typed" with scenarios {
  text = "bins 40\nroute A\nat 12½ Road 25½\nadd 12-½a after 12-1/2\nat 121/2 Road 25 1/2"
  with_tool(() => {
    expect written_addresses(text) == ["Road 25½,12-1/2", "Road 25½,12-1/2A", "Road 25½,121/2"]
  })
}

test "punctuation doesn't hide an overlap" with scenarios {
  with_tool(() => {
    expect_overlap("odd 1 to 3 King's Row", "odd 1 to 3 King\u{ff07}s Row", "1 King's Row")

    plain = `"Doc" Ash-Elm St., Upper Town`
    fancy = "\u{201c}Doc\u{201d} Ash\u{ff0d}Elm St\u{ff0e}\u{ff0c} Upper Town"
    expect_overlap("odd 1 to 3 {plain}", "at 3 {fancy}", "3 {plain}")
  })
}

test "a half in a list isn't taken for a house of its own" with scenarios {
  text = "bins 40\nroute A\n  odd 1 to 9 Elm St\n    add 11 1/2 after 9\n"
  message = `"11 1/2" could be one house or two. Write 11-1/2 for one, or 11, 1/2 for two`
  with_tool(() => expect_refused(text, 4, message))
}

test "halves and spellings are accepted when they're clear" with scenarios {
  text = """
    bins 40
    route A
      odd 1 to 9 Road 25½
        add 9½ 91/2 after 9
        together 9 9-1/2
        add 1/1 1/2 after 1
      odd 1 to 3 Road 251/2
    route B
      odd 1 to 3 St.John Rd
        add 11, 1/2 after 3
      even 2 to 4 St John Rd
        add 7 7/2 after 4
      at 2 25½ Road
    """
  summary = """
    Run 1: 19 stops, 1 pass
      Route A: 10 stops, 11 addresses
      Route B: 9 stops, 9 addresses

    """
  with_tool(() => expect_summary(text, summary))
}

test "a house may have a dotted capital I, or a letter with a vowel sign" with scenarios {
  text = "bins 40\nroute A\nat 12/\u{130} Elm St\nat 12/i Elm St\nat 12बी Elm St\nat 12ब Elm St\n"
  with_tool(() => {
    expect_summary(text, "Run 1: 4 stops, 1 pass\n  Route A: 4 stops, 4 addresses\n")
    expect written_addresses(text)
      == ["Elm St,12/\u{130}", "Elm St,12/I", "Elm St,12बी", "Elm St,12ब"]
  })
}
