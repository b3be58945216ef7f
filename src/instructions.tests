expect bin_list([1, 2, 4, 5, 6, 9]) == "1, 2, 4 to 6, 9"
expect bin_list([7]) == "7"

test "a run's instructions go around a reserved bin, and say where to split a shared one" {
  plan =
    Plan.from_text("bins 4\nreserve 2\nroute A\nodd 1 to 7 Elm St\nroute B\neven 8 to 2 Elm St")
  expect text(plan).contains("Reserved bins, which no table uses: 2\n")
  expect not text(plan).contains("separate the mail")
  expect run_section(1, plan.runs[0], none).trim() == """
    RUN 1: 8 stops, 2 passes
    To test it, feed run-1-deck.csv. Its places should come out as 1, 2, 3...

    Pass 1
      Load the table run-1-pass-1.csv
      Feed this run's mail, in any order.
      Empty these bins into trays, in this order: 1, 3, 4

    Pass 2
      Load the table run-1-pass-2.csv
      Feed the trays from pass 1, in the order in which you emptied them.
      Empty these bins into trays, in this order: 1, 3, 4

    The mail is now in delivery order:
      Bin 1  Route A, tray 1 of 2  stops 1 to 3  1 Elm St to 5 Elm St
      Bin 3  Route A, tray 2 of 2  stop 4        7 Elm St
      Bin 3  Route B, tray 1 of 2  stops 1 to 2  8 Elm St to 6 Elm St
      Bin 4  Route B, tray 2 of 2  stops 3 to 4  4 Elm St to 2 Elm St
    Bin 3 is shared. Start a new tray where route B begins.
    """
}

test "mail for several runs is separated first, and each later pass says where its mail is" {
  plan = Plan.from_text("""
    bins 3
    passes 1
    spread 2
    route A
      both 1 to 3 Ash St
    route B
      both 1 to 3 Bay St
    route C
      both 1 to 2 Elm St
    route D
      both 1 to 3 Fir St
    """)

  written = text(plan)
  expect written.contains("""
    First separate the mail into its 4 runs, by machine.
    To test it all, feed town-deck.csv to separation 1. After the separations and every
    run, its places should come out as 1, 2, 3... on through the runs in order.


    SEPARATION 1: runs 1 to 4
      Load the table separation-1.csv
      Feed all of the town's mail, in any order.
      Empty each of these bins into trays of its own:
        Bin 1 (run 1) goes to run 1, pass 1.
        Bin 2 (run 2) goes to run 2, pass 1.
        Bin 3 (runs 3 to 4) goes to separation 2.


    SEPARATION 2: runs 3 to 4
      Load the table separation-2.csv
      Feed the trays from separation 1, bin 3.
      Empty each of these bins into trays of its own:
        Bin 1 (run 3) goes to run 3, pass 1.
        Bin 2 (run 4) goes to run 4, pass 1.
        Bin 3 (run 4) goes to run 4, pass 1.


    RUN 1:
    """)

  expect written.contains("run-2-pass-1.csv\n  Feed the trays from separation 1, bin 2.\n")
  expect written.contains("run-4-pass-1.csv\n  Feed the trays from separation 2, bins 2, 3.\n")
  expect not written.contains("addresses.csv")
}
