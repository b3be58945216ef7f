expect bin_list([1, 2, 4, 5, 6, 9]) == "1, 2, 4 to 6, 9"
expect bin_list([7]) == "7"

test "a run's instructions go around a reserved bin, and say where to split a shared one" {
  plan =
    Plan.from_text("bins 4\nreserve 2\nroute A\nodd 1 to 7 Elm St\nroute B\neven 8 to 2 Elm St")
  expect text(plan).contains("Reserved bins, which no table uses: 2\n")
  expect not text(plan).contains("separate the mail")
  expect run_section(1, plan.runs[0]).trim() == """
    RUN 1: 8 stops, 2 passes
    To test it, feed run-1-deck.csv. Its places should come out as 1, 2, 3...

    Pass 1
      Load the table run-1-pass-1.csv
      Feed this run's mail, in any order.
      Empty these bins into trays, in this order: 1, 3, 4

    Pass 2
      Load the table run-1-pass-2.csv
      Feed the trays from pass 1, in the order in which you emptied them.
      Empty these bins into trays, in this order: 1, 3, 4

    The mail is now in delivery order:
      Bin 1  Route A, tray 1 of 2  stops 1 to 3  1 Elm St to 5 Elm St
      Bin 3  Route A, tray 2 of 2  stop 4        7 Elm St
      Bin 3  Route B, tray 1 of 2  stops 1 to 2  8 Elm St to 6 Elm St
      Bin 4  Route B, tray 2 of 2  stops 3 to 4  4 Elm St to 2 Elm St
    Bin 3 is shared. Start a new tray where route B begins.
    """
}

test "mail for several runs is separated first" {
  plan = Plan.from_text("bins 2\npasses 1\nroute A\nodd 1 to 3 Elm St\nroute B\nat 2 Elm St")
  expect text(plan).contains("First separate the mail into its 2 runs.")
}
