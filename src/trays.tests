import ./plan { Plan }

test "a route has a tray for each of its bins, even one that it shares" {
  plan = Plan.from_text("bins 3\nroute A\nodd 1 to 7 Elm St\nroute B\neven 8 to 2 Elm St")
  described = of_run(plan.runs[0]).map(tray => {
    "bin {tray.bin}, {tray.route} {tray.number}/{tray.count}, {tray.stop_range()}, {tray.address_range()}"
  })

  expect described == [
    "bin 1, A 1/2, stops 1 to 3, 1 Elm St to 5 Elm St",
    "bin 2, A 2/2, stop 4, 7 Elm St",
    "bin 2, B 1/2, stops 1 to 2, 8 Elm St to 6 Elm St",
    "bin 3, B 2/2, stops 3 to 4, 4 Elm St to 2 Elm St",
  ]
}
