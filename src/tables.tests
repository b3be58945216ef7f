import ./plan { Plan }

fn two_runs() -> Plan {
  Plan.from_text("""
    bins 3
    reserve 2
    passes 2
    route A
      odd 5 to 1 Elm St
        together 3 1
    route B
      at 2 King's Row, Upper
    route C
      even 2 to 4 Elm St
    """)
}

test "each address has a run, a route and a stop" {
  expect addresses_csv(two_runs().deliveries()) == """
    street,house,run,route,stop
    Elm St,5,1,A,1
    Elm St,3,1,A,2
    Elm St,1,1,A,2
    "King's Row, Upper",2,1,B,1
    Elm St,2,2,C,1
    Elm St,4,2,C,2

    """
}

test "addresses at one stop go to the same bin" {
  run = two_runs().runs[0]
  expect pass_csv(run.deliveries(), run.passes[0]).lines()[..4]
    == ["street,house,bin", "Elm St,5,1", "Elm St,3,3", "Elm St,1,3"]
}

fn separation_tables(text: Str) -> List<Text> {
  plan = Plan.from_text(text)
  town = plan.deliveries()
  plan.scheme.separations.map(separation => separation_csv(town, separation))
}

test "a separation deals each run's stops from its lowest bin, and keeps a stop's houses together" {
  routes = "route A\nboth 1 to 6 Elm St\ntogether 2 3\nroute B\nboth 3 to 1 King's Row, Upper"
  [table] = separation_tables("bins 6\nreserve 2\npasses 1\nspread 3\n{routes}")
    else panic("two runs take one separation")
  expect table == """
    street,house,bin
    Elm St,1,1
    Elm St,2,3
    Elm St,3,3
    Elm St,4,4
    Elm St,5,1
    Elm St,6,3
    "King's Row, Upper",3,5
    "King's Row, Upper",2,6
    "King's Row, Upper",1,5

    """
}

test "a later separation has just the addresses of its own runs" {
  routes = "route A\nat 1 Ash\nroute B\nodd 3 to 1 Bay\nroute C\nat 1 Elm"
  expect separation_tables("bins 2\npasses 1\n{routes}") == [
    "street,house,bin\nAsh,1,1\nBay,3,2\nBay,1,2\nElm,1,2\n",
    "street,house,bin\nBay,3,1\nBay,1,1\nElm,1,2\n",
  ]
}
