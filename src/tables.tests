import ./plan { Plan }

fn two_runs() -> List<Run> {
  Plan.from_text("""
    bins 3
    reserve 2
    passes 2
    route A
      odd 5 to 1 Elm St
        together 3 1
    route B
      at 2 King's Row, Upper
    route C
      even 2 to 4 Elm St
    """).runs
}

test "each address has a run, a route and a stop" {
  expect addresses(two_runs()) == """
    street,house,run,route,stop
    Elm St,5,1,A,1
    Elm St,3,1,A,2
    Elm St,1,1,A,2
    "King's Row, Upper",2,1,B,1
    Elm St,2,2,C,1
    Elm St,4,2,C,2

    """
}

test "addresses at one stop go to the same bin" {
  run = two_runs()[0]
  expect bins(run.deliveries(), run.passes[0]).lines()[..4]
    == ["street,house,bin", "Elm St,5,1", "Elm St,3,3", "Elm St,1,3"]
}
