import ./plan { Plan }

fn cards(stretch: Str, seed: Int) -> List<Text> {
  plan = Plan.from_text("bins 9\nroute A\n{stretch}")
  var rng = random.new(seed)
  shuffled(plan.runs[0].deliveries(), edit rng).lines().map(line => copy line)
}

test "a deck of two stops is never in order" (seed: Int) {
  expect cards("odd 1 to 3 Elm St", seed)
    == ["street,house,route,stop,place", "Elm St,3,A,2,2", "Elm St,1,A,1,1"]
}

test "cards for one stop keep the order that they're fed in" (seed: Int) {
  deck = cards("odd 1 to 5 Elm St\ntogether 1 3 5", seed)[1..]
  expect deck.map(card => card.last_bytes(3)) == ["1,1", "1,2", "1,3"]
}
