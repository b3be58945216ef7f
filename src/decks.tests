import ./plan { Plan }

fn cards(stretch: Str, seed: Int) -> List<Text> {
  plan = Plan.from_text("bins 9\nroute A\n{stretch}")
  var rng = random.new(seed)
  for_run(plan.runs[0].deliveries(), edit rng).lines().map(line => copy line)
}

test "a deck of two stops is never in order" (seed: Int) {
  expect cards("odd 1 to 3 Elm St", seed)
    == ["street,house,route,stop,place", "Elm St,3,A,2,2", "Elm St,1,A,1,1"]
}

test "cards for one stop keep the order that they're fed in" (seed: Int) {
  deck = cards("odd 1 to 5 Elm St\ntogether 1 3 5", seed)[1..]
  expect deck.map(card => card.last_bytes(3)) == ["1,1", "1,2", "1,3"]
}

test "a town's deck is never in order, and its places go on from run to run" (seed: Int) {
  plan = Plan.from_text("bins 2\npasses 1\nroute A\nat 1 Ash\nroute B\nodd 1 to 3 Bay")
  var rng = random.new(seed)
  deck = for_town(plan.deliveries(), edit rng)
  in_order = ["Ash,1,1,A,1,1", "Bay,1,2,B,1,2", "Bay,3,2,B,2,3"]
  expect deck.lines()[0] == "street,house,run,route,stop,place"
  expect deck.lines()[1..].sorted() == in_order and deck.lines()[1..] != in_order
}
