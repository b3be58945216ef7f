// A test deck for a run or for the town: a card for each address, shuffled.
import random
import ./runs { Delivery, TownDeliveries }
import ./tables

// Lists the cards in the order to feed them. After a correct sort, their places read 1, 2, 3 and
// so on, so the result can be checked by eye.
pub fn shuffled(deliveries: [Delivery], edit rng: random.Rng) -> Text {
  cards = shuffle(deliveries, edit rng)
  places = places_of(cards)
  var out = tables.start_csv(["street", "house", "route", "stop", "place"])
  for at, card in cards {
    out.write_row([card.street, card.house, card.route, "{card.stop}", "{places[at]}"])
  }

  out.take_text()
}

// The same for the whole town. Its places go on from run to run.
pub fn shuffled_town(town: TownDeliveries, edit rng: random.Rng) -> Text {
  // Here a delivery's index is counted through the town.
  var all = List<Delivery>(), run_of_stop = List<Int>()
  for run, deliveries in town.by_run {
    earlier_stops = run_of_stop.size
    for delivery in deliveries {
      index = earlier_stops + delivery.index
      all.push(Delivery { ..delivery, index })
      run_of_stop.grow_to(index + 1, run + 1)
    }
  }

  cards = shuffle(all, edit rng)
  places = places_of(cards)
  var out = tables.start_csv(["street", "house", "run", "route", "stop", "place"])
  for at, card in cards {
    run = run_of_stop[card.index]
    out.write_row([card.street, card.house, "{run}", card.route, "{card.stop}", "{places[at]}"])
  }

  out.take_text()
}

// The machine leaves cards for the same stop in the order they were fed, as this sort does.
fn places_of(cards: [Delivery]) -> List<Int> {
  var sorted = List.filled_by(cards.size, card => card), places = List.filled(cards.size, 0)
  sorted.sort_by_int(card => cards[card].index)
  for place, card in sorted { places[card] = place + 1 }
  places
}

// A small deck may come out in order by chance. That would test nothing, so it's shuffled again.
fn shuffle(deliveries: [Delivery], edit rng: random.Rng) -> List<Delivery> {
  has_one_stop = deliveries.all(delivery => delivery.index == deliveries[0].index)
  var cards = copy deliveries
  loop {
    rng.shuffle(edit cards)
    if has_one_stop or not cards.map(card => card.index).is_sorted() { return cards }
  }
}
