// A test deck for a run or for the town: a card for each address, shuffled. After a correct sort,
// the cards' places read 1, 2, 3 and so on, so the result can be checked by eye.
import random
import ./runs { Delivery, TownDeliveries }
import ./tables

data Card {
  delivery: read Delivery,
  run: Int?,  // Counted from 1. Only the town's deck gives it.
  rank: Int,  // That of its stop among all of the deck's stops, in delivery order.
}

pub fn for_run(deliveries: [Delivery], edit rng: random.Rng) -> Text {
  cards = deliveries.map(delivery => Card { delivery, run: none, rank: delivery.index })
  shuffled_csv(["street", "house", "route", "stop", "place"], cards, edit rng)
}

// Its places go on from run to run.
pub fn for_town(town: TownDeliveries, edit rng: random.Rng) -> Text {
  var cards = List<Card>()
  for index, deliveries in town.by_run {
    earlier_stops = if cards.last() is some(last) { last.rank + 1 } else { 0 }
    for delivery in deliveries {
      cards.push(Card { delivery, run: index + 1, rank: earlier_stops + delivery.index })
    }
  }

  shuffled_csv(["street", "house", "run", "route", "stop", "place"], cards, edit rng)
}

// Lists the cards in the order to feed them.
fn shuffled_csv(header: [Text], take cards: List<Card>, edit rng: random.Rng) -> Text {
  shuffle(edit cards, edit rng)
  places = places_of(cards)
  var out = tables.start_csv(header)
  for at, card in cards {
    Delivery { street, house, route, stop, .. } = card.delivery
    match card.run {
      some(run) => out.write_row([street, house, "{run}", route, "{stop}", "{places[at]}"])
      none => out.write_row([street, house, route, "{stop}", "{places[at]}"])
    }
  }

  out.take_text()
}

// A small deck may come out in order by chance. That would test nothing, so it's shuffled again.
fn shuffle(edit cards: List<Card>, edit rng: random.Rng) {
  has_one_stop = cards.all(card => card.rank == cards[0].rank)
  loop {
    rng.shuffle(edit cards)
    if has_one_stop or not cards.map(card => card.rank).is_sorted() { return }
  }
}

// The machine leaves cards for the same stop in the order they were fed, as this sort does.
fn places_of(cards: [Card]) -> List<Int> {
  var sorted = List.filled_by(cards.size, card => card), places = List.filled(cards.size, 0)
  sorted.sort_by_int(card => cards[card].rank)
  for place, card in sorted { places[card] = place + 1 }
  places
}
