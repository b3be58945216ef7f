// Why tables of addresses sort letters as the passes sort stops.
part of tables

// True if no address is at two of these stops.
spec fn share_no_address(stops: [Stop]) -> Bool {
  every j in 0..stops.size {
    every i in 0..j {
      every house in stops[i].houses {
        stops[i].street != stops[j].street or not stops[j].houses.has(house)
      }
    }
  }
}

spec fn listings_of(stops: [Stop]) -> [Listing] {
  stops.flat_map(stop => stop.houses.map(house => Listing {
    line: stop.line,
    street: stop.street,
    house,
  }))
}

proof fn listings_of_routes(all_routes: [Route]) {
  claim all_routes.flat_map(route => listings_of(route.stops))
    == listings_of(all_routes.flat_map(route => route.stops))
}

proof fn no_repeats_means_no_sharing(stops: [Stop]) {
  require routes.has_no_repeats(listings_of(stops))
  claim share_no_address(stops)
}

proof fn part_shares_no_address(all_runs: [Run], run: Run) {
  require all_runs.has(run),
    share_no_address(all_runs.flat_map(other => other.routes).flat_map(route => route.stops))
  claim share_no_address(run.stops())
}

proof fn stops_share_no_address(plan: Plan, run: Run) {
  require plan.runs.has(run)
  claim share_no_address(run.stops())

  listings_of_routes(plan.routes())
  no_repeats_means_no_sharing(plan.routes().flat_map(route => route.stops))
  part_shares_no_address(plan.runs, run)
}

proof fn counts_stops(all_routes: [Route]) {
  claim all_routes.flat_map(route => route.stops).size == runs.stops_in(all_routes)
}

spec fn indexes(mail: [Letter], stops: [Stop]) -> [Int] {
  mail.map(letter => stop_of(letter, stops))
}

// True if the table sends each letter to the bin of its stop, and to no other.
spec fn goes_by_stop(rows: [Row], pass: Pass, stops: [Stop]) -> Bool {
  every letter: Letter {
    every bin: Int {
      sends(rows, letter, bin) == (pass.bin_of_stop.get(stop_of(letter, stops)) == bin)
    }
  }
}

proof fn emptied_by_stop(mail: [Letter], rows: [Row], pass: Pass, bins: [Int], stops: [Stop]) {
  require goes_by_stop(rows, pass, stops), machine.is_rising(bins)
  claim indexes(emptied(mail, rows, bins), stops)
    == bins.flat_map(bin => indexes(mail, stops).filter(stop => pass.bin_of_stop.get(stop) == bin))
  claim is_permutation(
    emptied(mail, rows, bins),
    mail.filter(letter => is_in(bins, pass, stop_of(letter, stops))),
  )
  claim every index in 0..stops.size {
    mail_for(index, emptied(mail, rows, bins), stops)
      == if is_in(bins, pass, index) { mail_for(index, mail, stops) } else { [] }
  }

  if bins.last() is some(bin) {
    emptied_by_stop(mail, rows, pass, bins[..bins.size - 1], stops)
    one_bin(mail, rows, pass, bin, stops)
  }
}

spec fn is_in(bins: [Int], pass: Pass, stop: Int) -> Bool {
  pass.bin_of_stop.get(stop) is some(bin) and bins.has(bin)
}

proof fn one_bin(mail: [Letter], rows: [Row], pass: Pass, bin: Int, stops: [Stop]) {
  require goes_by_stop(rows, pass, stops)

  spec stack = mail.filter(letter => sends(rows, letter, bin))
  claim indexes(stack, stops)
    == indexes(mail, stops).filter(stop => pass.bin_of_stop.get(stop) == bin)
  claim every index in 0..stops.size {
    mail_for(index, stack, stops)
      == if pass.bin_of_stop.get(index) == bin { mail_for(index, mail, stops) } else { [] }
  }

  if mail.size > 0 { one_bin(mail[..mail.size - 1], rows, pass, bin, stops) }
}

proof fn tables_follow_passes(
  mail: [Letter],
  deliveries: [Delivery],
  all_passes: [Pass],
  stops: [Stop],
) {
  require are_addressed(mail, stops), passes.are_well_formed(all_passes, stops.size)
  require every pass in all_passes { goes_by_stop(pass_rows(deliveries, pass), pass, stops) }

  spec sorted = after_tables(mail, deliveries, all_passes)
  claim indexes(sorted, stops) == passes.after_passes(indexes(mail, stops), all_passes)
  claim is_permutation(sorted, mail)
  claim every index in 0..stops.size {
    mail_for(index, sorted, stops) == mail_for(index, mail, stops)
  }

  if all_passes.last() is some(last) {
    earlier = all_passes[..all_passes.size - 1]
    fed = after_tables(mail, deliveries, earlier)
    tables_follow_passes(mail, deliveries, earlier, stops)
    emptied_by_stop(fed, pass_rows(deliveries, last), last, last.sweep, stops)
    filter_all(fed, letter => is_in(last.sweep, last, stop_of(letter, stops)))
  }
}

proof fn sorts_mail(mail: [Letter], deliveries: [Delivery], all_passes: [Pass], stops: [Stop]) {
  require share_no_address(stops), runs.lists_stops(deliveries, stops), are_addressed(mail, stops)
  require passes.are_well_formed(all_passes, stops.size),
    passes.sorts_any_deck(all_passes, stops.size)
  claim is_delivery_order(after_tables(mail, deliveries, all_passes), mail, stops)

  tables_follow_passes(mail, deliveries, all_passes, stops)

  // The letters' stops are a deck, which the passes are known to sort.
  prove passes.sorts(all_passes, indexes(mail, stops))
}

proof fn is_before_route(all_routes: [Route], i: Int, j: Int, letter: Letter) {
  require 0 <= i < j <= all_routes.size, all_routes[i].serves(letter.street, letter.house)
  claim 0
    <= stop_of(letter, all_routes.flat_map(route => route.stops))
    < runs.stops_in(all_routes[..j])

  counts_stops(all_routes[..j])
}

proof fn is_from_route_on(all_routes: [Route], j: Int, letter: Letter) {
  require 0 <= j < all_routes.size, all_routes[j].serves(letter.street, letter.house)
  require share_no_address(all_routes.flat_map(route => route.stops))
  claim stop_of(letter, all_routes.flat_map(route => route.stops)) >= runs.stops_in(all_routes[..j])

  counts_stops(all_routes[..j])
}
