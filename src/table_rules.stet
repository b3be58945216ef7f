// What the machine does with the tables, and what that gives the planner. None of this runs.
part of tables

// The serial number tells two letters to one address apart.
pub spec data Letter { street: Text, house: Text, serial: Int }

pub spec data Row { street: Text, house: Text, bin: Int }

pub spec fn pass_rows(deliveries: [Delivery], pass: Pass) -> [Row] {
  deliveries.map(delivery => Row {
    street: delivery.street,
    house: delivery.house,
    bin: pass.bin_of_stop.get(delivery.index) else 0,
  })
}

// The text of a table, as the csv package writes it.
pub spec fn csv_of(rows: [Row]) -> [u8] {
  line(["street", "house", "bin"])
    + rows.flat_map(row => line([row.street, row.house, "{row.bin}"]))
}

spec fn line(cells: [Text]) -> [u8] { csv.format_row(cells, cells.size, ',') + "\n" }

// The machine knows nothing of stops. It only has the address on the letter, and the table.
pub spec fn sends(rows: [Row], letter: Letter, bin: Int) -> Bool {
  any row in rows {
    row.street == letter.street and row.house == letter.house and row.bin == bin
  }
}

// The letters in these bins, one bin after another.
pub spec fn emptied(mail: [Letter], rows: [Row], sweep: [Int]) -> [Letter] {
  sweep.flat_map(bin => mail.filter(letter => sends(rows, letter, bin)))
}

pub spec fn after_tables(mail: [Letter], deliveries: [Delivery], all_passes: [Pass]) -> [Letter] {
  last = all_passes.last() else return mail
  fed = after_tables(mail, deliveries, all_passes[..all_passes.size - 1])
  emptied(fed, pass_rows(deliveries, last), last.sweep)
}

pub spec fn is_for(letter: Letter, stop: Stop) -> Bool {
  stop.street == letter.street and stop.houses.has(letter.house)
}

// The index of the letter's stop, or -1 if it has none.
pub spec fn stop_of(letter: Letter, stops: [Stop]) -> Int {
  stops.find_where(stop => is_for(letter, stop)) else -1
}

// True if each letter is for one of these stops.
pub spec fn are_addressed(mail: [Letter], stops: [Stop]) -> Bool {
  every letter in mail { stop_of(letter, stops) >= 0 }
}

// Any mail for a run's addresses comes out of its tables in the order of its stops, with no letter
// lost or repeated, and the letters for one stop stay in the order they were fed.
pub proof fn tables_sort_any_mail(plan: Plan, run: Run, mail: [Letter]) {
  require plan.runs.has(run), are_addressed(mail, run.stops())
  claim if run.deliveries() returns deliveries {
    is_delivery_order(after_tables(mail, deliveries, run.passes), mail, run.stops())
  }

  stops_share_no_address(plan, run)
  counts_stops(run.routes)
  prove passes.sorts_any_deck(run.passes, run.stops().size)
  if run.deliveries() returns deliveries { sorts_mail(mail, deliveries, run.passes, run.stops()) }
}

pub spec fn is_delivery_order(sorted: [Letter], mail: [Letter], stops: [Stop]) -> Bool {
  is_permutation(sorted, mail)
    and (every j in 0..sorted.size {
      every i in 0..j { stop_of(sorted[i], stops) <= stop_of(sorted[j], stops) }
    })
    and every index in 0..stops.size {
      mail_for(index, sorted, stops) == mail_for(index, mail, stops)
    }
}

pub spec fn mail_for(index: Int, mail: [Letter], stops: [Stop]) -> [Letter] {
  mail.filter(letter => stop_of(letter, stops) == index)
}

// No table names a reserved bin, or one that the machine doesn't have.
pub proof fn tables_use_only_free_bins(plan: Plan, run: Run, pass: Pass) {
  require plan.runs.has(run), run.passes.has(pass)
  claim every row in pass_rows(run.deliveries(), pass) { plan.machine.is_free(row.bin) }

  counts_stops(run.routes)
}

// If a run has own bins, its last table never sends letters for two routes to one bin.
pub proof fn last_table_parts_routes(
  plan: Plan,
  run: Run,
  i: Int,
  j: Int,
  a: Letter,
  b: Letter,
  bin: Int,
) {
  require plan.runs.has(run), run.has_own_bins(), 0 <= i < j < run.routes.size
  require run.routes[i].serves(a.street, a.house), run.routes[j].serves(b.street, b.house)
  claim if run.deliveries() returns deliveries and run.passes.last() is some(last) {
    not (sends(pass_rows(deliveries, last), a, bin) and sends(pass_rows(deliveries, last), b, bin))
  }

  stops_share_no_address(plan, run)
  counts_stops(run.routes)
  is_before_route(run.routes, i, j, a)
  is_from_route_on(run.routes, j, b)
  if run.deliveries() returns deliveries and run.passes.last() is some(last) {
    spec rows = pass_rows(deliveries, last)
    prove goes_by_stop(rows, last, run.stops())
    prove runs.sizes_of(run.routes)[..j].sum() == runs.stops_in(run.routes[..j])
  }
}

// The bin that a run's stop is dealt to.
pub spec fn dealt(bins: [Int], index: Int) -> Int {
  if bins.size == 0 { 0 } else { bins[index.floor_mod(bins.size)] }
}

pub spec fn dealt_rows(deliveries: [Delivery], bins: [Int]) -> [Row] {
  deliveries.map(delivery => Row {
    street: delivery.street,
    house: delivery.house,
    bin: dealt(bins, delivery.index),
  })
}

pub spec fn share_rows(town: TownDeliveries, share: Share) -> [Row] {
  if not (0 <= share.runs.start <= share.runs.end <= town.by_run.size) { return [] }
  town.by_run[share.runs.start..share.runs.end].flat_map(
    deliveries => dealt_rows(deliveries, share.bins)
  )
}

pub spec fn separation_rows(town: TownDeliveries, shares: [Share]) -> [Row] {
  shares.flat_map(share => share_rows(town, share))
}

// The mail that's taken from a source, once these separations have each been fed from their own.
pub spec fn taken(
  mail: [Letter],
  town: TownDeliveries,
  done: [Separation],
  source: Source?,
) -> [Letter] {
  from = source else return mail
  separation = done.get(from.separation) else return []
  fed = taken(mail, town, done[..from.separation], separation.source)
  emptied(fed, separation_rows(town, separation.shares), from.bins)
}

// What comes out of the first `count` runs, one after another, when the town is given this mail.
pub spec fn after_runs(mail: [Letter], town: TownDeliveries, plan: Plan, count: Int) -> [Letter] {
  run = plan.runs.get(count - 1) else return []
  deliveries = town.by_run.get(count - 1) else return []
  fed = taken(mail, town, plan.scheme.separations, plan.scheme.run_sources.get(count - 1))
  after_runs(mail, town, plan, count - 1) + after_tables(fed, deliveries, run.passes)
}

pub spec fn stops_of(all_runs: [Run]) -> [Stop] { all_runs.flat_map(run => run.stops()) }

// True if the town has each run's deliveries, as they're given to the tables.
pub spec fn is_town_of(town: TownDeliveries, all_runs: [Run]) -> Bool {
  town.by_run.size == all_runs.size and every index, run in all_runs {
    run.deliveries() returns _ and town.by_run[index] == run.deliveries()
  }
}

// The passes are known to sort any deck that a List can hold.
pub spec fn fits_in_a_list(mail: [Letter]) -> Bool { mail.size <= 1 << 48 }

// Any mix of the town's mail comes out of the separations and the runs in delivery order, run after
// run, with no letter lost or repeated, and the letters for one stop stay in the order they were
// fed.
pub proof fn tables_sort_the_town(plan: Plan, town: TownDeliveries, mail: [Letter]) {
  require is_town_of(town, plan.runs),
    are_addressed(mail, stops_of(plan.runs)),
    fits_in_a_list(mail)
  claim is_delivery_order(after_runs(mail, town, plan, plan.runs.size), mail, stops_of(plan.runs))

  town_is_listed(plan, town)
  all_are_in_runs(mail, plan.runs)
  sorts_first_runs(mail, town, plan, plan.runs.size)
}

// No letter is fed to more than `limit` separations, if the number of free bins to that power is at
// least the number of runs.
pub proof fn letters_meet_few_separations(
  plan: Plan,
  town: TownDeliveries,
  mail: [Letter],
  letter: Letter,
  limit: Int,
) {
  require is_town_of(town, plan.runs), are_addressed(mail, stops_of(plan.runs))
  require limit >= 0, plan.runs.size <= plan.machine.capacity(limit)

  spec all = plan.scheme.separations
  claim all.count(separation => taken(mail, town, all, separation.source).has(letter)) <= limit

  town_is_listed(plan, town)
  all_are_in_runs(mail, plan.runs)
  meets_own_separations(mail, town, plan, letter, all.size)
}

// No separation's table names a reserved bin, or one that the machine doesn't have.
pub proof fn separations_use_only_free_bins(
  plan: Plan,
  town: TownDeliveries,
  separation: Separation,
) {
  require plan.scheme.separations.has(separation)
  claim every row in separation_rows(town, separation.shares) { plan.machine.is_free(row.bin) }

  prove every share in separation.shares {
    every row in share_rows(town, share) { share.bins.has(row.bin) }
  }
}
