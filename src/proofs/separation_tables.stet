// Why the separations' tables bring each run all of its own mail, and no other.
part of tables

spec fn is_plain(out: csv.Writer) -> Bool {
  not out.escapes_formulas() and out.separator_byte() == ',' and out.row_ending() == :lf
}

spec fn lines_of(rows: [Row]) -> [u8] {
  rows.flat_map(row => line([row.street, row.house, "{row.bin}"]))
}

// True if the writer has the table of these rows so far.
spec fn holds(out: csv.Writer, rows: [Row]) -> Bool {
  is_plain(out) and out.pending_text() == csv_of(rows)
}

// The index of the letter's run, or -1 if it has none.
spec fn run_of(letter: Letter, all_runs: [Run]) -> Int {
  all_runs.find_where(run => stop_of(letter, run.stops()) >= 0) else -1
}

// The index of the letter's stop within its run.
spec fn stop_in_run(letter: Letter, all_runs: [Run]) -> Int {
  run = all_runs.get(run_of(letter, all_runs)) else return -1
  stop_of(letter, run.stops())
}

spec fn mail_of(mail: [Letter], all_runs: [Run], start: Int, end: Int) -> [Letter] {
  mail.filter(letter => start <= run_of(letter, all_runs) < end)
}

// True if the town has each run's deliveries, and no address is at two stops or in two runs.
spec fn lists_town(town: TownDeliveries, all_runs: [Run]) -> Bool {
  town.by_run.size == all_runs.size and every index, run in all_runs {
    runs.lists_stops(town.by_run[index], run.stops())
      and share_no_address(run.stops())
      and owns_its_mail(all_runs, index, run)
  }
}

spec fn owns_its_mail(all_runs: [Run], index: Int, run: Run) -> Bool {
  every letter: Letter {
    (stop_of(letter, run.stops()) >= 0) == (run_of(letter, all_runs) == index)
  }
}

proof fn stops_of_routes(all_runs: [Run]) {
  claim all_runs.flat_map(run => run.routes).flat_map(route => route.stops) == stops_of(all_runs)
}

proof fn has_stop_if_has_run(letter: Letter, all_runs: [Run]) {
  claim (stop_of(letter, stops_of(all_runs)) >= 0) == (run_of(letter, all_runs) >= 0)

  if all_runs.last() is some(last) { has_stop_if_has_run(letter, all_runs[..all_runs.size - 1]) }
}

proof fn all_are_in_runs(mail: [Letter], all_runs: [Run]) {
  require are_addressed(mail, stops_of(all_runs))
  claim mail_of(mail, all_runs, 0, all_runs.size) == mail
}

proof fn has_one_run(letter: Letter, all_runs: [Run], index: Int) {
  require share_no_address(stops_of(all_runs)), 0 <= index < all_runs.size
  claim (stop_of(letter, all_runs[index].stops()) >= 0) == (run_of(letter, all_runs) == index)

  (first, rest) = (all_runs[..index], all_runs[index + 1..])
  prove all_runs == first + [all_runs[index]] + rest
  has_stop_if_has_run(letter, first)
}

proof fn town_is_listed(plan: Plan, town: TownDeliveries) {
  require town.by_run.size == plan.runs.size
  require every index, run in plan.runs { runs.lists_stops(town.by_run[index], run.stops()) }
  claim lists_town(town, plan.runs)

  listings_of_routes(plan.routes())
  no_repeats_means_no_sharing(plan.routes().flat_map(route => route.stops))
  stops_of_routes(plan.runs)
  prove every run in plan.runs { share_no_address(run.stops()) } by {
    stops_share_no_address(plan, run)
  }

  prove every index, run in plan.runs {
    every letter: Letter {
      (stop_of(letter, run.stops()) >= 0) == (run_of(letter, plan.runs) == index)
    }
  } by {
    has_one_run(letter, plan.runs, index)
  }
}

proof fn run_is_dealt(
  deliveries: [Delivery],
  stops: [Stop],
  bins: [Int],
  letter: Letter,
  bin: Int,
) {
  require runs.lists_stops(deliveries, stops), share_no_address(stops)
  claim sends(dealt_rows(deliveries, bins), letter, bin)
    == (stop_of(letter, stops) >= 0 and dealt(bins, stop_of(letter, stops)) == bin)
}

// True if the letter is for the share's runs, and is dealt to this bin.
spec fn is_dealt(letter: Letter, all_runs: [Run], share: Share, bin: Int) -> Bool {
  share.runs.has(run_of(letter, all_runs))
    and dealt(share.bins, stop_in_run(letter, all_runs)) == bin
}

proof fn share_is_dealt(
  town: TownDeliveries,
  all_runs: [Run],
  share: Share,
  letter: Letter,
  bin: Int,
) {
  require lists_town(town, all_runs), 0 <= share.runs.start <= share.runs.end <= town.by_run.size
  claim sends(share_rows(town, share), letter, bin) == is_dealt(letter, all_runs, share, bin)

  prove every run in share.runs.start..share.runs.end {
    sends(dealt_rows(town.by_run[run], share.bins), letter, bin)
      == (run_of(letter, all_runs) == run
        and dealt(share.bins, stop_in_run(letter, all_runs)) == bin)
  } by {
    run_is_dealt(town.by_run[run], all_runs[run].stops(), share.bins, letter, bin)
  }

  own = town.by_run[share.runs.start..share.runs.end]
  prove sends(share_rows(town, share), letter, bin)
    == any deliveries in own { sends(dealt_rows(deliveries, share.bins), letter, bin) }
}

// True if the share's bins get just the letters that are dealt to them.
spec fn deals(rows: [Row], all_runs: [Run], share: Share) -> Bool {
  every letter: Letter {
    every bin in share.bins {
      sends(rows, letter, bin) == is_dealt(letter, all_runs, share, bin)
    }
  }
}

proof fn table_deals(town: TownDeliveries, plan: Plan, separation: Separation, share: Share) {
  require lists_town(town, plan.runs), separation.shares.has(share)
  require 0 <= separation.runs.start, separation.runs.end <= town.by_run.size
  require separations.are_sound(separation.shares, separation.runs, plan.machine)
  claim deals(separation_rows(town, separation.shares), plan.runs, share)

  prove every letter: Letter {
    every bin in share.bins {
      sends(separation_rows(town, separation.shares), letter, bin)
        == is_dealt(letter, plan.runs, share, bin)
    }
  } by {
    prove every other in separation.shares {
      sends(share_rows(town, other), letter, bin) == is_dealt(letter, plan.runs, other, bin)
    } by {
      share_is_dealt(town, plan.runs, other, letter, bin)
    }

    prove every other in separation.shares {
      if is_dealt(letter, plan.runs, other, bin) { other.bins.has(bin) and other == share }
    }

    prove sends(separation_rows(town, separation.shares), letter, bin)
      == any other in separation.shares { sends(share_rows(town, other), letter, bin) }
  }
}

proof fn one_bin_takes_all(
  mail: [Letter],
  rows: [Row],
  all_runs: [Run],
  outer: Span,
  share: Share,
) {
  require deals(rows, all_runs, share), share.bins.size == 1
  require outer.start <= share.runs.start, share.runs.end <= outer.end
  claim mail_of(mail, all_runs, outer.start, outer.end)
      .filter(letter => sends(rows, letter, share.bins[0]))
    == mail_of(mail, all_runs, share.runs.start, share.runs.end)

  if mail.size > 0 {
    one_bin_takes_all(mail[..mail.size - 1], rows, all_runs, outer, share)
  }
}

// A separation is fed all of its runs' mail and no other, in the order that the town had it.
proof fn separation_gets_its_mail(
  mail: [Letter],
  town: TownDeliveries,
  plan: Plan,
  done: Int,
  index: Int,
) {
  spec all = plan.scheme.separations

  require lists_town(town, plan.runs), 0 <= index <= done <= all.size, index < all.size
  require mail_of(mail, plan.runs, 0, plan.runs.size) == mail
  decreases index

  claim taken(mail, town, all[..done], all[index].source)
    == mail_of(mail, plan.runs, all[index].runs.start, all[index].runs.end)

  if all[index].source is some(from) {
    feeder = all[from.separation]
    share = feeder.shares.first_where(
      other => other.runs == all[index].runs and other.bins == from.bins
    ) else return
    separation_gets_its_mail(mail, town, plan, from.separation, from.separation)
    table_deals(town, plan, feeder, share)
    one_bin_takes_all(mail, separation_rows(town, feeder.shares), plan.runs, feeder.runs, share)
    prove all[..done][..from.separation] == all[..from.separation]
  }
}

proof fn meets_own_separations(
  mail: [Letter],
  town: TownDeliveries,
  plan: Plan,
  letter: Letter,
  count: Int,
) {
  spec all = plan.scheme.separations

  require lists_town(town, plan.runs), 0 <= count <= all.size
  require mail_of(mail, plan.runs, 0, plan.runs.size) == mail

  claim all[..count].count(separation => taken(mail, town, all, separation.source).has(letter))
    <= separations.depth_of(run_of(letter, plan.runs), all[..count])

  if count > 0 {
    meets_own_separations(mail, town, plan, letter, count - 1)
    separation_gets_its_mail(mail, town, plan, all.size, count - 1)
  }
}

// True if they have the same letters, and those for each stop are in the same order.
spec fn is_reordering(after: [Letter], before: [Letter], stops: [Stop]) -> Bool {
  is_permutation(after, before) and every index in 0..stops.size {
    mail_for(index, after, stops) == mail_for(index, before, stops)
  }
}

// True if these bins get just the letters for the stops that are dealt to them.
spec fn deals_stops(rows: [Row], bins: [Int], stops: [Stop]) -> Bool {
  every letter: Letter {
    every bin in bins {
      sends(rows, letter, bin)
        == (stop_of(letter, stops) >= 0 and dealt(bins, stop_of(letter, stops)) == bin)
    }
  }
}

proof fn one_dealt_bin(mail: [Letter], rows: [Row], bins: [Int], bin: Int, stops: [Stop]) {
  require deals_stops(rows, bins, stops), bins.has(bin)
  claim every index in 0..stops.size {
    mail_for(index, mail.filter(letter => sends(rows, letter, bin)), stops)
      == if dealt(bins, index) == bin { mail_for(index, mail, stops) } else { [] }
  }

  if mail.size > 0 { one_dealt_bin(mail[..mail.size - 1], rows, bins, bin, stops) }
}

proof fn emptied_as_dealt(mail: [Letter], rows: [Row], bins: [Int], done: [Int], stops: [Stop]) {
  require deals_stops(rows, bins, stops),
    machine.is_rising(done),
    every bin in done { bins.has(bin) }
  claim is_permutation(
    emptied(mail, rows, done),
    mail.filter(
      letter => stop_of(letter, stops) >= 0 and done.has(dealt(bins, stop_of(letter, stops)))
    ),
  )
  claim every index in 0..stops.size {
    mail_for(index, emptied(mail, rows, done), stops)
      == if done.has(dealt(bins, index)) { mail_for(index, mail, stops) } else { [] }
  }

  if done.last() is some(bin) {
    emptied_as_dealt(mail, rows, bins, done[..done.size - 1], stops)
    one_dealt_bin(mail, rows, bins, bin, stops)
  }
}

proof fn own_mail_is_kept(
  mail: [Letter],
  all_runs: [Run],
  start: Int,
  end: Int,
  index: Int,
  bins: [Int],
) {
  require 0 <= index < all_runs.size, start <= index < end, bins.size >= 1

  spec stops = all_runs[index].stops()

  require owns_its_mail(all_runs, index, all_runs[index])

  spec outer = mail_of(mail, all_runs, start, end)
  spec own = mail_of(mail, all_runs, index, index + 1)
  claim outer.filter(
    letter => stop_of(letter, stops) >= 0 and bins.has(dealt(bins, stop_of(letter, stops)))
  ) == own
  claim every stop in 0..stops.size { mail_for(stop, outer, stops) == mail_for(stop, own, stops) }

  if mail.size > 0 {
    own_mail_is_kept(mail[..mail.size - 1], all_runs, start, end, index, bins)
  }
}

// A run is fed all of its own mail and no other, with each stop's in the order that the town had
// it.
proof fn run_gets_its_mail(mail: [Letter], town: TownDeliveries, plan: Plan, index: Int) {
  require lists_town(town, plan.runs), 0 <= index < plan.runs.size
  require mail_of(mail, plan.runs, 0, plan.runs.size) == mail

  spec all = plan.scheme.separations
  spec stops = plan.runs[index].stops()
  claim is_reordering(
    taken(mail, town, all, plan.scheme.run_sources.get(index)),
    mail_of(mail, plan.runs, index, index + 1),
    stops,
  )

  if plan.scheme.run_sources.get(index) is some(from) {
    feeder = all[from.separation]
    share = feeder.shares.first_where(
      other => other.runs.start == index and other.runs.end == index + 1 and other.bins == from.bins
    ) else return
    rows = separation_rows(town, feeder.shares)
    separation_gets_its_mail(mail, town, plan, from.separation, from.separation)
    table_deals(town, plan, feeder, share)
    prove deals_stops(rows, from.bins, stops)
    emptied_as_dealt(
      mail_of(mail, plan.runs, feeder.runs.start, feeder.runs.end),
      rows,
      from.bins,
      from.bins,
      stops,
    )
    own_mail_is_kept(mail, plan.runs, feeder.runs.start, feeder.runs.end, index, from.bins)
  }
}

proof fn sorts_one_run(mail: [Letter], town: TownDeliveries, plan: Plan, index: Int) {
  require fits_in_a_list(mail), is_town_of(town, plan.runs)
  require lists_town(town, plan.runs), 0 <= index < plan.runs.size
  require mail_of(mail, plan.runs, 0, plan.runs.size) == mail

  spec run = plan.runs[index]
  spec fed = taken(mail, town, plan.scheme.separations, plan.scheme.run_sources.get(index))
  claim is_delivery_order(
    after_tables(fed, town.by_run[index], run.passes),
    mail_of(mail, plan.runs, index, index + 1),
    run.stops(),
  )

  run_gets_its_mail(mail, town, plan, index)
  prove every letter in fed { mail.has(letter) }
  tables_sort_any_mail(plan, run, fed)
}

spec fn addressed_to(mail: [Letter], stops: [Stop]) -> [Letter] {
  mail.filter(letter => stop_of(letter, stops) >= 0)
}

// True if a letter's index among both lists of stops follows from its index in the one that has it.
spec fn are_numbered_in_turn(first: [Stop], second: [Stop]) -> Bool {
  every letter: Letter {
    (stop_of(letter, first) < 0 or stop_of(letter, second) < 0)
      and stop_of(letter, first + second)
        == if stop_of(letter, second) >= 0 {
          first.size + stop_of(letter, second)
        } else {
          stop_of(letter, first)
        }
  }
}

proof fn mail_for_joined(mail: [Letter], first: [Stop], second: [Stop], index: Int) {
  require are_numbered_in_turn(first, second), index >= 0
  claim mail_for(index, mail, first + second)
    == if index < first.size {
      mail_for(index, mail, first)
    } else {
      mail_for(index - first.size, mail, second)
    }
}

proof fn mail_for_addressed(mail: [Letter], stops: [Stop], index: Int) {
  require index >= 0
  claim mail_for(index, addressed_to(mail, stops), stops) == mail_for(index, mail, stops)
}

proof fn has_none_for(mail: [Letter], stops: [Stop], own: [Stop], index: Int) {
  require index >= 0,
    are_addressed(mail, own),
    are_numbered_in_turn(stops, own) or are_numbered_in_turn(own, stops)
  claim mail_for(index, mail, stops) == []
}

proof fn joins_orders(
  mail: [Letter],
  front: [Letter],
  back: [Letter],
  first: [Stop],
  second: [Stop],
) {
  require are_numbered_in_turn(first, second)
  require is_delivery_order(front, addressed_to(mail, first), first)
  require is_delivery_order(back, addressed_to(mail, second), second)
  claim is_delivery_order(front + back, addressed_to(mail, first + second), first + second)

  prove every index in 0..(first + second).size {
    mail_for(index, front + back, first + second)
      == mail_for(index, addressed_to(mail, first + second), first + second)
  } by {
    mail_for_joined(mail, first, second, index)
    if index < first.size {
      mail_for_addressed(mail, first, index)
      has_none_for(back, first, second, index)
      prove mail_for(index, front + back, first) == mail_for(index, front, first)
    } else {
      mail_for_addressed(mail, second, index - first.size)
      has_none_for(front, second, first, index - first.size)
      prove mail_for(index - first.size, front + back, second)
        == mail_for(index - first.size, back, second)
    }
  }
}

proof fn sorts_first_runs(mail: [Letter], town: TownDeliveries, plan: Plan, count: Int) {
  require fits_in_a_list(mail), is_town_of(town, plan.runs)
  require lists_town(town, plan.runs), 0 <= count <= plan.runs.size
  require mail_of(mail, plan.runs, 0, plan.runs.size) == mail

  spec stops = stops_of(plan.runs[..count])
  claim is_delivery_order(after_runs(mail, town, plan, count), addressed_to(mail, stops), stops)

  if count > 0 {
    (first, run) = (stops_of(plan.runs[..count - 1]), plan.runs[count - 1])
    fed = taken(mail, town, plan.scheme.separations, plan.scheme.run_sources.get(count - 1))
    sorts_first_runs(mail, town, plan, count - 1)
    sorts_one_run(mail, town, plan, count - 1)
    prove every letter: Letter {
      (stop_of(letter, first) < 0 or stop_of(letter, run.stops()) < 0)
        and stop_of(letter, first + run.stops())
          == if stop_of(letter, run.stops()) >= 0 {
            first.size + stop_of(letter, run.stops())
          } else {
            stop_of(letter, first)
          }
    } by {
      has_stop_if_has_run(letter, plan.runs[..count - 1])
    }

    joins_orders(
      mail,
      after_runs(mail, town, plan, count - 1),
      after_tables(fed, town.by_run[count - 1], run.passes),
      first,
      run.stops(),
    )
  }
}
