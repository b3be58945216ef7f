// Why the separations' tables bring each run all of its own mail, and no other.
part of tables

proof fn run_is_dealt(
  deliveries: [Delivery],
  stops: [Stop],
  bins: [Int],
  letter: Letter,
  bin: Int,
) {
  require runs.lists_stops(deliveries, stops), share_no_address(stops)
  claim sends(dealt_rows(deliveries, bins), letter, bin)
    == (stop_of(letter, stops) >= 0 and dealt(bins, stop_of(letter, stops)) == bin)
}

// True if the letter is for the share's runs, and is dealt to this bin.
spec fn is_dealt(letter: Letter, all_runs: [Run], share: Share, bin: Int) -> Bool {
  share.runs.has(run_of(letter, all_runs))
    and dealt(share.bins, stop_in_run(letter, all_runs)) == bin
}

proof fn share_is_dealt(
  town: TownDeliveries,
  all_runs: [Run],
  share: Share,
  letter: Letter,
  bin: Int,
) {
  require lists_town(town, all_runs), 0 <= share.runs.start <= share.runs.end <= town.by_run.size
  claim sends(share_rows(town, share), letter, bin) == is_dealt(letter, all_runs, share, bin)

  prove every run in share.runs.start..share.runs.end {
    sends(dealt_rows(town.by_run[run], share.bins), letter, bin)
      == (run_of(letter, all_runs) == run
        and dealt(share.bins, stop_in_run(letter, all_runs)) == bin)
  } by {
    run_is_dealt(town.by_run[run], all_runs[run].stops(), share.bins, letter, bin)
  }

  own = town.by_run[share.runs.start..share.runs.end]
  prove sends(share_rows(town, share), letter, bin)
    == any deliveries in own { sends(dealt_rows(deliveries, share.bins), letter, bin) }
}

// True if the share's bins get just the letters that are dealt to them.
spec fn deals(rows: [Row], all_runs: [Run], share: Share) -> Bool {
  every letter: Letter {
    every bin in share.bins {
      sends(rows, letter, bin) == is_dealt(letter, all_runs, share, bin)
    }
  }
}

proof fn table_deals(town: TownDeliveries, plan: Plan, separation: Separation, share: Share) {
  require lists_town(town, plan.runs), separation.shares.has(share)
  require 0 <= separation.runs.start, separation.runs.end <= town.by_run.size
  require separations.are_sound(separation.shares, separation.runs, plan.machine)
  claim deals(separation_rows(town, separation.shares), plan.runs, share)

  prove every letter: Letter {
    every bin in share.bins {
      sends(separation_rows(town, separation.shares), letter, bin)
        == is_dealt(letter, plan.runs, share, bin)
    }
  } by {
    prove every other in separation.shares {
      sends(share_rows(town, other), letter, bin) == is_dealt(letter, plan.runs, other, bin)
    } by {
      share_is_dealt(town, plan.runs, other, letter, bin)
    }

    prove every other in separation.shares {
      if is_dealt(letter, plan.runs, other, bin) { other.bins.has(bin) and other == share }
    }

    prove sends(separation_rows(town, separation.shares), letter, bin)
      == any other in separation.shares { sends(share_rows(town, other), letter, bin) }
  }
}

proof fn one_bin_takes_all(
  mail: [Letter],
  rows: [Row],
  all_runs: [Run],
  outer: Span,
  share: Share,
) {
  require deals(rows, all_runs, share), share.bins.size == 1
  require outer.start <= share.runs.start, share.runs.end <= outer.end
  claim mail_of(mail, all_runs, outer.start, outer.end)
      .filter(letter => sends(rows, letter, share.bins[0]))
    == mail_of(mail, all_runs, share.runs.start, share.runs.end)

  if mail.size > 0 {
    one_bin_takes_all(mail[..mail.size - 1], rows, all_runs, outer, share)
  }
}

// A separation is fed all of its runs' mail and no other, in the order that the town had it.
proof fn separation_gets_its_mail(
  mail: [Letter],
  town: TownDeliveries,
  plan: Plan,
  done: Int,
  index: Int,
) {
  spec all = plan.scheme.separations

  require lists_town(town, plan.runs), 0 <= index <= done <= all.size, index < all.size
  require mail_of(mail, plan.runs, 0, plan.runs.size) == mail
  decreases index

  claim taken(mail, town, all[..done], all[index].source)
    == mail_of(mail, plan.runs, all[index].runs.start, all[index].runs.end)

  if all[index].source is some(from) {
    feeder = all[from.separation]
    share = feeder.shares.first_where(
      other => other.runs == all[index].runs and other.bins == from.bins
    ) else return
    separation_gets_its_mail(mail, town, plan, from.separation, from.separation)
    table_deals(town, plan, feeder, share)
    one_bin_takes_all(mail, separation_rows(town, feeder.shares), plan.runs, feeder.runs, share)
    prove all[..done][..from.separation] == all[..from.separation]
  }
}

proof fn meets_own_separations(
  mail: [Letter],
  town: TownDeliveries,
  plan: Plan,
  letter: Letter,
  count: Int,
) {
  spec all = plan.scheme.separations

  require lists_town(town, plan.runs), 0 <= count <= all.size
  require mail_of(mail, plan.runs, 0, plan.runs.size) == mail

  claim all[..count].count(separation => taken(mail, town, all, separation.source).has(letter))
    <= separations.depth_of(run_of(letter, plan.runs), all[..count])

  if count > 0 {
    meets_own_separations(mail, town, plan, letter, count - 1)
    separation_gets_its_mail(mail, town, plan, all.size, count - 1)
  }
}

// True if they have the same letters, and those for each stop are in the same order.
spec fn is_reordering(after: [Letter], before: [Letter], stops: [Stop]) -> Bool {
  is_permutation(after, before) and every index in 0..stops.size {
    mail_for(index, after, stops) == mail_for(index, before, stops)
  }
}

// True if these bins get just the letters for the stops that are dealt to them.
spec fn deals_stops(rows: [Row], bins: [Int], stops: [Stop]) -> Bool {
  every letter: Letter {
    every bin in bins {
      sends(rows, letter, bin)
        == (stop_of(letter, stops) >= 0 and dealt(bins, stop_of(letter, stops)) == bin)
    }
  }
}

proof fn one_dealt_bin(mail: [Letter], rows: [Row], bins: [Int], bin: Int, stops: [Stop]) {
  require deals_stops(rows, bins, stops), bins.has(bin)
  claim every index in 0..stops.size {
    mail_for(index, mail.filter(letter => sends(rows, letter, bin)), stops)
      == if dealt(bins, index) == bin { mail_for(index, mail, stops) } else { [] }
  }

  if mail.size > 0 { one_dealt_bin(mail[..mail.size - 1], rows, bins, bin, stops) }
}

proof fn emptied_as_dealt(mail: [Letter], rows: [Row], bins: [Int], done: [Int], stops: [Stop]) {
  require deals_stops(rows, bins, stops),
    machine.is_rising(done),
    every bin in done { bins.has(bin) }
  claim is_permutation(
    emptied(mail, rows, done),
    mail.filter(
      letter => stop_of(letter, stops) >= 0 and done.has(dealt(bins, stop_of(letter, stops)))
    ),
  )
  claim every index in 0..stops.size {
    mail_for(index, emptied(mail, rows, done), stops)
      == if done.has(dealt(bins, index)) { mail_for(index, mail, stops) } else { [] }
  }

  if done.last() is some(bin) {
    emptied_as_dealt(mail, rows, bins, done[..done.size - 1], stops)
    one_dealt_bin(mail, rows, bins, bin, stops)
  }
}

proof fn own_mail_is_kept(
  mail: [Letter],
  all_runs: [Run],
  start: Int,
  end: Int,
  index: Int,
  bins: [Int],
) {
  require 0 <= index < all_runs.size, start <= index < end, bins.size >= 1

  spec stops = all_runs[index].stops()

  require owns_its_mail(all_runs, index, all_runs[index])

  spec outer = mail_of(mail, all_runs, start, end)
  spec own = mail_of(mail, all_runs, index, index + 1)
  claim outer.filter(
    letter => stop_of(letter, stops) >= 0 and bins.has(dealt(bins, stop_of(letter, stops)))
  ) == own
  claim every stop in 0..stops.size { mail_for(stop, outer, stops) == mail_for(stop, own, stops) }

  if mail.size > 0 {
    own_mail_is_kept(mail[..mail.size - 1], all_runs, start, end, index, bins)
  }
}

// A run is fed all of its own mail and no other, with each stop's in the order that the town had
// it.
proof fn run_gets_its_mail(mail: [Letter], town: TownDeliveries, plan: Plan, index: Int) {
  require lists_town(town, plan.runs), 0 <= index < plan.runs.size
  require mail_of(mail, plan.runs, 0, plan.runs.size) == mail

  spec all = plan.scheme.separations
  spec stops = plan.runs[index].stops()
  claim is_reordering(
    taken(mail, town, all, plan.scheme.run_sources.get(index)),
    mail_of(mail, plan.runs, index, index + 1),
    stops,
  )

  if plan.scheme.run_sources.get(index) is some(from) {
    feeder = all[from.separation]
    share = feeder.shares.first_where(
      other => other.runs.start == index and other.runs.end == index + 1 and other.bins == from.bins
    ) else return
    rows = separation_rows(town, feeder.shares)
    separation_gets_its_mail(mail, town, plan, from.separation, from.separation)
    table_deals(town, plan, feeder, share)
    prove deals_stops(rows, from.bins, stops)
    emptied_as_dealt(
      mail_of(mail, plan.runs, feeder.runs.start, feeder.runs.end),
      rows,
      from.bins,
      from.bins,
      stops,
    )
    own_mail_is_kept(mail, plan.runs, feeder.runs.start, feeder.runs.end, index, from.bins)
  }
}
