// Why each letter for the town belongs to just one run.
part of tables

// The index of the letter's run, or -1 if it has none.
spec fn run_of(letter: Letter, all_runs: [Run]) -> Int {
  all_runs.find_where(run => stop_of(letter, run.stops()) >= 0) else -1
}

// The index of the letter's stop within its run.
spec fn stop_in_run(letter: Letter, all_runs: [Run]) -> Int {
  run = all_runs.get(run_of(letter, all_runs)) else return -1
  stop_of(letter, run.stops())
}

spec fn mail_of(mail: [Letter], all_runs: [Run], start: Int, end: Int) -> [Letter] {
  mail.filter(letter => start <= run_of(letter, all_runs) < end)
}

// True if the town has each run's deliveries, and no address is at two stops or in two runs.
spec fn lists_town(town: TownDeliveries, all_runs: [Run]) -> Bool {
  town.by_run.size == all_runs.size and every index, run in all_runs {
    runs.lists_stops(town.by_run[index], run.stops())
      and share_no_address(run.stops())
      and owns_its_mail(all_runs, index, run)
  }
}

spec fn owns_its_mail(all_runs: [Run], index: Int, run: Run) -> Bool {
  every letter: Letter {
    (stop_of(letter, run.stops()) >= 0) == (run_of(letter, all_runs) == index)
  }
}

proof fn stops_of_routes(all_runs: [Run]) {
  claim all_runs.flat_map(run => run.routes).flat_map(route => route.stops) == stops_of(all_runs)
}

proof fn has_stop_if_has_run(letter: Letter, all_runs: [Run]) {
  claim (stop_of(letter, stops_of(all_runs)) >= 0) == (run_of(letter, all_runs) >= 0)

  if all_runs.last() is some(last) { has_stop_if_has_run(letter, all_runs[..all_runs.size - 1]) }
}

proof fn all_are_in_runs(mail: [Letter], all_runs: [Run]) {
  require are_addressed(mail, stops_of(all_runs))
  claim mail_of(mail, all_runs, 0, all_runs.size) == mail
}

proof fn has_one_run(letter: Letter, all_runs: [Run], index: Int) {
  require share_no_address(stops_of(all_runs)), 0 <= index < all_runs.size
  claim (stop_of(letter, all_runs[index].stops()) >= 0) == (run_of(letter, all_runs) == index)

  (first, rest) = (all_runs[..index], all_runs[index + 1..])
  prove all_runs == first + [all_runs[index]] + rest
  has_stop_if_has_run(letter, first)
}

proof fn town_is_listed(plan: Plan, town: TownDeliveries) {
  require town.by_run.size == plan.runs.size
  require every index, run in plan.runs { runs.lists_stops(town.by_run[index], run.stops()) }
  claim lists_town(town, plan.runs)

  listings_of_routes(plan.routes())
  no_repeats_means_no_sharing(plan.routes().flat_map(route => route.stops))
  stops_of_routes(plan.runs)
  prove every run in plan.runs { share_no_address(run.stops()) } by {
    stops_share_no_address(plan, run)
  }

  prove every index, run in plan.runs {
    every letter: Letter {
      (stop_of(letter, run.stops()) >= 0) == (run_of(letter, plan.runs) == index)
    }
  } by {
    has_one_run(letter, plan.runs, index)
  }
}
