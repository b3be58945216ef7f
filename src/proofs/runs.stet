// Why each run takes as many routes as it has room for.
part of runs

spec fn each_fits(machine: Machine, sizes: [Size]) -> Bool {
  every size in sizes { 1 <= size <= machine.capacity(machine.max_passes) }
}

// True if, of the first `tried` routes, a run has room for the first `count` and for no more.
spec fn is_best(count: Int, machine: Machine, sizes: [Size], tried: Int, own_bins: Bool) -> Bool {
  0 <= count <= tried <= sizes.size
    and (tried == 0 or (count >= 1 and has_room(machine, sizes[..count], own_bins)))
    and every more in count + 1..=tried { not has_room(machine, sizes[..more], own_bins) }
}

// Once there are too many stops or too many routes, adding more can't make room.
proof fn no_room_for_more(machine: Machine, sizes: [Size], count: Int, own_bins: Bool) {
  require 0 <= count <= sizes.size, every size in sizes { size >= 1 }
  require sizes[..count].sum() > machine.capacity(machine.max_passes)
    or (own_bins and count > machine.free_count())
  claim every more in count..=sizes.size { not has_room(machine, sizes[..more], own_bins) }

  prove every more in count..=sizes.size { not has_room(machine, sizes[..more], own_bins) } by {
    if own_bins and count > machine.free_count() {
      passes.too_many_routes(machine, sizes[..more], machine.max_passes)
    }
  }
}

// Asking for own bins changes no run, if each has them anyway.
pub proof fn same_runs(machine: Machine, routes: [Route], plain: [Run], own: [Run]) {
  require plain.flat_map(run => run.routes) == routes, own.flat_map(run => run.routes) == routes
  require are_full(plain, machine, sizes_of(routes), false),
    are_full(own, machine, sizes_of(routes), true)
  require every run in plain { run.is_planned(machine) and run.has_own_bins() }
  require every run in own { run.is_planned(machine) }
  claim own == plain

  spec count = min(plain.size, own.size)
  same_first_runs(machine, routes, plain, own, count)
  counts_routes(plain)
  counts_routes(own)
  none_are_left(plain, machine, sizes_of(routes), false, count)
  none_are_left(own, machine, sizes_of(routes), true, count)
}

proof fn same_first_runs(machine: Machine, routes: [Route], plain: [Run], own: [Run], count: Int) {
  require plain.flat_map(run => run.routes) == routes, own.flat_map(run => run.routes) == routes
  require are_full(plain, machine, sizes_of(routes), false),
    are_full(own, machine, sizes_of(routes), true)
  require every run in plain { run.is_planned(machine) and run.has_own_bins() }
  require every run in own { run.is_planned(machine) }
  require 0 <= count <= min(plain.size, own.size)
  claim own[..count] == plain[..count]

  if count > 0 {
    spec at = count - 1
    spec start = routes_in(plain[..at])
    spec end = start + plain[at].routes.size
    same_first_runs(machine, routes, plain, own, at)
    routes_of_run(plain, at)
    prove sizes_of(plain[at].routes) == sizes_of(routes)[start..end]
  }
}

proof fn none_are_left(runs: [Run], machine: Machine, sizes: [Size], own_bins: Bool, count: Int) {
  require are_full(runs, machine, sizes, own_bins), 0 <= count <= runs.size
  claim count == runs.size or routes_in(runs[..count]) < sizes.size
}

proof fn counts_routes(runs: [Run]) {
  claim runs.flat_map(run => run.routes).size == routes_in(runs)
}

proof fn routes_of_run(runs: [Run], at: Int) {
  require 0 <= at < runs.size

  spec start = routes_in(runs[..at])
  claim runs.flat_map(run => run.routes)[start..start + runs[at].routes.size] == runs[at].routes

  counts_routes(runs[..at])
}
