// Why each run and each separation is fed its own mail, after few separations.
part of separations

// The same as a sound scheme's links, for the runs that have a source so far.
spec fn Scheme.is_linked(self, machine: Machine, run_count: Int) -> Bool {
  are_linked(@separations, machine, run_count)
    and are_supplied(@separations, @run_sources, run_count)
}

spec fn are_supplied(all: [Separation], sources: [Source], run_count: Int) -> Bool {
  every run, source in sources { supplies(all, source, run, run + 1, run_count) }
}

spec fn begins_with(all: [Separation], earlier: [Separation]) -> Bool {
  earlier.size <= all.size and every index, separation in earlier { all[index] == separation }
}

spec fn reach(shares: [Share], runs: Span) -> Int { shares.last()?.runs.end else runs.start }

// True if the groups are these runs, in order, with none empty.
spec fn cover(groups: [Span], runs: Span) -> Bool {
  (groups.last()?.end else runs.start) == runs.end
    and (every at, group in groups {
      runs.start <= group.start < group.end <= runs.end
        and group.start == if at == 0 { runs.start } else { groups[at - 1].end }
    })
    and every j in 0..groups.size {
      every i in 0..j { groups[i].end <= groups[j].start }
    }
}

// True if this many separations in a row could tell the runs apart.
spec fn is_enough(limit: Int, runs: Span, machine: Machine) -> Bool {
  limit >= 0 and runs.end - runs.start <= machine.capacity(limit)
}

// True if the group needs a separation fewer than all of the runs do.
spec fn is_smaller(group: Span, runs: Span, machine: Machine) -> Bool {
  every limit: Int {
    if is_enough(limit, runs, machine) { is_enough(limit - 1, group, machine) }
  }
}

// True if the new separations are few enough for each run before `done`, are just one for the
// rest of the span, and take no other run.
spec fn adds_few(
  all: [Separation],
  earlier: [Separation],
  runs: Span,
  done: Int,
  machine: Machine,
) -> Bool {
  every run: Int {
    every limit: Int {
      if is_enough(limit, runs, machine) {
        depth_of(run, all) - depth_of(run, earlier)
          <= if not runs.has(run) { 0 } else if run < done { limit } else { 1 }
      }
    }
  }
}

proof fn fits_one_less(group: Span, runs: Span, depth: Int, machine: Machine) {
  require depth >= 1, group.end - group.start <= machine.capacity(depth - 1) < runs.end - runs.start
  claim is_smaller(group, runs, machine)

  prove every limit: Int {
    if is_enough(limit, runs, machine) { is_enough(limit - 1, group, machine) }
  } by {
    power_grows_with_exponent(machine.free_count(), max(min(limit, depth - 1), 0), depth - 1)
    power_grows_with_exponent(machine.free_count(), depth - 1, max(limit - 1, depth - 1))
  }
}
