// What the planner is promised of the separations. None of this runs.
part of separations

pub spec fn Span.has(self, run: Int) -> Bool { @start <= run < @end }

// True if the share has bins, all of them free, and has only one if it's for several runs.
pub spec fn Share.is_sound(self, machine: Machine) -> Bool {
  @runs.start < @runs.end
    and @bins.size >= 1
    and (@runs.end == @runs.start + 1 or @bins.size == 1)
    and is_rising(@bins)
    and every bin in @bins { machine.is_free(bin) }
}

// True if the shares are for runs in this span, and no two have a run or a bin in common.
pub spec fn are_sound(shares: [Share], runs: Span, machine: Machine) -> Bool {
  (every share in shares {
    share.is_sound(machine) and runs.start <= share.runs.start and share.runs.end <= runs.end
  })
    and every j in 0..shares.size {
      every i in 0..j {
        shares[i].runs.end <= shares[j].runs.start
          and every bin in shares[i].bins { not shares[j].bins.has(bin) }
      }
    }
}

// True if the source is where these separations leave the runs from `start` up to `end`. No source
// means all of the town's mail.
pub spec fn supplies(
  earlier: [Separation],
  source: Source?,
  start: Int,
  end: Int,
  run_count: Int,
) -> Bool {
  from = source else return start == 0 and end == run_count
  separation = earlier.get(from.separation) else return false
  any share in separation.shares {
    share.runs.start == start and share.runs.end == end and share.bins == from.bins
  }
}

// True if each separation is sound, and is fed its own runs by one that comes before it.
pub spec fn are_linked(all: [Separation], machine: Machine, run_count: Int) -> Bool {
  every index, separation in all {
    0 <= separation.runs.start
      and separation.runs.start + 2 <= separation.runs.end
      and separation.runs.end <= run_count
      and are_sound(separation.shares, separation.runs, machine)
      and supplies(
        all[..index],
        separation.source,
        separation.runs.start,
        separation.runs.end,
        run_count,
      )
  }
}

// How many of the separations take this run's mail.
pub spec fn depth_of(run: Int, all: [Separation]) -> Int {
  all.count(separation => separation.runs.has(run))
}

pub spec fn Scheme.is_sound(self, machine: Machine, run_count: Int) -> Bool {
  are_linked(@separations, machine, run_count)
    and (every run in 0..run_count {
      supplies(@separations, @run_sources.get(run), run, run + 1, run_count)
    })
    and every limit: Int {
      if limit >= 0 and run_count <= machine.capacity(limit) {
        every run: Int { depth_of(run, @separations) <= limit }
      }
    }
}
