// Plans the separations, which divide a town's mixed mail among its runs. Runs and separations are
// known here by their indexes.
import ./machine { Machine, is_rising }

part separation_rules, proofs/separations

// The runs from `start` up to, but not including, `end`.
pub data Span { start: Int, end: Int }

// The bins that a separation gives to one run, or the bin that it gives to several. A run's stops
// are dealt to its bins like cards.
pub data Share { runs: Span, stop_count: Int, bins: List<Int> }

// The bins of a separation that some mail is taken from.
pub data Source { separation: Int, bins: List<Int> }

// The first separation has no source, since it's fed all of the mail.
pub data Separation { runs: Span, source: Source?, shares: List<Share> }

// Both lists are empty for a town with one run.
pub data Scheme { separations: List<Separation> = [], run_sources: List<Source> = [] }

// One bin of a separation, and what goes into it.
pub data Outlet { bin: Int, runs: Span, stop_count: Int }

pub fn Span.count(self) -> Int { @end - @start }

pub fn Span.name(self) -> Text {
  if @count() == 1 { "run {@end}" } else { "runs {@start + 1} to {@end}" }
}

// Returns the bins that it uses, lowest first.
pub fn Separation.outlets(self) -> List<Outlet> {
  @shares.flat_map(share => List.filled_by(share.bins.size, at => Outlet {
    bin: share.bins[at],
    runs: share.runs,
    stop_count: (share.stop_count - at).ceil_div(share.bins.size),
  }))
}

// Names the pass that takes the mail of these runs next, once a bin has them.
pub fn Scheme.destination(self, runs: Span) -> Text {
  if runs.count() == 1 { return "{runs.name()}, pass 1" }

  // Separations are in order of their first runs, and the larger comes first on a tie.
  earlier = @separations.partition_point(
    other => (other.runs.start, -other.runs.end) < (runs.start, -runs.end)
  )
  "separation {earlier + 1}"
}

// Returns the separations for runs that have these numbers of stops.
pub fn Scheme.new(machine: Machine, run_sizes: [Int]) -> Scheme {
  claim result.is_sound(machine, run_sizes.size)

  var scheme = Scheme {}
  if run_sizes.size >= 2 {
    scheme.separate(machine, run_sizes, Span { start: 0, end: run_sizes.size }, none)
  }

  scheme
}

// Adds a separation for these runs, and then those that it feeds.
fn Scheme.separate(edit self, machine: Machine, run_sizes: [Int], runs: Span, source: Source?) {
  proved require 0 <= runs.start and runs.start + 2 <= runs.end <= run_sizes.size
  proved require @run_sources.size == runs.start and @is_linked(machine, run_sizes.size)
  proved require supplies(@separations, source, runs.start, runs.end, run_sizes.size)
  claim @run_sources.size == runs.end and @is_linked(machine, run_sizes.size)
  claim begins_with(@separations, old @separations)
  claim adds_few(@separations, old @separations, runs, runs.end, machine)

  spec before = @separations
  index = @separations.size
  shares = share_out(machine, run_sizes, runs)
  @separations.push(Separation { runs, source, shares })
  for at, share in shares {
    invariant @run_sources.size == reach(shares[..at], runs)
    invariant adds_few(@separations, before, runs, @run_sources.size, machine)

    from = Source { separation: index, bins: share.bins }
    if share.runs.count() == 1 {
      @run_sources.push(from)
    } else {
      @separate(machine, run_sizes, share.runs, from)
    }
  }
}

fn share_out(machine: Machine, run_sizes: [Int], runs: Span) -> List<Share> {
  proved require runs.start + 2 <= runs.end
  claim are_sound(result, runs, machine)
  claim cover(result.map(share => share.runs), runs)
  claim every share in result { is_smaller(share.runs, runs, machine) }

  groups = divide(runs, machine)
  stop_counts = groups.map(group => run_sizes[group.start..group.end].sum())

  // There are bins to spare only if each group is a single run.
  bin_counts = spread(stop_counts, machine.free_count(), machine.max_spread)
  bins = machine.free_bins(bin_counts.sum())
  var shares = List<Share>(), used = 0
  for at, count in bin_counts {
    invariant shares.size == at and used == bin_counts[..at].sum()
    invariant every i in 0..at { shares[i].runs == groups[i] }
    invariant every share in shares {
      every bin in share.bins { bins[..used].has(bin) }
    }

    invariant are_sound(shares, runs, machine)

    shares.push(Share {
      runs: groups[at],
      stop_count: stop_counts[at],
      bins: bins[used..used + count],
    })

    used += count
  }

  shares
}

// Each bin in turn takes as few runs as it can, without leaving too many for the later bins.
fn divide(runs: Span, machine: Machine) -> List<Span> {
  proved require runs.start + 2 <= runs.end
  claim cover(result, runs) and result.size <= machine.free_count()
  claim result.size == machine.free_count()
    or every group in result { group.end == group.start + 1 }
  claim every group in result { is_smaller(group, runs, machine) }

  // This is the largest power of the free bins that's below the number of runs.
  bin_count = machine.free_count()
  depth = machine.passes_for(runs.count())
  most = bin_count.pow(depth - 1)
  var groups = List<Span>(), start = runs.start
  while start < runs.end {
    invariant runs.start <= start <= runs.end
      and cover(groups, Span { start: runs.start, end: start })
    invariant runs.end - start <= (bin_count - groups.size) * most
    invariant runs.end - start == (bin_count - groups.size) * most
      or every group in groups { group.end == group.start + 1 }

    later_bins = bin_count - groups.size - 1
    end = max(start + 1, runs.end - later_bins * most)
    groups.push(Span { start, end })
    start = end
  }

  prove every group in groups { is_smaller(group, runs, machine) } by {
    fits_one_less(group, runs, depth, machine)
  }

  groups
}

// Returns a number of bins for each run. Each spare bin goes to the run with the most stops per bin
// so far, or the earliest of those.
fn spread(stop_counts: [Int], bin_count: Int, max_spread: Int) -> List<Int> {
  proved require stop_counts.size <= bin_count
  claim result.size == stop_counts.size and result.sum() <= bin_count
  claim every run, count in result { count == 1 or 1 < count <= min(max_spread, stop_counts[run]) }
  claim stop_counts.size < bin_count or every count in result { count == 1 }

  var counts = List.filled(stop_counts.size, 1)
  for used in stop_counts.size..bin_count {
    invariant counts.size == stop_counts.size and counts.sum() == used

    var fullest: Int? = none
    for run, stops in stop_counts {
      if counts[run] >= min(max_spread, stops) { continue }
      if fullest is some(other) and stops * counts[other] <= stop_counts[other] * counts[run] {
        continue
      }

      fullest = run
    }

    counts[fullest else break] += 1
  }

  counts
}
