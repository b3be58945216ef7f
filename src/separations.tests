type FewBins = Int where 2 <= it <= 7
type SomeRuns = Int where 2 <= it <= 130

fn run_counts(run_count: Int, bin_count: Int) -> List<Int> {
  divide(Span { start: 10, end: 10 + run_count }, Machine(bin_count, [], 1))
    .map(group => group.count())
}

expect run_counts(6, bin_count: 3) == [1, 2, 3]
expect run_counts(9, bin_count: 3) == [3, 3, 3]
expect run_counts(10, bin_count: 3) == [1, 1, 8]
expect run_counts(2, bin_count: Int.max_value()) == [1, 1]

test "one run needs no separation" { expect Scheme(Machine(4, [], 2), [9]) == Scheme {} }

// The rule for dividing, by trial: each bin takes one run more for as long as too many are left.
fn modeled_counts(run_count: Int, bin_count: Int) -> List<Int> {
  if run_count <= bin_count { return List.filled(run_count, 1) }
  powers = List.filled_by(9, exponent => bin_count.pow(exponent))
  most = powers.last_where(power => power < run_count) else panic("1 is below it")
  var counts = List<Int>()
  for bin in 1..=bin_count {
    var taken = 1
    while run_count - counts.sum() - taken > most * (bin_count - bin) { taken += 1 }
    counts.push(taken)
  }

  counts
}

test "each separation divides its runs by the rule, and they're numbered by their first runs" (
  bin_count: FewBins,
  run_count: SomeRuns,
) {
  all = Scheme(Machine(bin_count, [], 1), List.filled(run_count, 1)).separations
  var fed: List<Span> = [Span { start: 0, end: run_count }]
  for separation in all {
    groups = separation.shares.map(share => share.runs)
    expect groups.map(group => group.count()) == modeled_counts(separation.runs.count(), bin_count)
    expect groups.map(group => group.start) + [separation.runs.end]
      == [separation.runs.start] + groups.map(group => group.end)
    fed.append(groups.filter(group => group.count() > 1))
  }

  expect all.map(separation => separation.runs) == fed.sorted_by(runs => (runs.start, -runs.end))
}

// 7 stops in 2 bins are more than 3 in 1, though both round down to 3.
expect spread([3, 7], bin_count: 4, max_spread: 9) == [1, 3]
expect spread([3, 6], bin_count: 4, max_spread: 9) == [2, 2]
expect spread([2, 3], bin_count: Int.max_value(), max_spread: Int.max_value()) == [2, 3]

type ManyBins = Int where 2 <= it <= 30
type RunSize = Int where 1 <= it <= 12
type Spread = Int where 1 <= it <= 6

// The rule for spreading, another way: a run bids for each further bin with its stops per bin
// before that one, and the highest bids win. Any count of bins here divides 60, so the bids are
// exact.
fn modeled_spread(sizes: [Int], bin_count: Int, max_spread: Int) -> List<Int> {
  var bids = List<(Int, Int)>()
  for run, size in sizes {
    for held in 1..min(max_spread, size) { bids.push((-60 * size / held, run)) }
  }

  winners = bids.sorted().first_items(bin_count - sizes.size).map(bid => bid.1)
  List.filled_by(sizes.size, run => 1 + winners.count(winner => winner == run))
}

test "spare bins are handed out by the rule, and the runs take the lowest free bins in order" (
  free_count: ManyBins,
  max_spread: Spread,
  first: [RunSize; 2],
  others: List<RunSize>,
) {
  sizes = (first[..] + others).map(size => Int(size))
  machine = Machine(free_count + 2, [1, 3], 1, max_spread)
  free_bins = List.filled_by(free_count + 2, at => at + 1).filter(bin => bin != 1 and bin != 3)
  for separation in Scheme(machine, sizes).separations {
    own_sizes = sizes[separation.runs.start..separation.runs.end]
    expected = if own_sizes.size > free_count {
      List.filled(free_count, 1)
    } else {
      modeled_spread(own_sizes, free_count, max_spread)
    }

    expect separation.shares.map(share => Int(share.bins.size)) == expected
    expect separation.outlets().map(outlet => outlet.bin) == free_bins[..expected.sum()]
    expect separation.outlets().sum(outlet => outlet.stop_count) == own_sizes.sum()
  }
}
