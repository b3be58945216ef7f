import server/scenarios
import ./commands { expect_summary, with_tool }

type FewBins = Int where 2 <= it <= 7
type SomeRuns = Int where 2 <= it <= 130

fn run_counts(run_count: Int, bin_count: Int) -> List<Int> {
  divide(Span { start: 10, end: 10 + run_count }, Machine(bin_count, [], 1))
    .map(group => group.count())
}

expect run_counts(6, bin_count: 3) == [1, 2, 3]
expect run_counts(9, bin_count: 3) == [3, 3, 3]
expect run_counts(10, bin_count: 3) == [1, 1, 8]
expect run_counts(2, bin_count: Int.max_value()) == [1, 1]

test "one run needs no separation" { expect Scheme(Machine(4, [], 2), [9]) == Scheme {} }

// The rule for dividing, by trial: each bin takes one run more for as long as too many are left.
fn modeled_counts(run_count: Int, bin_count: Int) -> List<Int> {
  if run_count <= bin_count { return List.filled(run_count, 1) }
  powers = List.filled_by(9, exponent => bin_count.pow(exponent))
  most = powers.last_where(power => power < run_count) else panic("1 is below it")
  var counts = List<Int>()
  for bin in 1..=bin_count {
    var taken = 1
    while run_count - counts.sum() - taken > most * (bin_count - bin) { taken += 1 }
    counts.push(taken)
  }

  counts
}

test "each separation divides its runs by the rule, and they're numbered by their first runs" (
  bin_count: FewBins,
  run_count: SomeRuns,
) {
  all = Scheme(Machine(bin_count, [], 1), List.filled(run_count, 1)).separations
  var fed: List<Span> = [Span { start: 0, end: run_count }]
  for separation in all {
    groups = separation.shares.map(share => share.runs)
    expect groups.map(group => group.count()) == modeled_counts(separation.runs.count(), bin_count)
    expect groups.map(group => group.start) + [separation.runs.end]
      == [separation.runs.start] + groups.map(group => group.end)
    fed.append(groups.filter(group => group.count() > 1))
  }

  expect all.map(separation => separation.runs) == fed.sorted_by(runs => (runs.start, -runs.end))
}

// 7 stops in 2 bins are more than 3 in 1, though both round down to 3.
expect spread([3, 7], bin_count: 4, max_spread: 9) == [1, 3]
expect spread([3, 6], bin_count: 4, max_spread: 9) == [2, 2]
expect spread([2, 3], bin_count: Int.max_value(), max_spread: Int.max_value()) == [2, 3]

type ManyBins = Int where 2 <= it <= 30
type RunSize = Int where 1 <= it <= 12
type Spread = Int where 1 <= it <= 6

// The rule for spreading, another way: a run bids for each further bin with its stops per bin
// before that one, and the highest bids win. Any count of bins here divides 60, so the bids are
// exact.
fn modeled_spread(sizes: [Int], bin_count: Int, max_spread: Int) -> List<Int> {
  var bids = List<(Int, Int)>()
  for run, size in sizes {
    for held in 1..min(max_spread, size) { bids.push((-60 * size / held, run)) }
  }

  winners = bids.sorted().first_items(bin_count - sizes.size).map(bid => bid.1)
  List.filled_by(sizes.size, run => 1 + winners.count(winner => winner == run))
}

test "spare bins are handed out by the rule, and the runs take the lowest free bins in order" (
  free_count: ManyBins,
  max_spread: Spread,
  first: [RunSize; 2],
  others: List<RunSize>,
) {
  sizes = (first[..] + others).map(size => Int(size))
  machine = Machine(free_count + 2, [1, 3], 1, max_spread)
  free_bins = List.filled_by(free_count + 2, at => at + 1).filter(bin => bin != 1 and bin != 3)
  for separation in Scheme(machine, sizes).separations {
    own_sizes = sizes[separation.runs.start..separation.runs.end]
    expected = if own_sizes.size > free_count {
      List.filled(free_count, 1)
    } else {
      modeled_spread(own_sizes, free_count, max_spread)
    }

    expect separation.shares.map(share => Int(share.bins.size)) == expected
    expect separation.outlets().map(outlet => outlet.bin) == free_bins[..expected.sum()]
    expect separation.outlets().sum(outlet => outlet.stop_count) == own_sizes.sum()
  }
}

test "a plan with one run has no separation, whatever its spread" with scenarios {
  text = """
    bins 6
    passes 2
    spread 3
    route A
      both 1 to 10 Ash St
    route B
      both 1 to 12 Bay St
    """

  summary = """
    Run 1: 22 stops, 2 passes
      Route A: 10 stops, 10 addresses
      Route B: 12 stops, 12 addresses

    """

  with_tool(() => expect_summary(text, summary))
}

test "a separation gives each run a free bin, if there are enough" with scenarios {
  text = """
    bins 40
    passes 2
    reserve 1 3
    route A
      both 1 to 700 Ash St
    route B
      both 1 to 600 Bay St
    route C
      both 1 to 1200 Elm St
    """

  summary = """
    Separation 1: runs 1 to 2
      Bin 2: run 1, 1,300 stops
      Bin 4: run 2, 1,200 stops
    Run 1: 1,300 stops, 2 passes
      Route A: 700 stops, 700 addresses
      Route B: 600 stops, 600 addresses
    Run 2: 1,200 stops, 2 passes
      Route C: 1,200 stops, 1,200 addresses

    """

  with_tool(() => expect_summary(text, summary))
}

test "a bin with several runs feeds a separation of its own" with scenarios {
  text = """
    bins 4
    passes 1
    reserve 2
    route A
      both 1 to 3 Ash St
    route B
      both 1 to 2 Bay St
    route C
      both 1 to 1 Elm St
    route D
      both 1 to 3 Fir St
    route E
      both 1 to 3 Ivy St
    route F
      both 1 to 2 Oak St
    route G
      both 1 to 2 Yew St
    """

  summary = """
    Separation 1: runs 1 to 6
      Bin 1: run 1, 3 stops
      Bin 3: runs 2 to 3, 6 stops
      Bin 4: runs 4 to 6, 7 stops
    Separation 2: runs 2 to 3
      Bin 1: run 2, 3 stops
      Bin 3: run 3, 3 stops
    Separation 3: runs 4 to 6
      Bin 1: run 4, 3 stops
      Bin 3: run 5, 2 stops
      Bin 4: run 6, 2 stops
    Run 1: 3 stops, 1 pass
      Route A: 3 stops, 3 addresses
    Run 2: 3 stops, 1 pass
      Route B: 2 stops, 2 addresses
      Route C: 1 stop, 1 address
    Run 3: 3 stops, 1 pass
      Route D: 3 stops, 3 addresses
    Run 4: 3 stops, 1 pass
      Route E: 3 stops, 3 addresses
    Run 5: 2 stops, 1 pass
      Route F: 2 stops, 2 addresses
    Run 6: 2 stops, 1 pass
      Route G: 2 stops, 2 addresses

    """

  with_tool(() => expect_summary(text, summary))
}

test "separations are numbered by their first runs, each before those it feeds" with scenarios {
  text = """
    bins 2
    passes 1
    route A
      both 1 to 2 Ash St
    route B
      both 1 to 1 Bay St
    route C
      both 1 to 2 Elm St
    route D
      both 1 to 2 Fir St
    route E
      both 1 to 2 Ivy St
    route F
      both 1 to 1 Oak St
    route G
      both 1 to 2 Yew St
    """

  summary = """
    Separation 1: runs 1 to 7
      Bin 1: runs 1 to 3, 5 stops
      Bin 2: runs 4 to 7, 7 stops
    Separation 2: runs 1 to 3
      Bin 1: run 1, 2 stops
      Bin 2: runs 2 to 3, 3 stops
    Separation 3: runs 2 to 3
      Bin 1: run 2, 1 stop
      Bin 2: run 3, 2 stops
    Separation 4: runs 4 to 7
      Bin 1: runs 4 to 5, 4 stops
      Bin 2: runs 6 to 7, 3 stops
    Separation 5: runs 4 to 5
      Bin 1: run 4, 2 stops
      Bin 2: run 5, 2 stops
    Separation 6: runs 6 to 7
      Bin 1: run 6, 1 stop
      Bin 2: run 7, 2 stops
    Run 1: 2 stops, 1 pass
      Route A: 2 stops, 2 addresses
    Run 2: 1 stop, 1 pass
      Route B: 1 stop, 1 address
    Run 3: 2 stops, 1 pass
      Route C: 2 stops, 2 addresses
    Run 4: 2 stops, 1 pass
      Route D: 2 stops, 2 addresses
    Run 5: 2 stops, 1 pass
      Route E: 2 stops, 2 addresses
    Run 6: 1 stop, 1 pass
      Route F: 1 stop, 1 address
    Run 7: 2 stops, 1 pass
      Route G: 2 stops, 2 addresses

    """

  with_tool(() => expect_summary(text, summary))
}

test "spare bins go to the runs with the most stops per bin" with scenarios {
  text = """
    bins 9
    passes 2
    spread 9
    reserve 1 4
    route A
      both 1 to 30 Ash St
        together 1 2 3
    route B
      both 1 to 29 Bay St
    route C
      both 1 to 29 Elm St
    """

  summary = """
    Separation 1: runs 1 to 3
      Bin 2: run 1, 14 stops
      Bin 3: run 1, 14 stops
      Bin 5: run 2, 10 stops
      Bin 6: run 2, 10 stops
      Bin 7: run 2, 9 stops
      Bin 8: run 3, 15 stops
      Bin 9: run 3, 14 stops
    Run 1: 28 stops, 2 passes
      Route A: 28 stops, 30 addresses
    Run 2: 29 stops, 2 passes
      Route B: 29 stops, 29 addresses
    Run 3: 29 stops, 2 passes
      Route C: 29 stops, 29 addresses

    """

  with_tool(() => expect_summary(text, summary))
}

test "a run gets no more bins than the spread, or than it has stops" with scenarios {
  text = """
    bins 9
    passes 1
    spread 3
    route A
      both 1 to 9 Ash St
    route B
      both 1 to 1 Bay St
    route C
      both 1 to 9 Elm St
    """

  summary = """
    Separation 1: runs 1 to 3
      Bin 1: run 1, 3 stops
      Bin 2: run 1, 3 stops
      Bin 3: run 1, 3 stops
      Bin 4: run 2, 1 stop
      Bin 5: run 3, 3 stops
      Bin 6: run 3, 3 stops
      Bin 7: run 3, 3 stops
    Run 1: 9 stops, 1 pass
      Route A: 9 stops, 9 addresses
    Run 2: 1 stop, 1 pass
      Route B: 1 stop, 1 address
    Run 3: 9 stops, 1 pass
      Route C: 9 stops, 9 addresses

    """

  with_tool(() => expect_summary(text, summary))
}

test "a later separation spreads its runs, though the first has no bins to spare" with scenarios {
  text = """
    bins 5
    passes 1
    spread 2
    route A
      both 1 to 5 Ash St
    route B
      both 1 to 4 Bay St
    route C
      both 1 to 3 Elm St
    route D
      both 1 to 4 Fir St
    route E
      both 1 to 4 Ivy St
    route F
      both 1 to 5 Oak St
    """

  summary = """
    Separation 1: runs 1 to 6
      Bin 1: run 1, 5 stops
      Bin 2: run 2, 4 stops
      Bin 3: run 3, 3 stops
      Bin 4: run 4, 4 stops
      Bin 5: runs 5 to 6, 9 stops
    Separation 2: runs 5 to 6
      Bin 1: run 5, 2 stops
      Bin 2: run 5, 2 stops
      Bin 3: run 6, 3 stops
      Bin 4: run 6, 2 stops
    Run 1: 5 stops, 1 pass
      Route A: 5 stops, 5 addresses
    Run 2: 4 stops, 1 pass
      Route B: 4 stops, 4 addresses
    Run 3: 3 stops, 1 pass
      Route C: 3 stops, 3 addresses
    Run 4: 4 stops, 1 pass
      Route D: 4 stops, 4 addresses
    Run 5: 4 stops, 1 pass
      Route E: 4 stops, 4 addresses
    Run 6: 5 stops, 1 pass
      Route F: 5 stops, 5 addresses

    """

  with_tool(() => expect_summary(text, summary))
}
