type FewBins = Int where 2 <= it <= 7
type SomeRuns = Int where 2 <= it <= 130

fn run_counts(run_count: Int, bin_count: Int) -> List<Int> {
  divide(Span { start: 10, end: 10 + run_count }, bin_count).map(group => group.count())
}

expect run_counts(6, bin_count: 3) == [1, 2, 3]
expect run_counts(9, bin_count: 3) == [3, 3, 3]
expect run_counts(10, bin_count: 3) == [1, 1, 8]
expect run_counts(2, bin_count: Int.max_value()) == [1, 1]

test "one run needs no separation" { expect Scheme(Machine(4, [], 2), [9]) == Scheme {} }

// The rule for dividing, by trial: each bin takes one run more for as long as too many are left.
fn modeled_counts(run_count: Int, bin_count: Int) -> List<Int> {
  if run_count <= bin_count { return List.filled(run_count, 1) }
  powers = List.filled_by(9, exponent => bin_count.pow(exponent))
  most = powers.last_where(power => power < run_count) else panic("1 is below it")
  var counts = List<Int>()
  for bin in 1..=bin_count {
    var taken = 1
    while run_count - counts.sum() - taken > most * (bin_count - bin) { taken += 1 }
    counts.push(taken)
  }

  counts
}

test "each separation divides its runs by the rule, and they're numbered by their first runs" (
  bin_count: FewBins,
  run_count: SomeRuns,
) {
  all = Scheme(Machine(bin_count, [], 1), List.filled(run_count, 1)).separations
  var fed: List<Span> = [Span { start: 0, end: run_count }]
  for separation in all {
    groups = separation.shares.map(share => share.runs)
    expect groups.map(group => group.count()) == modeled_counts(separation.runs.count(), bin_count)
    expect groups.map(group => group.start) + [separation.runs.end]
      == [separation.runs.start] + groups.map(group => group.end)
    fed.append(groups.filter(group => group.count() > 1))
  }

  expect all.map(separation => separation.runs) == fed.sorted_by(runs => (runs.start, -runs.end))
}
