// How own bins groups routes into runs. settings.tests has the reading of its line.
import server/scenarios
import ./commands { expect_summary, with_tool }
import ./machine { Machine }
import ./offices { Office, Setup }
import ./runs { grouped, make_runs, routes_of }

test "own bins leaves no bin shared, and changes the files only if one was" (setup: Setup) {
  chosen = if each(false, true) { setup.crowded() } else { setup }
  (own, plain) = (Office(chosen, own_bins: true), Office(chosen))
  expect not own.shares_a_bin()
  expect not own.file("instructions.txt").contains("is shared")
  expect (own.written != plain.written) == plain.shares_a_bin()
}

test "with own bins, a run ends sooner than share a bin or take an extra pass" {
  machine = Machine(3, [], 3)
  expect grouped(machine, [4, 4]) == [([4, 4], 2)]
  expect grouped(machine, [4, 4], own_bins: true) == [([4], 2), ([4], 2)]
  expect grouped(machine, [1, 1, 1, 1], own_bins: true) == [([1, 1, 1], 1), ([1], 1)]
}

test "with own bins, a later route can make room, by requiring another pass" {
  expect grouped(Machine(3, [], 3), [4, 4, 2], own_bins: true) == [([4, 4, 2], 3)]
  expect grouped(Machine(3, [], 3), [4, 4, 1], own_bins: true) == [([4], 2), ([4, 1], 2)]
  expect grouped(Machine(3, [], 2), [4, 4, 2], own_bins: true) == [([4], 2), ([4, 2], 2)]
}

test "with own bins, the largest machine doesn't overflow" {
  largest = Int.max_value()
  expect grouped(Machine(largest, [], largest), [4, 4], own_bins: true) == [([4, 4], 1)]
  expect grouped(Machine(2, [], largest), [4, 4, 1], own_bins: true) == [([4, 4], 3), ([1], 1)]
}

// A plain model of a run with own bins. Returns each stop's bin in the last pass, or none if
// there's no room for these routes.
fn own_last_pass(sizes: [Size], bin_count: Int, max_passes: Int) -> List<Int>? {
  var passes = 1
  while bin_count.pow(passes) < sizes.sum() { passes += 1 }

  var bins = List<Int>(), bin = 0
  for size in sizes {
    for stop in 0..size {
      if stop % bin_count.pow(passes - 1) == 0 { bin += 1 }
      bins.push(bin)
    }
  }

  if passes <= max_passes and bin <= bin_count { bins } else { none }
}

type FewBins = Int where 2 <= it <= 6
type FewPasses = Int where 1 <= it <= 4

test "with own bins, each run takes the most routes that it can, and each fills its bins in turn" (
  bin_count: FewBins,
  max_passes: FewPasses,
  picks: List<u8>,
) {
  longest = bin_count.pow(min(each(1, 2, 3), max_passes))
  var left = picks.map(pick => Size(1 + Int(pick) % longest))
  for run in make_runs(Machine(bin_count, [], max_passes), routes_of(left), own_bins: true) {
    count = run.routes.size
    expect run.passes.last()?.bin_of_stop == own_last_pass(left[..count], bin_count, max_passes)
    for more in count + 1..=min(left.size, 2 * bin_count) {
      expect own_last_pass(left[..more], bin_count, max_passes) is none
    }

    left = left[count..]
  }

  expect left.is_empty()
}

test "without own bins, routes share bins to fill a run" with scenarios {
  text = """
    bins 3
    passes 2
    route Ash
      both 1 to 2 Ash St
    route Birch
      both 1 to 2 Birch St
    route Cedar
      both 1 to 2 Cedar St
    route Dock
      both 1 to 2 Dock St
    """

  summary = """
    Run 1: 8 stops, 2 passes
      Route Ash: 2 stops, 2 addresses
      Route Birch: 2 stops, 2 addresses
      Route Cedar: 2 stops, 2 addresses
      Route Dock: 2 stops, 2 addresses

    """

  with_tool(() => expect_summary(text, summary))
}

test "with own bins, a run ends when its last pass has no bin left" with scenarios {
  text = """
    bins 3
    passes 2
    own bins
    route Ash
      both 1 to 2 Ash St
    route Birch
      both 1 to 2 Birch St
    route Cedar
      both 1 to 2 Cedar St
    route Dock
      both 1 to 2 Dock St
    """

  summary = """
    Separation 1: runs 1 to 2
      Bin 1: run 1, 6 stops
      Bin 2: run 2, 2 stops
    Run 1: 6 stops, 2 passes
      Route Ash: 2 stops, 2 addresses
      Route Birch: 2 stops, 2 addresses
      Route Cedar: 2 stops, 2 addresses
    Run 2: 2 stops, 1 pass
      Route Dock: 2 stops, 2 addresses

    """

  with_tool(() => expect_summary(text, summary))
}

test "with own bins, long routes take several of the free bins" with scenarios {
  text = """
    bins 8
    passes 2
    own bins
    reserve 1 8
    route Ash
      both 1 to 7 Ash St
    route Birch
      both 1 to 13 Birch St
    route Cedar
      both 1 to 5 Cedar St
    """

  summary = """
    Run 1: 25 stops, 2 passes
      Route Ash: 7 stops, 7 addresses
      Route Birch: 13 stops, 13 addresses
      Route Cedar: 5 stops, 5 addresses

    """

  with_tool(() => expect_summary(text, summary))
}

test "with own bins, a run has no more routes than free bins" with scenarios {
  text = """
    bins 2
    passes 3
    own bins
    route Ash
      both 1 to 2 Ash St
    route Birch
      both 1 to 2 Birch St
    route Cedar
      both 1 to 2 Cedar St
    route Dock
      both 1 to 1 Dock St
    route Elm
      both 1 to 1 Elm St
    """

  summary = """
    Separation 1: runs 1 to 3
      Bin 1: run 1, 4 stops
      Bin 2: runs 2 to 3, 4 stops
    Separation 2: runs 2 to 3
      Bin 1: run 2, 3 stops
      Bin 2: run 3, 1 stop
    Run 1: 4 stops, 2 passes
      Route Ash: 2 stops, 2 addresses
      Route Birch: 2 stops, 2 addresses
    Run 2: 3 stops, 2 passes
      Route Cedar: 2 stops, 2 addresses
      Route Dock: 1 stop, 1 address
    Run 3: 1 stop, 1 pass
      Route Elm: 1 stop, 1 address

    """

  with_tool(() => expect_summary(text, summary))
}

test "with own bins, a run that one pass can sort takes only one" with scenarios {
  text = """
    bins 5
    passes 3
    own bins
    route Ash
      both 1 to 2 Ash St
    route Birch
      both 1 to 3 Birch St
    """

  summary = """
    Run 1: 5 stops, 1 pass
      Route Ash: 2 stops, 2 addresses
      Route Birch: 3 stops, 3 addresses

    """

  with_tool(() => expect_summary(text, summary))
}

test "own bins takes a second run sooner than a pass that the stops don't require" with scenarios {
  text = """
    bins 3
    passes 3
    own bins
    route A
      both 1 to 4 Ash St
    route B
      both 1 to 4 Bay St
    """

  summary = """
    Separation 1: runs 1 to 2
      Bin 1: run 1, 4 stops
      Bin 2: run 2, 4 stops
    Run 1: 4 stops, 2 passes
      Route A: 4 stops, 4 addresses
    Run 2: 4 stops, 2 passes
      Route B: 4 stops, 4 addresses

    """

  with_tool(() => expect_summary(text, summary))
}

test "own bins may end a plan that has shared stops and a spread" with scenarios {
  text = """
    bins 6
    spread 3
    reserve 1 6
    route Ash
      both 1 to 3 Ash St
    route Birch
      both 1 to 5 Birch St
        together 1 2
    route Cedar
      both 1 to 2 Cedar St
    route Dock
      both 1 to 4 Dock St
    route Elm
      both 1 to 3 Elm St
    route Fern
      both 1 to 1 Fern St
    OWN Bins  # no splitting by hand
    """

  summary = """
    Separation 1: runs 1 to 2
      Bin 2: run 1, 5 stops
      Bin 3: run 1, 4 stops
      Bin 4: run 1, 4 stops
      Bin 5: run 2, 4 stops
    Run 1: 13 stops, 2 passes
      Route Ash: 3 stops, 3 addresses
      Route Birch: 4 stops, 5 addresses
      Route Cedar: 2 stops, 2 addresses
      Route Dock: 4 stops, 4 addresses
    Run 2: 4 stops, 1 pass
      Route Elm: 3 stops, 3 addresses
      Route Fern: 1 stop, 1 address

    """

  with_tool(() => expect_summary(text, summary))
}
