// A sorting machine: its bins, and how many passes it needs for some number of stops.

pub type Machine {
  pub readonly bin_count: Int,  // Bins are numbered from 1.
  pub readonly reserved: List<Int>,
  pub readonly max_passes: Int,
  pub readonly max_spread: Int,  // The most bins that a separation may give to one run.
}
  claim is_rising(@reserved) and every bin in @reserved { 1 <= bin <= @bin_count }
  claim @bin_count - @reserved.size >= 2 and @max_passes >= 1 and @max_spread >= 1

pub type MachineError =
  | no_such_bin(Int)
  | reserved_twice(Int)
  | too_few_bins
  | no_passes
  | no_spread

pub spec fn is_rising(numbers: [Int]) -> Bool {
  every j in 0..numbers.size {
    every i in 0..j { numbers[i] < numbers[j] }
  }
}

// True if mail may be sent to this bin.
pub spec fn Machine.is_free(self, bin: Int) -> Bool {
  1 <= bin <= @bin_count and not @reserved.has(bin)
}

// How many stops these passes can tell apart, as each pass gives a stop one of the free bins.
pub spec fn Machine.capacity(self, passes: Int) -> Int {
  (@bin_count - @reserved.size).power(passes)
}

// True if these are the fewest passes that can order this many stops.
pub spec fn Machine.requires(self, passes: Int, stop_count: Int) -> Bool {
  passes >= 1
    and stop_count <= @capacity(passes)
    and (passes == 1 or stop_count > @capacity(passes - 1))
}

pub fn Machine.new(
  bin_count: Int,
  reserved: [Int],
  max_passes: Int,
  max_spread: Int = 1,
) -> Machine {
  claim if succeeds {
    result.bin_count == bin_count
      and result.max_passes == max_passes
      and result.max_spread == max_spread
      and is_permutation(result.reserved, reserved)
  }

  claim succeeds
    == (bin_count - reserved.size >= 2
      and max_passes >= 1
      and max_spread >= 1
      and every bin in reserved { 1 <= bin <= bin_count and reserved.count_of(bin) == 1 })

  sorted = reserved.sorted()
  for at, bin in sorted {
    if not (1 <= bin <= bin_count) { fail MachineError.no_such_bin(bin) }
    if at > 0 and sorted[at - 1] == bin { fail MachineError.reserved_twice(bin) }
  }

  // A single bin leaves the mail as it was, however many passes there are.
  if bin_count < sorted.size + 2 { fail MachineError.too_few_bins }
  if max_passes < 1 { fail MachineError.no_passes }
  if max_spread < 1 { fail MachineError.no_spread }
  Machine { bin_count, reserved: sorted, max_passes, max_spread }
}

pub fn Machine.free_count(self) -> Int { @bin_count - @reserved.size }

// Returns the lowest `count` bins that aren't reserved.
pub fn Machine.free_bins(self, count: Int) -> List<Int> {
  require 0 <= count <= @free_count()
  claim result.size == count and is_rising(result)
  claim every bin in result { @is_free(bin) }

  var bins = List<Int>(), skipped = 0
  while bins.size < count {
    invariant 0 <= skipped <= @reserved.size and bins.size <= count and is_rising(bins)
    invariant every at, bin in @reserved { (at < skipped) == (bin <= bins.size + skipped) }

    next = bins.size + skipped + 1
    if @reserved.get(skipped) == next { skipped += 1 } else { bins.push(next) }
  }

  bins
}

// Returns the fewest passes that can order this many stops. Even one stop takes a pass.
pub fn Machine.passes_for(self, stop_count: Int) -> Int {
  claim result >= 1 and stop_count <= @capacity(result)
  claim result == 1 or stop_count > @capacity(result - 1)

  var passes = 1, reach = i128(@free_count())
  while reach < stop_count {
    invariant passes >= 1 and reach == @capacity(passes)

    reach *= @free_count()
    passes += 1
  }

  passes
}

// Returns how many stops a bin of the last pass holds, in a run of this many stops.
pub fn Machine.stops_per_bin(self, stop_count: Int) -> Int {
  claim result == @capacity(@passes_for(stop_count) - 1)

  @free_count().pow(@passes_for(stop_count) - 1)
}

// True if this many stops can be sorted in one run.
pub fn Machine.fits(self, stop_count: Int) -> Bool {
  claim result == (stop_count <= @capacity(@max_passes))

  needed = @passes_for(stop_count)
  proof power_grows_with_exponent(@free_count(), min(needed, @max_passes), @max_passes)
  proof power_grows_with_exponent(@free_count(), min(@max_passes, needed - 1), needed - 1)
  needed <= @max_passes
}
