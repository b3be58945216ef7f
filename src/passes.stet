// Gives each stop of a run a bin for every pass. A stop is known here by its index in delivery
// order.
//
// This is a radix sort. Each stop gets a position, which is written with one digit for each pass,
// and the first pass sorts on the lowest digit. A bin keeps letters in the order in which they
// arrive, so each later pass keeps the work of those before it.
import ./machine { Machine, is_rising }

part proofs/passes, proofs/own_bins

pub data Pass {
  bin_of_stop: List<Int>,
  sweep: List<Int>,  // The order in which the bins are emptied.
}

// Every stop has a bin, and the sweep takes each such bin once, from the lowest to the highest.
pub spec fn is_well_formed(pass: Pass, stop_count: Int) -> Bool {
  pass.bin_of_stop.size == stop_count
    and is_rising(pass.sweep)
    and every bin in pass.bin_of_stop { pass.sweep.has(bin) }
}

pub spec fn are_well_formed(passes: [Pass], stop_count: Int) -> Bool {
  every pass in passes { is_well_formed(pass, stop_count) }
}

// What a pass does to a deck, in which each letter is given as its stop.
pub spec fn after_pass(deck: [Int], pass: Pass) -> [Int] {
  pass.sweep.flat_map(bin => deck.filter(stop => pass.bin_of_stop.get(stop) == bin))
}

pub spec fn after_passes(deck: [Int], passes: [Pass]) -> [Int] {
  last = passes.last() else return deck
  after_pass(after_passes(deck, passes[..passes.size - 1]), last)
}

// True if the deck comes out with the same letters, in delivery order.
pub spec fn sorts(passes: [Pass], deck: [Int]) -> Bool {
  sorted = after_passes(deck, passes)
  is_permutation(sorted, deck) and every j in 0..sorted.size {
    every i in 0..j { sorted[i] <= sorted[j] }
  }
}

pub spec fn sorts_any_deck(passes: [Pass], stop_count: Int) -> Bool {
  every deck: List<Int> {
    if every stop in deck { 0 <= stop < stop_count } { sorts(passes, deck) }
  }
}

pub spec fn uses_only_free_bins(passes: [Pass], machine: Machine) -> Bool {
  every pass in passes {
    (every bin in pass.bin_of_stop { machine.is_free(bin) })
      and (every bin in pass.sweep { machine.is_free(bin) })
  }
}

// How many bins the routes take, if each begins a new one.
pub spec fn bins_filled(route_sizes: [Size], per_bin: Int) -> Int {
  route_sizes.sum(size => bins_for(size, per_bin))
}

pub spec fn bins_for(stop_count: Int, per_bin: Int) -> Int {
  if per_bin < 1 { 0 } else { (stop_count + per_bin - 1) / per_bin }
}

// True if there are enough bins for each route to have its own, in the passes that the stops
// require.
pub spec fn has_bins_for_each(machine: Machine, route_sizes: [Size]) -> Bool {
  every count: Int {
    if machine.requires(count, route_sizes.sum()) {
      bins_filled(route_sizes, machine.capacity(count - 1)) <= machine.free_count()
    }
  }
}

// True if no stop has the same bin as a stop of a later route.
pub spec fn parts_routes(bin_of_stop: [Int], route_sizes: [Size]) -> Bool {
  every route in 0..route_sizes.size {
    every b in 0..bin_of_stop.size {
      every a in 0..b {
        if a < route_sizes[..route].sum() <= b { bin_of_stop[a] != bin_of_stop[b] }
      }
    }
  }
}

// Returns the passes for a run whose routes have these numbers of stops.
pub fn assign_bins(machine: Machine, route_sizes: [Size]) -> List<Pass> {
  require route_sizes.sum() >= 1, every size in route_sizes { size >= 1 }
  claim sorts_any_deck(result, route_sizes.sum())
  claim uses_only_free_bins(result, machine)
  claim result.size >= 1 and are_well_formed(result, route_sizes.sum())
  claim result.size == 1 or route_sizes.sum() > machine.capacity(result.size - 1)
  claim parts_routes(result[result.size - 1].bin_of_stop, route_sizes)
    == has_bins_for_each(machine, route_sizes)

  stop_count = route_sizes.sum(size => Int(size))
  pass_count = machine.passes_for(stop_count)
  bins = machine.free_bins(min(machine.free_count(), stop_count))
  per_bin = bins.size.pow(pass_count - 1)
  positions = place_stops(route_sizes, bins.size, per_bin)
  passes = passes_by_digit(positions, bins, pass_count)
  proof orders_any_deck(passes, stop_count)
  proof counts_own_bins(machine, route_sizes, pass_count)
  proof parts_at_each_start(
    passes[pass_count - 1].bin_of_stop,
    positions,
    bins,
    route_sizes,
    per_bin,
  )
  proof one_bin_for_each_stop(route_sizes)
  prove per_bin == machine.capacity(pass_count - 1)
  passes
}

// Returns a position for each stop. Positions that share a bin in the last pass are `per_bin` in a
// row, and a route skips ahead to the start of a bin if there are enough positions to spare.
fn place_stops(route_sizes: [Size], bin_count: Int, per_bin: Int) -> List<Int> {
  require per_bin >= 1, route_sizes.sum() <= bin_count * per_bin
  proved require every size in route_sizes { size >= 1 }
  claim result.size == route_sizes.sum() and is_rising(result)
  claim every position in result { 0 <= position < bin_count * per_bin }
  claim start_new_bins(result, route_sizes, per_bin)
    == (bins_filled(route_sizes, per_bin) <= bin_count)

  spare = bin_count * per_bin - route_sizes.sum(size => Int(size))
  var positions = List<Int>(), skipped = 0
  for at, size in route_sizes {
    // The earlier routes have their positions, and leave room for the rest.
    invariant Layout { positions, skipped }.has_placed(at, route_sizes, bin_count, per_bin)

    spec before = Layout { positions, skipped }
    gap = (per_bin - (positions.size + skipped) % per_bin) % per_bin  // To the start of a bin.
    if skipped + gap <= spare { skipped += gap }
    place_route(edit positions, size, skipped)
    proof one_more_route(before, Layout { positions, skipped }, at, route_sizes, bin_count, per_bin)
  }

  positions
}

// Each stop's position is its index, plus the positions that were skipped before it.
fn place_route(edit positions: List<Int>, size: Size, skipped: Int) {
  claim adds_route(old positions, positions, size, skipped)

  for _ in 0..size { positions.push(positions.size + skipped) }
}

// Returns a pass for each digit of the positions, from the lowest up. A digit stands for a bin.
fn passes_by_digit(positions: [Int], bins: [Int], pass_count: Int) -> List<Pass> {
  proved require is_rising(positions), is_rising(bins), bins.size >= 1, pass_count >= 0
  proved require every position in positions { 0 <= position < bins.size.power(pass_count) }
  claim result.size == pass_count and are_well_formed(result, positions.size)
  claim every pass in result {
    (every bin in pass.bin_of_stop { bins.has(bin) })
      and (every bin in pass.sweep { bins.has(bin) })
  }

  claim every b in 0..positions.size {
    every a in 0..b { comes_out_first(result, a, b) }
  }

  claim if result.last() is some(last) {
    every stop, position in positions {
      bins.get(position / bins.size.power(pass_count - 1)) == last.bin_of_stop[stop]
    }
  }

  passes = List.filled_by(pass_count, digit => pass_on_digit(positions, bins, digit))
  proof digits_order_stops(passes, positions, bins)
  passes
}

fn pass_on_digit(positions: [Int], bins: [Int], digit: Int) -> Pass {
  proved require is_rising(bins), bins.size >= 1, digit >= 0
  proved require every position in positions { position >= 0 }
  claim is_well_formed(result, positions.size) and goes_by_digit(result, positions, bins, digit)
  claim every bin in result.sweep { bins.has(bin) }

  unit = bins.size.pow(digit)
  bin_of_stop = positions.map(position => bins[position / unit % bins.size])
  used = Set.of(bin_of_stop)
  Pass { bin_of_stop, sweep: bins.filter(bin => used.has(bin)) }
}
