// Why routes share no bin of the last pass just when there are enough bins for each.
part of passes

// Only one number of passes is the fewest, so that one settles whether each route can have bins.
pub proof fn counts_own_bins(machine: Machine, route_sizes: [Size], count: Int) {
  require machine.requires(count, route_sizes.sum())
  claim has_bins_for_each(machine, route_sizes)
    == (bins_filled(route_sizes, machine.capacity(count - 1)) <= machine.free_count())

  prove every other: Int {
    if machine.requires(other, route_sizes.sum()) { other == count }
  } by {
    power_grows_with_exponent(machine.free_count(), min(other, count - 1), count - 1)
    power_grows_with_exponent(machine.free_count(), min(count, other - 1), other - 1)
  }
}

proof fn each_route_takes_a_bin(route_sizes: [Size], per_bin: Int) {
  require per_bin >= 1, every size in route_sizes { size >= 1 }
  claim bins_filled(route_sizes, per_bin) >= route_sizes.size
}

pub proof fn too_many_routes(machine: Machine, route_sizes: [Size], limit: Int) {
  require route_sizes.size > machine.free_count(), every size in route_sizes { size >= 1 }
  require limit >= 1
  claim route_sizes.sum() > machine.capacity(limit) or not has_bins_for_each(machine, route_sizes)

  if machine.requires(limit, route_sizes.sum()) {
    each_route_takes_a_bin(route_sizes, machine.capacity(limit - 1))
  } else if limit > 1 {
    too_many_routes(machine, route_sizes, limit - 1)
  }
}

// True if this position is the first, or is in a later bin than the one before it.
spec fn starts_bin(positions: [Int], stop: Int, per_bin: Int) -> Bool {
  previous = positions.get(stop - 1) else return true
  position = positions.get(stop) else return true
  per_bin >= 1 and previous / per_bin < position / per_bin
}

spec fn start_new_bins(positions: [Int], route_sizes: [Size], per_bin: Int) -> Bool {
  every route in 0..route_sizes.size { starts_bin(positions, route_sizes[..route].sum(), per_bin) }
}

// What place_stops has made so far.
spec data Layout { positions: [Int], skipped: Int }

// True if the first `count` routes have positions, with room left for the others. If there are
// enough bins for all of the routes, each has started a new one.
spec fn Layout.has_placed(
  self,
  count: Int,
  route_sizes: [Size],
  bin_count: Int,
  per_bin: Int,
) -> Bool {
  if not (0 <= count <= route_sizes.size) { return false }
  (placed, next) = (route_sizes[..count], @positions.size + @skipped)
  0 <= @skipped <= bin_count * per_bin - route_sizes.sum()
    and @positions.size == placed.sum()
    and is_rising(@positions)
    and (every position in @positions { 0 <= position < next })
    and (@positions.last() else -1) + 1 == next
    and if start_new_bins(@positions, placed, per_bin) {
      bins_for(next, per_bin) == bins_filled(placed, per_bin)
    } else {
      bins_filled(route_sizes, per_bin) > bin_count
    }
}

spec fn adds_route(earlier: [Int], positions: [Int], size: Int, skipped: Int) -> Bool {
  positions.size == earlier.size + size
    and size >= 0
    and positions[..earlier.size] == earlier
    and every stop in earlier.size..positions.size { positions[stop] == stop + skipped }
}

// If there are enough bins for all of the routes, the later ones leave room to skip this one's gap.
proof fn one_more_route(
  before: Layout,
  after: Layout,
  at: Int,
  route_sizes: [Size],
  bin_count: Int,
  per_bin: Int,
) {
  require per_bin >= 1, 0 <= at < route_sizes.size, every size in route_sizes { size >= 1 }
  require before.has_placed(at, route_sizes, bin_count, per_bin)

  spec next = before.positions.size + before.skipped
  spec gap = (per_bin - next % per_bin) % per_bin
  spec can_skip = before.skipped + gap <= bin_count * per_bin - route_sizes.sum()

  require after.skipped == before.skipped + (if can_skip { gap } else { 0 })
  require adds_route(before.positions, after.positions, route_sizes[at], after.skipped)

  claim after.has_placed(at + 1, route_sizes, bin_count, per_bin)

  gap_ends_bin(next, gap, route_sizes[at], per_bin)
  bins_hold_stops(route_sizes[at..], per_bin)
  prove bins_filled(route_sizes, per_bin)
    == bins_filled(route_sizes[..at], per_bin) + bins_filled(route_sizes[at..], per_bin)
  prove bins_filled(route_sizes, per_bin) > bin_count or can_skip
  one_more_start(before.positions, after.positions, route_sizes, at, per_bin)
}

proof fn one_more_start(
  earlier: [Int],
  positions: [Int],
  route_sizes: [Size],
  at: Int,
  per_bin: Int,
) {
  require 0 <= at < route_sizes.size, every size in route_sizes { size >= 1 }
  require earlier.size == route_sizes[..at].sum(),
    earlier.size < positions.size,
    positions[..earlier.size] == earlier
  claim start_new_bins(positions, route_sizes[..at + 1], per_bin)
    == (start_new_bins(earlier, route_sizes[..at], per_bin)
      and starts_bin(positions, earlier.size, per_bin))
}

// Skipping the gap leads to the start of a bin, and a route that begins there fills whole bins.
proof fn gap_ends_bin(next: Int, gap: Int, size: Int, per_bin: Int) {
  require next >= 0, size >= 1, per_bin >= 1, gap == (per_bin - next % per_bin) % per_bin
  claim next + gap == bins_for(next, per_bin) * per_bin
  claim bins_for(next + gap + size, per_bin) == bins_for(next, per_bin) + bins_for(size, per_bin)
  claim next == 0 or (next - 1) / per_bin < (next + gap) / per_bin
  claim gap == 0 or (next >= 1 and (next - 1) / per_bin == next / per_bin)
}

proof fn bins_hold_stops(route_sizes: [Size], per_bin: Int) {
  require per_bin >= 1
  claim route_sizes.sum() <= bins_filled(route_sizes, per_bin) * per_bin
}

proof fn one_bin_for_each_stop(route_sizes: [Size]) {
  claim bins_filled(route_sizes, 1) == route_sizes.sum()
}

// Bins only rise along a run, so two routes can meet only where one of them begins.
proof fn parts_at_each_start(
  bin_of_stop: [Int],
  positions: [Int],
  bins: [Int],
  route_sizes: [Size],
  per_bin: Int,
) {
  require per_bin >= 1, is_rising(positions), is_rising(bins), bin_of_stop.size == positions.size
  require every stop, position in positions {
    position >= 0 and bins.get(position / per_bin) == bin_of_stop[stop]
  }

  claim parts_routes(bin_of_stop, route_sizes) == start_new_bins(positions, route_sizes, per_bin)
}
