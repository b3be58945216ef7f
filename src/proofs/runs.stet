// Why each run takes as many routes as it has room for.
part of runs

// Once there are too many stops or too many routes, adding more can't make room.
proof fn no_room_for_more(machine: Machine, sizes: [Size], count: Int, own_bins: Bool) {
  require 0 <= count <= sizes.size, every size in sizes { size >= 1 }
  require sizes[..count].sum() > machine.capacity(machine.max_passes)
    or (own_bins and count > machine.free_count())
  claim every more in count..=sizes.size { not has_room(machine, sizes[..more], own_bins) }

  prove every more in count..=sizes.size { not has_room(machine, sizes[..more], own_bins) } by {
    prove sizes[..more].sum() >= sizes[..count].sum()
    if own_bins and count > machine.free_count() {
      passes.too_many_routes(machine, sizes[..more], machine.max_passes)
    }
  }
}
