// Why the passes sort any deck.
part of passes

spec fn bin_of(pass: Pass, stop: Int) -> Int { pass.bin_of_stop.get(stop) else 0 }

// True if `a` has the lower bin in the latest pass that parts the two stops.
spec fn comes_out_first(passes: [Pass], a: Int, b: Int) -> Bool {
  last = passes.last() else return false
  if bin_of(last, a) != bin_of(last, b) { return bin_of(last, a) < bin_of(last, b) }
  comes_out_first(passes[..passes.size - 1], a, b)
}

// Any two stops are put in order by the digits that are left, or else by the passes so far.
spec fn is_ordered_by(unsorted: [Int], passes: [Pass]) -> Bool {
  every b in 0..unsorted.size {
    every a in 0..b {
      unsorted[a] < unsorted[b] or (unsorted[a] == unsorted[b] and comes_out_first(passes, a, b))
    }
  }
}

// What's left of each position once its lowest digits are dropped.
spec fn without_digits(positions: [Int], base: Int, count: Int) -> [Int] {
  if base < 1 or count < 0 { return positions }
  positions.map(position => position / base.power(count))
}

// True if each stop's bin stands for this digit of its position. The lowest digit is 0.
spec fn goes_by_digit(pass: Pass, positions: [Int], bins: [Int], digit: Int) -> Bool {
  bins.size >= 1
    and pass.bin_of_stop.size == positions.size
    and every stop, rest in without_digits(positions, bins.size, digit) {
      bins.get(rest % bins.size) == pass.bin_of_stop[stop]
    }
}

proof fn drops_a_digit(position: Int, base: Int, done: Int) {
  require position >= 0, base >= 1, done >= 0
  claim position / base.power(done) / base == position / base.power(done + 1)
}

proof fn lowest_digits_order_stops(passes: [Pass], positions: [Int], bins: [Int]) {
  require is_rising(positions), is_rising(bins), bins.size >= 1
  require every position in positions { position >= 0 }
  require every digit, pass in passes { goes_by_digit(pass, positions, bins, digit) }

  spec higher = without_digits(positions, bins.size, passes.size)
  claim is_ordered_by(higher, passes)

  if passes.size > 0 {
    done = passes.size - 1
    unsorted = without_digits(positions, bins.size, done)
    lowest_digits_order_stops(passes[..done], positions, bins)
    prove every stop, position in positions { higher[stop] == unsorted[stop] / bins.size } by {
      drops_a_digit(position, bins.size, done)
    }
  }
}

// The digits run out with the passes, which then order every two stops alone.
proof fn digits_order_stops(passes: [Pass], positions: [Int], bins: [Int]) {
  require is_rising(positions), is_rising(bins), bins.size >= 1
  require every position in positions { 0 <= position < bins.size.power(passes.size) }
  require every digit, pass in passes { goes_by_digit(pass, positions, bins, digit) }
  claim every b in 0..positions.size {
    every a in 0..b { comes_out_first(passes, a, b) }
  }

  lowest_digits_order_stops(passes, positions, bins)
}

// No letter in the deck is behind one that these passes put after it.
spec fn agrees_with(deck: [Int], passes: [Pass]) -> Bool {
  every j in 0..deck.size {
    every i in 0..j { not comes_out_first(passes, deck[j], deck[i]) }
  }
}

// The letters in some of a pass's bins, one bin after another.
spec fn swept(deck: [Int], pass: Pass, bins: [Int]) -> [Int] {
  bins.flat_map(bin => deck.filter(stop => pass.bin_of_stop.get(stop) == bin))
}

proof fn sweep_keeps_letters(deck: [Int], pass: Pass, bins: [Int]) {
  require is_rising(bins), every stop in deck { 0 <= stop < pass.bin_of_stop.size }
  claim is_permutation(swept(deck, pass, bins), deck.filter(stop => bins.has(bin_of(pass, stop))))

  if bins.size > 0 { sweep_keeps_letters(deck, pass, bins[..bins.size - 1]) }
}

proof fn sweep_keeps_order(deck: [Int], earlier: [Pass], pass: Pass, bins: [Int]) {
  require is_rising(bins), agrees_with(deck, earlier)
  claim agrees_with(swept(deck, pass, bins), earlier + [pass])
  claim every stop in swept(deck, pass, bins) { bins.has(bin_of(pass, stop)) }

  if bins.size > 0 {
    sweep_keeps_order(deck, earlier, pass, bins[..bins.size - 1])
  }
}

proof fn passes_keep_order(deck: [Int], passes: [Pass], stop_count: Int) {
  require are_well_formed(passes, stop_count), every stop in deck { 0 <= stop < stop_count }
  claim is_permutation(after_passes(deck, passes), deck)
  claim agrees_with(after_passes(deck, passes), passes)

  if passes.last() is some(last) {
    earlier = passes[..passes.size - 1]
    passes_keep_order(deck, earlier, stop_count)
    sweep_keeps_letters(after_passes(deck, earlier), last, last.sweep)
    sweep_keeps_order(after_passes(deck, earlier), earlier, last, last.sweep)
  }
}

proof fn orders_any_deck(passes: [Pass], stop_count: Int) {
  require are_well_formed(passes, stop_count)
  require every b in 0..stop_count {
    every a in 0..b { comes_out_first(passes, a, b) }
  }

  claim sorts_any_deck(passes, stop_count)
  prove every deck: List<Int> {
    if every stop in deck { 0 <= stop < stop_count } { sorts(passes, deck) }
  } by {
    passes_keep_order(deck, passes, stop_count)
  }
}
