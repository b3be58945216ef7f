// Reads the lines of a plan that are about the machine, which may stand anywhere in it.
import ./lines { Line }
import ./lists
import ./machine { Machine }
import ./problem { Problem }

const default_passes = 3
const default_spread = 1

data Number { line: Int, value: Int }

pub type Settings {
  bins: Number? = none,
  passes: Number? = none,
  spread: Number? = none,
  own_bins_line: Int? = none,
  reserved: List<Number> = [],
}

pub fn Settings.new() -> Settings { Settings {} }

pub fn Settings.set_bins(edit self, line: Line) { @bins = read_setting(line, @bins) }
pub fn Settings.set_passes(edit self, line: Line) { @passes = read_setting(line, @passes) }
pub fn Settings.set_spread(edit self, line: Line) { @spread = read_setting(line, @spread) }

fn read_setting(line: Line, earlier: Number?) -> Number {
  if earlier is some(set) {
    fail line.problem("{line.keyword} is already set on line {set.line}")
  }

  [word] = line.rest else fail line.expected("NUMBER")
  Number { line: line.number, value: line.whole_number(word) }
}

pub fn Settings.set_own_bins(edit self, line: Line) {
  if line.rest.join(" ").lower_ascii() != "bins" { fail line.expected("bins") }
  if @own_bins_line is some(earlier) {
    fail line.problem("own bins is already set on line {earlier}")
  }

  @own_bins_line = line.number
}

pub fn Settings.reserve(edit self, line: Line) {
  bins = lists.bins(line, line.rest)
  if bins.is_empty() { fail line.expected("BIN...") }
  for bin in bins { @reserved.push(Number { line: line.number, value: bin }) }
}

pub fn Settings.own_bins(self) -> Bool { @own_bins_line is not none }

pub fn Settings.machine(self) -> Machine {
  bins = @bins
    else fail Problem { line: none, message: "the plan needs a line such as \"bins 40\"" }
  reserved = @reserved.map(bin => bin.value)
  passes = @passes?.value else default_passes
  Machine(bins.value, reserved, passes, @spread?.value else default_spread) catch e {
    fail match e {
      :no_such_bin(bin) => @reserve_problem(bin, "isn't among bins 1 to {bins.value}")
      :reserved_twice(bin) => @reserve_problem(bin, "is already reserved")
      :too_few_bins => Problem { line: bins.line, message: "sorting takes at least 2 free bins" }
      :no_passes => Problem { line: @passes?.line, message: "sorting takes at least 1 pass" }
      :no_spread => Problem { line: @spread?.line, message: "a run takes at least 1 bin" }
    }
  }
}

fn Settings.reserve_problem(self, bin: Int, reason: Str) -> Problem {
  line = @reserved.last_where(number => number.value == bin)?.line
  Problem { line, message: "bin {bin} {reason}" }
}
