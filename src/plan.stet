// Makes a whole plan from the planner's file. Everything that's written is written from a Plan.
import ./machine { Machine }
import ./plan_file { PlanFile }
import ./problem { Problem }
import ./routes { Description, Route }
import ./runs { Run, TownDeliveries }
import ./separations { Scheme }

pub type Plan {
  pub readonly machine: Machine,
  pub readonly runs: List<Run>,
  pub readonly scheme: Scheme,
}
  claim every run in @runs { run.is_sound(@machine) }
  claim @scheme.is_sound(@machine, @runs.size)
  claim routes.each_address_has_one_stop(@runs.flat_map(run => run.routes))

pub data Refusal { problems: List<Problem> }

pub spec fn Plan.routes(self) -> [Route] { @runs.flat_map(run => run.routes) }

// Fails with one mistake in the file, or with all of its overlaps.
pub fn Plan.from_text(text: Str) -> Plan {
  // The plan is for the machine and the routes that were read. Reading them is only tested.
  claim if succeeds { plan_file.parse(text) returns file and result.follows(file) }
  claim if plan_file.parse(text) returns file {
    if Plan.of(file) returns plan { succeeds and result == plan } else { fails }
  }

  Plan.of(plan_file.parse(text)) catch Problem(mistake) { fail Refusal { problems: [mistake] } }
}

// True if the plan has the file's machine, and its routes in order, each with all of the addresses
// that it describes and no others, and with bins of its own if the file asks for that.
spec fn Plan.follows(self, file: PlanFile) -> Bool {
  @machine == file.machine
    and (not file.own_bins or every run in @runs { run.has_own_bins() })
    and @routes().size == file.routes.size
    and every at, route in @routes() {
      route.name == file.routes[at].name and every street: Text {
        every house: Text {
          route.serves(street, house) == file.routes[at].describes(street, house)
        }
      }
    }
}

spec fn can_be_planned(wanted: [Route], machine: Machine) -> Bool {
  routes.each_address_has_one_stop(wanted)
    and every route in wanted { route.stops.size <= machine.capacity(machine.max_passes) }
}

fn Plan.of(file: PlanFile) -> Plan {
  claim if succeeds { result.follows(file) }
  claim if succeeds {
    every description in file.routes { description.expand() returns _ }
  }

  claim if succeeds {
    result.routes() == file.routes.map(description => description.expand())
  }

  // The runs follow from the routes, and the separations from the runs.
  claim if succeeds {
    runs.are_full(result.runs, file.machine, runs.sizes_of(result.routes()), file.own_bins)
      and every run in result.runs { run.is_planned(file.machine) }
  }

  claim if succeeds {
    result.scheme == Scheme(file.machine, result.runs.map(run => run.stop_count()))
  }

  // Routes that can be expanded are refused only for an overlap, or if one is too long for a run.
  // Own bins have no part in that.
  claim if every description in file.routes { description.expand() returns _ } {
    succeeds == can_be_planned(file.routes.map(description => description.expand()), file.machine)
  }

  for description in file.routes { refuse_huge_stretches(file.machine, description) }
  expanded = file.routes.map(description => description.expand())
  overlaps = routes.find_overlaps(expanded)
  if not overlaps.is_empty() { fail Refusal { problems: overlaps } }
  all_runs = runs.make_runs(file.machine, expanded, file.own_bins)
  scheme = Scheme(file.machine, all_runs.map(run => run.stop_count()))
  Plan { machine: file.machine, runs: all_runs, scheme }
}

// Adding own bins never gets a good plan refused. If no bin was shared, it gives the very same
// plan, and so the same summary and files.
pub proof fn own_bins_do_no_harm(file: PlanFile) {
  require not file.own_bins

  spec asking = PlanFile { ..file, own_bins: true }
  claim if Plan.of(file) returns _ { not (Plan.of(asking) fails) }
  claim if Plan.of(file) returns plain
      and Plan.of(asking) returns own
      and every run in plain.runs { run.has_own_bins() } {
    own == plain
  }

  if Plan.of(file) returns plain
      and Plan.of(asking) returns own
      and every run in plain.runs { run.has_own_bins() } {
    runs.same_runs(file.machine, plain.routes(), plain.runs, own.runs)
  }
}

// This comes before expanding, so that a mistyped number is reported on its own line.
//
// It counts steps, which are one fewer than stops. So a stretch with just one stop too many gets
// past it, and make_runs refuses that on its route's line. Counting stops would change the message.
fn refuse_huge_stretches(machine: Machine, description: Description) {
  // It never turns away a route that would fit.
  claim if description.expand() returns route
      and route.stops.size <= machine.capacity(machine.max_passes) {
    succeeds
  }

  for stretch in description.stretches {
    if not machine.fits(stretch.least_steps()) {
      limit =
        "{machine.max_passes.with_noun("pass", "passes")} with {machine.free_count()} free bins"
      fail Problem { line: stretch.line, message: "this stretch has too many stops for {limit}" }
    }
  }
}

pub fn Plan.has_separations(self) -> Bool { not @scheme.separations.is_empty() }

pub fn Plan.deliveries(self) -> TownDeliveries {
  // The claim about the separations' files calls this, so it has to be pinned down here.
  claim result.by_run.size == @runs.size
  claim every index, run in @runs { result.by_run[index] == run.deliveries() }

  TownDeliveries { by_run: @runs.map(run => run.deliveries()) }
}

pub fn Plan.summary(self) -> Text {
  var text = ""
  for index, separation in @scheme.separations {
    text.add("Separation {index + 1}: {separation.runs.name()}\n")
    for outlet in separation.outlets() {
      stops = outlet.stop_count.with_noun("stop", "stops")
      text.add("  Bin {outlet.bin}: {outlet.runs.name()}, {stops}\n")
    }
  }

  for index, run in @runs {
    passes = run.passes.size.with_noun("pass", "passes")
    text.add("Run {index + 1}: {run.stop_count().with_noun("stop", "stops")}, {passes}\n")
    for route in run.routes {
      stops = route.stops.size.with_noun("stop", "stops")
      addresses = route.stops.sum(stop => stop.houses.size).with_noun("address", "addresses")
      text.add("  Route {route.name}: {stops}, {addresses}\n")
    }
  }

  text
}
