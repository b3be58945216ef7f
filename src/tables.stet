// The tables that machines read, as CSV. They hold names exactly as the plan has them.
import csv
import ./machine
import ./passes { Pass }
import ./plan { Plan }
import ./routes { Listing, Route }
import ./runs { Delivery, Run }
import ./separations { Separation }
import ./stretches { Stop }

part table_rules, proofs/tables

// Says which run, route and stop each address belongs to.
pub fn addresses(all_runs: [Run]) -> Text {
  var out = csv.Writer.for_programs(',', line_ending: :lf)
  out.write_row(["street", "house", "run", "route", "stop"])
  for index, run in all_runs {
    for delivery in run.deliveries() {
      out.write_row([
        delivery.street,
        delivery.house,
        "{index + 1}",
        delivery.route,
        "{delivery.stop}",
      ])
    }
  }

  out.take_text()
}

// Says which bin each address goes to in one pass.
pub fn bins(deliveries: [Delivery], pass: Pass) -> Text {
  claim result == csv_of(table_of(deliveries, pass))

  var out = csv.Writer.for_programs(',', line_ending: :lf)
  out.write_row(["street", "house", "bin"])
  for delivery in deliveries {
    out.write_row([delivery.street, delivery.house, "{pass.bin_of_stop[delivery.index]}"])
  }

  out.take_text()
}

// Says which bin each address of its runs goes to in a separation. `town` has each run's
// deliveries.
pub fn separation_bins(town: [List<Delivery>], separation: Separation) -> Text {
  var out = csv.Writer.for_programs(',', line_ending: :lf)
  out.write_row(["street", "house", "bin"])
  for share in separation.shares {
    for deliveries in town[share.runs.start..share.runs.end] {
      for delivery in deliveries {
        bin = share.bins[delivery.index % share.bins.size]
        out.write_row([delivery.street, delivery.house, "{bin}"])
      }
    }
  }

  out.take_text()
}
