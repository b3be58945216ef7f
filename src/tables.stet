// The tables that machines read, as CSV. They hold names exactly as the plan has them.
import csv
import ./passes { Pass }
import ./runs { Delivery, Run }

pub spec data Row { street: Text, house: Text, bin: Int }

pub spec fn table_of(deliveries: [Delivery], pass: Pass) -> [Row] {
  deliveries.map(delivery => Row {
    street: delivery.street,
    house: delivery.house,
    bin: pass.bin_of_stop.get(delivery.index) else 0,
  })
}

pub spec fn csv_of(rows: [Row]) -> [u8] {
  line(["street", "house", "bin"])
    + rows.flat_map(row => line([row.street, row.house, "{row.bin}"]))
}

spec fn line(cells: [Text]) -> [u8] { csv.format_row(cells, cells.size, ',') + "\n" }

// Says which run, route and stop each address belongs to.
pub fn addresses(all_runs: [Run]) -> Text {
  var out = csv.Writer.for_programs(',', line_ending: :lf)
  out.write_row(["street", "house", "run", "route", "stop"])
  for index, run in all_runs {
    for delivery in run.deliveries() {
      out.write_row([
        delivery.street,
        delivery.house,
        "{index + 1}",
        delivery.route,
        "{delivery.stop}",
      ])
    }
  }

  out.take_text()
}

// Says which bin each address goes to in one pass.
pub fn bins(deliveries: [Delivery], pass: Pass) -> Text {
  claim result == csv_of(table_of(deliveries, pass))

  var out = csv.Writer.for_programs(',', line_ending: :lf)
  out.write_row(["street", "house", "bin"])
  for delivery in deliveries {
    out.write_row([delivery.street, delivery.house, "{pass.bin_of_stop[delivery.index]}"])
  }

  out.take_text()
}
