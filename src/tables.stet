// The tables that machines read, as CSV. They hold names exactly as the plan has them.
import csv
import ./machine { Machine }
import ./passes { Pass }
import ./plan { Plan }
import ./routes { Listing, Route }
import ./runs { Delivery, Run, TownDeliveries }
import ./separations { Scheme, Separation, Share, Source, Span }
import ./stretches { Stop }

part table_rules
part proofs/csv_text, proofs/tables, proofs/town_mail, proofs/separation_tables, proofs/town_order

// Every CSV file begins here, so that they all have one format.
pub fn start_csv(header: [Text]) -> csv.Writer {
  var out = csv.Writer.for_programs(',', line_ending: :lf)
  out.write_row(header)
  out
}

// Says which run, route and stop each address belongs to.
pub fn addresses_csv(town: TownDeliveries) -> Text {
  var out = start_csv(["street", "house", "run", "route", "stop"])
  for index, deliveries in town.by_run {
    for delivery in deliveries {
      out.write_row([
        delivery.street,
        delivery.house,
        "{index + 1}",
        delivery.route,
        "{delivery.stop}",
      ])
    }
  }

  out.take_text()
}

// Says which bin each address goes to in one pass.
pub fn pass_csv(deliveries: [Delivery], pass: Pass) -> Text {
  claim result == csv_of(pass_rows(deliveries, pass))

  var out = start_csv(["street", "house", "bin"])
  for delivery in deliveries {
    out.write_row([delivery.street, delivery.house, "{pass.bin_of_stop[delivery.index]}"])
  }

  out.take_text()
}

// Says which bin each address of its runs goes to in a separation.
pub fn separation_csv(town: TownDeliveries, separation: Separation) -> Text {
  claim result == csv_of(separation_rows(town, separation.shares))

  var out = start_csv(["street", "house", "bin"])
  for done, share in separation.shares {
    spec earlier = separation_rows(town, separation.shares[..done])

    invariant holds(out, earlier)

    own = town.by_run[share.runs.start..share.runs.end]
    for at, deliveries in own {
      invariant holds(out, earlier + own[..at].flat_map(other => dealt_rows(other, share.bins)))

      deal(edit out, deliveries, share.bins)
    }
  }

  out.take_text()
}

// Adds a row for each address of a run, whose stops are dealt to these bins like cards.
fn deal(edit out: csv.Writer, deliveries: [Delivery], bins: [Int]) {
  proved require is_plain(out)
  claim is_plain(out)
  claim out.pending_text() == (old out).pending_text() + lines_of(dealt_rows(deliveries, bins))

  for at, delivery in deliveries {
    invariant is_plain(out)
    invariant out.pending_text()
      == (old out).pending_text() + lines_of(dealt_rows(deliveries[..at], bins))

    out.write_row([delivery.street, delivery.house, "{bins[delivery.index % bins.size]}"])
  }
}
