// What a CSV writer holds partway through a table, for the loops that write one.
part of tables

spec fn is_plain(out: csv.Writer) -> Bool {
  not out.escapes_formulas() and out.separator_byte() == ',' and out.row_ending() == :lf
}

spec fn lines_of(rows: [Row]) -> [u8] {
  rows.flat_map(row => line([row.street, row.house, "{row.bin}"]))
}

// True if the writer has the table of these rows so far.
spec fn holds(out: csv.Writer, rows: [Row]) -> Bool {
  is_plain(out) and out.pending_text() == csv_of(rows)
}
