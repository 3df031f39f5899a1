// Reads a CSV file's rows as records, and says which line is at fault.
import csv
import ./invalid { Invalid }

pub fn each_row<Row: csv.Csv + Owned>(source: Str, add: fn(Row) fails Invalid) {
  var reader = csv.named_reader(source, ',') catch e { fail Invalid { message: "{e}" } }
  while reader.next() catch e { fail Invalid { message: "{e}" } } {
    row = reader.decode<Row>(csv.RecordOptions { trim_cells: true }) catch e {
      fail Invalid { message: "{e}" }
    }

    add(row) catch e { fail Invalid { message: "line {reader.line}: {e}" } }
  }

  // Decoding a row checks the header, but a failed export has no rows.
  for column in csv.column_names<Row>() {
    if not reader.names.any(name => name.trim() == column) {
      fail Invalid { message: "there's no column named {column}" }
    }
  }
}

// The reader got to the end of its text, after the header and this many rows.
pub spec fn has_read_all(rows: Int) -> Bool {
  last csv.Reader.next returned false and csv.Reader.next.calls.size == rows + 2
}
