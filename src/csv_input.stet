// Reads the CSV files that commands are given.
import csv

pub data BadInput { problem: Text }

// Passes on each row, with the number of its line. Columns are found by their headings, and any
// others are ignored. Even an optional column can't be left out, or a mistyped heading would look
// like empty cells.
pub fn each_row<T: csv.Csv + Owned>(input: [u8], accept: fn(take T, Int) fails BadInput) {
  text = input.utf8() else fail BadInput { problem: "the input isn't UTF-8" }
  read_rows<T>(text, accept) catch failure {
    fail match failure {
      BadInput(bad) => bad
      csv.ParseError(error) => BadInput { problem: "{error}" }
      csv.RecordError(error) => BadInput { problem: "{error}" }
    }
  }
}

fn read_rows<T: csv.Csv + Owned>(text: Str, accept: fn(take T, Int) fails BadInput) {
  var rows = csv.named_reader(text, ',')
  for column in csv.column_names<T>() {
    if not rows.names.has(column) {
      fail BadInput { problem: "there's no column named {column}" }
    }
  }

  while rows.next() { accept(rows.decode<T>(), rows.line) }
}
