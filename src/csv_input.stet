// Reads the CSV files that commands are given.
import csv

pub data BadInput { problem: Text }

const line_ends = ascii_set("\r\n")

// Passes on each row, with the number of its line. Columns are found by their headings, and any
// others are ignored. Even an optional column can't be left out, or a mistyped heading would look
// like empty cells.
pub fn each_row<T: csv.Csv + Owned>(input: [u8], accept: fn(take T, Int) fails BadInput) {
  text = input.utf8() else fail BadInput { problem: "the input isn't UTF-8" }
  check_line_ends(text)
  read_rows<T>(text, accept) catch failure {
    fail match failure {
      BadInput(bad) => bad
      csv.ParseError(error) => BadInput { problem: "{error}" }
      csv.RecordError(error) => BadInput { problem: "{error}" }
    }
  }
}

// CSV lets a quoted cell run over a line end, so two ditto marks would make one cell of the rows
// between them. This comes before the rows are read, since that could fail first on a later line.
fn check_line_ends(text: Str) {
  var rest = text, number = 1
  while rest.find_in(line_ends) is some(end) {
    if leaves_quote_open(rest[..end]) {
      fail BadInput {
        problem: "a cell has a line break, or a quote isn't closed, on line {number}",
      }
    }

    if rest[end] == '\n' { number += 1 }
    rest = rest[end + 1..]
  }
}

fn leaves_quote_open(line: Str) -> Bool {
  if line.count("\"") % 2 == 0 { return false }  // This saves parsing a sound line twice.
  _ = csv.rows(line, ',') catch error { return error.kind is :unclosed_quote }
  false
}

fn read_rows<T: csv.Csv + Owned>(text: Str, accept: fn(take T, Int) fails BadInput) {
  var rows = csv.named_reader(text, ',')
  for column in csv.column_names<T>() {
    if not rows.names.has(column) {
      fail BadInput { problem: "there's no column named {column}" }
    }
  }

  while rows.next() { accept(rows.decode<T>(), rows.line) }
}
