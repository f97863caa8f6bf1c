// Movements as CSV.
import csv
import time
import ./movement { Movement, Name, date_of }

pub const header = "reference,sender,receiver,departed,arrived\n"

pub fn row(movement: Movement) -> Text {
  Movement { reference, sender, receiver, departed, arrived } = movement
  var line = ""
  cells: [Text; 5] = [reference, sender, receiver, "{date_of(departed)}", "{date_of(arrived)}"]
  csv.add_exact_row(edit line, cells, ',', :lf)
  line
}

pub data BadInput { problem: Text }

// An empty `arrived` means the day of departure. The column itself can't be left out, or a mistyped
// heading would make every journey look instant.
data Record {
  reference: Name,
  sender: Name,
  receiver: Name,
  departed: time.Date,
  arrived: time.Date?,
}

Record is csv.Csv

// Columns are found by their headings, and any others are ignored.
pub fn parse(input: [u8]) -> List<Movement> {
  text = input.utf8() else fail BadInput { problem: "the input isn't UTF-8" }
  read_rows(text) catch failure {
    fail match failure {
      BadInput(bad) => bad
      csv.ParseError(error) => BadInput { problem: "{error}" }
      csv.RecordError(error) => BadInput { problem: "{error}" }
    }
  }
}

fn read_rows(text: Str) -> List<Movement> {
  var rows = csv.named_reader(text, ','), movements = List<Movement>()
  for column in csv.column_names<Record>() {
    if not rows.names.has(column) {
      fail BadInput { problem: "there's no column named {column}" }
    }
  }

  while rows.next() {
    Record { reference, sender, receiver, departed, arrived } = rows.decode<Record>()
    movement = Movement(reference, sender, receiver, departed, arrived else departed) catch flaw {
      fail BadInput { problem: "{flaw.message}, on line {rows.line}" }
    }

    movements.push(movement)
  }

  movements
}

test "movements read back as they were written" (movements: List<Movement>) {
  possible = movements.filter(movement => movement.sender != movement.receiver)
  expect parse(header + possible.map(movement => row(movement)).join("")) == possible
}
