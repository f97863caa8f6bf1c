// Movements as CSV.
import csv
import time
import ./csv_input { BadInput }
import ./movement { Movement, Name, date_of }

pub const header = "reference,sender,receiver,departed,arrived\n"

pub fn row(movement: Movement) -> Text {
  Movement { reference, sender, receiver, departed, arrived } = movement
  var line = ""
  cells: [Text; 5] = [reference, sender, receiver, "{date_of(departed)}", "{date_of(arrived)}"]
  csv.add_exact_row(edit line, cells, ',', :lf)
  line
}

// An empty `arrived` means the day of departure.
data Record {
  reference: Name,
  sender: Name,
  receiver: Name,
  departed: time.Date,
  arrived: time.Date?,
}

Record is csv.Csv

pub fn parse(input: [u8]) -> List<Movement> {
  var movements = List<Movement>()
  csv_input.each_row<Record>(input, (take record, line) => {
    Record { reference, sender, receiver, departed, arrived } = take record
    movement = Movement(reference, sender, receiver, departed, arrived else departed) catch flaw {
      fail BadInput { problem: "{flaw.message}, on line {line}" }
    }

    movements.push(movement)
  })

  movements
}

test "movements read back as they were written" (movements: List<Movement>) {
  possible = movements.filter(movement => movement.sender != movement.receiver)
  expect parse(header + possible.map(movement => row(movement)).join("")) == possible
}
