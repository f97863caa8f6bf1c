// Movements as CSV.
import csv
import ./movement { Movement, date_of }

pub const header = "reference,sender,receiver,departed,arrived\n"

pub fn row(movement: Movement) -> Text {
  Movement { reference, sender, receiver, departed, arrived } = movement
  var line = ""
  cells: [Text; 5] = [reference, sender, receiver, "{date_of(departed)}", "{date_of(arrived)}"]
  csv.add_exact_row(edit line, cells, ',', :lf)
  line
}
