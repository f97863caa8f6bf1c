// What the commands print for people.
import ./contacts { Contacts }
import ./movement { Movement, date_of }

pub fn print_contacts<E>(found: Contacts, with_chains: Bool, print: fn([u8]) fails E) {
  for (day, property) in found.list() {
    print("{date_of(day)} {property}\n")
    if not with_chains { continue }
    for movement in found.chain(property) { print(chain_line(movement)) }
  }
}

fn chain_line(movement: Movement) -> Text {
  Movement { reference, sender, receiver, departed, arrived } = movement
  "  {reference}: {sender} -> {receiver}, left {date_of(departed)}, arrived {date_of(arrived)}\n"
}
