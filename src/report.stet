// What the commands print for people.
import ./movement { Day, Movement, Name, date_of }
import ./store { Store }

pub fn print_contacts<E>(
  contacts: [(Day, Name)],
  with_chains: Bool,
  chain_of: fn(Str) -> List<Movement>,
  print: fn([u8]) fails E,
) {
  for (day, property) in contacts {
    print("{date_of(day)} {property}\n")
    if not with_chains { continue }
    for movement in chain_of(property) { print(chain_line(movement)) }
  }
}

fn chain_line(movement: Movement) -> Text {
  Movement { reference, sender, receiver, departed, arrived } = movement
  "  {reference}: {sender} -> {receiver}, left {date_of(departed)}, arrived {date_of(arrived)}\n"
}

pub fn status(store: Store) -> Text {
  var lines = ""
  for segment in store.manifest.segments {
    lines.add("segment {segment.number}: {movement_count(segment.summary.count)}")
    if segment.summary.span is some(span) {
      lines.add(" from {date_of(span.first)} to {date_of(span.last)}")
    }

    lines.add(", {segment.masked.size} withdrawn\n")
  }

  lines + "log: {movement_count(store.logged.size)}"
}

pub fn additions(added: Int, repeats: Int, withdrawn: Int) -> Text {
  var skipped = List<Text>()
  if repeats > 0 { skipped.push(repeats.with_noun("repeat", "repeats")) }
  if withdrawn > 0 { skipped.push(withdrawn_count(withdrawn)) }
  line = "added {movement_count(added)}"
  if skipped.is_empty() { line } else { "{line}, and skipped {skipped.join(" and ")}" }
}

pub fn movement_count(count: Int) -> Text { count.with_noun("movement", "movements") }

pub fn withdrawn_count(count: Int) -> Text {
  count.with_noun("withdrawn movement", "withdrawn movements")
}
