// What the commands print for people.
import ./movement { Day, Movement, Name, date_of }
import ./store { Store }

pub fn print_contacts<E>(
  contacts: [(Day, Name)],
  with_chains: Bool,
  chain_of: fn(Str) -> List<Movement>,
  print: fn([u8]) fails E,
) {
  for (day, property) in contacts {
    print("{date_of(day)} {property}\n")
    if not with_chains { continue }
    for movement in chain_of(property) { print(chain_line(movement)) }
  }
}

fn chain_line(movement: Movement) -> Text {
  Movement { reference, sender, receiver, departed, arrived } = movement
  "  {reference}: {sender} -> {receiver}, left {date_of(departed)}, arrived {date_of(arrived)}\n"
}

pub fn status(store: Store) -> Text {
  var lines = ""
  for segment in store.manifest.segments {
    lines.add("segment {segment.number}: {movement_count(segment.summary.count)}")
    if segment.summary.span is some(span) {
      lines.add(" from {date_of(span.first)} to {date_of(span.last)}")
    }

    lines.add(", {segment.masked.size} withdrawn\n")
  }

  lines + "log: {movement_count(store.logged.size)}"
}

pub fn added(count: Int, repeats: Int, withdrawn: Int) -> Text {
  var skipped = List<Text>()
  if repeats > 0 { skipped.push(repeats.with_noun("repeat", "repeats")) }
  if withdrawn > 0 { skipped.push(withdrawn_count(withdrawn)) }
  line = "added {movement_count(count)}"
  if skipped.is_empty() { line } else { "{line}, and skipped {skipped.join(" and ")}" }
}

pub fn withdrew(count: Int) -> Text { "withdrew {movement_count(count)}" }

pub fn renamed(old_name: Str, new_name: Str, count: Int) -> Text {
  "renamed {old_name} to {new_name} in {movement_count(count)}"
}

pub fn sealed(count: Int) -> Text { "sealed {movement_count(count)}" }

pub fn merged(segments: Int, dropped: Int) -> Text {
  "merged {segments.with_noun("segment", "segments")}, and dropped {withdrawn_count(dropped)}"
}

pub fn verified(count: Int) -> Text { "verified {movement_count(count)}" }

fn movement_count(count: Int) -> Text { count.with_noun("movement", "movements") }

fn withdrawn_count(count: Int) -> Text {
  count.with_noun("withdrawn movement", "withdrawn movements")
}
