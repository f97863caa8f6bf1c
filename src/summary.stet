// Sums up a set of movements, in a way that doesn't depend on their order.
import xxh
import ./movement { Movement, Span }

// `span` is none if there are no movements.
pub data Summary { count: Size = 0, span: Span? = none, fingerprint: u64 = 0 }

pub fn Summary.add(edit self, movement: Movement) {
  @count += 1
  @span = if @span is some(span) { span.join(movement.span()) } else { movement.span() }
  @fingerprint = @fingerprint +% hash(movement)
}

pub fn Summary.overlaps(self, window: Span) -> Bool {
  @span is some(span) and span.overlaps(window)
}

// Saved fingerprints depend on this, so it can't change.
fn hash(movement: Movement) -> u64 {
  days = u64.wrap(movement.departed * (1 << 32) + movement.arrived)
  xxh.xxh64(movement.reference, xxh.xxh64(movement.sender, xxh.xxh64(movement.receiver, days)))
}

fn summary_of(movements: [Movement]) -> Summary {
  var summary = Summary {}
  for movement in movements { summary.add(movement) }
  summary
}

test "a summary ignores order" (movements: List<Movement>) {
  expect summary_of(movements) == summary_of(movements.reversed())
}

test "a fingerprint depends on every field" {
  one = Movement { reference: "W1", sender: "A", receiver: "B", departed: 1, arrived: 3 }
  others = [
    Movement { ..one, reference: "W2" },
    Movement { ..one, sender: "C" },
    Movement { ..one, receiver: "C" },
    Movement { ..one, sender: "B", receiver: "A" },
    Movement { ..one, departed: 2 },
    Movement { ..one, arrived: 2 },
  ]

  expect others.all(other => hash(other) != hash(one))
}
