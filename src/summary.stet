// Sums up a set of movements, in a way that doesn't depend on their order.
import xxh
import ./movement { Movement, Span }

// `span` is none if there are no movements.
pub data Summary { count: Size = 0, span: Span? = none, fingerprint: u64 = 0 }

// Whether the movement is within the summary's dates.
pub spec fn Summary.covers(self, movement: Movement) -> Bool {
  @span is some(span) and span.first <= movement.departed and movement.arrived <= span.last
}

pub fn Summary.of(movements: [Movement]) -> Summary {
  claim every movement in movements { result.covers(movement) }

  var summary = Summary {}
  for movement in movements { summary.add(movement) }
  summary
}

pub fn Summary.add(edit self, movement: Movement) {
  claim @covers(movement)
  claim every earlier: Movement {
    if (old self).covers(earlier) { @covers(earlier) }
  }

  @count += 1
  @span = if @span is some(span) { span.join(movement.span()) } else { movement.span() }
  @fingerprint = @fingerprint +% hash(movement)
}

// Returns the summary of both sets together.
pub fn Summary.plus(self, other: Summary) -> Summary {
  Summary {
    count: @count + other.count,
    span: if @span is some(span) { span.join(other.span else span) } else { other.span },
    fingerprint: @fingerprint +% other.fingerprint,
  }
}

pub fn Summary.overlaps(self, window: Span) -> Bool {
  @span is some(span) and span.overlaps(window)
}

// Saved fingerprints depend on this, so it can't change.
fn hash(movement: Movement) -> u64 {
  days = u64.wrap(movement.departed * (1 << 32) + movement.arrived)
  xxh.xxh64(movement.reference, xxh.xxh64(movement.sender, xxh.xxh64(movement.receiver, days)))
}

test "a summary ignores order" (movements: List<Movement>) {
  expect Summary.of(movements) == Summary.of(movements.reversed())
}

test "summaries add up" (first: List<Movement>, second: List<Movement>) {
  expect Summary.of(first).plus(Summary.of(second)) == Summary.of(first + second)
}

test "a fingerprint is the one that existing stores have saved" {
  one = Movement {
    reference: "W1",
    sender: "Ash",
    receiver: "Birch",
    departed: 20_822,
    arrived: 20_824,
  }

  expect hash(one) == 8744391929274077460
}

test "a fingerprint depends on every field" {
  one = Movement { reference: "W1", sender: "A", receiver: "B", departed: 1, arrived: 3 }
  others = [
    Movement { ..one, reference: "W2" },
    Movement { ..one, sender: "C" },
    Movement { ..one, receiver: "C" },
    Movement { ..one, sender: "B", receiver: "A" },
    Movement { ..one, departed: 2 },
    Movement { ..one, arrived: 2 },
  ]

  expect others.all(other => hash(other) != hash(one))
}
