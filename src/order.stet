// The orders that movements are kept in. Each groups them by a different key.
import ./movement { Movement, Name, Span }

pub type Order = sender | receiver | reference

pub fn Order.key(self, movement: Movement) -> read Name {
  match self {
    :sender => movement.sender
    :receiver => movement.receiver
    :reference => movement.reference
  }
}

pub spec fn is_ascending(keys: [Str]) -> Bool {
  every j in 0..keys.size {
    every i in 0..j { keys[i] <= keys[j] }
  }
}

// Whether the movements' keys are ascending.
pub spec fn Order.is_grouped(self, movements: [Movement]) -> Bool {
  every j in 0..movements.size {
    every i in 0..j { @key(movements[i]) <= @key(movements[j]) }
  }
}

// Whether a lookup of these keys and days asks for the movement.
pub spec fn Order.wants(self, keys: [Str], window: Span, movement: Movement) -> Bool {
  keys.has(@key(movement)) and window.first <= movement.arrived <= window.last
}

// Within a group, movements are in order of date. No two in a store have the same rank.
pub fn Order.rank(self, movement: Movement) -> (Str, Int, Str) {
  (@key(movement), movement.departed, movement.reference)
}

// Whether `earlier` comes before `later` in a file. Nothing comes before itself, and a mask relies
// on there being one movement for each reference.
pub fn Order.is_before(self, earlier: Movement, later: Movement) -> Bool {
  if self is :reference { return earlier.reference < later.reference }
  @rank(earlier) < @rank(later)
}

// Sorts by rank. Stable sorts on one part at a time are much faster than comparing whole ranks.
pub fn Order.sort(self, edit movements: [Movement]) {
  claim is_permutation(movements, old movements) and @is_grouped(movements)

  movements.sort_by(movement => movement.reference[..])
  if self is :reference { return }
  movements.sort_by_int(movement => movement.departed)
  movements.sort_by(movement => @key(movement)[..])
}
