// What a trace asks, and the terms that both searches share.
//
// The search in trace/ serves `forward` and `backward`. There, the soonest arrival at a property
// can go on by any movement that a later one could, so it follows each movement just once.
//
// The search in outbreak/ serves `outbreak`. There, a later arrival may be the only one that's
// within a market's days or the step limit, or that's from another case. So it has to keep several
// chains for each property, which takes more time and memory than a plain trace needs.
//
// A backward trace is a forward one with each movement turned around and time running in reverse.
// Direction's methods do that mirroring, so that a search serves both ways.
import ./movement { Movement, Name, Span }

pub type Direction = forward | backward

// Only movements that arrived within `window` count, however long before it they left.
pub data Query { direction: Direction, farm: Name, window: Span }

// Each movement leaves from where the one before it arrived, and not before that one arrived.
pub spec fn is_chain(chain: [Movement]) -> Bool {
  chain.size > 0 and every i in 1..chain.size {
    chain[i].sender == chain[i - 1].receiver and chain[i].departed >= chain[i - 1].arrived
  }
}

// Whether `chain` is a contact between the farm and `property`. The claims about traces rest on
// this, so it's written without the mirroring below.
pub spec fn Query.is_contact(self, chain: [Movement], property: Str) -> Bool {
  is_chain(chain)
    and chain.all(link => @window.first <= link.arrived <= @window.last)
    and match @direction {
      :forward => chain[0].sender == @farm and chain[chain.size - 1].receiver == property
      :backward => chain[0].sender == property and chain[chain.size - 1].receiver == @farm
    }
}

// What a trace was given for each property that it asked about. This only exists in proofs.
pub type Answers = SpecMap<Name, List<Movement>>

// Whether the store could have this movement, for all that a trace has been told: either it was in
// an answer, or the trace never asked the question that would have turned it up.
pub spec fn could_be_stored(answers: Answers, direction: Direction, movement: Movement) -> Bool {
  asked = if direction is :forward { movement.sender } else { movement.receiver }
  answers.get(asked) is not some(answer) or answer.has(movement)
}

// Whether a trace was given this movement.
pub spec fn was_supplied(answers: Answers, direction: Direction, movement: Movement) -> Bool {
  asked = if direction is :forward { movement.sender } else { movement.receiver }
  answers.get(asked) is some(answer) and answer.has(movement)
}

// A claim can't name the calls of a parameter, so a search only calls its `read` from here.
pub fn ask<E>(property: Name, read: fn(Str) -> List<Movement> fails E) -> List<Movement> {
  read(property)
}

// Whether `after` is `before` with just the answers that `read` has returned since.
pub spec fn adds_what_was_read(before: Answers, after: Answers) -> Bool {
  (every ask(asked) returned answer { after.get(asked) == answer }) and every property: Name {
    after.get(property) == before.get(property)
      or not before.has(property) and ask(property) returned _
  }
}

// The end of a movement that a trace comes to first.
pub fn Direction.near(self, movement: Movement) -> read Name {
  if self is :forward { movement.sender } else { movement.receiver }
}

// The end of a movement that a trace goes on to.
pub fn Direction.far(self, movement: Movement) -> read Name {
  if self is :forward { movement.receiver } else { movement.sender }
}

// When a trace sets out along a movement, in its own time.
pub fn Direction.start(self, movement: Movement) -> Int {
  if self is :forward { movement.departed } else { -movement.arrived }
}

// When a trace comes to a movement's far end, in its own time.
pub fn Direction.end(self, movement: Movement) -> Int {
  if self is :forward { movement.arrived } else { -movement.departed }
}

// Whether a trace that's at `property` could take `movement`, if it were in time.
pub fn Query.leads_from(self, property: Str, movement: Movement) -> Bool {
  @direction.near(movement) == property and movement.arrived_within(@window)
}
