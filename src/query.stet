// What a trace asks.
//
// A backward trace is a forward one with each movement turned around and time running in reverse.
// Direction's methods do that mirroring, so that one search serves both.
import ./movement { Movement, Name, Span }

pub type Direction = forward | backward

// Only movements that both left and arrived within `window` count.
pub data Query { direction: Direction, farm: Name, window: Span }

// The end of a movement that a trace comes to first.
pub fn Direction.near(self, movement: Movement) -> read Name {
  if self is :forward { movement.sender } else { movement.receiver }
}

// The end of a movement that a trace goes on to.
pub fn Direction.far(self, movement: Movement) -> read Name {
  if self is :forward { movement.receiver } else { movement.sender }
}

// When a trace sets out along a movement, in its own time.
pub fn Direction.start(self, movement: Movement) -> Int {
  if self is :forward { movement.departed } else { -movement.arrived }
}

// When a trace comes to a movement's far end, in its own time.
pub fn Direction.end(self, movement: Movement) -> Int {
  if self is :forward { movement.arrived } else { -movement.departed }
}
