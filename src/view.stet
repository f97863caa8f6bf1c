// A store's movements in one order, as they were when the view was opened.
import ./movement { Movement, Span }
import ./order { Order }

pub type View { order: Order, logged: List<Movement> }

pub fn View.new(order: Order, take logged: List<Movement>) -> View {
  order.sort(edit logged)
  View { order, logged }
}

// Returns the movements within `window` that have one of the keys, which have to be sorted.
pub fn View.find(self, keys: [Str], window: Span) -> List<Movement> {
  var found = List<Movement>()
  for key in keys {
    first = @logged.partition_point(movement => @order.key(movement) < key)
    for movement in @logged[first..] {
      if @order.key(movement) != key { break }
      if window.covers(movement.span()) { found.push(movement) }
    }
  }

  found
}

// Passes on every movement, in the view's order.
pub fn View.each<E>(self, visit: fn(Movement) fails E) {
  for movement in @logged { visit(movement) }
}
