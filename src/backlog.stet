// The movements that a trace has read, but hasn't yet been in time for. A movement leaves the
// backlog when it's followed, so none is followed twice.
import ./movement { Movement, Name }
import ./query { Direction, Query }

pub type Backlog { pub readonly query: Query, waiting: Map<Name, List<Movement>> = Map() }
  claim every property, movements in @waiting {
    is_by_start(@query.direction, movements)
      and every movement in movements { @query.leads_from(property, movement) }
  }

spec fn is_by_start(direction: Direction, movements: [Movement]) -> Bool {
  every j in 0..movements.size {
    every i in 0..j {
      direction.start(movements[i]) <= direction.start(movements[j])
    }
  }
}

pub fn Backlog.new(query: Query) -> Backlog { Backlog { query } }

pub fn Backlog.has_read(self, property: Str) -> Bool { @waiting.has(property) }

pub fn Backlog.add(edit self, property: Name, take movements: List<Movement>) {
  claim @query == old @query

  direction = @query.direction
  movements.retain(movement => @query.leads_from(property, movement))

  // References break ties, so the choice among equal chains doesn't depend on how they're stored.
  movements.sort_by(movement => (direction.start(movement), movement.reference[..]))
  @waiting[property] = movements
}

// Returns the property's waiting movement that starts last.
pub fn Backlog.last(self, property: Str) -> read Movement? { (try @waiting.get(property)).last() }

// Removes and returns the property's movements that a visit at `time` is in time for.
pub fn Backlog.take_due(edit self, property: Str, time: Int) -> List<Movement> {
  claim @query == old @query
  claim every movement in result {
    @query.leads_from(property, movement) and @query.direction.start(movement) >= time
  }

  direction = @query.direction
  edit waiting = @waiting[property]
  waiting.split_off(waiting.partition_point(movement => direction.start(movement) < time))
}
