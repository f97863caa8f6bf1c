// Traces contacts in date order, reading a property's movements only when the trace reaches it.
import ./contacts { Contacts }
import ./movement { Movement, Name }
import ./query { Query }

// The trace being at a property, by the chain at `step`, or at the farm if that's none. The time is
// the trace's own, so going backward, a lower one is a later day.
data Visit { time: Int, step: Size? }

fn is_sooner(a: Visit, b: Visit) -> Bool { a.time < b.time }

type Search {
  found: Contacts,
  soonest: Map<Name, Visit> = Map(),
  queue: Heap<Visit> = Heap(),
  // For each property that has been read, the movements that no visit has been in time for, sorted
  // by their starts. A movement leaves here when it's followed, so none is followed twice.
  waiting: Map<Name, List<Movement>> = Map(),
}

// `read` returns the movements that have the given property at their near end, in any order. It's
// called at most once for each property.
pub fn find_contacts<E>(query: Query, read: fn(Str) -> List<Movement> fails E) -> Contacts {
  var search = Search { found: Contacts(query) }
  search.load(query.farm, read(query.farm))
  match query.direction {
    :forward => search.spread(query.window.first, read)

    // Let in the farm's arrivals a day at a time, earliest first. A property's contact is then the
    // day that first brings it within reach.
    :backward => while search.waiting[query.farm].last() is some(earliest) {
      search.spread(-earliest.arrived, read)
    }
  }

  take search.found
}

// Visits the farm at `time`, and then everything that this brings within reach.
fn Search.spread<E>(edit self, time: Int, read: fn(Str) -> List<Movement> fails E) {
  @plan(@found.query.farm, Visit { time, step: none })
  while @queue.pop(is_sooner) is some(visit) {
    property = copy @property_of(visit)
    if not @waiting.has(property) { @load(property, read(property)) }
    for movement in take @take_due(property, visit.time) { @follow(movement, visit.step) }
  }
}

fn Search.property_of(self, visit: Visit) -> read Name {
  at = visit.step else return @found.query.farm
  @found.query.direction.far(@found.steps[at].movement)
}

fn Search.plan(edit self, take property: Name, visit: Visit) {
  @soonest[property] = visit
  @queue.push(visit, is_sooner)
}

fn Search.load(edit self, property: Name, take movements: List<Movement>) {
  Query { direction, window, .. } = @found.query
  movements.retain(movement => window.covers(movement.span()))

  // References break ties, so the choice among equal chains doesn't depend on how they're stored.
  movements.sort_by(movement => (direction.start(movement), movement.reference[..]))
  @waiting[property] = movements
}

// Removes and returns the property's waiting movements that a visit at `time` is in time for.
fn Search.take_due(edit self, property: Str, time: Int) -> List<Movement> {
  direction = @found.query.direction
  edit waiting = @waiting[property]
  waiting.split_off(waiting.partition_point(movement => direction.start(movement) < time))
}

// Plans a visit to the movement's far end, unless there's one that's at least as soon.
fn Search.follow(edit self, take movement: Movement, previous: Size?) {
  direction = @found.query.direction
  time = direction.end(movement)
  if @soonest.get(direction.far(movement)) is some(visit) and visit.time <= time { return }

  property = copy direction.far(movement)
  step = @found.add(movement, previous)
  @plan(property, Visit { time, step })
}
