// How soon a trace can be at each property, and the visits that it has yet to make.
import ./contacts { Contacts }
import ./movement { Movement, Name }
import ./query { Query }

// The trace being at a property, by the chain at `step`, or at the farm if that's none. The time is
// the trace's own, so going backward, a lower one is a later day.
pub data Visit { time: Int, step: Size? }

fn is_sooner(a: Visit, b: Visit) -> Bool { a.time < b.time }

pub type Frontier {
  pub readonly found: Contacts,
  soonest: Map<Name, Visit> = Map(),
  queue: Heap<Visit> = Heap(),
}
  claim every visit in @queue.items() { is_real(@found, visit) }

// Whether the visit's chain has been found, and ends at the visit's time.
pub spec fn is_real(found: Contacts, visit: Visit) -> Bool {
  at = visit.step else return true
  at < found.steps.size and visit.time == found.query.direction.end(found.steps[at].movement)
}

pub fn Frontier.new(query: Query) -> Frontier { Frontier { found: Contacts(query) } }

pub fn Frontier.into_contacts(take self) -> Contacts { take @found }

pub fn Frontier.plan_farm_visit(edit self, time: Int) {
  visit = Visit { time, step: none }
  @soonest[@found.query.farm] = visit
  @queue.push(visit, is_sooner)
}

// Removes and returns the soonest of the planned visits.
pub fn Frontier.next_visit(edit self) -> Visit? { @queue.pop(is_sooner) }

pub fn Frontier.property_of(self, visit: Visit) -> read Name {
  at = visit.step else return @found.query.farm
  @found.query.direction.far(@found.steps[at].movement)
}

// Plans a visit to the movement's far end, unless there's one that's at least as soon.
pub fn Frontier.follow(edit self, take movement: Movement, from: Visit) {
  proved require is_real(@found, from)
  proved require @found.query.leads_from(@property_of(from), movement)
  proved require @found.query.direction.start(movement) >= from.time
  claim @found.query == old @found.query
  claim is_real(@found, from) and @property_of(from) == (old self).property_of(from)

  direction = @found.query.direction
  time = direction.end(movement)
  if @soonest.get(direction.far(movement)) is some(earlier) and earlier.time <= time { return }

  property = copy direction.far(movement)
  visit = Visit { time, step: @found.add(movement, from.step) }
  @soonest[property] = visit
  @queue.push(visit, is_sooner)
}
