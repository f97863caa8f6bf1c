// The answer to a trace: each property's earliest contact, and a chain of movements that makes it.
import ./movement { Day, Movement, Name }
import ./query { Query }

// A chain, as its movement that's farthest from the farm and the step that has the rest. Chains
// share their steps, so they take no more memory than the movements do.
pub data Step { movement: Movement, previous: Size?, contact: Day }

pub type Contacts {
  pub readonly query: Query,
  pub readonly steps: List<Step> = [],
  earliest: Map<Name, Size> = Map(),  // For each property, the step with its earliest contact.
}

pub fn Contacts.new(query: Query) -> Contacts { Contacts { query } }

// Extends the chain at step `previous`, or begins one at the farm. Returns the new step.
pub fn Contacts.add(edit self, take movement: Movement, previous: Size?) -> Size {
  // A contact is made when the stock ends its journey. Going backward, that's at the farm.
  contact = if @query.direction is :backward and previous is some(at) {
    @steps[at].contact
  } else {
    movement.arrived
  }

  step = @steps.size
  property = @query.direction.far(movement)
  if @day(property) is not some(day) or contact < day { @earliest[property] = step }
  @steps.push(Step { movement, previous, contact })
  step
}

// Returns the day of the property's earliest contact, or none if it has had none.
pub fn Contacts.day(self, property: Str) -> Day? { @steps[try @earliest.get(property)].contact }

// Returns the movements that make the property's earliest contact, in the order of travel.
pub fn Contacts.chain(self, property: Str) -> List<Movement> {
  var chain = List<Movement>(), next: Size? = @earliest.get(property)
  while next is some(at) {
    chain.push(@steps[at].movement)
    next = @steps[at].previous
  }

  if @query.direction is :forward { chain.reverse() }
  chain
}

// Returns each property with the day of its contact, by day and then by name.
pub fn Contacts.list(self) -> List<(Day, Name)> {
  var listed = @earliest.map((property, step) => (@steps[step].contact, property))
  listed.sort()
  listed
}
