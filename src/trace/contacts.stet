// The answer to a trace: each property's earliest contact, and a chain of movements that makes it.
import ../movement { Day, Movement, Name }
import ../query { Answers, Query }

// A chain, as its movement that's farthest from the farm and the position of the chain that has the
// rest. So the chains take no more memory than their movements do.
pub data Chain { movement: Movement, previous: Size?, contact: Day }

pub type Contacts {
  pub readonly query: Query,
  pub readonly chains: List<Chain> = [],
  earliest: Map<Name, Size> = Map(),  // For each property, the chain with its earliest contact.
  pub answers: ProofOnly<Answers> = proof_only(Answers()),
}
  claim every at in 0..@chains.size { is_sound(@query, @chains, at) }
  claim every property, at in @earliest {
    at < @chains.size and @query.direction.far(@chains[at].movement) == property
  }

// Whether `movement` can come next after the chain at `previous`, or first if that's none.
pub spec fn can_follow(query: Query, chains: [Chain], previous: Size?, movement: Movement) -> Bool {
  direction = query.direction
  movement.arrived_within(query.window) and match previous {
    none => direction.near(movement) == query.farm
    some(at) => at < chains.size
      and direction.near(movement) == direction.far(chains[at].movement)
      and direction.start(movement) >= direction.end(chains[at].movement)
  }
}

// A contact is made when the stock ends its journey. Going backward, that's at the farm.
pub spec fn contact_by(query: Query, chains: [Chain], previous: Size?, movement: Movement) -> Day {
  if query.direction is :backward and previous is some(at) and at < chains.size {
    chains[at].contact
  } else {
    movement.arrived
  }
}

spec fn is_sound(query: Query, chains: [Chain], at: Int) -> Bool {
  Chain { movement, previous, contact } = chains.get(at) else return false
  (previous is not some(before) or before < at)
    and can_follow(query, chains, previous, movement)
    and contact == contact_by(query, chains, previous, movement)
}

pub fn Contacts.new(query: Query) -> Contacts { Contacts { query } }

// Extends the chain at `previous`, or begins one at the farm. Returns the new chain's position.
pub fn Contacts.add(edit self, take movement: Movement, previous: Size?) -> Size {
  proved require can_follow(@query, @chains, previous, movement)
  spec made = contact_by(old @query, old @chains, previous, old movement)
  claim @query == old @query and result == old @chains.size
  claim @chains == old @chains + [Chain { movement, previous, contact: made }]
  claim @is_reached_by(@query.direction.far(movement), made)
  claim @keeps_contacts(old self)

  contact = if @query.direction is :backward and previous is some(at) {
    @chains[at].contact
  } else {
    movement.arrived
  }

  position = @chains.size
  property = @query.direction.far(movement)
  if @day(property) is not some(day) or contact < day { @earliest[property] = position }
  @chains.push(Chain { movement, previous, contact })
  position
}

// Returns the day of the property's earliest contact, or none if it has had none.
pub fn Contacts.day(self, property: Str) -> Day? { @chains[try @earliest.get(property)].contact }

pub spec fn Contacts.is_reached_by(self, property: Str, deadline: Int) -> Bool {
  @day(property) is some(day) and day <= deadline
}

// Whether the movement is in any of the chains.
pub spec fn Contacts.has_used(self, movement: Movement) -> Bool {
  any chain in @chains { chain.movement == movement }
}

// Whether no contact has been lost since `before`, or has become later.
pub spec fn Contacts.keeps_contacts(self, before: Contacts) -> Bool {
  every property: Name {
    if before.day(property) is some(day) { @is_reached_by(property, day) }
  }
}

// Returns the movements that make the property's earliest contact, in the order of travel.
pub fn Contacts.chain(self, property: Str) -> List<Movement> {
  // The chain is one that stock could have taken, and it arrives on the day that's reported.
  claim if @day(property) is some(day) {
    @query.is_contact(result, property) and result[result.size - 1].arrived == day
  }

  claim every link in result { @has_used(link) }

  spec direction = @query.direction
  var chain = List<Movement>(), next: Size? = @earliest.get(property)
  while next is some(at) {
    invariant next is not some(rest) or rest < @chains.size
    invariant if chain.is_empty() {
      next == @earliest.get(property)
    } else {
      direction.far(chain[0]) == property
        and can_follow(@query, @chains, next, chain[chain.size - 1])
        and @day(property)
          == if direction is :forward {
            chain[0].arrived
          } else {
            contact_by(@query, @chains, next, chain[chain.size - 1])
          }
    }

    invariant every link in chain { link.arrived_within(@query.window) and @has_used(link) }
    invariant every i in 1..chain.size {
      direction.far(chain[i]) == direction.near(chain[i - 1])
        and direction.end(chain[i]) <= direction.start(chain[i - 1])
    }

    chain.push(@chains[at].movement)
    next = @chains[at].previous
  }

  if @query.direction is :forward { chain.reverse() }
  chain
}

// Returns each property with the day of its contact, by day and then by name.
pub fn Contacts.list(self) -> List<(Day, Name)> {
  claim every property: Name, day: Day { result.has((day, property)) == (@day(property) == day) }

  var listed = @earliest.map((property, at) => (@chains[at].contact, property))
  listed.sort()
  listed
}
