// How soon a trace can be at each property, and the visits that it has yet to make.
import ../movement { Movement, Name }
import ../query { Query }
import ./contacts { Contacts }

// The trace being at a property, by the chain in that position, or at the farm if that's none. The
// time is the trace's own, so going backward, a lower one is a later day.
pub data Visit { time: Int, chain: Size? }

fn is_sooner(a: Visit, b: Visit) -> Bool { a.time < b.time }

pub type Frontier {
  pub readonly found: Contacts,
  soonest: Map<Name, Visit> = Map(),
  queue: Heap<Visit> = Heap(),
  // The time of the last visit that was planned to the farm.
  pub readonly farm_time: ProofOnly<Int> = proof_only(Int.max_value()),
}
  claim every visit in @queue.items() { is_real(@found, @farm_time, visit) }
  claim every property, visit in @soonest {
    is_real(@found, @farm_time, visit) and property_of(@found, visit) == property
  }

  // Going forward, a property has a contact by the time of its visit. Going backward, everything
  // that has been found reaches the farm by the day of the farm's visit.
  claim every property, visit in @soonest {
    property == @found.query.farm
      or @found.is_reached_by(
        property,
        if @found.query.direction is :forward { visit.time } else { -@farm_time },
      )
  }
  claim if @found.query.direction is :backward {
    every chain in @found.chains { chain.contact <= -@farm_time }
  }

// Whether the visit's chain has been found, and ends at the visit's time.
pub spec fn is_real(found: Contacts, farm_time: Int, visit: Visit) -> Bool {
  if visit.time < farm_time { return false }
  at = visit.chain else return true
  at < found.chains.size and visit.time == found.query.direction.end(found.chains[at].movement)
}

pub fn property_of(found: Contacts, visit: Visit) -> read Name {
  at = visit.chain else return found.query.farm
  found.query.direction.far(found.chains[at].movement)
}

// The time of the soonest visit to the property, whether it has been made or only planned.
pub spec fn Frontier.time_at(self, property: Str) -> Int? { @soonest.get(property)?.time }

// The time of the soonest visit to the property, if that visit has been made.
pub spec fn Frontier.visited_at(self, property: Str) -> Int? {
  visit = @soonest.get(property) else return none
  if @queue.items().has(visit) { none } else { visit.time }
}

// Whether taking the movement wouldn't bring the trace to its far end any sooner.
pub spec fn Frontier.has_followed(self, movement: Movement) -> Bool {
  direction = @found.query.direction
  @time_at(direction.far(movement)) is some(time) and time <= direction.end(movement)
}

// Whether no visit or contact has been lost since `before`, or has become later.
pub spec fn Frontier.comes_after(self, before: Frontier) -> Bool {
  @found.query == before.found.query
    and @found.keeps_contacts(before.found)
    and every property: Name {
      if before.time_at(property) is some(was) { @time_at(property) is some(now) and now <= was }
    }
}

pub fn Frontier.new(query: Query) -> Frontier { Frontier { found: Contacts(query) } }

pub fn Frontier.into_contacts(take self) -> Contacts { take @found }

pub fn Frontier.plan_farm_visit(edit self, time: Int) {
  proved require time <= @farm_time
  claim @comes_after(old self) and @farm_time == time and @time_at(@found.query.farm) == time
  claim identical(@found, old @found)
  claim every property: Name {
    if @visited_at(property) is some(visited) { (old self).visited_at(property) == visited }
  }

  visit = Visit { time, chain: none }
  @farm_time = proof_only(time)
  @soonest[@found.query.farm] = visit
  @queue.push(visit, is_sooner)
}

// Removes and returns the soonest of the planned visits.
pub fn Frontier.next_visit(edit self) -> Visit? {
  claim identical(self, Frontier { ..old self, queue: @queue })
  claim if result is some(visit) { is_real(@found, @farm_time, visit) }
  claim every property: Name {
    if result is some(visit) {
      @visited_at(property) == (old self).visited_at(property)
        or property == property_of(@found, visit) and @visited_at(property) == visit.time
    } else {
      @time_at(property) == (old self).visited_at(property)
    }
  }

  @queue.pop(is_sooner)
}

// Plans a visit to the movement's far end, unless there's one that's at least as soon.
pub fn Frontier.follow(edit self, take movement: Movement, from: Visit) {
  proved require is_real(@found, @farm_time, from)
  proved require @found.query.leads_from(property_of(@found, from), movement)
  proved require @found.query.direction.start(movement) >= from.time
  claim @has_followed(movement) and @comes_after(old self) and @farm_time == old @farm_time
  claim every used: Movement {
    if @found.has_used(used) { used == movement or (old @found).has_used(used) }
  }

  claim is_real(@found, @farm_time, from)
    and property_of(@found, from) == property_of(old @found, from)
  claim every property: Name {
    if @visited_at(property) is some(visited) { (old self).visited_at(property) == visited }
  }

  direction = @found.query.direction
  time = direction.end(movement)
  if @soonest.get(direction.far(movement)) is some(earlier) and earlier.time <= time { return }

  property = copy direction.far(movement)
  visit = Visit { time, chain: @found.add(movement, from.chain) }
  @soonest[property] = visit
  @queue.push(visit, is_sooner)
}
