// Traces contacts in date order, reading a property's movements only when the trace reaches it.
// query.stet says why an outbreak has a search of its own.
import ../movement { Movement, Name, all_time }
import ../query { Answers, Query, adds_what_was_read, ask, could_be_stored, was_supplied }
import ./backlog { Backlog }
import ./contacts { Contacts }
import ./frontier { Frontier, Visit, is_real, property_of }

part search_proof

// `read` returns the movements that have the given property at their near end, in any order. It's
// called at most once for each property.
pub fn find_contacts<E>(query: Query, read: fn(Str) -> List<Movement> fails E) -> Contacts {
  claim if succeeds { result.query == query }

  // Whatever chain the store could hold, its property is listed, with a day that's no later.
  claim if succeeds {
    every chain: List<Movement>, property: Name {
      if property != query.farm
          and query.is_contact(chain, property)
          and chain.all(link => could_be_stored(result.answers, query.direction, link)) {
        result.is_reached_by(property, chain[chain.size - 1].arrived)
      }
    }
  }

  // No chain has a movement that wasn't in an answer.
  claim if succeeds {
    every movement: Movement {
      if result.has_used(movement) { was_supplied(result.answers, query.direction, movement) }
    }
  }

  // The answers are just what `read` returned.
  claim if succeeds { adds_what_was_read(Answers(), result.answers) }

  var search = Search { frontier: Frontier(query), backlog: Backlog(query) }
  search.backlog.add(query.farm, ask(query.farm, read))
  match query.direction {
    :forward => search.spread_forward(read)
    :backward => search.spread_backward(read)
  }

  Search { frontier, backlog } = take search
  var found = frontier.into_contacts()
  found.answers = backlog.answers
  found
}

type Search { frontier: Frontier, backlog: Backlog }

// Going forward, one visit to the farm finds everything. It's on the first day of all, since stock
// that arrived within the window may have left at any time.
fn Search.spread_forward<E>(edit self, read: fn(Str) -> List<Movement> fails E) {
  proved require @is_in_step() and @backlog.query.direction is :forward
  proved require @frontier.farm_time == Int.max_value()
  claim if succeeds {
    @is_complete()
      and @is_in_step()
      and @frontier.found.query == old @backlog.query
      and @backlog.query == old @backlog.query
  }

  @spread(all_time.first, read)
  prove every chain: List<Movement>, property: Name {
    if @should_find(chain, property) { @has_found(chain, property) }
  } by {
    follows_forward(self, chain, chain.size - 1)
  }
}

// Lets in the farm's arrivals a day at a time, earliest first. A property's contact is then the day
// that first brings it within reach.
fn Search.spread_backward<E>(edit self, read: fn(Str) -> List<Movement> fails E) {
  proved require @is_in_step() and @backlog.query.direction is :backward
  proved require @frontier.farm_time == Int.max_value() and @backlog.has_read(@backlog.query.farm)
  proved require every movement: Movement {
    if @backlog.counts(movement) { @backlog.may_hold(movement) }
  }

  claim if succeeds {
    @is_complete()
      and @is_in_step()
      and @frontier.found.query == old @backlog.query
      and @backlog.query == old @backlog.query
  }

  claim if succeeds { adds_what_was_read(old @backlog.answers, @backlog.answers) }

  farm = copy @backlog.query.farm
  while @backlog.last(farm)?.arrived is some(day) {
    invariant @backlog.is_spent(farm, @frontier.farm_time)
    invariant every chain: List<Movement>, property: Name {
      if @should_find(chain, property) {
        @has_found(chain, property) or @backlog.may_hold(chain[chain.size - 1])
      }
    }

    spec before = self
    @spread(-day, read)
    prove every chain: List<Movement>, property: Name {
      if @should_find(chain, property) and not @backlog.may_hold(chain[chain.size - 1]) {
        @has_found(chain, property)
      }
    } by {
      prove before.should_find(chain, property)
      follows_backward(self, chain, 0)
    }
  }
}

// Visits the farm at `time`, and then everything that this brings within reach.
fn Search.spread<E>(edit self, time: Int, read: fn(Str) -> List<Movement> fails E) {
  proved require @is_in_step() and time <= @frontier.farm_time
  claim if succeeds {
    @is_settled() and @frontier.farm_time == time and @backlog.is_spent(@backlog.query.farm, time)
  }

  claim if succeeds {
    @frontier.comes_after(old @frontier) and @backlog.comes_after(old @backlog)
  }

  claim if succeeds { adds_what_was_read(old @backlog.answers, @backlog.answers) }

  @frontier.plan_farm_visit(time)
  while @frontier.next_visit() is some(visit) {
    invariant @is_in_step() and @frontier.farm_time == time
    invariant adds_what_was_read(old @backlog.answers, @backlog.answers)
    invariant @frontier.time_at(@backlog.query.farm) == time

    property = copy property_of(@frontier.found, visit)
    if not @backlog.has_read(property) { @backlog.add(property, ask(property, read)) }
    follow_all(edit @frontier, @backlog.take_due(property, visit.time), visit)
  }
}

fn follow_all(edit frontier: Frontier, take movements: List<Movement>, from: Visit) {
  proved require is_real(frontier.found, frontier.farm_time, from)
  proved require every movement in movements {
    frontier.found.query.leads_from(property_of(frontier.found, from), movement)
      and frontier.found.query.direction.start(movement) >= from.time
  }

  claim every movement in old movements { frontier.has_followed(movement) }
  claim every used: Movement {
    if frontier.found.has_used(used) { movements.has(used) or (old frontier).found.has_used(used) }
  }

  claim frontier.comes_after(old frontier) and frontier.farm_time == old frontier.farm_time
  claim every property: Name {
    if frontier.visited_at(property) is some(time) { (old frontier).visited_at(property) == time }
  }

  for movement in take movements { frontier.follow(movement, from) }
}
