// The terms and lemmas for the proof that a search misses no contact.
part of search

// Every movement that has left the backlog was followed, no other was, and no visit has left one
// behind.
spec fn Search.is_in_step(self) -> Bool {
  @frontier.found.query == @backlog.query
    and every movement: Movement {
      if @backlog.counts(movement) {
        @backlog.may_hold(movement) or @frontier.has_followed(movement)
      }
    }
    and every movement: Movement {
      if @frontier.found.has_used(movement) { @backlog.was_given(movement) }
    }
    and every property: Name {
      if @frontier.visited_at(property) is some(time) { @backlog.is_spent(property, time) }
    }
}

// No visit would find anything more to follow.
spec fn Search.is_settled(self) -> Bool {
  @is_in_step() and every property: Name {
    if @frontier.time_at(property) is some(time) { @backlog.is_spent(property, time) }
  }
}

spec fn Search.should_find(self, chain: [Movement], property: Name) -> Bool {
  property != @backlog.query.farm
    and @backlog.query.is_contact(chain, property)
    and chain.all(link => @backlog.counts(link))
}

spec fn Search.has_found(self, chain: [Movement], property: Name) -> Bool {
  chain.last() is some(last) and @frontier.found.is_reached_by(property, last.arrived)
}

spec fn Search.is_complete(self) -> Bool {
  every chain: List<Movement>, property: Name {
    if @should_find(chain, property) { @has_found(chain, property) }
  }
}

// A settled search that has followed a chain's first movement has followed the rest.
proof fn follows_forward(search: Search, chain: [Movement], at: Int) {
  require search.is_settled() and search.backlog.query.direction is :forward
  require query.is_chain(chain) and chain.all(link => search.backlog.counts(link))
  require 0 <= at < chain.size and search.frontier.has_followed(chain[0])
  claim search.frontier.has_followed(chain[at])
  decreases at

  if at > 0 { follows_forward(search, chain, at - 1) }
}

// Going backward, it's the chain's last movement that leads to the rest.
proof fn follows_backward(search: Search, chain: [Movement], at: Int) {
  require search.is_settled() and search.backlog.query.direction is :backward
  require query.is_chain(chain) and chain.all(link => search.backlog.counts(link))
  require 0 <= at < chain.size and search.frontier.has_followed(chain[chain.size - 1])
  claim search.frontier.has_followed(chain[at])
  decreases chain.size - at

  if at < chain.size - 1 { follows_backward(search, chain, at + 1) }
}
