// The movements that a trace has read, but hasn't yet been in time for. A movement leaves the
// backlog when it's followed, so none is followed twice.
import ../movement { Movement, Name }
import ../query { Answers, Direction, Query, could_be_stored, was_supplied }

pub type Backlog {
  pub readonly query: Query,
  waiting: Map<Name, List<Movement>> = Map(),
  pub readonly answers: ProofOnly<Answers> = proof_only(Answers()),
}
  claim every property: Name { @answers.has(property) == @waiting.has(property) }
  claim every property, movements in @waiting {
    is_by_start(@query.direction, movements) and every movement in movements {
      @query.leads_from(property, movement) and was_supplied(@answers, @query.direction, movement)
    }
  }

spec fn is_by_start(direction: Direction, movements: [Movement]) -> Bool {
  every j in 0..movements.size {
    every i in 0..j {
      direction.start(movements[i]) <= direction.start(movements[j])
    }
  }
}

// Whether the movement is waiting, or is at a property that hasn't been read.
pub spec fn Backlog.may_hold(self, movement: Movement) -> Bool {
  @waiting.get(@query.direction.near(movement)) is not some(movements) or movements.has(movement)
}

// Whether the movement could be stored, and arrived within the trace's window.
pub spec fn Backlog.counts(self, movement: Movement) -> Bool {
  could_be_stored(@answers, @query.direction, movement) and movement.arrived_within(@query.window)
}

pub spec fn Backlog.was_given(self, movement: Movement) -> Bool {
  was_supplied(@answers, @query.direction, movement)
}

// Whether a visit to `property` at `time` would find nothing more to follow.
pub spec fn Backlog.is_spent(self, property: Str, time: Int) -> Bool {
  @waiting.get(property) is some(movements)
    and movements.all(movement => @query.direction.start(movement) < time)
}

// Whether all that has happened since `before` is that properties were read and movements taken.
pub spec fn Backlog.comes_after(self, before: Backlog) -> Bool {
  @query == before.query
    and every movement: Movement {
      if @counts(movement) { before.counts(movement) }
    }
    and every movement: Movement {
      if before.was_given(movement) { @was_given(movement) }
    }
    and every property: Name {
      if before.has_read(property) { @has_read(property) }
    }
    and every property: Name, time: Int {
      if before.is_spent(property, time) { @is_spent(property, time) }
    }
}

pub fn Backlog.new(query: Query) -> Backlog { Backlog { query } }

pub fn Backlog.has_read(self, property: Str) -> Bool { @waiting.has(property) }

pub fn Backlog.add(edit self, property: Name, take movements: List<Movement>) {
  proved require not @has_read(property)
  claim @has_read(property) and @comes_after(old self)
  claim @answers == (old @answers).with_entry(property, old movements)
  claim every movement: Movement {
    if @counts(movement) and (old self).may_hold(movement) { @may_hold(movement) }
  }

  @answers = proof_only(@answers.with_entry(property, movements))
  direction = @query.direction
  movements.retain(movement => @query.leads_from(property, movement))

  // References break ties, so the choice among equal chains doesn't depend on how they're stored.
  movements.sort_by(movement => (direction.start(movement), movement.reference[..]))
  @waiting[property] = movements
}

// Returns the property's waiting movement that starts last.
pub fn Backlog.last(self, property: Str) -> read Movement? {
  claim every movement: Movement {
    if @has_read(property) and @query.direction.near(movement) == property and @may_hold(movement) {
      result is some(last) and @query.direction.start(movement) <= @query.direction.start(last)
    }
  }

  (try @waiting.get(property)).last()
}

// Removes and returns the property's movements that a visit at `time` is in time for.
pub fn Backlog.take_due(edit self, property: Name, time: Int) -> List<Movement> {
  claim @comes_after(old self) and @is_spent(property, time) and @answers == old @answers
  claim every movement in result { @was_given(movement) }
  claim every movement: Movement {
    if (old self).may_hold(movement) { @may_hold(movement) or result.has(movement) }
  }

  claim every movement in result {
    @query.leads_from(property, movement) and @query.direction.start(movement) >= time
  }

  direction = @query.direction
  edit waiting = @waiting[property]
  waiting.split_off(waiting.partition_point(movement => direction.start(movement) < time))
}
