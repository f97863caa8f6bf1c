// The junction of each property that the search of an outbreak has read.
import ../movement { Movement, Name }
import ../query { Answers, could_be_stored, was_supplied }
import ./junction { Junction }
import ./outbreak { Case, Outbreak }
import ./score { Score }

pub type Junctions {
  pub readonly outbreak: Outbreak,
  by_name: Map<Name, Junction> = Map(),
  pub readonly answers: ProofOnly<Answers> = proof_only(Answers()),
}
  claim every property: Name { @answers.has(property) == @by_name.has(property) }
  claim every property, junction in @by_name {
    junction.direction == @outbreak.direction
      and junction.max_stay == @outbreak.markets.get(property)
      and every movement: Movement {
        junction.has(movement)
          == (@outbreak.leads_from(property, movement)
            and was_supplied(@answers, @outbreak.direction, movement))
      }
  }

pub spec fn Junctions.was_given(self, movement: Movement) -> Bool {
  was_supplied(@answers, @outbreak.direction, movement)
}

pub spec fn Junctions.counts(self, movement: Movement) -> Bool {
  could_be_stored(@answers, @outbreak.direction, movement)
}

// Whether a chain with this score has gone by the movement.
pub spec fn Junctions.has_sent(self, movement: Movement, score: Score) -> Bool {
  @by_name.get(@outbreak.direction.near(movement)) is some(junction)
    and junction.has_sent(movement, score)
}

// Whether a chain that's as good as `score` has gone by every movement that can follow `previous`,
// whichever other case it mustn't be from.
pub spec fn Junctions.has_passed(self, previous: Movement, score: Score) -> Bool {
  opaque
  every movement: Movement, excluded: Int {
    if @counts(movement) and @outbreak.can_follow(previous, movement) and excluded != score.case {
      any rival: Score {
        @has_sent(movement, rival) and rival.case != excluded and rival.beats(score)
      }
    }
  }
}

pub spec fn Junctions.keeps_passed(self, before: Junctions) -> Bool {
  every previous: Movement, score: Score {
    if before.has_passed(previous, score) { @has_passed(previous, score) }
  }
}

// Whether nothing that was read by `before` has been lost or changed.
pub spec fn Junctions.comes_after(self, before: Junctions) -> Bool {
  identical(@outbreak, before.outbreak) and every property: Name {
    if before.answers.has(property) { @answers.get(property) == before.answers.get(property) }
  }
}

pub fn Junctions.new(outbreak: Outbreak) -> Junctions { Junctions { outbreak } }

pub fn Junctions.has_read(self, property: Str) -> Bool { @by_name.has(property) }

pub fn Junctions.add(edit self, property: Name, take movements: List<Movement>) {
  proved require not @has_read(property)
  claim @has_read(property) and @comes_after(old self)
  claim @answers == (old @answers).with_entry(property, old movements)
  claim every movement: Movement, score: Score {
    @has_sent(movement, score) == (old self).has_sent(movement, score)
  }

  claim @keeps_passed(old self)

  @answers = proof_only(@answers.with_entry(property, movements))
  movements.retain(movement => @outbreak.leads_from(property, movement))
  @by_name[property] = Junction(@outbreak.direction, @outbreak.markets.get(property), movements)
}

// Returns the movements that a search from the case can take first.
pub fn Junctions.starts(self, case: Case) -> List<Frozen<Movement>> {
  proved require @has_read(case.property)
  claim every movement: Movement {
    (any held in result { held.value == movement })
      == (@outbreak.can_start(case, movement) and @was_given(movement))
  }

  @by_name[case.property].movements().filter(movement => @outbreak.is_in_time(case, movement))
}

// Sends on a chain that came by `previous`, and returns the movements that it takes.
pub fn Junctions.send(edit self, previous: Movement, score: Score) -> List<Frozen<Movement>> {
  proved require @has_read(@outbreak.direction.far(previous))
  claim identical(@outbreak, old @outbreak) and identical(@answers, old @answers)
  claim every held in result { @outbreak.can_follow(previous, held) and @was_given(held) }
  claim @has_passed(previous, score) and @keeps_passed(old self)
  claim every movement: Movement, sent: Score {
    @has_sent(movement, sent)
      == ((old self).has_sent(movement, sent)
        or sent == score and any held in result { held.value == movement })
  }

  direction = @outbreak.direction
  @by_name[direction.far(previous)].send(direction.end(previous), score)
}
