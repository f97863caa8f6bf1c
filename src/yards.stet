// The yard of each property that the search of an outbreak has read.
import ./movement { Movement, Name }
import ./outbreak { Case, Outbreak }
import ./query { Answers, could_be_stored, was_supplied }
import ./score { Score }
import ./yard { Yard }

pub type Yards {
  pub readonly outbreak: Outbreak,
  by_name: Map<Name, Yard> = Map(),
  pub readonly answers: ProofOnly<Answers> = proof_only(Answers()),
}
  claim every property: Name { @answers.has(property) == @by_name.has(property) }
  claim every property, yard in @by_name {
    yard.direction == @outbreak.direction
      and yard.max_stay == @outbreak.markets.get(property)
      and every movement: Movement {
        yard.has(movement)
          == (@outbreak.leads_from(property, movement)
            and was_supplied(@answers, @outbreak.direction, movement))
      }
  }

pub spec fn Yards.was_given(self, movement: Movement) -> Bool {
  was_supplied(@answers, @outbreak.direction, movement)
}

// Whether nothing that was read by `before` has been lost or changed.
pub spec fn Yards.comes_after(self, before: Yards) -> Bool {
  identical(@outbreak, before.outbreak) and every property: Name {
    if before.answers.has(property) { @answers.get(property) == before.answers.get(property) }
  }
}

pub fn Yards.new(outbreak: Outbreak) -> Yards { Yards { outbreak } }

pub fn Yards.has_read(self, property: Str) -> Bool { @by_name.has(property) }

pub fn Yards.add(edit self, property: Name, take movements: List<Movement>) {
  proved require not @has_read(property)
  claim @has_read(property) and @comes_after(old self)
  claim @answers == (old @answers).with_entry(property, old movements)

  @answers = proof_only(@answers.with_entry(property, movements))
  movements.retain(movement => @outbreak.leads_from(property, movement))
  @by_name[property] = Yard(@outbreak.direction, @outbreak.markets.get(property), movements)
}

// Returns the movements that a search from the case can take first.
pub fn Yards.starts(self, case: Case) -> List<Frozen<Movement>> {
  proved require @has_read(case.property)
  claim every movement: Movement {
    (any held in result { held.value == movement })
      == (@outbreak.can_start(case, movement) and @was_given(movement))
  }

  @by_name[case.property].movements().filter(movement => @outbreak.is_in_time(case, movement))
}

// Sends on a chain that came by `previous`, and returns the movements that it takes.
pub fn Yards.send(edit self, previous: Movement, score: Score) -> List<Frozen<Movement>> {
  proved require @has_read(@outbreak.direction.far(previous))
  claim identical(@outbreak, old @outbreak) and identical(@answers, old @answers)
  claim every held in result { @outbreak.can_follow(previous, held) and @was_given(held) }

  direction = @outbreak.direction
  @by_name[direction.far(previous)].send(direction.end(previous), score)
}
