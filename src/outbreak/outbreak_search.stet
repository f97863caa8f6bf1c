// Traces all of an outbreak's cases at once, in rounds that each make the chains one movement
// longer. It reads a property's movements only when a chain can go on from there.
// query.stet says why a plain trace has a search of its own.
import ../movement { Movement, Name }
import ../query { Answers, Direction, adds_what_was_read, ask, could_be_stored, was_supplied }
import ./exposures { Chain, Exposures, first_score, is_sound }
import ./junctions { Junctions }
import ./outbreak { Case, Outbreak }
import ./score { Score }

part outbreak_proof

// `read` returns the movements that have the given property at their near end, in any order. It's
// called at most once for each property.
pub fn find_exposures<E>(outbreak: Outbreak, read: fn(Str) -> List<Movement> fails E) -> Exposures {
  claim if succeeds { identical(result.outbreak, outbreak) }

  // Whatever allowed chain the store could hold, its property has an exposure that's no worse.
  claim if succeeds {
    every case: Case, chain: List<Movement>, property: Name {
      if outbreak.cases.has(case)
          and outbreak.allows(case, chain, property)
          and chain.all(link => could_be_stored(result.answers, outbreak.direction, link)) {
        result.accounts_for(case, chain, property)
      }
    }
  }

  // No chain has a movement that wasn't in an answer.
  claim if succeeds {
    every movement: Movement {
      if result.has_used(movement) { was_supplied(result.answers, outbreak.direction, movement) }
    }
  }

  // The answers are just what `read` returned.
  claim if succeeds { adds_what_was_read(Answers(), result.answers) }

  var search = Search { found: Exposures(outbreak), junctions: Junctions(outbreak) }
  var round = first_round(edit search.junctions, read)
  while not round.is_empty() {
    invariant identical(search.junctions.outbreak, outbreak) and search.is_in_step()
    invariant search.accepts(round) and search.lacks_only(round, [])
    invariant adds_what_was_read(Answers(), search.junctions.answers)

    sort_round(outbreak.direction, edit round)
    round = search.next_round(round, read)
  }

  prove every case: Case, chain: List<Movement>, property: Name {
    if search.should_find(case, chain, property) {
      search.found.accounts_for(case, chain, property)
    }
  } by {
    finds(search, case, chain, property)
  }

  var found = take search.found
  found.answers = search.junctions.answers
  found
}

// Brings each property's chains together, so that its junction is fetched from memory just once.
// The best go first, which lets the junction turn most of the others away.
fn sort_round(direction: Direction, edit round: [Chain]) {
  claim is_permutation(round, old round)

  round.sort_by_int(chain => chain.score.case)
  round.sort_by_int(chain => chain.score.day)
  round.sort_by(chain => direction.far(chain.movement)[..])
}

// Returns every chain of one movement.
fn first_round<E>(
  edit junctions: Junctions,
  read: fn(Str) -> List<Movement> fails E,
) -> List<Chain> {
  claim if succeeds {
    junctions.comes_after(old junctions) and are_first(junctions, result)
  }

  claim if succeeds { has_starts(junctions, junctions.outbreak.cases.size, result) }
  claim every movement: Movement, score: Score {
    if succeeds {
      junctions.has_sent(movement, score) == (old junctions).has_sent(movement, score)
    }
  }

  claim if succeeds { adds_what_was_read(old junctions.answers, junctions.answers) }

  outbreak = copy junctions.outbreak
  var chains = List<Chain>()
  for at, case in outbreak.cases {
    invariant has_starts(junctions, at, chains)

    if not junctions.has_read(case.property) {
      junctions.add(case.property, ask(case.property, read))
    }

    chains.append(junctions.starts(case).map(movement => {
      Chain { movement, previous: none, score: first_score(outbreak, at, movement) }
    }))
  }

  chains
}

type Search { found: Exposures, junctions: Junctions }

// Records a round's chains. Returns those that have one more movement, and could still matter.
fn Search.next_round<E>(
  edit self,
  round: [Chain],
  read: fn(Str) -> List<Movement> fails E,
) -> List<Chain> {
  proved require @is_in_step() and @accepts(round) and @lacks_only(round, [])
  claim if succeeds { @lacks_only(result, []) }
  claim if succeeds {
    @is_in_step() and @accepts(result) and @junctions.comes_after(old @junctions)
  }

  claim if succeeds {
    adds_what_was_read(old @junctions.answers, @junctions.answers)
  }

  var longer = List<Chain>()
  for done, chain in round {
    invariant @accepts(round) and @accepts(longer) and @lacks_only(round[done..], longer)

    longer.append(@extend(chain, read))
  }

  longer
}

fn Search.extend<E>(
  edit self,
  chain: Chain,
  read: fn(Str) -> List<Movement> fails E,
) -> List<Chain> {
  proved require @is_in_step() and @can_add(chain)
  claim if succeeds {
    @is_in_step() and @accepts(result) and @junctions.comes_after(old @junctions)
  }

  claim if succeeds { @found.chains == old @found.chains + [chain] }
  claim every movement: Movement, score: Score {
    if succeeds and is_due(@junctions, movement, score) {
      is_due(old @junctions, movement, score) or includes(result, movement, score)
    }
  }

  claim if succeeds {
    adds_what_was_read(old @junctions.answers, @junctions.answers)
  }

  at = @found.add(chain)
  if not @found.outbreak.has_room_after(chain.score.steps) { return [] }

  property = @found.outbreak.direction.far(chain.movement)
  if not @junctions.has_read(property) { @junctions.add(property, ask(property, read)) }
  score = Score { ..chain.score, steps: chain.score.steps + 1 }
  @junctions.send(chain.movement, score).map(movement => Chain { movement, previous: at, score })
}
