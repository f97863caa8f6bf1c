// The terms and lemmas for the proofs about the search of an outbreak.
part of outbreak_search

// Whether each chain has one movement, which was read and can start a chain.
spec fn are_first(junctions: Junctions, chains: [Chain]) -> Bool {
  every chain in chains {
    is_sound(junctions.outbreak, [], chain) and junctions.was_given(chain.movement)
  }
}

spec fn Search.can_add(self, chain: Chain) -> Bool {
  is_sound(@found.outbreak, @found.chains, chain) and @junctions.was_given(chain.movement)
}

spec fn Search.accepts(self, chains: [Chain]) -> Bool {
  every chain in chains { @can_add(chain) }
}

// Every chain that has been found is made of movements that were read, and has been sent on.
spec fn Search.is_in_step(self) -> Bool {
  identical(@found.outbreak, @junctions.outbreak)
    and every chain in @found.chains { @junctions.was_given(chain.movement) }
    and every chain in @found.chains {
      if @junctions.outbreak.has_room_after(chain.score.steps) {
        any score: Score {
          score.is_next_after(chain.score) and @junctions.has_passed(chain.movement, score)
        }
      }
    }
}

spec fn includes(chains: [Chain], movement: Movement, score: Score) -> Bool {
  any chain in chains { chain.movement.value == movement and chain.score == score }
}

// Whether the movement could be stored, and would start a chain with this score.
spec fn is_start(junctions: Junctions, movement: Movement, score: Score) -> Bool {
  junctions.outbreak.cases.get(score.case) is some(case)
    and junctions.counts(movement)
    and junctions.outbreak.can_start(case, movement)
    and score == first_score(junctions.outbreak, score.case, movement)
}

// Whether `chains` has every start of the first `count` cases.
spec fn has_starts(junctions: Junctions, count: Int, chains: [Chain]) -> Bool {
  every movement: Movement, score: Score {
    if score.case < count and is_start(junctions, movement, score) {
      includes(chains, movement, score)
    }
  }
}

// Whether the search has to record a chain with this movement and score.
spec fn is_due(junctions: Junctions, movement: Movement, score: Score) -> Bool {
  is_start(junctions, movement, score) or junctions.has_sent(movement, score)
}

// Whether every chain that's due has been recorded, or is waiting in this round or the next.
spec fn Search.lacks_only(self, round: [Chain], next: [Chain]) -> Bool {
  every movement: Movement, score: Score {
    if is_due(@junctions, movement, score) {
      includes(@found.chains, movement, score)
        or includes(round, movement, score)
        or includes(next, movement, score)
    }
  }
}

spec fn Search.should_find(self, case: Case, chain: [Movement], property: Str) -> Bool {
  @found.outbreak.cases.has(case)
    and @found.outbreak.allows(case, chain, property)
    and chain.all(link => @junctions.counts(link))
}

// Returns the movement that a search takes after this many of the chain's others.
spec fn link_after(direction: Direction, chain: [Movement], taken: Int) -> Movement {
  require 0 <= taken < chain.size

  chain[if direction is :forward { taken } else { chain.size - 1 - taken }]
}

// Whether a chain that has been found ends with `movement`, is as good as `score`, and isn't from
// the case `excluded`.
spec fn Search.has_rival(self, movement: Movement, score: Score, excluded: Int) -> Bool {
  any rival in @found.chains {
    rival.movement.value == movement and rival.score.case != excluded and rival.score.beats(score)
  }
}

// A finished search has a rival for each part of an allowed chain that begins at its case.
proof fn follows(
  search: Search,
  chain: List<Movement>,
  property: Name,
  score: Score,
  excluded: Int,
) {
  spec outbreak = search.found.outbreak

  require search.is_in_step() and search.lacks_only([], [])
  require score.case < outbreak.cases.size and score.case != excluded
  require search.should_find(outbreak.cases[score.case], chain, property)
  require 1 <= score.steps <= chain.size
  require score.day
    == first_score(outbreak, score.case, link_after(outbreak.direction, chain, 0)).day

  claim search.has_rival(link_after(outbreak.direction, chain, score.steps - 1), score, excluded)

  decreases score.steps

  movement = link_after(outbreak.direction, chain, score.steps - 1)
  if score.steps == 1 {
    // The case's own movements all start chains, so this one is its own rival.
    prove is_start(search.junctions, movement, score)
  } else {
    shorter = Score { ..score, steps: score.steps - 1 }
    follows(search, chain, property, shorter, excluded)
    previous = link_after(outbreak.direction, chain, score.steps - 2)
    goes_on(search, previous, movement, shorter, score, excluded)
  }
}

// A rival that came by `previous` was sent on, so there's one for each movement that can follow.
proof fn goes_on(
  search: Search,
  previous: Movement,
  movement: Movement,
  shorter: Score,
  score: Score,
  excluded: Int,
) {
  require search.is_in_step() and search.lacks_only([], [])
  require search.has_rival(previous, shorter, excluded) and score.is_next_after(shorter)
  require search.found.outbreak.has_room_after(shorter.steps)
  require search.found.outbreak.can_follow(previous, movement) and search.junctions.counts(movement)
  claim search.has_rival(movement, score, excluded)

  prove any onward: Score {
    onward.case != excluded
      and onward.beats(score)
      and search.junctions.has_passed(previous, onward)
  }

  prove every onward: Score {
    if onward.case != excluded
        and onward.beats(score)
        and search.junctions.has_passed(previous, onward) {
      any sent: Score {
        search.junctions.has_sent(movement, sent) and sent.case != excluded and sent.beats(onward)
      }
    }
  }
}

// A finished search accounts for every allowed chain.
proof fn finds(search: Search, case: Case, chain: List<Movement>, property: Name) {
  require chain.size <= Size.largest()
  require search.is_in_step() and search.lacks_only([], [])
  require search.should_find(case, chain, property)
  claim search.found.accounts_for(case, chain, property)

  outbreak = search.found.outbreak
  if outbreak.cases.find(case) is some(at) {
    excluded = outbreak.cases.find_where(other => other.property == property) else -1
    first = first_score(outbreak, at, link_after(outbreak.direction, chain, 0))
    follows(search, chain, property, Score { ..first, steps: chain.size }, excluded)
  }
}
