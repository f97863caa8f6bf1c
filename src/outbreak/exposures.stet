// The answer to the trace of an outbreak: each property's exposure, and a chain that makes it.
import ../movement { Day, Movement, Name, all_time }
import ../query { Answers }
import ./outbreak { Case, Outbreak }
import ./score { Score }

// A chain, as its movement that's farthest from its case and the position of the chain that has the
// rest.
pub data Chain { movement: Frozen<Movement>, previous: Size?, score: Score }

// The positions of the chain to show for a property, and of one with the fewest movements.
data Best { shown: Size, shortest: Size }

pub type Exposures {
  pub readonly outbreak: Outbreak,
  pub readonly chains: List<Chain> = [],
  best: Map<Name, Best> = Map(),
  pub answers: ProofOnly<Answers> = proof_only(Answers()),
}
  claim every at in 0..@chains.size {
    is_sound(@outbreak, @chains, @chains[at])
      and (@chains[at].previous is not some(before) or before < at)
  }
  claim every property, best in @best {
    best.shown < @chains.size
      and best.shortest < @chains.size
      and exposes(@outbreak, @chains[best.shown], property)
      and exposes(@outbreak, @chains[best.shortest], property)
  }
  claim every chain in @chains {
    property = @outbreak.direction.far(chain.movement)
    if exposes(@outbreak, chain, property) {
      @best.get(property) is some(best)
        and final_score(@outbreak, @chains[best.shown]).rank()
          <= final_score(@outbreak, chain).rank()
        and @chains[best.shortest].score.steps <= chain.score.steps
    }
  }

// Whether the chain starts at its case or goes on from one of `chains`, and has the right score.
pub spec fn is_sound(outbreak: Outbreak, chains: [Chain], chain: Chain) -> Bool {
  Chain { movement, previous, score } = chain
  score.case < outbreak.cases.size and match previous {
    none => outbreak.can_start(outbreak.cases[score.case], movement)
      and score == first_score(outbreak, score.case, movement)
    some(at) => at < chains.size
      and outbreak.can_follow(chains[at].movement, movement)
      and outbreak.has_room_after(chains[at].score.steps)
      and score.is_next_after(chains[at].score)
  }
}

// Whether the chain ends at `property`, and isn't that property's own.
pub spec fn exposes(outbreak: Outbreak, chain: Chain, property: Str) -> Bool {
  outbreak.direction.far(chain.movement) == property
    and chain.score.case < outbreak.cases.size
    and outbreak.cases[chain.score.case].property != property
}

// A property's contact with an outbreak. `case`, `steps` and `reference` describe the chain that's
// shown.
pub data Exposure { day: Day, case: Name, steps: Size, fewest_steps: Size, reference: Name }

pub fn Exposures.new(outbreak: Outbreak) -> Exposures { Exposures { outbreak } }

// Returns the score of a chain that has just this movement, at the case in that position.
pub fn first_score(outbreak: Outbreak, case: Size, movement: Movement) -> Score {
  day = if outbreak.direction is :forward { all_time.first } else { movement.arrived }
  Score { day, steps: 1, case }
}

// Returns the chain's score if it goes no farther, whose day is that of the exposure.
fn final_score(outbreak: Outbreak, chain: Chain) -> Score {
  if outbreak.direction is :backward { return chain.score }
  Score { ..chain.score, day: chain.movement.arrived }
}

// Returns the chain's position.
pub fn Exposures.add(edit self, take chain: Chain) -> Size {
  proved require is_sound(@outbreak, @chains, chain)
  claim identical(@outbreak, old @outbreak) and result == old @chains.size
  claim @chains == old @chains + [chain]

  at = @chains.size
  @chains.push(chain)
  property = @outbreak.direction.far(chain.movement)
  if property == @outbreak.cases[chain.score.case].property { return at }

  score = final_score(@outbreak, chain)
  edit best = @best.get_or_insert(property, Best { shown: at, shortest: at })
  if score.rank() < final_score(@outbreak, @chains[best.shown]).rank() { best.shown = at }
  if score.steps < @chains[best.shortest].score.steps { best.shortest = at }
  at
}

// Returns none if the property hasn't been exposed.
pub fn Exposures.exposure(self, property: Str) -> Exposure? {
  Best { shown, shortest } = try @best.get(property)
  Score { day, steps, case } = final_score(@outbreak, @chains[shown])
  Exposure {
    day,
    case: @outbreak.cases[case].property,
    steps,
    fewest_steps: @chains[shortest].score.steps,
    reference: @chains[shown].movement.reference,
  }
}

// Whether the property's exposure is at least as good as `chain` from `case` would make it: no
// later, then no longer, and then from a case no later by name. Its fewest steps are no more,
// either.
pub spec fn Exposures.accounts_for(self, case: Case, chain: [Movement], property: Str) -> Bool {
  exposure = @exposure(property) else return false
  last = chain.last() else return false
  exposure.fewest_steps <= chain.size
    and (exposure.day < last.arrived
      or exposure.day == last.arrived
        and (exposure.steps < chain.size
          or exposure.steps == chain.size and exposure.case <= case.property))
}

// Whether the movement is in any of the chains.
pub spec fn Exposures.has_used(self, movement: Movement) -> Bool {
  any chain in @chains { chain.movement.value == movement }
}

// Returns the movements of the chain to show for the property, in the order of travel.
pub fn Exposures.chain(self, property: Str) -> List<Movement> {
  // The chain is allowed, and it's the one that the exposure describes.
  claim if @exposure(property) is some(exposure) {
    (any case in @outbreak.cases {
      case.property == exposure.case and @outbreak.allows(case, result, property)
    })
      and result.size == exposure.steps
      and result[result.size - 1].arrived == exposure.day
      and exposure.reference
        == result[if @outbreak.direction is :forward { result.size - 1 } else { 0 }].reference
  }

  claim every link in result { @has_used(link) }

  best = @best.get(property) else return []
  @movements(best.shown)
}

// An exposure's fewest steps are those of an allowed chain.
pub proof fn fewest_steps_are_possible(found: Exposures, property: Name) {
  claim if found.exposure(property) is some(exposure) {
    chain = found.movements(found.best[property].shortest)
    chain.size == exposure.fewest_steps
      and chain.all(link => found.has_used(link))
      and any case in found.outbreak.cases { found.outbreak.allows(case, chain, property) }
  }
}

fn Exposures.movements(self, position: Size) -> List<Movement> {
  require position < @chains.size
  spec chain = @chains[position]
  spec direction = @outbreak.direction
  claim if exposes(@outbreak, chain, direction.far(chain.movement)) {
    @outbreak.allows(@outbreak.cases[chain.score.case], result, direction.far(chain.movement))
  }

  claim result.size == chain.score.steps > 0
  claim result[result.size - 1].arrived == final_score(@outbreak, chain).day
  claim result[if direction is :forward { result.size - 1 } else { 0 }] == chain.movement.value
  claim every link in result { @has_used(link) }

  var movements = List<Movement>(), next: Size? = position
  while next is some(at) {
    invariant if movements.is_empty() {
      next == position
    } else {
      movements[0] == chain.movement.value
    }

    invariant match next {
      some(rest) => rest < @chains.size
        and @chains[rest].score.case == chain.score.case
        and @chains[rest].score.day == chain.score.day
        and @chains[rest].score.steps + movements.size == chain.score.steps
        and (movements.last() is not some(last)
          or @outbreak.can_follow(@chains[rest].movement, last))
      none => movements.last() is some(last)
        and movements.size == chain.score.steps
        and @outbreak.can_start(@outbreak.cases[chain.score.case], last)
        and (direction is :forward or last.arrived == chain.score.day)
    }

    invariant every link in movements { link.arrived_within(@outbreak.window) and @has_used(link) }
    invariant every i in 1..movements.size { @outbreak.can_follow(movements[i], movements[i - 1]) }

    movements.push(@chains[at].movement.value)
    next = @chains[at].previous
  }

  if @outbreak.direction is :forward { movements.reverse() }
  movements
}

// Returns each property with the day of its exposure, by day and then by name.
pub fn Exposures.list(self) -> List<(Day, Name)> {
  claim every property: Name, day: Day {
    result.has((day, property)) == (@exposure(property)?.day == day)
  }

  var listed =
    @best.map((property, best) => { (final_score(@outbreak, @chains[best.shown]).day, property) })

  listed.sort()
  listed
}

// Returns the cases that have no chain at all, in order of name.
pub fn Exposures.idle_cases(self) -> List<Name> {
  var is_idle = List.filled(@outbreak.cases.size, true), idle = List<Name>()
  for chain in @chains { is_idle[chain.score.case] = false }
  for at, case in @outbreak.cases {
    if is_idle[at] { idle.push(case.property) }
  }

  idle
}
