// The answer to the trace of an outbreak: each property's contact, and a chain that makes it.
import ./movement { Day, Movement, Name, all_time }
import ./outbreak { Outbreak }
import ./score { Score }

// A chain, as its movement that's farthest from its case and the position of the chain that has the
// rest.
pub data Chain { movement: Frozen<Movement>, previous: Size?, score: Score }

// The positions of the chain to show for a property, and of one with the fewest movements.
data Best { shown: Size, shortest: Size }

pub type Exposures {
  pub readonly outbreak: Outbreak,
  pub readonly chains: List<Chain> = [],
  best: Map<Name, Best> = Map(),
}

// `case`, `steps` and `reference` describe the chain that's shown.
pub data Contact { day: Day, case: Name, steps: Size, fewest_steps: Size, reference: Name }

pub fn Exposures.new(outbreak: Outbreak) -> Exposures { Exposures { outbreak } }

// Returns the score of a chain that has just this movement, at the case in that position.
pub fn first_score(outbreak: Outbreak, case: Size, movement: Movement) -> Score {
  day = if outbreak.direction is :forward { all_time.first } else { movement.arrived }
  Score { day, steps: 1, case }
}

// Returns the chain's score if it goes no farther, whose day is that of the contact.
fn final_score(outbreak: Outbreak, chain: Chain) -> Score {
  if outbreak.direction is :backward { return chain.score }
  Score { ..chain.score, day: chain.movement.arrived }
}

// Returns the chain's position.
pub fn Exposures.add(edit self, take chain: Chain) -> Size {
  at = @chains.size
  @chains.push(chain)
  property = @outbreak.direction.far(chain.movement)
  if property == @outbreak.cases[chain.score.case].property { return at }

  score = final_score(@outbreak, chain)
  edit best = @best.get_or_insert(property, Best { shown: at, shortest: at })
  if score.rank() < final_score(@outbreak, @chains[best.shown]).rank() { best.shown = at }
  if score.steps < @chains[best.shortest].score.steps { best.shortest = at }
  at
}

// Returns none if the property has had no contact.
pub fn Exposures.contact(self, property: Str) -> Contact? {
  Best { shown, shortest } = try @best.get(property)
  Score { day, steps, case } = final_score(@outbreak, @chains[shown])
  Contact {
    day,
    case: @outbreak.cases[case].property,
    steps,
    fewest_steps: @chains[shortest].score.steps,
    reference: @chains[shown].movement.reference,
  }
}

// Returns the movements of the chain to show for the property, in the order of travel.
pub fn Exposures.chain(self, property: Str) -> List<Movement> {
  best = @best.get(property) else return []
  @movements(best.shown)
}

fn Exposures.movements(self, chain: Size) -> List<Movement> {
  var movements = List<Movement>(), next: Size? = chain
  while next is some(at) {
    movements.push(@chains[at].movement.value)
    next = @chains[at].previous
  }

  if @outbreak.direction is :forward { movements.reverse() }
  movements
}

// Returns each property with the day of its contact, by day and then by name.
pub fn Exposures.list(self) -> List<(Day, Name)> {
  var listed =
    @best.map((property, best) => { (final_score(@outbreak, @chains[best.shown]).day, property) })

  listed.sort()
  listed
}

// Returns the cases that have no chain at all, in order of name.
pub fn Exposures.idle_cases(self) -> List<Name> {
  var is_idle = List.filled(@outbreak.cases.size, true), idle = List<Name>()
  for chain in @chains { is_idle[chain.score.case] = false }
  for at, case in @outbreak.cases {
    if is_idle[at] { idle.push(case.property) }
  }

  idle
}
