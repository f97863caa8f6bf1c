// Traces all of an outbreak's cases at once, in rounds that each make the chains one movement
// longer. It reads a property's movements only when a chain can go on from there.
import ./exposures { Chain, Exposures, first_score }
import ./movement { Movement, Name }
import ./outbreak { Outbreak }
import ./query { Direction }
import ./score { Score }
import ./yard { Yard }

// `read` returns the movements that have the given property at their near end, in any order. It's
// called at most once for each property.
pub fn find_exposures<E>(outbreak: Outbreak, read: fn(Str) -> List<Movement> fails E) -> Exposures {
  var search = Search { found: Exposures(outbreak) }
  var round = search.first_round(read)
  while not round.is_empty() {
    sort_round(outbreak.direction, edit round)
    round = search.next_round(round, read)
  }

  take search.found
}

// Brings each property's chains together, so that its yard is fetched from memory just once. The
// best go first, which lets the yard turn most of the others away.
fn sort_round(direction: Direction, edit round: [Chain]) {
  round.sort_by_int(chain => chain.score.case)
  round.sort_by_int(chain => chain.score.day)
  round.sort_by(chain => direction.far(chain.movement)[..])
}

type Search { found: Exposures, yards: Map<Name, Yard> = Map() }

// Returns every chain of one movement.
fn Search.first_round<E>(edit self, read: fn(Str) -> List<Movement> fails E) -> List<Chain> {
  outbreak = copy @found.outbreak
  var chains = List<Chain>()
  for at, case in outbreak.cases {
    @open_yard(case.property, read)
    for movement in @yards[case.property].movements() {
      if not outbreak.is_in_time(case, movement) { continue }
      chains.push(Chain { movement, previous: none, score: first_score(outbreak, at, movement) })
    }
  }

  chains
}

// Records a round's chains. Returns those that have one more movement, and could still matter.
fn Search.next_round<E>(
  edit self,
  round: [Chain],
  read: fn(Str) -> List<Movement> fails E,
) -> List<Chain> {
  var longer = List<Chain>()
  for chain in round { longer.append(@extend(chain, read)) }
  longer
}

fn Search.extend<E>(
  edit self,
  chain: Chain,
  read: fn(Str) -> List<Movement> fails E,
) -> List<Chain> {
  at = @found.add(chain)
  if not @found.outbreak.has_room_after(chain.score.steps) { return [] }

  direction = @found.outbreak.direction
  property = direction.far(chain.movement)
  @open_yard(property, read)
  score = Score { ..chain.score, steps: chain.score.steps + 1 }
  taken = @yards[property].send(direction.end(chain.movement), score)
  taken.map(movement => Chain { movement, previous: at, score })
}

fn Search.open_yard<E>(edit self, property: Name, read: fn(Str) -> List<Movement> fails E) {
  if @yards.has(property) { return }
  Outbreak { direction, markets, window, .. } = @found.outbreak
  var movements = read(property)
  movements.retain(movement => {
    direction.near(movement) == property and movement.arrived_within(window)
  })

  @yards[property] = Yard(direction, markets.get(property), movements)
}
