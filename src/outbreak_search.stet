// Traces all of an outbreak's cases at once, shortest chains first. It reads a property's movements
// only when a chain can go on from there.
import ./exposures { Chain, Exposures, first_score }
import ./movement { Movement, Name }
import ./outbreak { Outbreak }
import ./score { Score }
import ./yard { Yard }

// `read` returns the movements that have the given property at their near end, in any order. It's
// called at most once for each property.
pub fn find_exposures<E>(outbreak: Outbreak, read: fn(Str) -> List<Movement> fails E) -> Exposures {
  var search = Search { found: Exposures(outbreak) }
  search.start(read)
  var done = 0
  while done < search.found.chains.size {
    search.extend(done, read)
    done += 1
  }

  take search.found
}

type Search { found: Exposures, yards: Map<Name, Yard> = Map() }

// Adds every chain of one movement. The best go first, and so do the chains that follow from them,
// which lets the yards turn most of the others away.
fn Search.start<E>(edit self, read: fn(Str) -> List<Movement> fails E) {
  outbreak = copy @found.outbreak
  var chains = List<Chain>()
  for at, case in outbreak.cases {
    @open_yard(case.property, read)
    for movement in @yards[case.property].movements() {
      if not outbreak.is_in_time(case, movement) { continue }
      chains.push(Chain { movement, previous: none, score: first_score(outbreak, at, movement) })
    }
  }

  chains.sort_by(chain => chain.score.rank())
  for chain in take chains { @found.add(chain) }
}

// Adds the chains that have one more movement than the one at `at`, and could still matter.
fn Search.extend<E>(edit self, at: Size, read: fn(Str) -> List<Movement> fails E) {
  chain = copy @found.chains[at]
  if not @found.outbreak.has_room_after(chain.score.steps) { return }

  direction = @found.outbreak.direction
  property = direction.far(chain.movement)
  @open_yard(property, read)
  score = Score { ..chain.score, steps: chain.score.steps + 1 }
  for movement in @yards[property].send(direction.end(chain.movement), score) {
    @found.add(Chain { movement, previous: at, score })
  }
}

fn Search.open_yard<E>(edit self, property: Name, read: fn(Str) -> List<Movement> fails E) {
  if @yards.has(property) { return }
  Outbreak { direction, markets, window, .. } = @found.outbreak
  var movements = read(property)
  movements.retain(movement => {
    direction.near(movement) == property and movement.arrived_within(window)
  })

  @yards[property] = Yard(direction, markets.get(property), movements)
}
