// The movements that an outbreak's chains can take from one property, and which chains have.
import ./movement { Movement }
import ./query { Direction }
import ./score { Score }

// The movements that start at one time, and the score of each chain that has gone on by them all.
data Batch { time: Int, movements: List<Frozen<Movement>>, scores: List<Score> = [] }

// Times are the trace's own, so going backward, a lower one is a later day. Only a market has a
// `max_stay`.
pub type Yard { max_stay: Size?, batches: List<Batch> }

pub fn Yard.new(direction: Direction, max_stay: Size?, take movements: List<Movement>) -> Yard {
  // References break ties, so the choice among equal chains doesn't depend on how they're stored.
  movements.sort_by(movement => (direction.start(movement), movement.reference[..]))
  var batches = List<Batch>()
  for movement in take movements {
    time = direction.start(movement)
    if batches.last()?.time != time { batches.push(Batch { time, movements: [] }) }
    batches[batches.size - 1].movements.push(Frozen.of(movement))
  }

  Yard { max_stay, batches }
}

pub fn Yard.movements(self) -> List<Frozen<Movement>> {
  @batches.flat_map(batch => batch.movements)
}

// Sends on a chain that came at `time`, and will then have `score`. Returns the movements that it's
// in time for, apart from those by which better chains have gone.
pub fn Yard.send(edit self, time: Int, score: Score) -> List<Frozen<Movement>> {
  var taken = List<Frozen<Movement>>()
  for at in @batches.partition_point(batch => batch.time < time)..@batches.size {
    edit batch = @batches[at]
    if @max_stay is some(days) and batch.time - time > days { break }
    if not score.is_outdone(batch.scores) {
      batch.scores.push(score)
      taken.extend(batch.movements)
    } else if @max_stay is none {
      break  // The better chains could wait here for every later batch too.
    }
  }

  taken
}
