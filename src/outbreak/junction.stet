// A junction is any one property as an outbreak's search sees it: the movements that chains can go
// on by, and which chains have.
import ../movement { Movement }
import ../query { Direction }
import ./score { Score }

// The movements that start at one time, and the score of each chain that has gone on by them all.
//
// They're Frozen because many chains may take one movement, from different cases or with different
// scores, and those then share it. A plain trace takes each movement once, so it just moves it.
data Batch { time: Int, movements: List<Frozen<Movement>>, scores: List<Score> = [] }

spec fn Batch.has(self, movement: Movement) -> Bool {
  any held in @movements { held.value == movement }
}

// Times are the trace's own, so going backward, a lower one is a later day.
pub type Junction {
  pub readonly direction: ProofOnly<Direction>,
  pub readonly max_stay: Size?,  // Only a market has this.
  batches: List<Batch>,
}
  claim are_by_time(@direction, @batches)
  claim if @max_stay is none { have_waited(@batches) }

spec fn are_by_time(direction: Direction, batches: [Batch]) -> Bool {
  every j in 0..batches.size {
    (every held in batches[j].movements { direction.start(held) == batches[j].time })
      and every i in 0..j { batches[i].time <= batches[j].time }
  }
}

// Whether what has gone by each batch is covered in every later one.
spec fn have_waited(batches: [Batch]) -> Bool {
  every j in 0..batches.size {
    every i in 0..j {
      every score in batches[i].scores { score.is_covered(batches[j].scores) }
    }
  }
}

pub spec fn Junction.has(self, movement: Movement) -> Bool {
  any batch in @batches { batch.has(movement) }
}

// Whether a chain that came at `time` can go on by `movement`.
pub spec fn Junction.offers(self, movement: Movement, time: Int) -> Bool {
  stay = @direction.start(movement) - time
  @has(movement) and stay >= 0 and (@max_stay is not some(days) or stay <= days)
}

// Whether a chain with this score has gone by the movement.
pub spec fn Junction.has_sent(self, movement: Movement, score: Score) -> Bool {
  has_sent(@batches, movement, score)
}

spec fn has_sent(batches: [Batch], movement: Movement, score: Score) -> Bool {
  any batch in batches { batch.has(movement) and batch.scores.has(score) }
}

// Whether a chain that's as good as `score`, and isn't from the case `excluded`, has gone by the
// movement.
pub spec fn Junction.has_rival(self, movement: Movement, score: Score, excluded: Int) -> Bool {
  any rival: Score {
    @has_sent(movement, rival) and rival.case != excluded and rival.beats(score)
  }
}

pub fn Junction.new(
  direction: Direction,
  max_stay: Size?,
  take movements: List<Movement>,
) -> Junction {
  claim result.direction == direction and result.max_stay == max_stay
  claim every movement: Movement { result.has(movement) == (old movements).has(movement) }
  claim every movement: Movement, score: Score { not result.has_sent(movement, score) }

  // References break ties, so the choice among equal chains doesn't depend on how they're stored.
  movements.sort_by(movement => (direction.start(movement), movement.reference[..]))
  spec sorted = movements
  var batches = List<Batch>()
  for done, movement in take movements {
    invariant every batch in batches { batch.scores.is_empty() }
    invariant every batch in batches {
      done > 0 and batch.time <= direction.start(sorted[done - 1])
    }

    invariant every other: Movement {
      (any batch in batches { batch.has(other) }) == sorted[..done].has(other)
    }

    time = direction.start(movement)
    if batches.last()?.time != time { batches.push(Batch { time, movements: [] }) }
    batches[batches.size - 1].movements.push(Frozen.of(movement))
  }

  Junction { direction: proof_only(direction), max_stay, batches }
}

pub fn Junction.movements(self) -> List<Frozen<Movement>> {
  claim every movement: Movement {
    (any held in result { held.value == movement }) == @has(movement)
  }

  @batches.flat_map(batch => batch.movements)
}

// Sends on a chain that came at `time`, and will then have `score`. Returns the movements that it's
// in time for, apart from those by which better chains have gone.
pub fn Junction.send(edit self, time: Int, score: Score) -> List<Frozen<Movement>> {
  claim @direction == old @direction and @max_stay == old @max_stay
  claim every movement: Movement { @has(movement) == (old self).has(movement) }
  claim every held in result { (old self).offers(held, time) }
  claim every movement: Movement, sent: Score {
    @has_sent(movement, sent)
      == ((old self).has_sent(movement, sent)
        or sent == score and any held in result { held.value == movement })
  }

  // By each movement that it's in time for, either it has gone or one that's as good has.
  claim every movement: Movement, excluded: Int {
    if (old self).offers(movement, time) and excluded != score.case {
      @has_rival(movement, score, excluded)
    }
  } by {
    if @batches.first_where(batch => batch.has(movement)) is some(batch) {
      if batch.scores.first_where(rival => rival.case != excluded and rival.beats(score))
          is some(rival) {
        prove @has_sent(movement, rival)
      }
    }
  }

  var taken = List<Frozen<Movement>>()
  first = @batches.partition_point(batch => batch.time < time)
  for at in first..@batches.size {
    // Each batch that has been passed either took the score, or had better ones.
    invariant every i in first..at { score.is_covered(@batches[i].scores) }

    edit batch = @batches[at]
    if @max_stay is some(days) and batch.time - time > days { break }
    if not score.is_outdone(batch.scores) {
      batch.scores.push(score)
      taken.extend(batch.movements)
    } else if @max_stay is none {
      break  // The better chains could wait here for every later batch too.
    }
  }

  prove every i in first..@batches.size {
    if @max_stay is not some(days) or @batches[i].time - time <= days {
      score.is_covered(@batches[i].scores)
    }
  }

  taken
}
