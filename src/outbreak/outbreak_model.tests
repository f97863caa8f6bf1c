// A slow and obvious model of the rules for an outbreak in NOTES.md and README.md. It only thinks
// in the order of travel, and tries every pair of a first and a last movement for every case.
import random
import ../model { Farm }
import ../movement { Movement, Span, all_time }
import ../query { Direction }
import ./exposures { Exposures }
import ./outbreak { Case, Cases, Markets, Outbreak }

// About two of the five farms are cases, and about two are markets.
pub fn random_outbreak(edit rng: random.Rng, direction: Direction) -> Outbreak {
  var cases = Cases(), markets = Markets(), farms = copy Farm.all[..]
  rng.shuffle(edit farms)
  for farm in farms {
    if rng.below(5) < 2 { cases[farm.name] = random_span(edit rng) }
    if rng.below(5) < 2 { markets[farm.name] = rng.below(3) }
  }

  max_steps: outbreak.StepLimit? = if rng.below(2) == 0 { none } else { 1 + rng.below(4) }
  Outbreak(direction, cases, markets, random_span(edit rng), max_steps)
}

fn random_span(edit rng: random.Rng) -> Span {
  first = rng.below(5)
  Span {
    first: if rng.below(2) == 0 { all_time.first } else { first },
    last: if rng.below(2) == 0 { all_time.last } else { first + rng.below(7) },
  }
}

fn connects(asked: Outbreak, earlier: Movement, later: Movement) -> Bool {
  stay = later.departed - earlier.arrived
  later.sender == earlier.receiver
    and stay >= 0
    and (asked.markets.get(later.sender) is not some(days) or stay <= days)
}

// Whether a chain with these ends is between the case and the property.
fn joins(asked: Outbreak, case: Case, property: Str, first: Movement, last: Movement) -> Bool {
  (source, target, day) = match asked.direction {
    :forward => (case.property[..], property, first.departed)
    :backward => (property, case.property[..], last.arrived)
  }

  source != target
    and first.sender == source
    and last.receiver == target
    and case.dates.first <= day <= case.dates.last
}

// Returns each first and last movement that a chain can have, with the fewest movements it takes.
fn routes(asked: Outbreak, movements: [Movement]) -> List<(Movement, Movement, Int)> {
  var found = List<(Movement, Movement, Int)>()
  for first in movements {
    var reached: List<Movement> = [first], seen = List<Movement>(), steps = 1
    while reached.size > 0 and (asked.max_steps is not some(limit) or steps <= limit) {
      for last in reached { found.push((first, last, steps)) }
      seen.extend(reached)
      reached = movements.filter(later => {
        not seen.has(later) and reached.any(earlier => connects(asked, earlier, later))
      })

      steps += 1
    }
  }

  found
}

// Checks all that an answer says about each of the farms.
pub fn check_answer(found: Exposures, asked: Outbreak, stored: [Movement]) {
  movements = stored.filter(movement => asked.window.first <= movement.arrived <= asked.window.last)
  possible = routes(asked, movements)
  var listed = List<(Int, Text)>()
  for farm in Farm.all {
    var allowed = List<(Int, Int, Text)>()
    for case in asked.cases {
      for (first, last, steps) in possible {
        if joins(asked, case, farm.name, first, last) {
          allowed.push((last.arrived, steps, case.property))
        }
      }
    }

    expect (found.exposure(farm.name) is none) == allowed.is_empty()
    exposure = found.exposure(farm.name) else continue
    listed.push((exposure.day, farm.name))
    expect allowed.min() == (exposure.day, exposure.steps, exposure.case)
    expect allowed.map(route => route.1).min() == exposure.fewest_steps

    chain = found.chain(farm.name)
    (first, last) = (chain[0], chain[chain.size - 1])
    expect chain.size == exposure.steps and last.arrived == exposure.day
    expect chain.all(movement => movements.has(movement))
    for i in 1..chain.size { expect connects(asked, chain[i - 1], chain[i]) }
    expect asked.cases.any(case => {
      case.property == exposure.case and joins(asked, case, farm.name, first, last)
    })

    expect exposure.reference == (if asked.direction is :forward { last } else { first }).reference
  }

  expect found.list().map(((day, property)) => "{day} {property}")
    == listed.sorted().map(((day, property)) => "{day} {property}")
}
