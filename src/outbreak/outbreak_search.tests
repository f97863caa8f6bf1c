import random
import ../model { Farm, Rows, SmallDay, Trip }
import ../movement { Span, all_time }
import ../query { Direction, Query }
import ../trace/search
import ./outbreak { Case, Cases, Markets, StepLimit }
import ./outbreak_model

fn trace_list(movements: [Movement], outbreak: Outbreak) -> Exposures {
  var asked = Set<Text>()
  find_exposures(outbreak, property => {
    expect not asked.has(property)
    asked.add(property)
    movements.filter(movement => outbreak.direction.near(movement) == property)
  })
}

fn undated(property: Name) -> Case { Case { property, dates: all_time } }

fn by_name(cases: [Case]) -> Cases { Map.of(cases, case => (case.property, case.dates)) }

// Gives each exposure's day and chain, and then its fewest steps in brackets.
fn summary(
  direction: Direction,
  cases: List<Case>,
  rows: Rows,
  markets: List<(Name, Size)> = [],
  max_steps: StepLimit? = none,
) -> Text {
  asked = Outbreak(direction, by_name(cases), Map.of_pairs(markets), all_time, max_steps)
  found = trace_list(model.movements_of(rows), asked)
  found.list()
    .map(((day, property)) => {
      chain = found.chain(property).map(movement => movement.reference).join(",")
      "{property} {day} by {chain} ({found.exposure(property)?.fewest_steps else 0})"
    })
    .join("; ")
}

test "a chain can come back to its own case, and leave after the case's dates" {
  rows: Rows = [("A", "B", 1, 1), ("B", "A", 2, 2), ("A", "C", 3, 3)]
  expect summary(:forward, [Case { property: "A", dates: Span { first: 1, last: 1 } }], rows)
    == "B 1 by 0 (1); C 3 by 0,1,2 (3)"
}

test "a case's own chain doesn't hide another case's chain to it" {
  rows: Rows = [("A", "M", 1, 1), ("B", "M", 2, 2), ("M", "A", 3, 3)]
  expect summary(:forward, [undated("A")], rows) == "M 1 by 0 (1)"
  expect summary(:forward, [undated("B"), undated("A")], rows) == "M 1 by 0 (1); A 3 by 1,2 (2)"
}

test "a market's days hold on the way through it, even if it's a case, and not at either end" {
  rows: Rows = [("M", "A", 1, 1), ("A", "M", 2, 2), ("M", "B", 4, 4)]
  early = Case { property: "M", dates: Span { first: 0, last: 1 } }
  expect summary(:forward, [early], rows, [("M", 1)]) == "A 1 by 0 (1)"
  expect summary(:forward, [early], rows, [("M", 2)]) == "A 1 by 0 (1); B 4 by 0,1,2 (3)"
  expect summary(:forward, [undated("M")], rows, [("M", 0)]) == "A 1 by 0 (1); B 4 by 2 (1)"
  expect summary(:backward, [undated("B")], rows, [("M", 1)]) == "M 4 by 2 (1)"
}

test "a step limit keeps a late, short chain that an early, long one would hide" {
  rows: Rows = [("A", "B", 0, 0), ("B", "C", 1, 1), ("C", "D", 2, 2), ("B", "D", 5, 5)]
  expect summary(:backward, [undated("D")], rows)
    == "A 2 by 0,1,2 (2); B 2 by 1,2 (1); C 2 by 2 (1)"
  expect summary(:backward, [undated("D")], rows, max_steps: 2)
    == "B 2 by 1,2 (1); C 2 by 2 (1); A 5 by 0,3 (2)"
}

test "an outbreak can span the first and last possible days" {
  Span { first, last } = all_time
  rows: Rows = [("A", "M", first, first), ("M", "B", last, last)]
  expect summary(:forward, [undated("A")], rows, [("M", Size.largest())], Int.max_value())
    == "M {first} by 0 (1); B {last} by 0,1 (2)"
  expect summary(:backward, [undated("B")], rows, [("M", last - first - 1)]) == "M {last} by 1 (1)"
}

fn check_against_model(movements: [Movement], edit rng: random.Rng) {
  for direction in Direction.all {
    asked = outbreak_model.random_outbreak(edit rng, direction)
    found = trace_list(movements, asked)
    outbreak_model.check_answer(found, asked, movements)
    reordered = trace_list(movements.reversed(), asked)
    expect Farm.all.all(farm => found.chain(farm.name) == reordered.chain(farm.name))
  }
}

test "an outbreak matches the model" (trips: List<Trip>, seed: u32) {
  var rng = random.new(seed)
  check_against_model(List.filled_by(trips.size, i => trips[i].movement("W{i}")), edit rng)
}

test "an outbreak in a busy district matches the model" (seed: u32) {
  var rng = random.new(seed)
  movements = List.filled_by(24, i => Trip.random(edit rng).movement("W{i}"))
  for _ in 0..4 { check_against_model(movements, edit rng) }
}

test "one undated case gives what a trace does" (seed: u32, since: SmallDay, days: SmallDay) {
  var rng = random.new(seed)
  movements = List.filled_by(24, i => Trip.random(edit rng).movement("W{i}"))
  window = Span { first: since, last: since + days }
  for direction in Direction.all {
    traced = search.find_contacts(Query { direction, farm: "ash", window }, property => {
      movements.filter(movement => direction.near(movement) == property)
    })

    found =
      trace_list(movements, Outbreak(direction, by_name([undated("ash")]), Markets(), window, none))
    expect found.list() == traced.list()
  }
}
